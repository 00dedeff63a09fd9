// The terms and lemmas which show that the search's table says just what the rule book does. None
// of this runs.
part of proposal

spec fn members(camp_ids: [Text], group: Group) -> [Text] {
  claim every id: Text {
    result.has(id) == any camp in 0..camp_ids.size { camp_ids[camp] == id and has(group, camp) }
  }

  range_list(0, camp_ids.size).filter(camp => has(group, camp)).map(camp => camp_ids[camp])
}

// ## One trail

spec fn marks_chosen(chosen: [Size?], route: Route, camp_ids: [Text]) -> Bool {
  chosen.size == route.legs.size + 2
    and chosen[0] is none
    and chosen[route.legs.size + 1] is none
    and every stop in 1..=route.legs.size {
      if chosen[stop] is some(camp) {
        camp < camp_ids.size and camp_ids[camp] == route.legs[stop - 1].camp_id
      } else {
        not camp_ids.has(route.legs[stop - 1].camp_id)
      }
    }
}

// Whether the stops at its ends would be open, and none between them.
spec fn is_stretch(stops: [Stop], chosen: [Size?], group: Group, gap: Gap) -> Bool {
  gap.from < gap.to < stops.size
    and is_open(stops, chosen, group, gap.from)
    and is_open(stops, chosen, group, gap.to)
    and every between in gap.from + 1..gap.to { not is_open(stops, chosen, group, between) }
}

spec fn strands(stops: [Stop], chosen: [Size?], limit: Int, group: Group, stop: Int) -> Bool {
  is_in(group, chosen[stop]) and any gap: Gap {
    gap.from < stop < gap.to
      and is_stretch(stops, chosen, group, gap)
      and stops[gap.to].position - stops[gap.from].position > limit
  }
}

proof fn marks_its_members(route: Route, camp_ids: [Text], chosen: [Size?], group: Group) {
  require camp_ids.size <= 8 and are_distinct(camp_ids) and marks_chosen(chosen, route, camp_ids)
  claim every i, leg in route.legs {
    is_in(group, chosen[i + 1]) == members(camp_ids, group).has(leg.camp_id)
  }
}

proof fn stranding_is_the_harm(
  route: Route,
  closed: [Text],
  camp_ids: [Text],
  stops: [Stop],
  chosen: [Size?],
  group: Group,
) {
  require camp_ids.size <= 8 and are_distinct(camp_ids) and marks_chosen(chosen, route, camp_ids)
  require stops.size == chosen.size and every i, stop in stops {
    stop.position == route.position(i) and stop.is_open == route.is_open(closed, i)
  }

  claim is_harmless(route, closed, members(camp_ids, group)) == every stop in 0..stops.size {
    not strands(stops, chosen, route.day_limit.units, group, stop)
  }

  resting = members(camp_ids, group)
  marks_its_members(route, camp_ids, chosen, group)
  prove every stop in 0..stops.size {
    is_open(stops, chosen, group, stop) == route.is_open(closed + resting, stop)
  }

  prove every gap: Gap {
    route.is_gap(closed + resting, gap)
      == (is_stretch(stops, chosen, group, gap)
        and stops[gap.to].position - stops[gap.from].position > route.day_limit.units)
  }

  prove every stop in 0..stops.size {
    if strands(stops, chosen, route.day_limit.units, group, stop) {
      not is_harmless(route, closed, resting)
    }
  } by {
    prove resting.has(route.legs[stop - 1].camp_id)
  }
}

// ## The whole season

spec fn is_puzzle_for(
  puzzle: Puzzle,
  trails: [Trail],
  closures: [Closure],
  needs: [Need],
  camp_ids: [Text],
) -> Bool {
  1 <= needs.size <= 8
    and puzzle.nights.size == needs.size
    and camp_ids.size == needs.size
    and (every camp, need in needs {
      puzzle.nights[camp] == need.nights and need.nights >= 1 and camp_ids[camp] == need.camp_id
    })
    and puzzle.allowed.size == puzzle.season.last - puzzle.season.first + 1
    and (every row in puzzle.allowed { row.size == group_count })
    and every day in puzzle.season.first..=puzzle.season.last {
      every group: Group {
        puzzle.allows(day, group) == may_rest(trails, closures, members(camp_ids, group), day)
      }
    }
}

proof fn makes_a_sound_puzzle(
  puzzle: Puzzle,
  trails: [Trail],
  closures: [Closure],
  needs: [Need],
  camp_ids: [Text],
) {
  require is_puzzle_for(puzzle, trails, closures, needs, camp_ids)
  claim puzzle.is_sound()

  prove every day in puzzle.season.first..=puzzle.season.last {
    every group: Group {
      every part: Group {
        if puzzle.allows(day, group) and is_part_of(part, group) { puzzle.allows(day, part) }
      }
    }
  } by {
    fewer_may_rest(trails, closures, members(camp_ids, group), members(camp_ids, part), day)
  }
}

proof fn fits_alike(
  puzzle: Puzzle,
  trails: [Trail],
  closures: [Closure],
  needs: [Need],
  camp_ids: [Text],
  starts: [Day?],
) {
  require is_puzzle_for(puzzle, trails, closures, needs, camp_ids)
  claim puzzle.fits(starts) == would_fit(trails, closures, puzzle.season, needs, starts)

  if starts.size == needs.size {
    prove every day in puzzle.season.first..=puzzle.season.last {
      puzzle.allows(day, puzzle.resting(starts, day))
        == may_rest(trails, closures, resting_ids(needs, starts, day), day)
    } by {
      (by_group, by_starts) =
        (members(camp_ids, puzzle.resting(starts, day)), resting_ids(needs, starts, day))
      prove every id: Text { by_group.has(id) == by_starts.has(id) }
      fewer_may_rest(trails, closures, by_group, by_starts, day)
      fewer_may_rest(trails, closures, by_starts, by_group, day)
    }
  }
}

proof fn its_rests_fit(
  proposal: Proposal,
  trails: [Trail],
  closures: [Closure],
  season: Span,
  needs: [Need],
  starts: [Day?],
) {
  require would_fit(trails, closures, season, needs, starts) and proposal.has_starts(needs, starts)
  claim all_fit(trails, closures, proposal.rests)

  prove every day: Day {
    may_rest(trails, closures, resting_on(proposal.rests, day), day)
  } by {
    if season.has(day) {
      fewer_may_rest(
        trails,
        closures,
        resting_ids(needs, starts, day),
        resting_on(proposal.rests, day),
        day,
      )
    }
  }
}
