// Works out the dates to propose for a season. This finds which of the chosen camps may rest
// together on each night, and timetable.stet does the search.
part proposal_proof

import ../share/closure { closed_camps, Closure }
import ../share/days { Day, Span }
import ../share/gaps { Gap, Stop }
import ../share/nearest
import ../share/park { Name, Park, Trail }
import ../share/route { Route }
import ../share/rule_book {
  closed_on, fewer_may_rest, is_harmless, is_planned, may_rest, same_camps_do_the_same,
}
import ../share/season { all_fit, are_distinct, can_be_asked, Need, Rest, resting_on }
import ./timetable {
  fits_one_left_out, Group, group_count, has, is_part_of, Puzzle, Starts, starts_one_sooner,
}

pub type Explanation =
  | needed_by(trail: Name)  // This trail can't be walked without the camp.
  | longest(Span)           // The longest rest that it could have beside the proposed ones.
  | no_free_night

pub data LeftOut { key camp_id: Text, why: Explanation }

// Both lists are in the ranger's order.
pub data Proposal { rests: List<Rest>, left_out: List<LeftOut> }

// Whether it has a rest of the length asked for at each of these starts, and leaves out the others.
spec fn Proposal.has_starts(self, needs: [Need], starts: [Day?]) -> Bool {
  (every camp, need in needs {
    if starts[camp] is some(first) {
      any rest in @rests { is_rest_for(rest, need, first) }
    } else {
      any left in @left_out { left.camp_id == need.camp_id }
    }
  })
    and (every rest in @rests {
      any camp, need in needs { is_rest_for(rest, need, starts[camp]) }
    })
    and every left in @left_out {
      any camp, need in needs { left.camp_id == need.camp_id and starts[camp] is none }
    }
}

spec fn is_rest_for(rest: Rest, need: Need, start: Day?) -> Bool {
  rest.camp_id == need.camp_id
    and start == rest.span.first
    and rest.span.last == rest.span.first + need.nights - 1
}

// Whether rests with these starts would be inside the season, and may rest together on each night.
spec fn would_fit(
  trails: [Trail],
  closures: [Closure],
  season: Span,
  needs: [Need],
  starts: [Day?],
) -> Bool {
  starts.size == needs.size
    and (every camp, start in starts {
      if start is some(first) {
        season.first <= first and first + needs[camp].nights - 1 <= season.last
      }
    })
    and every day in season.first..=season.last {
      may_rest(trails, closures, resting_ids(needs, starts, day), day)
    }
}

spec fn resting_ids(needs: [Need], starts: [Day?], day: Day) -> [Text] {
  require starts.size == needs.size
  claim every id: Text {
    result.has(id) == any camp in 0..needs.size {
      needs[camp].camp_id == id and is_resting(needs[camp], starts[camp], day)
    }
  }

  range_list(0, needs.size)
    .filter(camp => is_resting(needs[camp], starts[camp], day))
    .map(camp => needs[camp].camp_id)
}

spec fn is_resting(need: Need, start: Day?, day: Day) -> Bool {
  start is some(first) and first <= day < first + need.nights
}

// Rule 18: these starts fit, and no others would include a camp that they leave out, or be sooner.
spec fn is_best(
  trails: [Trail],
  closures: [Closure],
  season: Span,
  needs: [Need],
  starts: [Day?],
) -> Bool {
  would_fit(trails, closures, season, needs, starts) and every other: Starts {
    if would_fit(trails, closures, season, needs, other) {
      not fits_one_left_out(other, starts) and not starts_one_sooner(other, starts)
    }
  }
}

pub spec fn Proposal.is_right(
  self,
  trails: [Trail],
  closures: [Closure],
  season: Span,
  needs: [Need],
) -> Bool {
  all_fit(trails, closures, @rests) and any starts: Starts {
    is_best(trails, closures, season, needs, starts) and @has_starts(needs, starts)
  }
}

pub fn propose(park: Park, closures: [Closure], season: Span, needs: [Need]) -> Proposal {
  proved require can_be_asked(season, needs)
  claim result.is_right(park.trails, closures, season, needs)

  puzzle = puzzle_of(park.trails, closures, season, needs)
  starts = puzzle.solve()
  var proposal = Proposal { rests: [], left_out: [] }
  for camp, need in needs {
    if starts[camp] is some(first) {
      span = Span { first, last: first + need.nights - 1 }
      proposal.rests.push(Rest { camp_id: need.camp_id, span })
    } else {
      why = explain(park, need.camp_id, puzzle.longest_rest(starts, camp))
      proposal.left_out.push(LeftOut { camp_id: need.camp_id, why })
    }
  }

  proof its_rests_fit(proposal, park.trails, closures, season, needs, starts)
  proposal
}

fn explain(park: Park, camp_id: Text, longest: Span?) -> Explanation {
  if nearest.needed_by(park, camp_id) is some(trail) { return :needed_by(trail.route.name) }
  if longest is some(span) { :longest(span) } else { :no_free_night }
}

fn puzzle_of(trails: [Trail], closures: [Closure], season: Span, needs: [Need]) -> Puzzle {
  proved require can_be_asked(season, needs)
  claim result.is_sound()
  claim every starts: Starts {
    result.fits(starts) == would_fit(trails, closures, season, needs, starts)
  }

  camp_ids = needs.map(need => need.camp_id)
  allowed =
    List.filled_by(season.nights(), i => allowed_on(trails, closures, camp_ids, season.first + i))
  puzzle = Puzzle { season, nights: needs.map(need => need.nights), allowed }
  proof makes_a_sound_puzzle(puzzle, trails, closures, needs, camp_ids)
  prove every starts: Starts {
    puzzle.fits(starts) == would_fit(trails, closures, season, needs, starts)
  } by {
    fits_alike(puzzle, trails, closures, needs, camp_ids, starts)
  }

  puzzle
}

// For each group of these camps, whether it may rest on this day.
fn allowed_on(trails: [Trail], closures: [Closure], camp_ids: [Text], day: Day) -> List<Bool> {
  proved require camp_ids.size <= 8 and are_distinct(camp_ids)
  claim result.size == group_count
  claim every group: Group {
    result[group] == may_rest(trails, closures, members(camp_ids, group), day)
  }

  is_taken = camp_ids.map(id => is_taken_on(closures, id, day))
  closed = closed_camps(closures, day)
  by_trail = trails.map(trail => harmless_groups(trail.route, closed, camp_ids))
  prove every i, trail in trails {
    every group: Group {
      by_trail[i][group]
        == is_harmless(trail.route, closed_on(closures, day), members(camp_ids, group))
    }
  } by {
    same_camps_do_the_same(
      trail.route,
      closed,
      members(camp_ids, group),
      closed_on(closures, day),
      members(camp_ids, group),
    )
  }

  prove every group: Group {
    includes_any(group, is_taken)
      == any id in members(camp_ids, group) { is_planned(closures, id, day) }
  }

  List.filled_by(group_count, group => {
    not includes_any(u8(group), is_taken) and by_trail.all(is_harmless => is_harmless[group])
  })
}

fn is_taken_on(closures: [Closure], camp_id: Str, day: Day) -> Bool {
  claim result == is_planned(closures, camp_id, day)

  closure.clash(closures, camp_id, Span { first: day, last: day }) is not none
}

fn includes_any(group: Group, is_marked: [Bool]) -> Bool {
  claim result == any camp in 0..is_marked.size { is_marked[camp] and has(group, camp) }

  for camp, marked in is_marked {
    if marked and has(group, camp) { return true }
  }

  false
}

// For each group of these camps, whether closing it too leaves none of them inside a gap. Asking
// `Route.gaps` about every group would be too slow in a large park, so this only looks around the
// camps themselves.
fn harmless_groups(route: Route, closed: [Text], camp_ids: [Text]) -> List<Bool> {
  proved require camp_ids.size <= 8 and are_distinct(camp_ids)
  claim result.size == group_count
  claim every group: Group {
    result[group] == is_harmless(route, closed, members(camp_ids, group))
  }

  chosen = chosen_stops(route, camp_ids)
  places = positions_of(chosen)
  if places.is_empty() {
    prove every group: Group { is_harmless(route, closed, members(camp_ids, group)) } by {
      marks_its_members(route, camp_ids, chosen, group)
    }

    return List.filled(group_count, true)
  }

  (stops, limit) = (route.stops(closed), route.day_limit.units)
  prove every group: Group {
    is_harmless(route, closed, members(camp_ids, group))
      == every stop in places { not strands(stops, chosen, limit, group, stop) }
  } by {
    stranding_is_the_harm(route, closed, camp_ids, stops, chosen, group)
  }

  List.filled_by(group_count, group => strands_none(stops, chosen, limit, u8(group), places))
}

fn strands_none(stops: [Stop], chosen: [Size?], limit: Int, group: Group, places: [Size]) -> Bool {
  proved require stops.size == chosen.size and every stop in places { stop < stops.size }
  claim result == every stop in places { not strands(stops, chosen, limit, group, stop) }

  places.all(stop => not is_stranded(stops, chosen, limit, group, stop))
}

// For each stop, which of the chosen camps it is, if any.
fn chosen_stops(route: Route, camp_ids: [Text]) -> List<Size?> {
  proved require are_distinct(camp_ids)
  claim marks_chosen(result, route, camp_ids)

  List.filled_by(route.legs.size + 2, stop => {
    if 1 <= stop <= route.legs.size { camp_ids.find(route.legs[stop - 1].camp_id) } else { none }
  })
}

fn positions_of(chosen: [Size?]) -> List<Size> {
  claim every stop: Size {
    result.has(stop) == (stop < chosen.size and chosen[stop] is not none)
  }

  var positions = List<Size>()
  for stop, camp in chosen {
    if camp is not none { positions.push(stop) }
  }

  positions
}

// Whether this stop's camp is in the group, and would be inside a gap.
fn is_stranded(stops: [Stop], chosen: [Size?], limit: Int, group: Group, stop: Size) -> Bool {
  proved require stop < stops.size == chosen.size
  claim result == strands(stops, chosen, limit, group, stop)

  if not is_in(group, chosen[stop]) { return false }
  var from = stop, to = stop
  while not is_open(stops, chosen, group, from) {
    invariant from <= stop
      and every between in from + 1..=stop { not is_open(stops, chosen, group, between) }

    from -= 1
  }

  while not is_open(stops, chosen, group, to) {
    invariant to >= stop
      and every between in stop..to { not is_open(stops, chosen, group, between) }

    to += 1
  }

  prove from < stop < to and is_stretch(stops, chosen, group, Gap { from, to })
  Int(stops[to].position) - stops[from].position > limit
}

fn is_open(stops: [Stop], chosen: [Size?], group: Group, stop: Int) -> Bool {
  stops[stop].is_open and not is_in(group, chosen[stop])
}

fn is_in(group: Group, camp: Size?) -> Bool { camp is some(position) and has(group, position) }
