import ./closure { plan_of }
import ./conflicts { closures_from, Drawn, SmallCamp, SmallDay, walk }
import ./route { Leg, Length, route_of }

fn crest(day_limit: route.DayLimit) -> Route {
  route_of(day_limit, [(5, "a"), (6, "b"), (5, "c"), (6, "d")], 5)
}

test "dates that have passed, or are unusable already, aren't warned of" {
  closures = [plan_of("B", "b", 1, 30), plan_of("C", "c", 10, 12)]
  shorter = Trail { id: "crest", route: crest(10) }
  expect dates_of(new_conflicts(shorter, crest(12), closures, 5))
    == [Span { first: 5, last: 9 }, Span { first: 13, last: 30 }]
  expect new_conflicts(shorter, crest(each(9, 10)), closures, 5).is_empty()
  expect new_conflicts(shorter, none, closures, 31).is_empty()
  expect new_conflicts(shorter, none, [], 5).is_empty()
}

test "a warning covers its dates, in whatever order and pieces they come" {
  (trail, closures) = (Trail { id: "crest", route: crest(10) }, [plan_of("B", "b", 10, 20)])
  (early, late) =
    (Span { first: Int.min_value(), last: 14 }, Span { first: 15, last: Int.max_value() })
  expect first_unwarned(trail, none, closures, 5, [late, early]) is none
  expect first_unwarned(trail, none, closures, 5, [early]) == Span { first: 15, last: 20 }
  backwards = Span { first: 18, last: 12 }
  expect first_unwarned(trail, none, closures, 5, [backwards])?.first == 10
}

fn drawn_route(camps: [(SmallDay, SmallCamp)]) -> Route {
  var drawn = route_of(10, [], 4)
  for id, (steps, camp) in camps[..min(camps.size, 8)] {
    drawn.legs.push(Leg { id, distance: Length.units(steps * 5), camp_id: camp.name })
  }

  drawn
}

test "a warning has each gap on the days when a walker could finish the old route and not the new" (
  old_camps: List<(SmallDay, SmallCamp)>?,
  new_camps: List<(SmallDay, SmallCamp)>,
  drawn: List<Drawn>,
  today: SmallDay,
) {
  (saved, entered) = (old_camps.map(camps => drawn_route(camps)), drawn_route(new_camps))
  closures = closures_from(drawn)
  found = new_conflicts(Trail { id: "loop", route: entered }, saved, closures, today)
  for day in 0..45 {
    is_stuck_now = saved is some(old_route) and not walk(old_route, closures, day).is_empty()
    expect found.count(it => it.span.has(day))
      == if day < today or is_stuck_now { 0 } else { walk(entered, closures, day).size }
  }
}
