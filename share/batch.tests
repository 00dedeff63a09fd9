import ./closure { plan_of, terms_of }
import ./conflicts { closures_from, Drawn, small_park, walk }

fn published(id: Str, camp_id: Str, first: Day, last: Day) -> Closure {
  Closure { ..plan_of(id, camp_id, first, last), published: terms_of(first, last) }
}

fn warnings(closures: [Closure], ticked: [Text]) -> List<Text> {
  park = small_park()
  caused_by(park, once_published(closures, ticked, park.today), ticked)
    .map(it => "{it.span.first}-{it.span.last} by {it.closure_ids.join(" ")}")
}

test "two plans can leave a gap together that neither leaves alone" {
  closures = [plan_of("C", "c", 10, 20), plan_of("D", "d", 15, 30)]
  expect warnings(closures, [each("C", "D")]).is_empty()
  expect warnings(closures, ["C", "D"]) == ["15-20 by C D"]
}

test "neighbors that trade dates leave no gap if both are ticked" {
  closures = [
    Closure { ..published("C", "c", 10, 12), planned: terms_of(20, 22) },
    Closure { ..published("D", "d", 20, 22), planned: terms_of(10, 12) },
  ]

  expect warnings(closures, ["C"]) == ["20-22 by C D"]
  expect warnings(closures, ["C", "D"]).is_empty()
}

test "a gap that has passed, or that no ticked closure is part of, needs no warning" {
  expect warnings([plan_of("B", "b", 1, 6)], ["B"]) == ["5-6 by B"]
  canceled = Closure { ..published("C", "c", 1, 20), planned: none }
  closures = [published("B", "b", 1, 20), canceled, plan_of("F", "f", 1, 20)]
  expect warnings(closures, ["C", "F"]).is_empty()
}

test "the warnings are what a walker would find at the ticked closures" (
  drawn: List<Drawn>,
  ticks: u8,
  cancellations: u8,
) {
  var closures = closures_from(drawn), ticked = List<Text>(), after = List<Closure>()
  for i, edit closure in closures {
    if closure.published is not none and (cancellations >> i) & 1 == 1 { closure.planned = none }
    is_ticked = (ticks >> i) & 1 == 1
    if is_ticked { ticked.push(closure.id) }
    span = (if is_ticked { closure.planned } else { closure.published })?.span() else continue
    after.push(plan_of(closure.id, closure.camp_id, span.first, span.last))
  }

  park = small_park()
  found = caused_by(park, once_published(closures, ticked, park.today), ticked)
  for trail in park.trails {
    for day in 0..45 {
      listed = found
        .filter(it => it.trail_id == trail.id and it.span.has(day))
        .sorted_by(it => it.gap.from)
      met = walk(trail.route, after, day).filter(ids => ids.any(id => ticked.has(id)))
      expect listed.map(it => it.closure_ids) == if day < park.today { [] } else { met }
    }
  }
}

test "the summary counts each kind, and leaves out one that has none" {
  new = plan_of("1", "a", 10, 12)
  changed = Closure { ..new, published: terms_of(20, 22) }
  canceled = Closure { ..changed, planned: none }
  expect summary([canceled, new, changed, new])
    == "Published 2 new closures, 1 change and 1 cancellation."
  expect summary([new, canceled, canceled]) == "Published 1 new closure and 2 cancellations."
  expect summary([changed, changed]) == "Published 2 changes."
}
