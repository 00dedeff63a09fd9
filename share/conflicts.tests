import tasks
import ./closure { plan_of, terms_of }
import ./route { Leg, Length, route_of }

// Any one camp on Crest can close, apart from b. River shares c, and can't do without both c and e.
pub fn small_park() -> Park {
  crest = route_of(12, [(5, "a"), (7, "b"), (5.1, "c"), (4, "d")], 8)
  river = route_of(10, [(4, "c"), (5, "e"), (3, "f")], 3)
  trails: List<Trail> = [Trail { id: "crest", route: crest }, Trail { id: "river", route: river }]
  Park { name: "Park", today: 5, districts: [], camps: [], trails }
}

fn summary(closures: [Closure], from: Day) -> List<Text> {
  in_park(small_park(), closures, from).map(it => {
    "{it.trail_id} {it.gap.from}-{it.gap.to} on {it.span.first}-{it.span.last} by {it.closure_ids.join(" ")}"
  })
}

test "a conflict lasts just while its closures overlap" {
  closures = [plan_of("D", "d", 15, 30), plan_of("C", "c", 10, 20)]
  expect summary(closures, 0) == ["crest 2-5 on 15-20 by C D"]
  expect summary(closures, 18) == ["crest 2-5 on 18-20 by C D"]
  expect summary(closures, 21).is_empty()
  expect summary([plan_of("D", "d", 21, 30), plan_of("C", "c", 10, 20)], 0).is_empty()
  expect summary([], 0).is_empty()
}

test "a closure elsewhere on the trail isn't blamed, and doesn't cut a conflict in two" {
  closures = [plan_of("C", "c", 10, 20), plan_of("D", "d", 10, 20), plan_of("A", "a", 12, 14)]
  expect summary(closures, 0) == ["crest 2-5 on 10-20 by C D"]
}

test "a shared camp can break two trails, and a wider gap is a new conflict" {
  closures = [plan_of("C", "c", 10, 20), plan_of("E", "e", 20, 25), plan_of("B", "b", 8, 11)]
  expect summary(closures, 0)
    == ["crest 1-3 on 8-9 by B", "crest 1-4 on 10-11 by B C", "river 0-3 on 20-20 by C E"]
}

test "a trial is only blamed for the gaps that its camp is in" {
  others = [plan_of("B", "b", 10, 12), plan_of("E", "e", 14, 30)]
  expect caused_by(small_park(), others, "f", Span { first: 10, last: 13 }).is_empty()
  expect caused_by(small_park(), others, "c", Span { first: 13, last: 15 })
      .map(it => (it.trail_id, it.span))
    == [("river", Span { first: 14, last: 15 })]
}

test "a warning covers the same gap on the same days, or on fewer" {
  shown = Conflict {
    trail_id: "crest",
    gap: Gap { from: 1, to: 3 },
    span: Span { first: 5, last: 9 },
    closure_ids: [],
  }

  expect Conflict { ..shown, span: Span { first: each(5, 6), last: 9 } }.is_among([shown])
  expect not Conflict { ..shown, span: Span { first: 4, last: 9 } }.is_among([shown])
  expect not Conflict { ..shown, span: Span { first: 5, last: 10 } }.is_among([shown])
  expect not Conflict { ..shown, gap: Gap { from: 1, to: 4 } }.is_among([shown])
  expect not Conflict { ..shown, trail_id: "river" }.is_among([shown])
}

// The officer's list tries out every closure that's waiting, whenever anything changes.
test "trying out a closure doesn't work through the other weeks" {
  var route = route_of(12, [], 5), others = List<Closure>()
  for id in 0..200 {
    route.legs.push(Leg { id, distance: 5, camp_id: "camp {id}" })
  }

  for i in 0..1_000 {
    first = 7 + i / 4 * 7
    others.push(plan_of("{i}", "camp {i % 40 * 5}", first, first + 6))
  }

  park = Park { ..small_park(), trails: [Trail { id: "long", route }] }
  caused = tasks.isolated(limits: tasks.Limits { cpu: :total(2s) }, () => {
    List.filled_by(
      others.size,
      i => caused_by(park, others, "camp {i % 40 * 5 + 1}", others[i].terms().span()),
    )
  })

  for i, neighbor in others {
    expect caused[i].map(it => (it.span, it.closure_ids))
      == [(neighbor.terms().span(), [neighbor.id, trial_id])]
  }
}

// ## Against a plain model

pub type SmallDay = Int where 0 <= it <= 20
pub type SmallCamp = a | b | c | d | e | f
pub data Drawn { camp: SmallCamp, first: SmallDay, extra: SmallDay, published_first: SmallDay? }

pub fn closures_from(drawn: [Drawn]) -> List<Closure> {
  List.filled_by(min(drawn.size, 8), i => Closure {
    ..plan_of("{i}", drawn[i].camp.name, drawn[i].first, drawn[i].first + drawn[i].extra),
    published: drawn[i].published_first.map(first => terms_of(first, first + 3)),
  })
}

// Walks the trail, and gives the ids of the closures in each stretch that took more than a day.
pub fn walk(route: Route, closures: [Closure], day: Day) -> List<List<Text>> {
  var too_long = List<List<Text>>(), passed = List<Text>(), walked = 0
  for leg in route.legs {
    walked += leg.distance.units
    here =
      closures.filter(it => it.camp_id == leg.camp_id and it.spans().any(span => span.has(day)))
    for closure in here { passed.push(closure.id) }
    if not here.is_empty() { continue }
    if walked > route.day_limit.units { too_long.push(passed) }
    (passed, walked) = ([], 0)
  }

  if walked + route.last_leg.units > route.day_limit.units { too_long.push(passed) }
  too_long
}

test "the conflicts are what a walker would find on each day" (drawn: List<Drawn>, from: SmallDay) {
  (park, closures) = (small_park(), closures_from(drawn))
  found = in_park(park, closures, from)
  for trail in park.trails {
    for day in 0..45 {
      listed = found
        .filter(it => it.trail_id == trail.id and it.span.has(day))
        .sorted_by(it => it.gap.from)
      expect listed.map(it => it.closure_ids)
        == if day < from { [] } else { walk(trail.route, closures, day) }
    }
  }
}

test "closures on other nights change neither a warning nor, by much, the work that it takes" (
  drawn: List<Drawn>,
  camp: SmallCamp,
  first: SmallDay,
  extra: SmallDay,
) {
  (others, span) = (closures_from(drawn), Span { first, last: first + extra })
  later =
    List.filled_by(1_000, i => plan_of("later {i}", SmallCamp.all[i % 6].name, 50 + i, 52 + i))
  among_many = tasks.isolated(limits: tasks.Limits { cpu: :total(50ms) }, () => {
    caused_by(small_park(), others + later, camp.name, span)
  })

  expect among_many == caused_by(small_park(), others, camp.name, span)
}

// The claims leave these open: that a gap is listed once, in as few runs as can be, with its
// closures in the trail's order.
test "on any trail, each run of days is one conflict" (
  camps: List<(SmallDay, SmallCamp)>,
  drawn: List<Drawn>,
) {
  var route = route_of(10, [], 4)
  for id, (steps, camp) in camps[..min(camps.size, 8)] {
    route.legs.push(Leg { id, distance: Length.units(steps * 5), camp_id: camp.name })
  }

  closures = closures_from(drawn)
  found = in_park(Park { ..small_park(), trails: [Trail { id: "loop", route }] }, closures, 0)
  for day in 0..45 {
    listed = found.filter(it => it.span.has(day)).sorted_by(it => it.gap.from)
    expect listed.map(it => it.closure_ids)
      == walk(route, closures, day).map(ids => without_repeats(ids))
    for ending in listed.filter(it => it.span.last == day) {
      expect not found.any(it => {
        it.span.first == day + 1 and it.gap == ending.gap and it.closure_ids == ending.closure_ids
      })
    }
  }
}

// A loop can pass a closed camp twice in one gap.
fn without_repeats(ids: [Text]) -> List<Text> { Set.of(ids).map(id => id) }
