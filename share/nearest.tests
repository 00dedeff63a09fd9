import ./closure { plan_of }
import ./conflicts { closures_from, Drawn, small_park, SmallCamp, SmallDay, walk }

const allowed = Span { first: 5, last: 40 }

fn starts(
  others: [Closure],
  camp_id: Str,
  first: Day,
  last: Day,
  aim: Aim = :every_trail,
) -> List<Day> {
  search = Search { trails: small_park().trails, others, camp_id, aim }
  search.nearest(Span { first, last }, allowed).map(span => span.first)
}

test "the nearer side comes first, and a tie goes to the later dates" {
  neighbor = [plan_of("D", "d", 15, 20)]
  expect starts(neighbor, "c", 14, 17) == [11, 21]
  expect starts(neighbor, "c", 16, 19) == [21, 11]
  expect starts(neighbor, "c", 17, 20) == [21, 11]
}

test "dates that have passed, or are too far off, aren't offered" {
  expect starts([plan_of("D", "d", 8, 20)], "c", 6, 9) == [21]
  expect starts([plan_of("D", "d", 9, 37)], "c", 30, 33) == [5]
  expect starts([plan_of("D", "d", 8, 37)], "c", 30, 33).is_empty()
}

test "dates that mend one trail aren't offered if they break another" {
  expect starts([plan_of("D", "d", 5, 20), plan_of("E", "e", 23, 25)], "c", 18, 20) == [26]
}

test "the camp's other plans are avoided" {
  expect starts([plan_of("D", "d", 5, 20), plan_of("C", "c", 22, 24)], "c", 18, 20) == [25]
}

test "a camp that a trail can't do without has no such dates" {
  expect starts([], "b", 10, 12, each(:every_trail, :own_part)).is_empty()
}

test "a gap that other closures leave only matters to the aim of keeping every trail" {
  others = [plan_of("B", "b", 5, 30), plan_of("E", "e", 5, 12)]
  expect starts(others, "f", 10, 12) == [31]
  expect starts(others, "f", 10, 12, :own_part) == [13]
}

test "a walker can finish every trail on the dates that are offered, and on none that are nearer" (
  drawn: List<Drawn>,
  camp: SmallCamp,
  first: SmallDay,
  extra: SmallDay,
) {
  (others, last) = (closures_from(drawn), first + extra % 5)
  works = List.filled_by(50, day => {
    closures = others + [plan_of("new", camp.name, day, day)]
    closure.clash(others, camp.name, Span { first: day, last: day }) is none
      and small_park().trails.all(trail => walk(trail.route, closures, day).is_empty())
  })

  var possible = List<Day>()
  for start in allowed.first..=allowed.last - (last - first) {
    if not works[start..=start + last - first].has(false) { possible.push(start) }
  }

  offered = starts(others, camp.name, first, last)
  expect offered.first() == possible.min_by(start => ((start - first).abs(), -start))
  expect offered.all(start => possible.has(start))
}

test "the planner looks from today to five years ahead" {
  (park, wanted) = (small_park(), Span { first: 6, last: 7 })
  expect offers(park, [plan_of("D", "d", 7, 1829)], "c", wanted, :every_trail)
    == [Span { first: 5, last: 6 }, Span { first: 1830, last: 1831 }]
  expect offers(park, [plan_of("D", "d", 6, 1830)], "c", wanted, :every_trail).is_empty()
  expect needed_by(park, "b")?.id == "crest" and needed_by(park, "c") is none
}
