// A trail through these camps, each given with its distance from the stop before.
pub fn route_of(day_limit: DayLimit, camps: [(Distance, Str)], last_leg: Distance) -> Route {
  var legs = List<Leg>()
  for id, (distance, camp_id) in camps { legs.push(Leg { id, distance, camp_id }) }
  Route { name: "Crest", unit: :miles, day_limit, start: "West", legs, last_leg, finish: "East" }
}

fn crest() -> Route { route_of(12, [(5, "a"), (7, "b"), (5.1, "c"), (4, "d")], 8) }

test "a gap of exactly the limit is fine, and a tenth more isn't" {
  expect crest().gaps(["a"]).is_empty()
  expect crest().gaps(["b"]) == [Gap { from: 1, to: 3 }]
  expect crest().length_of(Gap { from: 1, to: 3 }) == 12.1
}

test "closures that are harmless apart can leave a gap together" {
  expect crest().gaps([each("c", "d")]).is_empty()
  expect crest().gaps(["d", "c"]) == [Gap { from: 2, to: 5 }]
  expect crest().camps_inside(Gap { from: 2, to: 5 }) == ["c", "d"]
}

test "a trail's ends are always open" {
  expect crest().gaps(["a", "b", "c", "d"]) == [Gap { from: 0, to: 5 }]
  expect crest().length() == 29.1
  expect route_of(12, [], 12).gaps([]).is_empty()
}

test "a camp that a loop passes twice can leave two gaps" {
  lollipop = route_of(10, [(6, "stem"), (5, "top"), (5, "stem")], 6)
  expect lollipop.gaps(["stem"]) == [Gap { from: 0, to: 2 }, Gap { from: 2, to: 4 }]
}

// Staff rely on this when they count plans and published closures together.
test "reopening a camp never makes a trail unusable" (
  legs: List<(Distance, u8)>,
  limit: DayLimit,
  closed: List<u8>,
) {
  var route = route_of(limit, [], 0)
  for id, (distance, camp) in legs {
    route.legs.push(Leg { id, distance, camp_id: "camp {camp % 8}" })
  }

  ids: List<Text> = closed.map(camp => "camp {camp % 8}")
  if not ids.is_empty() and route.gaps(ids).is_empty() { expect route.gaps(ids[1..]).is_empty() }
}

test "a limit is written with its unit's name" {
  expect route_of(14, [], 1).limit_text() == "14 miles"
    and route_of(1, [], 1).limit_text() == "1 mile"
  expect Route { ..route_of(19.3, [], 1), unit: :kilometers }.limit_text() == "19.3 kilometers"
}
