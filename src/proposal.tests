// Each day here is a date in July.
import random
import ../share/closure { plan_of, terms_of }
import ../share/conflicts { closures_from, Drawn, SmallCamp, SmallDay, walk }
import ../share/route { DayLimit, Leg, Length, route_of }
import ../share/season { saving_problem }

fn park_of(routes: [Route]) -> Park {
  trails = routes.map(route => Trail { id: route.name, route })
  camps = SmallCamp.all.map(it => park.Camp { id: it.name, name: it.name, district_id: "all" })
  Park { name: "Park", today: 0, districts: [], camps, trails }
}

// The park in fixtures.tests.
fn outcome(
  needs: [(Str, Int)],
  closures: [Closure] = [],
  crest_limit: DayLimit = 12,
) -> List<Text> {
  crest = route_of(crest_limit, [(5, "Aspen"), (6, "Birch"), (5, "Cedar"), (6, "Dune")], 5)
  river = Route { ..route_of(10, [(4, "Cedar"), (5, "Elm")], 6), name: "River" }
  asked = needs.map(((camp_id, nights)) => Need { camp_id, nights })
  found = propose(park_of([crest, river]), closures, Span { first: 1, last: 31 }, asked)
  found.rests.map(it => "{it.camp_id} {it.span.first}-{it.span.last}")
    + found.left_out.map(it => match it.why {
      :needed_by(trail) => "{it.camp_id} is needed by {trail}"
      :longest(span) => "{it.camp_id} could have {span.nights()}"
      :no_free_night => "{it.camp_id} has no night"
    })
}

test "the first camp gets the earliest dates" {
  expect outcome([("Birch", 10), ("Aspen", 10)]) == ["Birch 1-10", "Aspen 11-20"]
  expect outcome([("Aspen", 10), ("Birch", 10)]) == ["Aspen 1-10", "Birch 11-20"]
}

test "a camp starts later if that leaves room for the next" {
  expect outcome([("Aspen", 10), ("Birch", 10)], [plan_of("1", "Cedar", 11, 31)])
    == ["Aspen 11-20", "Birch 1-10"]
}

test "a camp that can't fit is left out, with the reason" {
  expect outcome([("Aspen", 20), ("Birch", 12)]) == ["Aspen 1-20", "Birch could have 11"]
  expect outcome([("Aspen", 20), ("Birch", 11)]) == ["Aspen 1-20", "Birch 21-31"]
  expect outcome([("Elm", 5), ("Cedar", 10), ("Dune", 10)])
    == ["Cedar 1-10", "Dune 11-20", "Elm is needed by River"]
}

test "two camps may rest together where three can't" {
  expect outcome([("Aspen", 10), ("Birch", 10)], [plan_of("1", "Cedar", 1, 5)], crest_limit: 17)
    == ["Aspen 1-10", "Birch 6-15"]
}

test "a gap elsewhere isn't in the way, but no rest widens one or overlaps its camp's plan" {
  closures = [plan_of("1", "Elm", 1, 31), plan_of("2", "Aspen", 5, 6)]
  expect outcome([("Aspen", 10)], closures) == ["Aspen 7-16"]
  expect outcome([("Cedar", 5)], closures) == ["Cedar has no night"]
}

test "dates that are published and no longer planned close a camp, but aren't its plan" {
  moved = Closure { ..plan_of("1", "Birch", 32, 41), published: terms_of(1, 10) }
  expect outcome([("Cedar", 5)], [moved]) == ["Cedar 11-15"]
  expect outcome([("Birch", 5)], [moved]) == ["Birch 1-5"]
}

// ## Against a plain model, which tries every date for every camp

// Whether a walker would find each of these rests harmless.
fn suit_a_walker(park: Park, closures: [Closure], rests: [Rest]) -> Bool {
  all = closures + rests.map(it => plan_of("rest", it.camp_id, it.span.first, it.span.last))
  rests.all(rest => {
    closure.clash(closures, rest.camp_id, rest.span) is none and rest.span.days().all(day => {
      park.trails.all(trail => walk(trail.route, all, day).all(ids => not ids.has("rest")))
    })
  })
}

// The first dates that fit, in the order of a dictionary.
fn by_trial(
  park: Park,
  closures: [Closure],
  season: Span,
  placed: [Rest],
  needs: [Need],
) -> List<Rest>? {
  if not suit_a_walker(park, closures, placed) { return none }
  need = needs.first() else return some(copy placed)
  for first in season.first..=season.last - need.nights + 1 {
    rest = Rest { camp_id: need.camp_id, span: Span { first, last: first + need.nights - 1 } }
    if by_trial(park, closures, season, placed + [rest], needs[1..]) is some(found) { return found }
  }

  none
}

fn longest_by_trial(
  park: Park,
  closures: [Closure],
  season: Span,
  placed: [Rest],
  camp_id: Text,
) -> Span? {
  for nights in reverse 1..=season.nights() {
    if by_trial(park, closures, season, placed, [Need { camp_id, nights }]) is some(found) {
      return found.last()?.span
    }
  }

  none
}

// The trails may be loops, and need two or three camps in a row to be closed for most of their
// gaps.
fn random_route(edit rng: random.Rng, name: Name) -> Route {
  var route = Route { ..route_of(12, [], 4), name }
  for id in 0..2 + rng.below(6) {
    camp_id = SmallCamp.all[rng.below(6)].name
    route.legs.push(Leg { id, distance: Length.units(25 + 5 * rng.below(9)), camp_id })
  }

  route
}

test "a proposal is what trying every date would give, and can be saved" {
  set_time_limit(120s)
  var rng = random.new(each(0..500))
  park = park_of([random_route(edit rng, "One"), random_route(edit rng, "Two")])
  closures = closures_from(List.filled_by(rng.below(5), _ => Drawn {
    camp: SmallCamp.all[rng.below(6)],
    first: rng.below(12),
    extra: rng.below(4),
    published_first: if rng.below(3) == 0 { rng.below(12) } else { none },
  }))

  var needs = SmallCamp.all.map(camp => Need { camp_id: camp.name, nights: 1 + rng.below(6) })
  rng.shuffle(edit needs)
  needs.truncate(5)
  season = Span { first: 2, last: 11 }

  var included = List<Need>(), rests = List<Rest>()
  for need in needs {
    if by_trial(park, closures, season, [], included + [need]) is some(found) {
      included.push(need)
      rests = found
    }
  }

  proposal = propose(park, closures, season, needs)
  expect proposal.rests == rests
  expect proposal.left_out.map(it => it.camp_id)
    == needs.filter(need => not included.has(need)).map(need => need.camp_id)
  for left in proposal.left_out {
    alone = [plan_of("alone", left.camp_id, 0, 0)]
    broken = park.trails.first_where(trail => not walk(trail.route, alone, 0).is_empty())
    expect left.why
      == match (broken, longest_by_trial(park, closures, season, rests, left.camp_id)) {
        (some(trail), _) => Explanation.needed_by(trail.route.name)
        (none, some(span)) => :longest(span)
        (none, none) => :no_free_night
      }
  }

  // The check at saving agrees with the walker, whether or not the dates have been tampered with.
  if rests.is_empty() { return }
  expect saving_problem(park, closures, rests) is none
  rests[0].span = Span { first: rests[0].span.first, last: rests[0].span.last + 1 }
  expect (saving_problem(park, closures, rests) is none) == suit_a_walker(park, closures, rests)
}
