// Rules 1, 2, 14 and 16 for one date, as the claims state them. None of this runs. Keep it apart
// from the code that finds the gaps, so that one slip can't change both.
import ./closure { Closure, Terms }
import ./days { Day }
import ./gaps { Gap }
import ./park { Trail }
import ./route { Route }

// The ids of the camps that are closed on this day.
pub spec fn closed_on(closures: [Closure], day: Day) -> [Text] {
  claim every id: Text {
    result.has(id) == any closure in closures { closure.camp_id == id and closure.closes_on(day) }
  }

  closures.filter(closure => closure.closes_on(day)).map(closure => closure.camp_id)
}

pub spec fn is_gap(route: Route, closures: [Closure], day: Day, gap: Gap) -> Bool {
  route.is_gap(closed_on(closures, day), gap)
}

pub spec fn is_unusable(route: Route, closures: [Closure], day: Day) -> Bool {
  any gap: Gap { is_gap(route, closures, day, gap) }
}

// Whether a trail would be unusable as it's `entered`, and isn't as it's `saved`, or is new.
pub spec fn becomes_unusable(saved: Route?, entered: Route, closures: [Closure], day: Day) -> Bool {
  is_unusable(entered, closures, day)
    and not (saved is some(route) and is_unusable(route, closures, day))
}

// Whether this would be a gap if one more camp were closed that day.
pub spec fn would_be_gap(
  route: Route,
  others: [Closure],
  camp_id: Text,
  day: Day,
  gap: Gap,
) -> Bool {
  route.is_gap(closed_on(others, day) + [camp_id], gap)
}

pub spec fn is_responsible(closure: Closure, route: Route, gap: Gap, day: Day) -> Bool {
  closure.closes_on(day) and route.is_inside(gap, closure.camp_id)
}

// Whether `ids` names all the closures that are responsible for a gap, and no others.
pub spec fn names_responsible(
  ids: [Text],
  route: Route,
  closures: [Closure],
  day: Day,
  gap: Gap,
) -> Bool {
  (every closure in closures {
    if is_responsible(closure, route, gap, day) { ids.has(closure.id) }
  })
    and every id in ids {
      any closure in closures {
        closure.id == id and is_responsible(closure, route, gap, day)
      }
    }
}

// ## Resting several camps

// Whether these camps may all rest on this day. None has a plan for it, or would be inside a gap.
pub spec fn may_rest(trails: [Trail], closures: [Closure], resting: [Text], day: Day) -> Bool {
  (every id in resting { not is_planned(closures, id, day) })
    and every trail in trails { is_harmless(trail.route, closed_on(closures, day), resting) }
}

pub spec fn is_planned(closures: [Closure], camp_id: Str, day: Day) -> Bool {
  any closure in closures {
    closure.camp_id == camp_id and closure.planned is some(plan) and plan.span().has(day)
  }
}

pub spec fn is_harmless(route: Route, closed: [Text], resting: [Text]) -> Bool {
  every gap: Gap {
    if route.is_gap(closed + resting, gap) {
      every id in resting { not route.is_inside(gap, id) }
    }
  }
}

pub proof fn same_camps_do_the_same(
  route: Route,
  closed: [Text],
  resting: [Text],
  closed_too: [Text],
  resting_too: [Text],
) {
  require every id: Text {
    closed.has(id) == closed_too.has(id) and resting.has(id) == resting_too.has(id)
  }

  claim is_harmless(route, closed, resting) == is_harmless(route, closed_too, resting_too)

  prove every stop: Int {
    route.is_open(closed + resting, stop) == route.is_open(closed_too + resting_too, stop)
  }
}

proof fn fewer_are_harmless(route: Route, closed: [Text], resting: [Text], fewer: [Text]) {
  require is_harmless(route, closed, resting) and every id in fewer { resting.has(id) }
  claim is_harmless(route, closed, fewer)

  prove every gap: Gap {
    if route.is_gap(closed + fewer, gap) {
      every id in fewer { not route.is_inside(gap, id) }
    }
  } by {
    route.closing_more_mends_nothing(closed + fewer, closed + resting, gap)
  }
}

pub proof fn fewer_may_rest(
  trails: [Trail],
  closures: [Closure],
  resting: [Text],
  fewer: [Text],
  day: Day,
) {
  require every id in fewer { resting.has(id) }
  claim if may_rest(trails, closures, resting, day) { may_rest(trails, closures, fewer, day) }

  if may_rest(trails, closures, resting, day) {
    prove every trail in trails { is_harmless(trail.route, closed_on(closures, day), fewer) } by {
      fewer_are_harmless(trail.route, closed_on(closures, day), resting, fewer)
    }
  }
}
