// Rules 1, 2 and 14 for one date, as the claims state them. None of this runs. Keep it apart from
// the code that finds the gaps, so that one slip can't change both.
import ./closure { Closure, Terms }
import ./days { Day }
import ./gaps { Gap }
import ./route { Route }

// The ids of the camps that are closed on this day.
pub spec fn closed_on(closures: [Closure], day: Day) -> [Text] {
  claim every id: Text {
    result.has(id) == any closure in closures { closure.camp_id == id and closure.closes_on(day) }
  }

  closures.filter(closure => closure.closes_on(day)).map(closure => closure.camp_id)
}

pub spec fn is_gap(route: Route, closures: [Closure], day: Day, gap: Gap) -> Bool {
  route.is_gap(closed_on(closures, day), gap)
}

pub spec fn is_unusable(route: Route, closures: [Closure], day: Day) -> Bool {
  any gap: Gap { is_gap(route, closures, day, gap) }
}

// Whether a trail would be unusable as it's `entered`, and isn't as it's `saved`, or is new.
pub spec fn becomes_unusable(saved: Route?, entered: Route, closures: [Closure], day: Day) -> Bool {
  is_unusable(entered, closures, day)
    and not (saved is some(route) and is_unusable(route, closures, day))
}

// Whether this would be a gap if one more camp were closed that day.
pub spec fn would_be_gap(
  route: Route,
  others: [Closure],
  camp_id: Text,
  day: Day,
  gap: Gap,
) -> Bool {
  route.is_gap(closed_on(others, day) + [camp_id], gap)
}

pub spec fn is_responsible(closure: Closure, route: Route, gap: Gap, day: Day) -> Bool {
  closure.closes_on(day) and route.is_inside(gap, closure.camp_id)
}

// Whether `ids` names all the closures that are responsible for a gap, and no others.
pub spec fn names_responsible(
  ids: [Text],
  route: Route,
  closures: [Closure],
  day: Day,
  gap: Gap,
) -> Bool {
  (every closure in closures {
    if is_responsible(closure, route, gap, day) { ids.has(closure.id) }
  })
    and every id in ids {
      any closure in closures {
        closure.id == id and is_responsible(closure, route, gap, day)
      }
    }
}
