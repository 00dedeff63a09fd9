// Rule 14: the dates on which a new or changed trail would be unusable, and isn't now.
import ./closure { Closure }
import ./conflicts { Conflict, tells_of }
import ./days { Day, has_day, Span }
import ./gaps { Gap }
import ./park { Trail }
import ./route { Route }
import ./rule_book { becomes_unusable, is_gap, is_unusable }

// The dates that an officer was warned of, and those of them that they were told visitors will see.
pub data Warned { dates: List<Span> = [], for_visitors: List<Span> = [] }

// The conflicts on the new dates, from today on, for a calendar with these closures. `saved` is
// none if the trail is new.
pub fn new_conflicts(
  trail: Trail,
  saved: Route?,
  closures: [Closure],
  today: Day,
) -> List<Conflict> {
  require trail.route.gaps([]).is_empty() and saved?.gaps([]).is_empty() != false  // Rule 11
  claim every conflict in result { conflict.is_true(trail, closures) }
  claim every conflict in result {
    every day: Day {
      if conflict.span.has(day) {
        day >= today and becomes_unusable(saved, trail.route, closures, day)
      }
    }
  }

  claim every day: Day {
    every gap: Gap {
      if day >= today
          and becomes_unusable(saved, trail.route, closures, day)
          and is_gap(trail.route, closures, day, gap) {
        tells_of(result, trail.id, gap, day)
      }
    }
  }

  already: List<Conflict> = if saved is some(route) {
    conflicts.on_trail(Trail { id: trail.id, route }, closures, today)
  } else {
    []
  }

  unusable = dates_of(already)
  prove every day: Day {
    if day >= today {
      has_day(unusable, day) == (saved is some(route) and is_unusable(route, closures, day))
    }
  }

  conflicts.on_trail(trail, closures, today).flat_map(conflict => cut(conflict, unusable))
}

// What's left of a conflict without these days.
pub fn cut(conflict: Conflict, spans: [Span]) -> List<Conflict> {
  claim every part in result {
    part == Conflict { ..conflict, span: part.span }
      and part.span.first <= part.span.last
      and every day: Day {
        if part.span.has(day) { conflict.span.has(day) and not has_day(spans, day) }
      }
  }

  claim every day: Day {
    if conflict.span.has(day) and not has_day(spans, day) {
      any part in result { part.span.has(day) }
    }
  }

  conflict.span.outside(spans).map(span => Conflict { ..conflict, span })
}

pub fn dates_of(found: [Conflict]) -> List<Span> { found.map(conflict => conflict.span) }

// The first run of those dates that isn't among the ones that someone was `shown`.
pub fn first_unwarned(
  trail: Trail,
  saved: Route?,
  closures: [Closure],
  today: Day,
  shown: [Span],
) -> Span? {
  require trail.route.gaps([]).is_empty() and saved?.gaps([]).is_empty() != false
  claim (result is none) == warns_of_all(shown, saved, trail.route, closures, today)

  found = new_conflicts(trail, saved, closures, today)
  news = try found.first_where(conflict => not conflict.span.outside(shown).is_empty())
  span = copy news.span.outside(shown)[0]
  prove span.has(span.first) and news.span.has(span.first) and not has_day(shown, span.first)
  span
}

pub spec fn warns_of_all(
  shown: [Span],
  saved: Route?,
  entered: Route,
  closures: [Closure],
  today: Day,
) -> Bool {
  every day: Day {
    if day >= today and becomes_unusable(saved, entered, closures, day) { has_day(shown, day) }
  }
}
