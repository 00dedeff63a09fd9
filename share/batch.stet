// Several closures that are published with one press, and the gaps that they leave together.
import ./closure { Closure, nights_to_keep }
import ./conflicts { Conflict, tells_of }
import ./days { Day }
import ./gaps { Gap }
import ./park { Park, Trail }
import ./rule_book { closed_on, is_gap, is_responsible, is_unusable }

// What visitors would see if the closures with the `ticked` ids were published, and no others.
pub fn once_published(closures: [Closure], ticked: [Text], today: Day) -> List<Closure> {
  closures.filter_map(closure => {
    if not ticked.has(closure.id) { return closure.as_published() }
    kept = nights_to_keep(closure.kept, closure.published, closure.planned, today)
    if closure.planned is none and kept.is_empty() { return none }
    Closure { ..closure, published: closure.planned, kept }
  })
}

// Rule 8: whether `shown` has every gap that a ticked closure is responsible for, from today on.
pub spec fn warns_of_all(shown: [Conflict], park: Park, after: [Closure], ticked: [Text]) -> Bool {
  every trail in park.trails {
    every day: Day {
      every gap: Gap {
        if day >= park.today and is_gap(trail.route, after, day, gap) and any closure in after {
          ticked.has(closure.id) and is_responsible(closure, trail.route, gap, day)
        } {
          tells_of(shown, trail.id, gap, day)
        }
      }
    }
  }
}

// The harm that the warning is there to prevent. If the officer wasn't warned of a day, a trail
// that visitors could walk then can still be walked, so long as only ticked closures have changed.
pub proof fn nobody_is_stranded_unawares(
  shown: [Conflict],
  park: Park,
  before: [Closure],
  after: [Closure],
  ticked: [Text],
  trail: Trail,
  day: Day,
) {
  require warns_of_all(shown, park, after, ticked) and park.trails.has(trail) and day >= park.today
  require every closure in after { ticked.has(closure.id) or before.has(closure) }
  require every conflict in shown { conflict.trail_id != trail.id or not conflict.span.has(day) }
  require not is_unusable(trail.route, before, day)
  claim not is_unusable(trail.route, after, day)

  prove every gap: Gap { not is_gap(trail.route, after, day, gap) } by {
    if is_gap(trail.route, after, day, gap) {
      inside = trail.route.camps_inside(gap)
      prove trail.route.is_gap(inside, gap)
      trail.route.closing_more_mends_nothing(inside, closed_on(before, day), gap)
    }
  }
}

// The conflicts that the ticked closures share the blame for, from today on. `after` is what
// visitors see once they're all published, since one may mend a gap that another would leave.
pub fn caused_by(park: Park, after: [Closure], ticked: [Text]) -> List<Conflict> {
  claim warns_of_all(result, park, after, ticked)

  // There are no false alarms.
  claim every conflict in result {
    conflict.span.first >= park.today
      and (any id in conflict.closure_ids { ticked.has(id) })
      and any trail in park.trails { conflict.is_true(trail, after) }
  }

  found = conflicts.in_park(park, after, park.today)
  caused = found.filter(it => it.closure_ids.any(id => ticked.has(id)))
  prove every trail in park.trails {
    every day: Day {
      every gap: Gap {
        every closure in after {
          if day >= park.today
              and is_gap(trail.route, after, day, gap)
              and ticked.has(closure.id)
              and is_responsible(closure, trail.route, gap, day) {
            tells_of(caused, trail.id, gap, day)
          }
        }
      }
    }
  } by {
    prove conflicts.misses_none(found, trail, after, day)
    is_named(found, trail, after, closure, day, gap)
  }

  caused
}

proof fn is_named(
  found: [Conflict],
  trail: Trail,
  after: [Closure],
  closure: Closure,
  day: Day,
  gap: Gap,
) {
  require conflicts.misses_none(found, trail, after, day) and after.has(closure)
  require is_gap(trail.route, after, day, gap) and is_responsible(closure, trail.route, gap, day)
  claim any conflict in found {
    conflict.trail_id == trail.id
      and conflict.gap == gap
      and conflict.span.has(day)
      and conflict.closure_ids.has(closure.id)
  }
}

// The first of those conflicts that isn't among the ones that the officer was `shown`.
pub fn first_unwarned(
  park: Park,
  after: [Closure],
  ticked: [Text],
  shown: [Conflict],
) -> Conflict? {
  claim if result is none { warns_of_all(shown, park, after, ticked) }
  claim if shown == caused_by(park, after, ticked).map(it => Conflict { ..it, closure_ids: [] }) {
    result is none
  }

  caused_by(park, after, ticked).first_where(conflict => not conflict.is_among(shown))
}

// As in "Published 2 new closures, 1 change and 1 cancellation."
pub fn summary(ticked: [Closure]) -> Text {
  kinds = [
    (ticked.count(it => it.status() is :planned), "new closure"),
    (ticked.count(it => it.status() is :changed), "change"),
    (ticked.count(it => it.status() is :canceled), "cancellation"),
  ]

  // `locale.list` would put a comma before the "and".
  var counts =
    kinds.filter(((count, _)) => count > 0).map(((count, noun)) => count.with_noun(noun, "{noun}s"))
  last = counts.pop() else panic("nothing was published")
  if counts.is_empty() { "Published {last}." } else { "Published {counts.join(", ")} and {last}." }
}
