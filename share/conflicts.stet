// When, and where, separate closures add up to an unusable trail.
import ./closure { closed_camps, Closure, Terms }
import ./days { Day, Span }
import ./gaps { Gap }
import ./park { Park, Trail }
import ./route { Route }
import ./rule_book { closed_on, is_gap, is_responsible, names_responsible, would_be_gap }

// A gap, for as long as the same closures are responsible for it. They're in the trail's order.
pub data Conflict { trail_id: Text, gap: Gap, span: Span, closure_ids: List<Text> }

// Whether this trail has just this gap on each of the conflict's days, by just those closures.
pub spec fn Conflict.is_true(self, trail: Trail, closures: [Closure]) -> Bool {
  @trail_id == trail.id and @span.first <= @span.last and every day: Day {
    if @span.has(day) { is_blamed(@closure_ids, trail.route, closures, day, @gap) }
  }
}

spec fn is_blamed(ids: [Text], route: Route, closures: [Closure], day: Day, gap: Gap) -> Bool {
  is_gap(route, closures, day, gap) and names_responsible(ids, route, closures, day, gap)
}

pub spec fn tells_of(found: [Conflict], trail_id: Str, gap: Gap, day: Day) -> Bool {
  any conflict in found {
    conflict.trail_id == trail_id and conflict.gap == gap and conflict.span.has(day)
  }
}

// Whether `found` has every gap that closures leave in this trail on this day. A gap with no camp
// inside it is no closure's doing, and rule 11 says that there are none.
pub spec fn misses_none(found: [Conflict], trail: Trail, closures: [Closure], day: Day) -> Bool {
  every gap: Gap {
    if is_gap(trail.route, closures, day, gap) and gap.from + 1 < gap.to {
      any conflict in found {
        conflict.gap == gap and conflict.span.has(day) and conflict.is_true(trail, closures)
      }
    }
  }
}

// Every conflict from this day on, the earliest first.
pub fn in_park(park: Park, closures: [Closure], from: Day) -> List<Conflict> {
  claim every conflict in result {
    conflict.span.first >= from and any trail in park.trails { conflict.is_true(trail, closures) }
  }

  claim every trail in park.trails {
    every day: Day {
      if day >= from { misses_none(result, trail, closures, day) }
    }
  }

  claim every i in 1..result.size { result[i - 1].span.first <= result[i].span.first }

  park.trails.flat_map(trail => on_trail(trail, closures, from)).sorted_by(it => it.span.first)
}

// The harm that the calendar is there to prevent. On a day that it doesn't mark, a walker at any
// open stop has another within a day's walk, until they reach the end.
pub proof fn an_unmarked_day_strands_nobody(
  park: Park,
  closures: [Closure],
  from: Day,
  trail: Trail,
  day: Day,
  here: Size,
) {
  require park.trails.has(trail) and trail.route.gaps([]).is_empty() and day >= from
  require every conflict in in_park(park, closures, from) {
    conflict.trail_id != trail.id or not conflict.span.has(day)
  }

  require here <= trail.route.legs.size and trail.route.is_open(closed_on(closures, day), here)
  claim any next in here + 1..=trail.route.legs.size + 1 {
    trail.route.is_open(closed_on(closures, day), next)
      and trail.route.position(next) - trail.route.position(here) <= trail.route.day_limit.units
  }

  next = trail.route.next_open(closed_on(closures, day), here + 1)
  prove not trail.route.is_gap([], Gap { from: here, to: next })
  prove not is_gap(trail.route, closures, day, Gap { from: here, to: next })
}

// ## One trail

pub fn on_trail(trail: Trail, closures: [Closure], from: Day) -> List<Conflict> {
  claim are_true(result, trail, closures, from)
  claim every day: Day {
    if day >= from { misses_none(result, trail, closures, day) }
  }

  nearby = closures.filter(closure => trail.route.has_camp(closure.camp_id))
  periods = steady_periods(nearby, from)
  var found = List<Conflict>()
  for done, period in periods {
    invariant are_true(found, trail, nearby, from)
    invariant every i in 0..done {
      every day: Day {
        if periods[i].has(day) { tells_of_all(found, trail, nearby, day) }
      }
    }

    add_period(edit found, trail, nearby, period, from)
  }

  prove every day: Day {
    every gap: Gap { agree(trail.route, closures, day, nearby, day, gap) }
  }

  prove are_true(found, trail, closures, from)
  prove every day: Day {
    if day >= from { tells_of_all(found, trail, closures, day) }
  }

  found
}

spec fn are_true(found: [Conflict], trail: Trail, closures: [Closure], from: Day) -> Bool {
  every conflict in found {
    conflict.span.first >= from and conflict.is_true(trail, closures)
  }
}

spec fn tells_of_all(found: [Conflict], trail: Trail, closures: [Closure], day: Day) -> Bool {
  every gap: Gap {
    if is_gap(trail.route, closures, day, gap) and gap.from + 1 < gap.to {
      tells_of(found, trail.id, gap, day)
    }
  }
}

// Whether two lists of closures, each on its own day, say the same of this gap.
spec fn agree(route: Route, a: [Closure], a_day: Day, b: [Closure], b_day: Day, gap: Gap) -> Bool {
  is_gap(route, a, a_day, gap) == is_gap(route, b, b_day, gap) and every ids: List<Text> {
    names_responsible(ids, route, a, a_day, gap) == names_responsible(ids, route, b, b_day, gap)
  }
}

// Whether `after` still tells of each gap and day that `before` did.
spec fn keeps_all(before: [Conflict], after: [Conflict], trail_id: Str) -> Bool {
  every gap: Gap {
    every day: Day {
      if tells_of(before, trail_id, gap, day) { tells_of(after, trail_id, gap, day) }
    }
  }
}

// Adds a period's conflicts, which are those of its first day.
fn add_period(
  edit found: List<Conflict>,
  trail: Trail,
  closures: [Closure],
  period: Span,
  from: Day,
) {
  proved require from <= period.first <= period.last and is_steady(closures, period)
  proved require are_true(found, trail, closures, from)
  claim are_true(found, trail, closures, from) and keeps_all(old found, found, trail.id)
  claim every day: Day {
    if period.has(day) { tells_of_all(found, trail, closures, day) }
  }

  gaps = gaps_on(trail.route, closures, period.first)
  prove every day: Day {
    every gap: Gap {
      if period.has(day) {
        agree(trail.route, closures, day, closures, period.first, gap)
      }
    }
  }

  for done, gap in gaps {
    invariant are_true(found, trail, closures, from) and keeps_all(old found, found, trail.id)
    invariant every i in 0..done {
      every day: Day {
        if period.has(day) { tells_of(found, trail.id, gaps[i], day) }
      }
    }

    closure_ids = responsible(trail, gap, closures, period.first).map(closure => closure.id)
    prove names_responsible(closure_ids, trail.route, closures, period.first, gap)
    next = Conflict { trail_id: trail.id, gap, span: period, closure_ids }
    prove next.is_true(trail, closures)
    add(edit found, next)
  }
}

fn gaps_on(route: Route, closures: [Closure], day: Day) -> List<Gap> {
  claim every gap: Gap { result.has(gap) == is_gap(route, closures, day, gap) }

  route.gaps(closed_camps(closures, day))
}

// A conflict that goes on from the day before is made longer, and isn't listed twice.
fn add(edit found: List<Conflict>, take next: Conflict) {
  position = found.find_last_where(earlier => {
    earlier.span.last + 1 == next.span.first
      and earlier.gap == next.gap
      and earlier.closure_ids == next.closure_ids
  })

  if position is some(i) { found[i].span.last = next.span.last } else { found.push(next) }
}

// The closures that close the camps inside a gap on this day.
fn responsible(trail: Trail, gap: Gap, closures: [Closure], day: Day) -> List<Closure> {
  claim every closure: Closure {
    result.has(closure)
      == (closures.has(closure) and is_responsible(closure, trail.route, gap, day))
  }

  camp_ids = trail.route.camps_inside(gap)
  closures
    .filter(closure => closure.closes_on(day) and camp_ids.has(closure.camp_id))
    .sorted_by(closure => camp_ids.find(closure.camp_id) else 0)
}

// ## Periods

// Whether no closure begins or ends partway through this period.
spec fn is_steady(closures: [Closure], period: Span) -> Bool {
  every closure in closures {
    every day: Day {
      if period.has(day) { closure.closes_on(day) == closure.closes_on(period.first) }
    }
  }
}

// Cuts the time from `from` to the end of the last closure wherever one begins or ends.
fn steady_periods(closures: [Closure], from: Day) -> List<Span> {
  claim every period in result {
    from <= period.first <= period.last and is_steady(closures, period)
  }

  claim every closure in closures {
    every day: Day {
      if day >= from and closure.closes_on(day) {
        any period in result { period.has(day) }
      }
    }
  }

  spans = closures.flat_map(closure => closure.spans())
  prove every closure in closures {
    every span in closure.spans() { spans.has(span) }
  }

  between(cuts(spans, from))
}

// The time from each of these days until the next.
fn between(starts: [Day]) -> List<Span> {
  proved require every j in 0..starts.size {
    every i in 0..j { starts[i] < starts[j] }
  }

  claim every period in result {
    period.first <= period.last
      and starts.has(period.first)
      and every start in starts { not period.first < start <= period.last }
  }

  claim every day: Day {
    if starts[0] <= day < starts[starts.size - 1] {
      any period in result { period.has(day) }
    }
  }

  periods = List.filled_by(starts.size - 1, i => Span { first: starts[i], last: starts[i + 1] - 1 })
  prove every n in 0..starts.size {
    every day: Day {
      if starts[0] <= day < starts[n] {
        any period in periods { period.has(day) }
      }
    }
  }

  periods
}

// The days on which a span begins or has just ended, in order, and none before `from`.
fn cuts(spans: [Span], from: Day) -> List<Day> {
  claim result.has(from) and every day in result { day >= from }
  claim every span in spans {
    result.has(max(span.first, from)) and result.has(max(span.last + 1, from))
  }

  claim every j in 0..result.size {
    every i in 0..j { result[i] < result[j] }
  }

  var found = Set.of([from])
  for done, span in spans {
    invariant found.has(from) and every day in found { day >= from }
    invariant every i in 0..done {
      found.has(max(spans[i].first, from)) and found.has(max(spans[i].last + 1, from))
    }

    found.add(max(span.first, from))
    found.add(max(span.last + 1, from))
  }

  found.map(day => day).sorted()
}

// ## Trying out a closure

// Stands for the closure that's being tried out, which may have no id yet.
pub const trial_id = "trial"

// Whether closing this camp on this day would leave it inside this gap.
spec fn would_leave(trail: Trail, others: [Closure], camp_id: Text, day: Day, gap: Gap) -> Bool {
  would_be_gap(trail.route, others, camp_id, day, gap) and trail.route.is_inside(gap, camp_id)
}

// Rule 8: whether `shown` has every gap that a closure for these nights would leave, from today on.
pub spec fn warns_of_all(
  shown: [Conflict],
  park: Park,
  others: [Closure],
  camp_id: Text,
  span: Span,
) -> Bool {
  every trail in park.trails {
    every day: Day {
      every gap: Gap {
        if span.has(day) and day >= park.today and would_leave(trail, others, camp_id, day, gap) {
          tells_of(shown, trail.id, gap, day)
        }
      }
    }
  }
}

// The conflicts that a closure for these nights would share the blame for, from today on.
pub fn caused_by(park: Park, others: [Closure], camp_id: Text, span: Span) -> List<Conflict> {
  claim warns_of_all(result, park, others, camp_id, span)

  // There are no false alarms.
  claim every conflict in result {
    if others.all(other => other.id != trial_id) {
      any trail in park.trails {
        trail.id == conflict.trail_id and every day: Day {
          if conflict.span.has(day) {
            span.has(day) and would_leave(trail, others, camp_id, day, conflict.gap)
          }
        }
      }
    }
  }

  claim every conflict in result { park.today <= conflict.span.first <= conflict.span.last }

  terms = Terms { first: days.date(span.first), last: days.date(span.last), reason: trial_id }
  trial = Closure { id: trial_id, camp_id, planned: terms, published: none }
  spec tried = trial

  // The officer's list tries out every closure that's waiting, so this leaves out those that can't
  // matter.
  meanwhile = others.filter(other => other.touches(span))
  prove every trail in park.trails {
    every day: Day {
      every gap: Gap {
        if span.has(day) {
          would_be_gap(trail.route, meanwhile, camp_id, day, gap)
            == would_be_gap(trail.route, others, camp_id, day, gap)
        }
      }
    }
  } by {
    close_the_same_camps(trail.route, meanwhile, others, camp_id, day, gap)
  }

  closures = meanwhile[..] + [trial]
  found = in_park(park, closures, park.today)
  caused = found.filter(it => it.closure_ids.has(trial_id))
  prove every trail in park.trails {
    every day: Day {
      every gap: Gap {
        if span.has(day) and day >= park.today and would_leave(trail, others, camp_id, day, gap) {
          tells_of(caused, trail.id, gap, day)
        }
      }
    }
  } by {
    prove misses_none(found, trail, closures, day)
    prove closures.has(tried) and is_responsible(tried, trail.route, gap, day)
  }

  prove every conflict in caused {
    every trail in park.trails {
      every day: Day {
        if others.all(other => other.id != trial_id)
            and conflict.is_true(trail, closures)
            and conflict.span.has(day) {
          span.has(day) and would_leave(trail, others, camp_id, day, conflict.gap)
        }
      }
    }
  } by {
    is_named_rightly(conflict.closure_ids, trail.route, meanwhile, tried, day, conflict.gap)
    adds_its_camp(trail.route, meanwhile, tried, day, conflict.gap)
  }

  caused
}

proof fn close_the_same_camps(
  route: Route,
  a: [Closure],
  b: [Closure],
  camp_id: Text,
  day: Day,
  gap: Gap,
) {
  require every id: Text { closed_on(a, day).has(id) == closed_on(b, day).has(id) }
  claim would_be_gap(route, a, camp_id, day, gap) == would_be_gap(route, b, camp_id, day, gap)
}

proof fn is_named_rightly(
  ids: [Text],
  route: Route,
  others: [Closure],
  trial: Closure,
  day: Day,
  gap: Gap,
) {
  require names_responsible(ids, route, others + [trial], day, gap) and ids.has(trial.id)
  require others.all(other => other.id != trial.id)
  claim is_responsible(trial, route, gap, day)
}

proof fn adds_its_camp(route: Route, others: [Closure], trial: Closure, day: Day, gap: Gap) {
  require trial.closes_on(day)
  claim is_gap(route, others + [trial], day, gap)
    == would_be_gap(route, others, trial.camp_id, day, gap)
}

// The first of those conflicts that isn't among the ones that someone was `shown`.
pub fn first_unwarned(
  park: Park,
  others: [Closure],
  camp_id: Text,
  span: Span,
  shown: [Conflict],
) -> Conflict? {
  claim if result is none { warns_of_all(shown, park, others, camp_id, span) }
  claim if shown == caused_by(park, others, camp_id, span) { result is none }

  caused_by(park, others, camp_id, span).first_where(conflict => not conflict.is_among(shown))
}

// Whether someone who was shown `shown` knows about this conflict.
pub fn Conflict.is_among(self, shown: [Conflict]) -> Bool {
  shown.any(it => {
    it.trail_id == @trail_id
      and it.gap == @gap
      and it.span.has(@span.first)
      and it.span.has(@span.last)
  })
}
