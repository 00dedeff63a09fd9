// When, and where, separate closures add up to an unusable trail.
import ./closure { closed_camps, Closure, Terms }
import ./days { Day, Span }
import ./gaps { Gap }
import ./park { Park, Trail }

// A gap, for as long as the same closures are responsible for it. They're in the trail's order.
pub data Conflict { trail_id: Text, gap: Gap, span: Span, closure_ids: List<Text> }

// Every conflict from this day on, the earliest first.
pub fn in_park(park: Park, closures: [Closure], from: Day) -> List<Conflict> {
  park.trails.flat_map(trail => on_trail(trail, closures, from)).sorted_by(it => it.span.first)
}

fn on_trail(trail: Trail, closures: [Closure], from: Day) -> List<Conflict> {
  nearby = closures.filter(closure => trail.route.has_camp(closure.camp_id))
  var found = List<Conflict>()
  for period in steady_periods(nearby, from) {
    for gap in trail.route.gaps(closed_camps(nearby, period.first)) {
      closure_ids = responsible(trail, gap, nearby, period.first).map(closure => closure.id)
      add(edit found, Conflict { trail_id: trail.id, gap, span: period, closure_ids })
    }
  }

  found
}

// Cuts the time from `from` to the end of the last closure wherever one begins or ends.
fn steady_periods(closures: [Closure], from: Day) -> List<Span> {
  var cuts = Set.of([from])
  for span in closures.flat_map(closure => closure.spans()) {
    cuts.add(max(span.first, from))
    cuts.add(max(span.last + 1, from))
  }

  starts = cuts.map(day => day).sorted()
  List.filled_by(starts.size - 1, i => Span { first: starts[i], last: starts[i + 1] - 1 })
}

// A conflict that goes on from the day before is made longer, and isn't listed twice.
fn add(edit found: List<Conflict>, take next: Conflict) {
  position = found.find_last_where(earlier => {
    earlier.span.last + 1 == next.span.first
      and earlier.gap == next.gap
      and earlier.closure_ids == next.closure_ids
  })

  if position is some(i) { found[i].span.last = next.span.last } else { found.push(next) }
}

// The closures that close the camps inside a gap on this day.
fn responsible(trail: Trail, gap: Gap, closures: [Closure], day: Day) -> List<Closure> {
  camp_ids = trail.route.camps_inside(gap)
  closures
    .filter(closure => closure.closes_on(day) and camp_ids.has(closure.camp_id))
    .sorted_by(closure => camp_ids.find(closure.camp_id) else 0)
}

// ## Trying out a closure

// Stands for the closure that's being tried out, which may have no id yet.
pub const trial_id = "trial"

// The conflicts that a closure for these nights would share the blame for, from today on.
pub fn caused_by(park: Park, others: [Closure], camp_id: Str, span: Span) -> List<Conflict> {
  terms = Terms { first: days.date(span.first), last: days.date(span.last), reason: trial_id }
  trial = Closure { id: trial_id, camp_id, planned: terms, published: none }
  in_park(park, others + [trial], park.today).filter(it => it.closure_ids.has(trial_id))
}

// Whether someone who was shown `shown` knows about this conflict.
pub fn Conflict.is_among(self, shown: [Conflict]) -> Bool {
  shown.any(it => {
    it.trail_id == @trail_id
      and it.gap == @gap
      and it.span.has(@span.first)
      and it.span.has(@span.last)
  })
}
