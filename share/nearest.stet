// The nearest dates on which a camp could be closed without making a trail unusable.
import ./closure { closed_camps, Closure }
import ./days { Day, Span }
import ./park { Trail }
import ./route { Route }

pub type Aim =
  | every_trail  // No trail in the park has a gap.
  | own_part     // This camp is in no gap, though other closures may leave some.

// A wish to close one camp, given the park's other closures.
pub data Search { trails: List<Trail>, others: List<Closure>, camp_id: Text, aim: Aim }

// Whether the camp could be closed on this day.
pub fn Search.suits(self, day: Day) -> Bool {
  spec is_free = every other in @others {
    if other.camp_id == @camp_id and other.planned is some(plan) { not plan.span().has(day) }
  }

  spec is_all_usable = every trail in @trails { trail.route.gaps(@closed_on(day)).is_empty() }
  claim if @aim is :every_trail { result == (is_free and is_all_usable) }

  is_taken =
    @others.any(other => other.camp_id == @camp_id and other.planned?.span().has(day) == true)
  closed = @closed_on(day)
  not is_taken and @trails.all(trail => @accepts(trail.route, closed))
}

// The camps that would be closed on this day, with this one among them.
pub fn Search.closed_on(self, day: Day) -> List<Text> {
  claim result.has(@camp_id)
  claim every other in @others {
    if other.closes_on(day) { result.has(other.camp_id) }
  }

  claim every id in result {
    id == @camp_id or (any other in @others { other.camp_id == id and other.closes_on(day) })
  }

  closed_camps(@others, day) + [@camp_id]
}

fn Search.accepts(self, route: Route, closed: [Text]) -> Bool {
  match @aim {
    :every_trail => route.gaps(closed).is_empty()
    :own_part => route.gaps(closed).all(gap => not route.camps_inside(gap).has(@camp_id))
  }
}

pub spec fn Search.suits_all(self, first: Int, last: Int) -> Bool {
  every day: Day {
    if first <= day <= last { @suits(day) }
  }
}

// The first run of this many suitable nights within `window`.
pub fn Search.first_fit(self, nights: Int, window: Span) -> Span? {
  require nights >= 1
  claim if result is some(found) {
    found.last - found.first + 1 == nights
      and window.first <= found.first
      and found.last <= window.last
      and @suits_all(found.first, found.last)
  }

  claim every start in window.first..=window.last - nights + 1 {
    if @suits_all(start, start + nights - 1) { result is some(found) and found.first <= start }
  }

  var first = window.first
  for day in window.first..=window.last {
    invariant window.first <= first <= day and day - first < nights and @suits_all(first, day - 1)
    invariant every start in window.first..first { not @suits_all(start, start + nights - 1) }

    if not @suits(day) {
      first = day + 1
    } else if day - first + 1 == nights {
      return Span { first, last: day }
    }
  }

  none
}

// The last run of this many suitable nights within `window`.
pub fn Search.last_fit(self, nights: Int, window: Span) -> Span? {
  require nights >= 1
  claim if result is some(found) {
    found.last - found.first + 1 == nights
      and window.first <= found.first
      and found.last <= window.last
      and @suits_all(found.first, found.last)
  }

  claim every end in window.first + nights - 1..=window.last {
    if @suits_all(end - nights + 1, end) { result is some(found) and end <= found.last }
  }

  var last = window.last
  for day in reverse window.first..=window.last {
    invariant day <= last <= window.last and last - day < nights and @suits_all(day + 1, last)
    invariant every end in last + 1..=window.last { not @suits_all(end - nights + 1, end) }

    if not @suits(day) {
      last = day - 1
    } else if last - day + 1 == nights {
      return Span { first: day, last }
    }
  }

  none
}

// The nearest suitable dates on each side of those that are wanted, the nearer first. A tie goes to
// the later ones, which give visitors more notice.
pub fn Search.nearest(self, wanted: Span, allowed: Span) -> List<Span> {
  require wanted.first <= wanted.last
  claim every found in result {
    found.last - found.first == wanted.last - wanted.first
      and allowed.first <= found.first
      and found.last <= allowed.last
      and @suits_all(found.first, found.last)
  }

  // If any dates would do, some are offered, and the first is at least as near.
  claim every start in allowed.first..=allowed.last - (wanted.last - wanted.first) {
    if @suits_all(start, start + wanted.last - wanted.first) {
      result.size > 0 and distance(result[0].first, wanted.first) <= distance(start, wanted.first)
    }
  }

  nights = wanted.nights()
  later = @first_fit(nights, Span { first: max(wanted.first, allowed.first), last: allowed.last })
  earlier =
    @last_fit(nights, Span { first: allowed.first, last: min(wanted.last - 1, allowed.last) })
  match (earlier, later) {
    (some(before), some(after)) if wanted.first - before.first < after.first - wanted.first => [
      before,
      after,
    ]
    (some(before), some(after)) => [after, before]
    (some(only), none) | (none, some(only)) => [only]
    (none, none) => []
  }
}

spec fn distance(a: Int, b: Int) -> Int { max(a - b, b - a) }
