// The nearest dates on which a camp could be closed without making a trail unusable.
import ./closure { closed_camps, Closure, horizon }
import ./days { Day, Span }
import ./gaps { Gap }
import ./park { Park, Trail }
import ./route { Route }
import ./rule_book { closed_on, would_be_gap }

pub type Aim =
  | every_trail  // No trail in the park has a gap.
  | own_part     // This camp is in no gap, though other closures may leave some.

// A wish to close one camp, given the park's other closures.
pub data Search { trails: List<Trail>, others: List<Closure>, camp_id: Text, aim: Aim }

// Whether the camp could be closed on this day.
pub fn Search.suits(self, day: Day) -> Bool {
  spec is_free = every other in @others {
    if other.camp_id == @camp_id and other.planned is some(plan) { not plan.span().has(day) }
  }

  claim result == (is_free and every trail in @trails { @is_met(trail.route, day) })

  is_taken =
    @others.any(other => other.camp_id == @camp_id and other.planned?.span().has(day) == true)
  closed = @closed_on(day)
  prove every trail in @trails {
    every gap: Gap {
      trail.route.is_gap(closed, gap) == would_be_gap(trail.route, @others, @camp_id, day, gap)
    }
  }

  not is_taken and @trails.all(trail => @accepts(trail.route, closed))
}

spec fn Search.is_met(self, route: Route, day: Day) -> Bool {
  every gap: Gap {
    if would_be_gap(route, @others, @camp_id, day, gap) {
      @aim is :own_part and not route.is_inside(gap, @camp_id)
    }
  }
}

// The camps that would be closed on this day, with this one among them.
pub fn Search.closed_on(self, day: Day) -> List<Text> {
  claim result.has(@camp_id)
  claim every other in @others {
    if other.closes_on(day) { result.has(other.camp_id) }
  }

  claim every id in result {
    id == @camp_id or (any other in @others { other.camp_id == id and other.closes_on(day) })
  }

  closed_camps(@others, day) + [@camp_id]
}

fn Search.accepts(self, route: Route, closed: [Text]) -> Bool {
  claim result == every gap: Gap {
    if route.is_gap(closed, gap) { @aim is :own_part and not route.is_inside(gap, @camp_id) }
  }

  match @aim {
    :every_trail => route.gaps(closed).is_empty()
    :own_part => route.gaps(closed).all(gap => not route.camps_inside(gap).has(@camp_id))
  }
}

pub spec fn Search.suits_all(self, first: Int, last: Int) -> Bool {
  every day: Day {
    if first <= day <= last { @suits(day) }
  }
}

// The first run of this many suitable nights within `window`.
pub fn Search.first_fit(self, nights: Int, window: Span) -> Span? {
  require nights >= 1
  claim if result is some(found) {
    found.last - found.first + 1 == nights
      and window.first <= found.first
      and found.last <= window.last
      and @suits_all(found.first, found.last)
  }

  claim every start in window.first..=window.last - nights + 1 {
    if @suits_all(start, start + nights - 1) { result is some(found) and found.first <= start }
  }

  var first = window.first
  for day in window.first..=window.last {
    invariant window.first <= first <= day and day - first < nights and @suits_all(first, day - 1)
    invariant every start in window.first..first { not @suits_all(start, start + nights - 1) }

    if not @suits(day) {
      first = day + 1
    } else if day - first + 1 == nights {
      return Span { first, last: day }
    }
  }

  none
}

// The last run of this many suitable nights within `window`.
pub fn Search.last_fit(self, nights: Int, window: Span) -> Span? {
  require nights >= 1
  claim if result is some(found) {
    found.last - found.first + 1 == nights
      and window.first <= found.first
      and found.last <= window.last
      and @suits_all(found.first, found.last)
  }

  claim every end in window.first + nights - 1..=window.last {
    if @suits_all(end - nights + 1, end) { result is some(found) and end <= found.last }
  }

  var last = window.last
  for day in reverse window.first..=window.last {
    invariant day <= last <= window.last and last - day < nights and @suits_all(day + 1, last)
    invariant every end in last + 1..=window.last { not @suits_all(end - nights + 1, end) }

    if not @suits(day) {
      last = day - 1
    } else if last - day + 1 == nights {
      return Span { first: day, last }
    }
  }

  none
}

// The nearest suitable dates on each side of those that are wanted, the nearer first. A tie goes to
// the later ones, which give visitors more notice.
pub fn Search.nearest(self, wanted: Span, allowed: Span) -> List<Span> {
  require wanted.first <= wanted.last
  claim every found in result {
    found.last - found.first == wanted.last - wanted.first
      and allowed.first <= found.first
      and found.last <= allowed.last
      and @suits_all(found.first, found.last)
  }

  // If any dates would do, some are offered, and the first is at least as near.
  claim every start in allowed.first..=allowed.last - (wanted.last - wanted.first) {
    if @suits_all(start, start + wanted.last - wanted.first) {
      result.size > 0 and distance(result[0].first, wanted.first) <= distance(start, wanted.first)
    }
  }

  // Each side that has dates gets an offer, which is the nearest on that side.
  claim every start in allowed.first..=allowed.last - (wanted.last - wanted.first) {
    if @suits_all(start, start + wanted.last - wanted.first) {
      any found in result {
        if start < wanted.first {
          start <= found.first < wanted.first
        } else {
          wanted.first <= found.first <= start
        }
      }
    }
  }

  // No side gets two, and the earlier dates come first only if they're nearer.
  claim result.size <= 2
  claim if result.size == 2 {
    (result[0].first < wanted.first) != (result[1].first < wanted.first)
  }

  claim if result.size == 2 and result[0].first < result[1].first {
    distance(result[0].first, wanted.first) < distance(result[1].first, wanted.first)
  }

  nights = wanted.nights()
  later = @first_fit(nights, Span { first: max(wanted.first, allowed.first), last: allowed.last })
  earlier =
    @last_fit(nights, Span { first: allowed.first, last: min(wanted.last - 1, allowed.last) })
  match (earlier, later) {
    (some(before), some(after)) if wanted.first - before.first < after.first - wanted.first => [
      before,
      after,
    ]
    (some(before), some(after)) => [after, before]
    (some(only), none) | (none, some(only)) => [only]
    (none, none) => []
  }
}

spec fn distance(a: Int, b: Int) -> Int { max(a - b, b - a) }

// ## What the planner asks

// Rule 7, for the five years that can be planned.
pub fn offers(park: Park, others: [Closure], camp_id: Text, wanted: Span, aim: Aim) -> List<Span> {
  require wanted.first <= wanted.last
  spec search = Search { trails: park.trails, others, camp_id, aim }
  spec extra = wanted.last - wanted.first
  claim result == search.nearest(wanted, horizon(park.today))
  claim every found in result {
    found.last - found.first == extra
      and park.today <= found.first
      and found.last <= park.today + 1826
      and search.suits_all(found.first, found.last)
  }

  claim every start in park.today..=park.today + 1826 - extra {
    if search.suits_all(start, start + extra) {
      result.size > 0 and distance(result[0].first, wanted.first) <= distance(start, wanted.first)
    }
  }

  Search { trails: park.trails, others, camp_id, aim }.nearest(wanted, horizon(park.today))
}

// A trail that can't be walked without this camp, even with all the others open.
pub fn needed_by(park: Park, camp_id: Text) -> Trail? {
  // The planner then says that there are no dates, and doesn't search for any.
  claim if result is some(trail) {
    park.trails.has(trail) and every others: List<Closure> {
      every day: Day {
        any gap: Gap { would_be_gap(trail.route, others, camp_id, day, gap) }
      }
    }
  }

  trail = try park.trails.first_where(it => not it.route.gaps([camp_id]).is_empty())
  spec gap = trail.route.gaps([camp_id])[0]
  prove every others: List<Closure> {
    every day: Day {
      any wider: Gap { would_be_gap(trail.route, others, camp_id, day, wider) }
    }
  } by {
    trail.route.closing_more_mends_nothing([camp_id], closed_on(others, day) + [camp_id], gap)
  }

  trail
}
