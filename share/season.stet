// Planning a district's whole season at once.
import time
import ./closure { closed_camps, Closure, Reason, Terms }
import ./days { Day, Span }
import ./gaps { Gap }
import ./park { Park, Trail }
import ./route { Route }
import ./rule_book { same_camps_do_the_same, closed_on, is_harmless, is_planned, may_rest }

pub const max_camps = 8
pub const max_nights = 366

// How many nights one camp needs.
pub data Need { key camp_id: Text, nights: Int }

// What the ranger enters. The order of the `needs` is their priority.
pub data Wish { first: time.Date, last: time.Date, reason: Reason, needs: List<Need> }
  where first <= last, "The last night can't be before the first."

pub fn Wish.season(self) -> Span {
  Span { first: @first.day_number(), last: @last.day_number() }
}

// The nights that are proposed for one camp.
pub data Rest { key camp_id: Text, span: Span } where span.first <= span.last

pub fn Rest.terms(self, reason: Reason) -> Terms {
  claim result.span() == @span and result.reason == reason

  Terms { first: days.date(@span.first), last: days.date(@span.last), reason }
}

// The last night before today on which one of these closures closed the camp.
pub fn last_rested(closures: [Closure], camp_id: Str, today: Day) -> Day? {
  claim if result is some(last) { last < today and closed_on(closures, last).has(camp_id) }
  claim every day: Day {
    if day < today and closed_on(closures, day).has(camp_id) {
      result is some(last) and day <= last
    }
  }

  own = closures.filter(closure => closure.camp_id == camp_id)
  spans = own.flat_map(closure => closure.spans())
  prove every closure in own {
    every span in closure.spans() { spans.has(span) and span.first <= span.last }
  }

  prove every closure in closures {
    every day: Day {
      if closure.camp_id == camp_id and closure.closes_on(day) { days.has_day(spans, day) }
    }
  } by {
    prove own.has(closure) and days.has_day(closure.spans(), day)
  }

  prove every day: Day {
    closed_on(closures, day).has(camp_id) == days.has_day(spans, day)
  }

  last_before(spans, today)
}

fn last_before(spans: [Span], today: Day) -> Day? {
  proved require every span in spans { span.first <= span.last }
  claim if result is some(last) { last < today and days.has_day(spans, last) }
  claim every day: Day {
    if day < today and days.has_day(spans, day) { result is some(last) and day <= last }
  }

  spans.filter(span => span.first < today).map(span => min(span.last, today - 1)).max()
}

// How many of the season's nights are in the camp's plans, which never share a night (rule 9).
pub fn planned_nights(closures: [Closure], camp_id: Str, season: Span) -> Int {
  own = closures.filter(closure => closure.camp_id == camp_id)
  during = own.filter_map(closure => closure.planned?.span()).filter(span => span.overlaps(season))
  during.sum(span => min(span.last, season.last) - max(span.first, season.first) + 1)
}

// ## What can be asked for

pub spec fn is_allowed(today: Day, season: Span) -> Bool {
  today <= season.first
    and today <= season.last <= today + 1826
    and season.last - season.first < 366
}

pub spec fn are_distinct(camp_ids: [Text]) -> Bool {
  every j in 0..camp_ids.size {
    every i in 0..j { camp_ids[i] != camp_ids[j] }
  }
}

pub spec fn can_be_asked(season: Span, needs: [Need]) -> Bool {
  1 <= needs.size <= 8
    and are_distinct(needs.map(need => need.camp_id))
    and every need in needs { 1 <= need.nights <= season.last - season.first + 1 }
}

// Why no dates can be proposed for this, if they can't. Its camps have to be in the park.
pub fn Wish.problem(self, park: Park) -> Text? {
  claim (result is none) == (is_allowed(park.today, @season()) and can_be_asked(@season(), @needs))

  if dates_problem(park.today, @season()) is some(problem) { return problem }
  if camps_problem(@needs.map(need => need.camp_id)) is some(problem) { return problem }
  most = @season().nights()
  need = try @needs.first_where(it => not 1 <= it.nights <= most)
  "Give {park.camp(need.camp_id).name} at least 1 night, and no more than the season's {most}."
}

fn dates_problem(today: Day, season: Span) -> Text? {
  claim (result is none) == is_allowed(today, season)

  if closure.date_problem(today, season, none) is some(problem) { return problem }
  if season.nights() <= max_nights { return none }
  "A season has up to {max_nights} nights, and this one has {season.nights().with_commas()}."
}

fn camps_problem(camp_ids: [Text]) -> Text? {
  claim (result is none) == (1 <= camp_ids.size <= 8 and are_distinct(camp_ids))

  if not 1 <= camp_ids.size <= max_camps { return "Choose from 1 to {max_camps} camps." }
  for i, id in camp_ids {
    if camp_ids[..i].has(id) { return "A camp can have only one rest in a season." }
  }

  none
}

// ## What can be saved

pub spec fn resting_on(rests: [Rest], day: Day) -> [Text] {
  claim every id: Text {
    result.has(id) == any rest in rests { rest.camp_id == id and rest.span.has(day) }
  }

  rests.filter(rest => rest.span.has(day)).map(rest => rest.camp_id)
}

// Rule 16: whether no rest shares a night with its camp's plans, or is ever inside a gap.
pub spec fn all_fit(trails: [Trail], closures: [Closure], rests: [Rest]) -> Bool {
  every day: Day { may_rest(trails, closures, resting_on(rests, day), day) }
}

// The harm that rule 16 is there to prevent. Every trail has just the gaps that it had before.
pub proof fn fitting_rests_change_no_gap(
  trails: [Trail],
  closures: [Closure],
  rests: [Rest],
  trail: Trail,
  day: Day,
  gap: Gap,
) {
  require all_fit(trails, closures, rests) and trails.has(trail)
  claim trail.route.is_gap(closed_on(closures, day) + resting_on(rests, day), gap)
    == trail.route.is_gap(closed_on(closures, day), gap)

  (closed, resting) = (closed_on(closures, day), resting_on(rests, day))
  prove may_rest(trails, closures, resting, day) and is_harmless(trail.route, closed, resting)
  if trail.route.is_gap(closed, gap) {
    trail.route.closing_more_mends_nothing(closed, closed + resting, gap)
  }
}

pub proof fn fitting_rests_share_no_night(
  trails: [Trail],
  closures: [Closure],
  rests: [Rest],
  rest: Rest,
) {
  require all_fit(trails, closures, rests) and rests.has(rest)
  claim every other in closures {
    if other.camp_id == rest.camp_id and other.planned is some(plan) {
      not plan.span().overlaps(rest.span)
    }
  }

  prove every other in closures {
    if other.camp_id == rest.camp_id and other.planned is some(plan) {
      not plan.span().overlaps(rest.span)
    }
  } by {
    day = max(rest.span.first, other.terms().span().first)
    prove may_rest(trails, closures, resting_on(rests, day), day)
  }
}

// Whether these are rests for one to eight camps, within a season that could be planned today.
pub spec fn make_a_season(today: Day, rests: [Rest]) -> Bool {
  1 <= rests.size <= 8 and are_distinct(rests.map(rest => rest.camp_id)) and every a in rests {
    every b in rests {
      is_allowed(today, Span { first: a.span.first, last: b.span.last })
    }
  }
}

// Why these rests can't all be saved, if they can't.
pub fn saving_problem(park: Park, closures: [Closure], rests: [Rest]) -> Text? {
  claim (result is none)
    == (make_a_season(park.today, rests) and all_fit(park.trails, closures, rests))

  if camps_problem(rests.map(rest => rest.camp_id)) is some(problem) { return problem }
  season = Span {
    first: rests.map(rest => rest.span.first).min() else never,
    last: rests.map(rest => rest.span.last).max() else never,
  }

  if dates_problem(park.today, season) is some(problem) { return problem }
  prove make_a_season(park.today, rests)
  for done, rest in rests {
    invariant every i in 0..done {
      every day: Day {
        if rests[i].span.has(day) { not is_planned(closures, rests[i].camp_id, day) }
      }
    }

    if closure.clash(closures, rest.camp_id, rest.span) is some(taken) {
      spec shared = max(rest.span.first, taken.first)
      prove resting_on(rests, shared).has(rest.camp_id)
        and is_planned(closures, rest.camp_id, shared)
      prove not may_rest(park.trails, closures, resting_on(rests, shared), shared)
      return "{park.camp(rest.camp_id).name} already has a closure planned for {taken.text()}."
    }
  }

  for day in season.first..season.last + 1 {
    invariant every earlier: Day {
      if earlier < day {
        may_rest(park.trails, closures, resting_on(rests, earlier), earlier)
      }
    }

    if first_in_gap(park.trails, closures, rests, day) is some((camp_id, trail)) {
      name = park.camp(camp_id).name
      return "{name} would now be inside a gap on {trail.route.name} on {days.text(day)}."
    }
  }

  none
}

// A camp that would be resting inside a gap on this day, and the trail that the gap is in.
fn first_in_gap(trails: [Trail], closures: [Closure], rests: [Rest], day: Day) -> (Text, Trail)? {
  claim (result is none) == every trail in trails {
    is_harmless(trail.route, closed_on(closures, day), resting_on(rests, day))
  }

  resting = rests.filter(rest => rest.span.has(day)).map(rest => rest.camp_id)
  closed = closed_camps(closures, day)
  prove every trail in trails {
    is_harmless(trail.route, closed, resting)
      == is_harmless(trail.route, closed_on(closures, day), resting_on(rests, day))
  } by {
    same_camps_do_the_same(
      trail.route,
      closed,
      resting,
      closed_on(closures, day),
      resting_on(rests, day),
    )
  }

  for trail in trails {
    if camp_in_gap(trail.route, closed, resting) is some(camp_id) { return (camp_id, trail) }
  }

  none
}

fn camp_in_gap(route: Route, closed: [Text], resting: [Text]) -> Text? {
  claim (result is none) == is_harmless(route, closed, resting)

  gaps = route.gaps(closed + resting)
  resting.first_where(id => gaps.any(gap => route.camps_inside(gap).has(id)))
}
