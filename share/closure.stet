// A closure has what its district plans, and what the permit office has published. Those differ
// until the office has caught up.
import time
import ./days { Day, Span }

pub type Reason = Text
  where not it.is_blank() and it.char_count() <= 200, "Give a reason, in up to 200 characters."

// The first and last nights that a camp is closed, and what visitors are told.
pub data Terms { first: time.Date, last: time.Date, reason: Reason }
  where first <= last, "The last night can't be before the first."

pub fn Terms.span(self) -> Span {
  Span { first: @first.day_number(), last: @last.day_number() }
}

// `kept` has the nights that passed while they were published, and that `published` no longer has.
pub data Closure {
  key id: Text,
  camp_id: Text,
  planned: Terms?,
  published: Terms?,
  kept: List<Terms> = [],
} where planned is not none or published is not none or not kept.is_empty()

// A status doesn't depend on the date, so a closure that `is_over` may have any of them. `:kept`
// means that only kept nights are left.
pub table Status | label: Str {
  planned        | "Not published"
  published      | "Published"
  changed        | "Change not published"
  canceled       | "Cancellation not published"
  kept           | "Over"
}

pub fn Closure.status(self) -> Status {
  if @published is none {
    return if @planned is none { :kept } else { :planned }
  }

  if @planned is none { return :canceled }
  if @planned == @published { :published } else { :changed }
}

// The plan, or if that's been canceled, what's still published, or else the first nights that are
// kept.
pub fn Closure.terms(self) -> Terms { @planned else @published else @kept[0] }

// Until a change is published, visitors go by the old dates, so both count.
pub fn Closure.spans(self) -> List<Span> {
  claim every day: Day {
    @closes_on(day) == any span in result { span.has(day) }
  }

  var spans = @kept.map(run => run.span())
  if @planned is some(terms) { spans.push(terms.span()) }
  if @published is some(terms) and terms.span() != @planned?.span() { spans.push(terms.span()) }
  spans
}

pub fn Closure.closes_on(self, day: Day) -> Bool {
  claim result == (includes(@planned, day) or includes(@published, day) or has_night(@kept, day))

  (@planned is some(plan) and plan.span().has(day))
    or (@published is some(notice) and notice.span().has(day))
    or @kept.any(run => run.span().has(day))
}

// Whether it closes its camp on any of these days.
pub fn Closure.touches(self, period: Span) -> Bool {
  claim every day: Day {
    if period.has(day) and @closes_on(day) { result }
  }

  @planned?.span().overlaps(period) == true
    or @published?.span().overlaps(period) == true
    or @kept.any(run => run.span().overlaps(period))
}

spec fn includes(version: Terms?, day: Day) -> Bool {
  version is some(terms) and terms.first.day_number() <= day <= terms.last.day_number()
}

spec fn has_night(runs: [Terms], day: Day) -> Bool {
  any run in runs { run.first.day_number() <= day <= run.last.day_number() }
}

// Whether it has no night to come. Kept nights don't count, even if a change of time zone puts the
// date back.
pub fn Closure.is_over(self, today: Day) -> Bool {
  claim result == (not lasts_until(@planned, today) and not lasts_until(@published, today))

  not (@planned is some(plan) and plan.span().last >= today)
    and not (@published is some(notice) and notice.span().last >= today)
}

// Rule 21: whether it has a change that can no longer be published, since its last night has passed
// and it would close a night that isn't published.
pub fn Closure.has_lapsed(self, today: Day) -> Bool {
  claim result
    == (@published is not none
      and not lasts_until(@planned, today)
      and any day: Day { includes(@planned, day) and not includes(@published, day) })

  (some(plan), some(shown)) = (@planned?.span(), @published?.span()) else return false
  prove includes(@planned, plan.first) and includes(@planned, plan.last)
  plan.last < today and not (shown.has(plan.first) and shown.has(plan.last))
}

// Whether a closure can be published. Only one that's `ready` is offered to an officer.
pub type Readiness = ready | up_to_date | lapsed | over | lapsed_and_over

pub fn Closure.readiness(self, today: Day) -> Readiness {
  claim (result is :ready)
    == (@planned != @published and not @is_over(today) and not @has_lapsed(today))
  claim (result is :lapsed | :lapsed_and_over) == @has_lapsed(today)
  claim (result is :over | :lapsed_and_over) == @is_over(today)

  // A plan that has passed can be published only within the published dates (rule 21).
  claim if result is :ready | :up_to_date and @planned?.span() is some(plan) and plan.last < today {
    @published?.span() is some(shown) and shown.has(plan.first) and shown.has(plan.last)
  }

  match (@has_lapsed(today), @is_over(today)) {
    (true, true) => :lapsed_and_over
    (true, false) => :lapsed
    (false, true) => :over
    (false, false) => if @planned == @published { :up_to_date } else { :ready }
  }
}

pub fn Closure.ends_before(self, day: Day) -> Bool {
  claim result == (@is_over(day) and every run in @kept { run.last.day_number() < day })

  @is_over(day) and @kept.all(run => run.span().last < day)
}

spec fn lasts_until(version: Terms?, day: Int) -> Bool {
  version is some(terms) and terms.last.day_number() >= day
}

// The closure as a visitor sees it.
pub fn Closure.as_published(self) -> Closure? {
  if @published is none and @kept.is_empty() { return none }
  Closure { ..self, planned: @published }
}

// Rule 15: a closure's kept nights, once `next` has taken the place of what's `published`.
pub fn nights_to_keep(kept: [Terms], published: Terms?, next: Terms?, today: Day) -> List<Terms> {
  claim every day: Day {
    has_night(result, day)
      == ((has_night(kept, day) or (day < today and includes(published, day)))
        and not includes(next, day))
  }

  claim every run in result {
    (published is some(terms) and run.is_part_of(terms) and run.span().last < today)
      or any earlier in kept { run.is_part_of(earlier) }
  }

  var runs: List<Terms> = kept
  if published is some(terms) {
    runs += terms.without(Span { first: today, last: terms.span().last })
  }

  if next is some(terms) { runs.flat_map(run => run.without(terms.span())) } else { runs }
}

spec fn Terms.is_part_of(self, whole: Terms) -> Bool {
  @reason == whole.reason
    and whole.span().first <= @span().first
    and @span().last <= whole.span().last
}

fn Terms.without(self, other: Span) -> List<Terms> {
  claim every part in result { part.is_part_of(self) }
  claim every day: Day {
    has_night(result, day) == (@span().has(day) and not other.has(day))
  }

  @span().without(other).map(part => Terms {
    first: days.date(part.first),
    last: days.date(part.last),
    reason: @reason,
  })
}

// The ids of the camps that are closed on this day.
pub fn closed_camps(closures: [Closure], day: Day) -> List<Text> {
  claim every closure in closures {
    if closure.closes_on(day) { result.has(closure.camp_id) }
  }

  claim every id in result {
    any closure in closures { closure.camp_id == id and closure.closes_on(day) }
  }

  closures.filter(closure => closure.closes_on(day)).map(closure => closure.camp_id)
}

// The nights that can be planned, which go five years ahead.
pub fn horizon(today: Day) -> Span { Span { first: today, last: today + 1826 } }

// The dates of another plan for this camp that shares a night with `span`, if there is one.
pub fn clash(others: [Closure], camp_id: Str, span: Span) -> Span? {
  claim (result is none) == every other in others {
    if other.camp_id == camp_id and other.planned is some(plan) {
      plan.last.day_number() < span.first or span.last < plan.first.day_number()
    }
  }

  claim if result is some(taken) {
    taken.overlaps(span)
      and any other in others { other.camp_id == camp_id and other.planned?.span() == taken }
  }

  plans =
    others.filter(other => other.camp_id == camp_id).filter_map(other => other.planned?.span())
  plans.first_where(planned => planned.overlaps(span))
}

// Why these nights can't be planned, if they can't. `saved` is the closure that's being changed,
// which can keep a first night that has passed if those dates have run ever since.
pub fn date_problem(today: Day, span: Span, saved: Closure?) -> Text? {
  // No night that has passed becomes closed.
  claim every day: Day {
    if result is none and span.has(day) and day < today {
      saved is some(closure) and closure.closes_on(day)
    }
  }

  spec may_start =
    span.first >= today or (saved is some(closure) and closure.has_run(span.first, today))
  claim (result is none) == (may_start and today <= span.last <= today + 1826)

  keeps_start = saved is some(closure)
    and [closure.planned?.span(), closure.published?.span()].any(
      version => version is some(it) and it.first == span.first and it.last >= today - 1
    )
  if span.first < today and not keeps_start {
    return "The first night has already passed. Today is {days.text(today)}."
  }

  if span.last < today {
    return "The last night has already passed. Today is {days.text(today)}."
  }

  limit = horizon(today).last
  if span.last > limit { "Closures can be planned up to {days.text(limit)}." } else { none }
}

// Whether it's planned or published for every night from this first one until last night.
spec fn Closure.has_run(self, first: Day, today: Day) -> Bool {
  (@planned?.first.day_number() == first and lasts_until(@planned, today - 1))
    or (@published?.first.day_number() == first and lasts_until(@published, today - 1))
}
