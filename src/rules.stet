// The tests behind `State.rules`. Each compares the State before a change with the one after it.
// They don't call the mutations' own checks, so that a mistake in one of those can't get past both.
import server/private_rows { Private }
import ../share/closure { Terms }
import ../share/days { Day, Span }
import ./state { Camp, Entry, Notice, Plan, Posting, State }

pub fn keeps_park(before: State, after: State) -> Bool {
  after.settings == before.settings
    and after.districts.all_changes(before.districts, (_, _, _) => false)
    and after.camps.all_changes(before.camps, (_, _, _) => false)
    and after.postings.all_changes(before.postings, (_, _, _) => false)
    and after.trails.all_changes(before.trails, (_, _, _) => false)
}

// Whether each plan that was added, changed or removed is in the district of `posting`.
pub fn stays_in_district(before: State, after: State, posting: Posting?) -> Bool {
  after.plans.all_old_rows(before.plans, plan => is_in(before.camps.get(plan.owner), posting))
    and after.plans.all_new_values(
      before.plans,
      plan => plan.owner,
      id => is_in(before.camps.get(id), posting),
    )
}

fn is_in(camp: Camp?, posting: Posting?) -> Bool {
  camp is some(found) and posting?.district_id == found.district_id
}

// Whether each plan is for the camp that its closure was already for.
pub fn stays_with_camp(before: State, after: State) -> Bool {
  after.plans.all_changes(before.plans, (id, old_plan, new_plan) => {
    plan = new_plan else return true
    plan.owner == (old_plan?.owner else before.notices.get(id)?.camp_id else plan.owner)
  })
}

// Whether visitors still see each night that had passed while it was published.
pub fn keeps_past_nights(before: State, after: State, now: Moment) -> Bool {
  after.notices.all_changes(before.notices, (_, old_notice, new_notice) => {
    earlier = old_notice else return true
    still_shows(earlier, new_notice, before.today(now))
  })
}

pub fn still_shows(earlier: Notice, later: Notice?, today: Day) -> Bool {
  if not earlier.kept.all(run => shows_all(later, run.span())) { return false }
  span = earlier.terms?.span() else return true
  shows_all(later, Span { first: span.first, last: min(span.last, today - 1) })
}

fn shows_all(row: Notice?, span: Span) -> Bool {
  claim result == every day: Day {
    if span.has(day) { shows(row, day) }
  }

  for night in span.first..=span.last {
    if not shows(row, night) { return false }
  }

  true
}

pub fn shows(row: Notice?, day: Day) -> Bool {
  notice = row else return false
  notice.terms?.span().has(day) == true or notice.kept.any(run => run.span().has(day))
}

// Whether each run of kept nights is part of what visitors saw at that camp, with the same reason.
pub fn keeps_only_past_nights(before: State, after: State, now: Moment) -> Bool {
  after.notices.all_changes(before.notices, (_, old_notice, new_notice) => {
    later = new_notice else return true
    earlier = old_notice else return later.kept.is_empty()
    today = before.today(now)
    later.camp_id == earlier.camp_id and later.kept.all(run => has_passed(run, earlier, today))
  })
}

pub fn has_passed(run: Terms, notice: Notice, today: Day) -> Bool {
  (notice.terms is some(terms) and is_within(run, terms) and run.span().last < today)
    or notice.kept.any(whole => is_within(run, whole))
}

fn is_within(part: Terms, whole: Terms) -> Bool {
  part.reason == whole.reason
    and whole.span().has(part.span().first)
    and whole.span().has(part.span().last)
}

// Whether newly published dates have a night to come, or close only nights that were published.
pub fn publishes_in_time(before: State, after: State, now: Moment) -> Bool {
  after.notices.all_changes(before.notices, (_, old_notice, new_notice) => {
    span = new_notice?.terms?.span() else return true
    span.last >= before.today(now)
      or (old_notice?.terms?.span() is some(shown)
        and shown.has(span.first)
        and shown.has(span.last))
  })
}

// Only `State.rules` may look inside a private row, so the functions below are handed `open`.

pub fn publishes_plans(before: State, after: State, open: fn(Private<Plan>) -> Plan) -> Bool {
  after.notices.all_changes(before.notices, (id, _, new_notice) => {
    notice = new_notice else return true
    terms = notice.terms else return true
    before.plans.get(id) is some(plan)
      and plan.owner == notice.camp_id
      and open(plan).terms == terms
  })
}

pub fn has_no_clash(before: State, after: State, open: fn(Private<Plan>) -> Plan) -> Bool {
  after.plans.all_changes(before.plans, (id, _, new_plan) => {
    plan = new_plan else return true
    span = open(plan).terms.span()
    after.plans.all_with_key(it => it.camp, plan.owner).keys().all(other_id => {
      other = after.plans.get(other_id) else return true
      other_id == id or other.owner != plan.owner or not open(other).terms.span().overlaps(span)
    })
  })
}

pub fn is_not_past(
  before: State,
  after: State,
  now: Moment,
  open: fn(Private<Plan>) -> Plan,
) -> Bool {
  after.plans.all_changes(before.plans, (id, old_plan, new_plan) => {
    terms = open(new_plan else return true).terms
    planned = if old_plan is some(earlier) { some(open(earlier).terms) } else { none }
    is_ahead(terms, planned, before.notices.get(id)?.terms, before.today(now))
  })
}

// A closure that has begun can keep its first night, as it was planned or as it's published, if
// those dates have run ever since.
pub fn is_ahead(terms: Terms, planned: Terms?, published: Terms?, today: Day) -> Bool {
  span = terms.span()
  keeps_start = has_run(planned, span.first, today) or has_run(published, span.first, today)
  span.last >= today and (span.first >= today or keeps_start)
}

fn has_run(version: Terms?, since: Day, today: Day) -> Bool {
  version is some(terms) and terms.span().first == since and terms.span().last + 1 >= today
}

// Whether each closure whose plan or notice was changed or removed still had a night to come.
pub fn leaves_past_alone(
  before: State,
  after: State,
  now: Moment,
  open: fn(Private<Plan>) -> Plan,
) -> Bool {
  after.plans.all_changes(before.plans, (id, _, _) => not was_over(before, id, now, open))
    and after.notices.all_changes(before.notices, (id, _, _) => not was_over(before, id, now, open))
}

fn was_over(before: State, id: Str, now: Moment, open: fn(Private<Plan>) -> Plan) -> Bool {
  today = before.today(now)
  if before.plans.get(id) is some(plan) and open(plan).terms.span().last >= today { return false }
  if before.notices.get(id) is some(notice) {
    not (notice.terms is some(terms) and terms.span().last >= today)
  } else {
    before.plans.has(id)
  }
}

// An entry is added in its author's name, is never edited, and only goes when its closure does.
pub fn keeps_history(
  before: State,
  after: State,
  user_id: Str,
  open: fn(Private<Entry>) -> Entry,
) -> Bool {
  after.history.all_changes(before.history, ((id, _), old_entry, new_entry) => {
    entry = new_entry else return not after.plans.has(id) and not after.notices.has(id)
    old_entry is none and open(entry).author_id == user_id
  })
}
