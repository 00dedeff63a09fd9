// The tests behind `State.rules`. Each compares the State before a change with the one after it.
// They don't call the mutations' own checks, so that a mistake in one of those can't get past both.
import server/private_rows { Private }
import ../share/closure { Terms }
import ../share/days { Day }
import ./state { Camp, Entry, Plan, Posting, State }

pub fn keeps_park(before: State, after: State) -> Bool {
  after.settings == before.settings
    and after.districts.all_changes(before.districts, (_, _, _) => false)
    and after.camps.all_changes(before.camps, (_, _, _) => false)
    and after.postings.all_changes(before.postings, (_, _, _) => false)
    and after.trails.all_changes(before.trails, (_, _, _) => false)
}

// Whether each plan that was added, changed or removed is in the district of `posting`.
pub fn stays_in_district(before: State, after: State, posting: Posting?) -> Bool {
  after.plans.all_old_rows(before.plans, plan => is_in(before.camps.get(plan.owner), posting))
    and after.plans.all_new_values(
      before.plans,
      plan => plan.owner,
      id => is_in(before.camps.get(id), posting),
    )
}

fn is_in(camp: Camp?, posting: Posting?) -> Bool {
  camp is some(found) and posting?.district_id == found.district_id
}

// Only `State.rules` may look inside a private row, so the functions below are handed `open`.

pub fn publishes_plans(before: State, after: State, open: fn(Private<Plan>) -> Plan) -> Bool {
  after.notices.all_changes(before.notices, (id, _, new_notice) => {
    notice = new_notice else return true
    before.plans.get(id) is some(plan)
      and plan.owner == notice.camp_id
      and open(plan).terms == notice.terms
  })
}

pub fn has_no_clash(before: State, after: State, open: fn(Private<Plan>) -> Plan) -> Bool {
  after.plans.all_changes(before.plans, (id, _, new_plan) => {
    plan = new_plan else return true
    span = open(plan).terms.span()
    neighbors = after.plans.all_with_key(it => it.camp, plan.owner).to_list()
    neighbors.all(
      ((other_id, other)) => other_id == id or not open(other).terms.span().overlaps(span)
    )
  })
}

// A closure that has begun can keep its first night, as it was planned or as it's published, if
// those dates have run ever since.
pub fn is_not_past(
  before: State,
  after: State,
  now: Moment,
  open: fn(Private<Plan>) -> Plan,
) -> Bool {
  after.plans.all_changes(before.plans, (id, old_plan, new_plan) => {
    span = open(new_plan else return true).terms.span()
    today = before.today(now)
    keeps_start = (old_plan is some(earlier) and has_run(open(earlier).terms, span.first, today))
      or (before.notices.get(id) is some(notice) and has_run(notice.terms, span.first, today))
    span.last >= today and (span.first >= today or keeps_start)
  })
}

fn has_run(terms: Terms, since: Day, today: Day) -> Bool {
  terms.span().first == since and terms.span().last + 1 >= today
}

// An entry is added in its author's name, is never edited, and only goes when its closure does.
pub fn keeps_history(
  before: State,
  after: State,
  user_id: Str,
  open: fn(Private<Entry>) -> Entry,
) -> Bool {
  after.history.all_changes(before.history, ((id, _), old_entry, new_entry) => {
    entry = new_entry else return not after.plans.has(id) and not after.notices.has(id)
    old_entry is none and open(entry).author_id == user_id
  })
}
