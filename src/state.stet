// What the server saves, and the rules that every change has to follow. access.stet says who may
// see what.
part saving

import calls
import time
import tzdata
import server/backend { User }
import server/members
import server/private_rows { Private, read_as }
import server/saved_state
import server/store
import ../share/batch
import ../share/closure { Closure, nights_to_keep, Reason, Terms }
import ../share/conflicts { Conflict, warns_of_all }
import ../share/days { Day, Span }
import ../share/event { Event }
import ../share/park { Name }
import ../share/route { Route }
import ../share/season { Rest }
import ../share/trail_warning { Warned }
import ./access
import ./places
import ./roles { Role }
import ./rules

pub type UserName = Text
  where not it.is_blank() and it.char_count() <= 100, "Enter a name of up to 100 characters."

// With no time zone, the park is in UTC.
pub data Settings { name: Name = "Backcountry closures", time_zone: Text? = none }

pub data Camp { name: Name, district_id: Text }
pub data CampIndexes { district: store.Index<Text> }

pub CampIndexes is store.Indexes<Text, Camp> {
  fn add_keys(edit self, _id: Text, camp: Camp) { @district.add(camp.district_id) }
}

pub data Trail { route: Route } where route.gaps([]).is_empty()
pub data TrailIndexes { camp: store.Index<Text> }

pub TrailIndexes is store.Indexes<Text, Trail> {
  fn add_keys(edit self, _id: Text, trail: Trail) {
    for leg in trail.route.legs { @camp.add(leg.camp_id) }
  }
}

pub data Posting { district_id: Text }
pub data PostingIndexes { district: store.Index<Text> }

pub PostingIndexes is store.Indexes<Text, Posting> {
  fn add_keys(edit self, _id: Text, posting: Posting) { @district.add(posting.district_id) }
}

// A closure as its district wants it. Each is saved as a Private whose owner is its camp's id.
pub data Plan { terms: Terms }
pub data PlanIndexes { camp: store.Index<Text> }

pub PlanIndexes is store.Indexes<Text, Private<Plan>> {
  fn add_keys(edit self, _id: Text, plan: Private<Plan>) { @camp.add(plan.owner) }
}

// What visitors see of a closure: the terms that are published now, and the nights that are `kept`
// from earlier ones.
pub data Notice { camp_id: Text, terms: Terms?, kept: List<Terms> = [] }
  where terms is not none or not kept.is_empty()

pub data NoticeIndexes { camp: store.Index<Text> }

pub NoticeIndexes is store.Indexes<Text, Notice> {
  fn add_keys(edit self, _id: Text, notice: Notice) { @camp.add(notice.camp_id) }
}

// A line of a closure's history. Like a plan, it's saved as a Private that its camp owns.
pub data Entry { author_id: Text, at: Moment, event: Event }

pub type State {
  pub settings: Settings = Settings {},

  // These are by user id.
  pub names: store.Table<Text, UserName> = store.Table(),
  pub postings: store.Table<Text, Posting, store.InMemory, PostingIndexes> = store.Table(),

  // These are by their own ids.
  pub districts: store.Table<Text, Name> = store.Table(),
  pub camps: store.Table<Text, Camp, store.InMemory, CampIndexes> = store.Table(),

  // By its id. Only saving.stet writes these.
  pub readonly trails: store.Table<Text, Trail, store.InMemory, TrailIndexes> = store.Table(),

  // A closure has the same id in both, and is in at least one. Only saving.stet writes them.
  pub readonly plans: store.Table<Text, Private<Plan>, store.InMemory, PlanIndexes> = store.Table(),
  pub readonly notices: store.Table<Text, Notice, store.InMemory, NoticeIndexes> = store.Table(),

  // By the closure's id, and then the entry's.
  pub history: store.Table<(Text, Text), Private<Entry>> = store.Table(),
}

pub State is store.Tables

pub fn State.today(self, now: Moment) -> Day { @settings.today(now) }

pub fn Settings.today(self, now: Moment) -> Day {
  zone = tzdata.load(@time_zone else "UTC")
  (zone?.to_local(now).date else time.date(now)).day_number()
}

pub const database = saved_state.Database<State>.new()

// Users sign in with an email address that they've shown is theirs. Their session is in a cookie.
pub const store_options: saved_state.Options = saved_state.Options {
  members: members.Options {
    token_transport: :cookie,
    names: :confirmed_emails,
    top_role: Role.officer.rank(),  // An officer who leaves can be disabled by another.
  },
}

pub State is saved_state.Stored {
  keeps_members = true
  keeps_jobs = true
  staff_role = Role.officer.rank()  // The lowest rank for an export that takes `Staff`.

  // This runs after every change, whichever mutation made it. If a rule is broken, nothing is
  // saved.
  fn rules(before: State, after: State, edit tx: saved_state.Tx) {
    // A new table won't compile until it's listed here, as a reminder to give it a rule.
    State {
      names,
      notices,
      settings: _,
      postings: _,
      districts: _,
      camps: _,
      trails: _,
      plans: _,
      history: _,
    } = after

    is_officer = tx.role >= Role.officer.rank()

    only_own_name = names.all_changes(before.names, (member_id, _, _) => member_id == tx.user_id)
    name_rule_holds =
      tx.keeps_rule("only an officer can set someone else's name", is_officer or only_own_name)
    proved require name_rule_holds

    is_same_park = rules.keeps_park(before, after)
    park_rule_holds = tx.keeps_rule("only an officer changes the park", is_officer or is_same_park)
    proved require park_rule_holds

    is_own = rules.stays_in_district(before, after, before.postings.get(tx.user_id))
    district_rule_holds = tx.keeps_rule("only its district's rangers change a plan", is_own)
    proved require district_rule_holds

    is_same_for_visitors = notices.all_changes(before.notices, (_, _, _) => false)
    visitors_rule_holds =
      tx.keeps_rule("only an officer changes what visitors see", is_officer or is_same_for_visitors)
    proved require visitors_rule_holds

    is_as_planned = rules.publishes_plans(before, after, row => inside(row, read_as(row.owner)))
    as_planned_rule_holds =
      tx.keeps_rule("what's published is what the district planned", is_as_planned)
    proved require as_planned_rule_holds

    has_no_clash = rules.has_no_clash(before, after, row => inside(row, read_as(row.owner)))
    clash_rule_holds = tx.keeps_rule("a camp never has two plans for one night", has_no_clash)
    proved require clash_rule_holds

    is_not_past = rules.is_not_past(before, after, tx.now, row => inside(row, read_as(row.owner)))
    past_plan_rule_holds = tx.keeps_rule("nobody plans a night that has passed", is_not_past)
    proved require past_plan_rule_holds

    is_past_alone =
      rules.leaves_past_alone(before, after, tx.now, row => inside(row, read_as(row.owner)))
    over_rule_holds = tx.keeps_rule("a closure that's over stays as it is", is_past_alone)
    proved require over_rule_holds

    is_same_camp = rules.stays_with_camp(before, after)
    same_camp_rule_holds = tx.keeps_rule("a closure stays with its camp", is_same_camp)
    proved require same_camp_rule_holds

    is_still_closed = rules.keeps_past_nights(before, after, tx.now)
    still_closed_rule_holds =
      tx.keeps_rule("a published night that has passed stays closed", is_still_closed)
    proved require still_closed_rule_holds

    was_published = rules.keeps_only_past_nights(before, after, tx.now)
    was_published_rule_holds =
      tx.keeps_rule("a night is kept only as it was published, once it has passed", was_published)
    proved require was_published_rule_holds

    is_in_time = rules.publishes_in_time(before, after, tx.now)
    in_time_rule_holds =
      tx.keeps_rule("dates that have passed are published only to cut a closure short", is_in_time)
    proved require in_time_rule_holds

    is_honest =
      rules.keeps_history(before, after, tx.user_id, row => inside(row, read_as(row.owner)))
    tx.guard_rule("nobody rewrites a closure's history, or adds to it in another's name", is_honest)
  }

  // Each reference takes two rules, since saving one row can break it, and so can removing the
  // other.
  fn invariants(before: State, after: State, edit checks: saved_state.Checks) {
    State { postings, districts, camps, trails, plans, notices, .. } = after

    has_district =
      camps.all_new_values(before.camps, camp => camp.district_id, id => districts.has(id))
    camp_district_rule_holds = checks.keeps_rule("a camp is in a district", has_district)
    proved require camp_district_rule_holds

    is_posted = postings.all_new_values(
      before.postings,
      posting => posting.district_id,
      id => districts.has(id),
    )
    posting_rule_holds = checks.keeps_rule("a posting is to a district", is_posted)
    proved require posting_rule_holds

    no_district_is_missed = districts.all_changes(before.districts, (id, _, _) => {
      districts.has(id)
        or camps.count_by(it => it.district, id) + postings.count_by(it => it.district, id) == 0
    })

    used_district_rule_holds =
      checks.keeps_rule("a district that's in use isn't removed", no_district_is_missed)
    proved require used_district_rule_holds

    has_camps = trails.all_new_values(
      before.trails,
      trail => trail.route.legs,
      legs => legs.all(leg => camps.has(leg.camp_id)),
    )
    trail_camps_rule_holds = checks.keeps_rule("a trail's camps exist", has_camps)
    proved require trail_camps_rule_holds

    no_camp_is_missed = camps.all_changes(before.camps, (id, _, _) => {
      camps.has(id)
        or (trails.count_by(it => it.camp, id) == 0
          and plans.count_by(it => it.camp, id) == 0
          and notices.count_by(it => it.camp, id) == 0)
    })

    used_camp_rule_holds =
      checks.keeps_rule("a camp that's in use isn't removed", no_camp_is_missed)
    proved require used_camp_rule_holds
  }
}

fn inside<T: Copy + Owned>(row: Private<T>, reader: private_rows.Reader) -> T {
  row.read(reader) else panic("the reader is for another camp")
}
