// Who may see and do what. An export that takes `Staff` is for officers alone. Every other test of
// who the caller is belongs here.
import calls
import server/backend { User }
import server/private_rows { Private }
import ../share/closure { Closure }
import ./roles { Role }
import ./state { Notice, State }

pub fn is_officer(user: User) -> Bool { user.role >= Role.officer.rank() }

// Whether the caller is a visitor, or has an account but is neither an officer nor in a district.
pub spec fn is_outsider(db: State, user: User?) -> Bool {
  if user is some(member) {
    member.role < Role.officer.rank() and db.postings.row(member.id) is none
  } else {
    true
  }
}

// An account alone isn't enough, so a ranger who has been taken off their district sees no plans.
pub fn sees_plans(db: State, user: User) -> Bool { is_officer(user) or db.postings.has(user.id) }

pub fn check_sees_plans(db: State, user: User) {
  if not sees_plans(db, user) {
    fail calls.forbidden(
      "You'll see the plans once the permit office has posted you to a district."
    )
  }
}

// This is the only way for an export to look inside a private row.
pub fn open<T>(db: State, user: User, stored: Private<T>) -> read T {
  from stored
  claim succeeds == (user.role >= Role.officer.rank() or db.postings.row(user.id) is not none)

  check_sees_plans(db, user)
  stored.read(private_rows.read_as(stored.owner)) else never
}

// ## Reading closures

pub spec fn is_notice(db: State, shown: Closure) -> Bool {
  shown.planned == shown.published
    and db.notices.row(shown.id)
      == Notice { camp_id: shown.camp_id, terms: shown.published, kept: shown.kept }
}

// A closure as a visitor should see it, if it's published or has kept nights.
pub spec fn public_version(db: State, id: Text) -> Closure? {
  Notice { camp_id, terms, kept } = try db.notices.row(id)
  Closure { id, camp_id, planned: terms, published: terms, kept }
}

// A closure as staff should see it, if it's planned or published, or has kept nights.
pub spec fn staff_version(db: State, id: Text) -> Closure? {
  notice = db.notices.row(id)
  if db.plans.row(id) is some(plan) {
    planned = (try plan.read(private_rows.read_as(plan.owner))).terms
    return Closure {
      id,
      camp_id: plan.owner,
      planned,
      published: notice?.terms,
      kept: notice?.kept else [],
    }
  }

  Notice { camp_id, terms, kept } = try notice
  Closure { id, camp_id, planned: none, published: terms, kept }
}

// What a visitor sees.
pub fn published_closures(db: State) -> List<Closure> {
  claim every shown in result { is_notice(db, shown) }
  claim every id: Text {
    if public_version(db, id) is some(shown) { result.has(shown) }
  }

  db.notices.all().to_list().map(((id, notice)) => Closure {
    id,
    camp_id: notice.camp_id,
    planned: notice.terms,
    published: notice.terms,
    kept: notice.kept,
  })
}

// What staff see.
pub fn all_closures(db: State, user: User) -> List<Closure> {
  claim fails == is_outsider(db, user)
  claim if fails refusal {
    check_sees_plans(db, user) fails usual and identical(refusal, usual)
  }

  claim if succeeds {
    every shown in result { staff_version(db, shown.id) == shown }
  }

  claim every id: Text {
    if succeeds and staff_version(db, id) is some(shown) { result.has(shown) }
  }

  check_sees_plans(db, user)
  canceled = db.notices.all().keys().filter(id => not db.plans.has(id))
  (db.plans.all().keys() + canceled).map(id => closure(db, user, id))
}

pub fn closure(db: State, user: User, id: Str) -> Closure {
  claim fails == (is_outsider(db, user) or staff_version(db, id) is none)
  claim if succeeds { staff_version(db, id) == result }

  check_sees_plans(db, user)
  notice = db.notices.get(id)
  if db.plans.get(id) is some(plan) {
    planned = open(db, user, plan).terms
    return Closure {
      id,
      camp_id: plan.owner,
      planned,
      published: notice?.terms,
      kept: notice?.kept else [],
    }
  }

  Notice { camp_id, terms, kept } =
    notice else fail calls.not_found("That closure has been canceled.")
  Closure { id, camp_id, planned: none, published: terms, kept }
}

// ## Changing closures

pub spec fn may_close(db: State, user_id: Str, camp_id: Str) -> Bool {
  db.camps.row(camp_id) is some(camp) and db.postings.row(user_id)?.district_id == camp.district_id
}

pub fn check_may_close(db: State, user_id: Str, camp_id: Str) {
  // The rules would hold if everyone were refused, so this also says who is let through.
  claim succeeds == may_close(db, user_id, camp_id)

  if not db.camps.has(camp_id) { fail calls.not_found("That camp has been removed.") }
  if not is_posted_at(db, user_id, camp_id) {
    fail calls.forbidden("Only the rangers of a camp's own district can plan its closures.")
  }
}

// A season is planned for the caller's own district, so an officer needs one too.
pub fn own_district(db: State, user_id: Str) -> Text {
  db.postings.get(user_id)?.district_id
    else fail calls.forbidden("Only someone who is posted to a district can plan a season.")
}

pub fn check_may_plan_season(db: State, user_id: Str, camp_ids: [Text]) {
  _ = own_district(db, user_id)
  for done, camp_id in camp_ids {
    invariant every i in 0..done { may_close(db, user_id, camp_ids[i]) }

    check_may_close(db, user_id, camp_id)
  }
}

// The page offers what this allows.
pub fn camps_to_close(db: State, user: User) -> List<Text> {
  db.camps.all().keys().filter(id => is_posted_at(db, user.id, id))
}

fn is_posted_at(db: State, user_id: Str, camp_id: Str) -> Bool {
  db.camps.get(camp_id) is some(camp) and db.postings.get(user_id)?.district_id == camp.district_id
}
