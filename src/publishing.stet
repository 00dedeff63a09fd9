// An officer decides what visitors see.
import calls { Seen }
import server/backend { Now, Staff, Tx, User }
import ../share/closure { Closure }
import ../share/conflicts { Conflict }
import ../share/days { Day }
import ../share/event { Event }
import ../share/park { Name }
import ./access
import ./history
import ./places
import ./plans
import ./rules
import ./state { State }

// The ids of the closures that visitors see differently from how they're planned, and that can
// still be published.
export query waiting(staff: Staff, db: State, now: Now) -> List<Text> {
  today = db.today(now)
  access.all_closures(db, User.of_staff(staff))
    .filter(closure => closure.readiness(today) is :ready)
    .map(closure => closure.id)
}

// Brings what visitors see into line with the plan, so publishing a cancellation ends the closure.
// `warned_of` has the conflicts that the officer was told visitors would then face.
export mutation publish(
  staff: Staff,
  edit db: State,
  edit tx: Tx,
  seen: Seen<Closure>,
  warned_of: List<Conflict>,
) {
  saved = closure_to_decide(db, staff, seen)
  match saved.readiness(db.today(tx.now)) {
    :lapsed | :lapsed_and_over =>
      fail calls.invalid("Nothing was published. {lapsed(places.camp(db, saved.camp_id).name)}")
    :over => fail calls.invalid(plans.refusal_once_over)
    :ready | :up_to_date => {}
  }

  if saved.planned is some(terms) {
    db.save_notice(tx.now, saved.id, saved.camp_id, terms, warned_of)
  } else {
    db.end_notice(tx.now, saved.id)
  }

  note_published(edit db, edit tx, saved)
}

fn note_published(edit db: State, edit tx: Tx, closure: Closure) {
  event = closure.planned.map(terms => Event.published(terms)) else :cancellation_published
  history.note(edit db, edit tx, closure.id, closure.camp_id, event)
}

fn lapsed(camp_name: Str) -> Text { "The nights of {camp_name}'s change have passed." }

// A ticked card, as it was shown. It has its camp's name for a refusal, since the camp may have
// gone along with the closure.
pub data Card { closure: Closure, camp_name: Name }

// Publishes all of these as `publish` would, or else none (rule 19). `warned_of` has the
// conflicts that the officer was told visitors would then face.
export mutation publish_ticked(
  staff: Staff,
  edit db: State,
  edit tx: Tx,
  seen: Seen<List<Card>>,
  warned_of: List<Conflict>,
) {
  spec ticked = seen.value.map(card => card.closure)
  spec day = (old db).today((old tx).now)
  claim if succeeds {
    every shown in ticked {
      access.staff_version(old db, shown.id) == shown
        and not shown.is_over(day)
        and not shown.has_lapsed(day)
    }
  }

  claim if succeeds { db.publishes_just(old db, ticked, day) }
  claim identical(db.plans, (old db).plans)

  // The proofs of `State.rules` go by these two.
  claim every id: Text {
    if succeeds
        and db.notices.row(id) is some(later)
        and not identical(db.notices.row(id), (old db).notices.row(id)) {
      if (old db).notices.row(id) is some(earlier) {
        later.camp_id == earlier.camp_id
          and every run in later.kept { rules.has_passed(run, earlier, day) }
      } else {
        later.kept.is_empty()
      }
    }
  }

  claim every id: Text {
    if succeeds
        and db.notices.row(id) is some(notice)
        and notice.terms is some(terms)
        and not identical(db.notices.row(id), (old db).notices.row(id)) {
      (old db).plans.row(id) is some(plan)
        and plan.owner == notice.camp_id
        and access.staff_version(old db, id)?.planned == terms
    }
  }

  closures = seen.value.map(card => card.closure)
  if closures.is_empty() { fail calls.invalid("Tick the closures to publish.") }
  if Set.of(closures.map(closure => closure.id)).size < closures.size {
    fail calls.invalid("A closure can only be ticked once.")
  }

  (user, today) = (User.of_staff(staff), db.today(tx.now))
  problems = seen.value.filter_map(card => card.problem(db, user, today))
  if not problems.is_empty() {
    fail calls.invalid("Nothing was published. {problems.join(" ")}")
  }

  db.save_notices(tx.now, closures, warned_of)
  for closure in closures { note_published(edit db, edit tx, closure) }
}

// Why this card can't be published as it was shown, if it can't.
fn Card.problem(self, db: State, user: User, today: Day) -> Text? {
  claim if succeeds {
    (result is none)
      == (access.staff_version(db, @closure.id) == @closure
        and not @closure.is_over(today)
        and not @closure.has_lapsed(today)
        and @closure.planned != @closure.published)
  }

  (shown, whose) = (@closure, "{@camp_name}'s closure")
  if not db.plans.has(shown.id) and not db.notices.has(shown.id) { return "{whose} has gone." }
  saved = access.closure(db, user, shown.id)
  match saved.readiness(today) {
    :over | :lapsed_and_over => "{whose} has ended."
    _ if saved != shown => "{whose} has changed."
    :lapsed => lapsed(@camp_name)
    :up_to_date => "{whose} is already published."
    :ready => none
  }
}

// Hides a closure's nights from tonight on. Its plan stays, for the district to change or cancel.
export mutation take_down(staff: Staff, edit db: State, edit tx: Tx, seen: Seen<Closure>) {
  saved = closure_to_decide(db, staff, seen)
  plans.check_is_not_over(saved, db.today(tx.now))
  if saved.published is none { return }
  db.end_notice(tx.now, saved.id)
  history.note(edit db, edit tx, saved.id, saved.camp_id, :taken_down)
}

fn closure_to_decide(db: State, staff: Staff, seen: Seen<Closure>) -> Closure {
  saved = access.closure(db, User.of_staff(staff), seen.value.id)
  seen.check_unchanged(saved)
  saved
}
