// An officer decides what visitors see.
import calls { Seen }
import server/backend { Now, Staff, Tx, User }
import ../share/closure { Closure }
import ../share/conflicts { Conflict }
import ../share/event { Event }
import ./access
import ./history
import ./plans
import ./state { State }

// The ids of the closures that visitors see differently from how they're planned.
export query waiting(staff: Staff, db: State, now: Now) -> List<Text> {
  today = db.today(now)
  access.all_closures(db, User.of_staff(staff))
    .filter(closure => closure.status() is not :published and not closure.is_over(today))
    .map(closure => closure.id)
}

// Brings what visitors see into line with the plan, so publishing a cancellation ends the closure.
// `warned_of` has the conflicts that the officer was told visitors would then face.
export mutation publish(
  staff: Staff,
  edit db: State,
  edit tx: Tx,
  seen: Seen<Closure>,
  warned_of: List<Conflict>,
) {
  saved = closure_to_decide(db, staff, tx, seen)
  terms = saved.planned else return end_notice(edit db, edit tx, saved, :cancellation_published)
  db.save_notice(tx.now, saved.id, saved.camp_id, terms, warned_of)
  history.note(edit db, edit tx, saved.id, saved.camp_id, :published(terms))
}

// Hides a closure's nights from tonight on. Its plan stays, for the district to change or cancel.
export mutation take_down(staff: Staff, edit db: State, edit tx: Tx, seen: Seen<Closure>) {
  saved = closure_to_decide(db, staff, tx, seen)
  if saved.published is not none { end_notice(edit db, edit tx, saved, :taken_down) }
}

fn end_notice(edit db: State, edit tx: Tx, saved: Closure, event: Event) {
  db.end_notice(tx.now, saved.id)
  history.note(edit db, edit tx, saved.id, saved.camp_id, event)
}

fn closure_to_decide(db: State, staff: Staff, tx: Tx, seen: Seen<Closure>) -> Closure {
  saved = access.closure(db, User.of_staff(staff), seen.value.id)
  seen.check_unchanged(saved)
  plans.check_is_not_over(saved, db.today(tx.now))
  saved
}
