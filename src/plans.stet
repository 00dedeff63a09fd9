// Rangers plan, change and cancel their district's closures. Nothing here reaches a visitor.
import calls { Edit, Seen }
import server/backend { Now, Tx, User }
import ../share/closure { Closure, Terms }
import ../share/conflicts { Conflict }
import ../share/days { Day }
import ./access
import ./history
import ./rules
import ./state { State }

// `warned_of` has the conflicts that the ranger was shown, and has accepted.
export mutation add(
  user: User,
  edit db: State,
  edit tx: Tx,
  camp_id: Text,
  warned_of: List<Conflict>,
  terms: Terms,
) -> Text {
  access.check_may_close(db, tx.user_id, camp_id)
  check_dates(db.today(tx.now), terms, none)
  id = tx.new_id()
  if db.plans.has(id) or db.notices.has(id) { panic("a new id is already in use") }
  db.save_plan(user, tx.now, id, camp_id, terms, warned_of)
  history.note(edit db, edit tx, id, camp_id, :planned(terms))
  id
}

// This fills the form, and refuses whoever couldn't save it.
export query to_edit(user: User, db: State, now: Now, id: Text) -> Closure {
  saved = own_closure(db, user, user.id, now, id)
  if saved.planned is none { fail calls.not_found("That closure has been canceled.") }
  saved
}

export mutation change(
  user: User,
  edit db: State,
  edit tx: Tx,
  id: Text,
  warned_of: List<Conflict>,
  edited: Edit<Terms>,
) -> Terms {
  saved = own_closure(db, user, tx.user_id, tx.now, id)
  planned = saved.planned else fail calls.invalid("That closure has been canceled.")
  terms = edited.over(planned)
  if terms == planned { return terms }

  check_dates(db.today(tx.now), terms, saved)
  db.save_plan(user, tx.now, id, saved.camp_id, terms, warned_of)
  history.note(edit db, edit tx, id, saved.camp_id, :changed(terms))
  terms
}

// If it's published, it stays so until an officer publishes the cancellation.
export mutation cancel(user: User, edit db: State, edit tx: Tx, seen: Seen<Closure>) {
  saved = own_closure(db, user, tx.user_id, tx.now, seen.value.id)
  seen.check_unchanged(saved)
  if saved.planned is none { return }
  db.remove_plan(saved.id)
  history.note(edit db, edit tx, saved.id, saved.camp_id, :canceled)
}

// Drops a change or a cancellation that hasn't been published. That keeps any gap which publishing
// it would have mended, so it takes a warning too.
export mutation restore(
  user: User,
  edit db: State,
  edit tx: Tx,
  seen: Seen<Closure>,
  warned_of: List<Conflict> = [],
) {
  saved = own_closure(db, user, tx.user_id, tx.now, seen.value.id)
  seen.check_unchanged(saved)
  terms = saved.published else fail calls.invalid("That closure hasn't been published.")
  check_dates(db.today(tx.now), terms, saved)
  db.save_plan(user, tx.now, saved.id, saved.camp_id, terms, warned_of)
  history.note(edit db, edit tx, saved.id, saved.camp_id, :restored(terms))
}

// In a mutation, `user_id` is the Tx's, since that's the one that the rules are proved about.
fn own_closure(db: State, user: User, user_id: Str, now: Moment, id: Str) -> Closure {
  saved = access.closure(db, user, id)
  access.check_may_close(db, user_id, saved.camp_id)
  check_is_not_over(saved, db.today(now))
  saved
}

// ## Checks

pub const refusal_once_over = "That closure is over, so it can't be changed."

pub fn check_is_not_over(saved: Closure, today: Day) {
  if saved.is_over(today) { fail calls.invalid(refusal_once_over) }
}

fn check_dates(today: Day, terms: Terms, saved: Closure?) {
  claim succeeds
    == (rules.is_ahead(terms, saved?.planned, saved?.published, today)
      and terms.span().last <= today + 1826)

  if closure.date_problem(today, terms.span(), saved) is some(problem) {
    fail calls.invalid(problem)
  }
}
