// Proves rule 4: what staff keep to themselves makes no difference to what an outsider is sent.
// Nothing calls this code.
import calls { CallError, Edit, Seen }
import time
import server/backend { Now, Tx, User }
import ../share/closure { Closure, Reason, Terms }
import ../share/conflicts { Conflict }
import ../share/event { Comment }
import ../share/season { Rest, Wish }
import ./access
import ./account
import ./calendar
import ./history
import ./places
import ./plans
import ./seasons
import ./state { State }

type Outcome<T, E> = replied(T) | refused(E)

fn outcome<T, E>(call: fn() -> T fails E) -> Outcome<T, E> {
  :replied(call() catch refusal { return :refused(refusal) })
}

fn are_alike<T, E>(a: State, b: State, ask: fn(State) -> T fails E) -> ProofOnly<Bool> {
  (from_a, from_b) = (outcome(() => ask(a)), outcome(() => ask(b)))
  proof_only(identical(from_a, from_b))
}

// Whether two parks differ only in their plans, their comments and histories, and who works there.
// An outsider may know their own name.
spec fn look_alike(a: State, b: State, user: User?) -> Bool {
  access.is_outsider(a, user)
    and access.is_outsider(b, user)
    and identical(a.settings, b.settings)
    and identical(a.districts, b.districts)
    and identical(a.camps, b.camps)
    and identical(a.trails, b.trails)
    and identical(a.notices, b.notices)
    and if user is some(member) { a.names.row(member.id) == b.names.row(member.id) }
}

// The queries that need no account. Add each new one here.
pub fn public_replies_are_the_same(
  a: State,
  b: State,
  user: User?,
  now: Now,
  year: time.Year?,
  as_visitor: Bool,
) -> ProofOnly<Bool> fails nothing {
  proved require look_alike(a, b, user)
  claim result

  is_same_board = are_alike(a, b, db => calendar.board(user, db, now, year, as_visitor))
  is_same_park = are_alike(a, b, db => places.park(db, now))
  is_same_account = are_alike(a, b, db => account.me(user, db))
  proof_only(is_same_board and is_same_park and is_same_account)
}

// The queries that are for staff, whose refusals could give something away.
pub fn refusals_are_the_same(
  a: State,
  b: State,
  user: User,
  now: Now,
  year: time.Year?,
  id: Text,
  wish: Wish,
) -> ProofOnly<Bool> fails nothing {
  proved require look_alike(a, b, user)
  claim result

  is_same_board = are_alike(a, b, db => calendar.staff_board(user, db, now, year))
  is_same_history = are_alike(a, b, db => history.of_closure(user, db, id))
  is_same_form = are_alike(a, b, db => plans.to_edit(user, db, now, id))
  is_same_list = are_alike(a, b, db => seasons.camps(user, db, now))
  is_same_proposal = are_alike(a, b, db => seasons.propose(user, db, now, wish))
  proof_only(
    is_same_board and is_same_history and is_same_form and is_same_list and is_same_proposal
  )
}

// Each mutation that an account with no district can call. Add each new one here.
pub type Write =
  | add(camp_id: Text, warned_of: List<Conflict>, terms: Terms)
  | change(id: Text, warned_of: List<Conflict>, edited: Edit<Terms>)
  | cancel(seen: Seen<Closure>)
  | restore(seen: Seen<Closure>, warned_of: List<Conflict>)
  | comment(id: Text, text: Comment)
  | save_season(rests: List<Rest>, reason: Reason)

fn send(write: Write, user: User, edit db: State, edit tx: Tx) {
  match write {
    :add(camp_id, warned_of, terms) =>
      _ = plans.add(user, edit db, edit tx, camp_id, warned_of, terms)
    :change(id, warned_of, edited) =>
      _ = plans.change(user, edit db, edit tx, id, warned_of, edited)
    :cancel(seen) => plans.cancel(user, edit db, edit tx, seen)
    :restore(seen, warned_of) => plans.restore(user, edit db, edit tx, seen, warned_of)
    :comment(id, text) => history.comment(user, edit db, edit tx, id, text)
    :save_season(rests, reason) => seasons.save(user, edit db, edit tx, rests, reason)
  }
}

pub fn writes_are_refused_alike(
  edit a: State,
  edit b: State,
  edit tx_a: Tx,
  edit tx_b: Tx,
  user: User,
  write: Write,
) -> ProofOnly<Bool> fails nothing {
  proved require look_alike(a, b, user) and tx_a.user_id == user.id and tx_b.user_id == user.id
  claim result

  from_a = outcome(() => send(write, user, edit a, edit tx_a))
  from_b = outcome(() => send(write, user, edit b, edit tx_b))
  proof_only(from_a is :refused(_) and identical(from_a, from_b))
}
