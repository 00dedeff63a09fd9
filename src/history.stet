// What has happened to each closure, and what staff have said about it.
import server/backend { Tx, User }
import server/private_rows { Private }
import ../share/closure { Closure }
import ../share/event { Comment, Event }
import ./access
import ./account
import ./state { Entry, State }

pub data Item { key id: Text, author: Text, at: Moment, event: Event }

// `items` has the oldest first.
pub data Record { closure: Closure, items: List<Item> }

export query of_closure(user: User, db: State, id: Text) -> Record {
  closure = access.closure(db, user, id)
  items = db.history.all().under(id).to_list().map(((key, stored)) => {
    Entry { author_id, at, event } = access.open(db, user, stored)
    Item { id: key.1, author: account.name_of(db, author_id), at, event }
  })

  Record { closure, items }
}

// Any district can comment, since that's how two of them settle whose closure moves.
export mutation comment(user: User, edit db: State, edit tx: Tx, id: Text, text: Comment) {
  camp_id = access.closure(db, user, id).camp_id
  note(edit db, edit tx, id, camp_id, :commented(text))
}

// Call this after each change to a closure. If that was the end of it, its history goes too.
pub fn note(edit db: State, edit tx: Tx, id: Str, camp_id: Str, event: Event) {
  if db.plans.has(id) or db.notices.has(id) {
    entry = Entry { author_id: tx.user_id, at: tx.now, event }
    db.history.insert((id, tx.new_id()), Private(camp_id, entry))
  } else {
    for key in db.history.all().under(id).keys() { db.history.remove(key) }
  }
}
