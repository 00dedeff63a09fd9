// Signing in, and a user's own account.
import calls
import server/backend { Password, Session, User }
import ./access
import ./state { database, State }

pub type UserName = state.UserName

pub fn name_of(db: State, user_id: Str) -> Text { db.names.get(user_id) else "" }

// `camp_ids` has the camps whose closures they may plan.
pub data Me { name: Text, is_officer: Bool, sees_plans: Bool, camp_ids: List<Text> }

// Gives none to a visitor.
export query me(user: User?, db: State) -> Me? by anyone {
  member = try user
  Me {
    name: name_of(db, member.id),
    is_officer: access.is_officer(member),
    sees_plans: access.sees_plans(db, member),
    camp_ids: access.camps_to_close(db, member),
  }
}

// An officer invites everyone, so this only tells a caller why they can't join.
export mutation join(
  edit _session: Session,
  name: UserName,
  email: Text,
  password: Password,
  code: Text?,
) by anyone {
  safe to repeat

  _ = (name, email, password, code)  // A request has these names, so they can't start with `_`.
  fail calls.forbidden("You need an invitation to join.")
}

export mutation sign_in(edit session: Session, email: Text, password: Password) by anyone {
  safe to repeat

  backend.sign_in(edit session, email, password, database)
}

export mutation change_password(
  edit session: Session,
  user: User,
  old_password: Password,
  new_password: Password,
) {
  backend.change_password(edit session, user, old_password, new_password, database, (_, _) => {})
}
