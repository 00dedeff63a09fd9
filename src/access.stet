// Who may see and do what. An export that takes `Staff` is for officers alone. Every other test of
// who the caller is belongs here.
import server/backend { User }
import ./roles

pub fn is_officer(user: User) -> Bool { roles.with_rank(user.role) is :officer }
