// Whether people can create their own accounts. Visitors need none, so an officer invites everyone.
pub const anyone_may_join = false
