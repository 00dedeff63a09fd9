// Each account has one role, which is saved as its rank (`user.role`). An export that takes `Staff`
// in place of `User` refuses anyone but a permit officer.

pub type Role = ranger | officer

// The gap is for roles that are added later, since a saved rank can't change its meaning.
pub table Role.rank(self) -> Int {
  :ranger  => 0
  :officer => 5
}

pub fn with_rank(rank: Int) -> Role {
  if rank >= Role.officer.rank() { :officer } else { :ranger }
}
