// Each account has one role, which is saved as its rank (`user.role`). An export that takes `Staff`
// in place of `User` refuses anyone but a secretary. Being an elector or a teller isn't a role,
// since each election has its own.

pub type Role = member | secretary

// A saved rank can't change its meaning.
pub table Role.rank(self) -> Int {
  :member    => 0
  :secretary => 1
}

pub fn with_rank(rank: Int) -> Role {
  if rank >= Role.secretary.rank() { :secretary } else { :member }
}
