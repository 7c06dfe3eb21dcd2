// Each account has one role, which is saved as its rank (`user.role`). An export that takes `Staff`
// in place of `User` refuses anyone whose rank is below a repairer's.

pub type Role = owner | repairer | manager

// The gap is for roles that are added later, since a saved rank can't change its meaning.
pub table Role.rank(self) -> Int {
  :owner    => 0
  :repairer => 1
  :manager  => 5
}

pub fn with_rank(rank: Int) -> Role {
  Role.all.filter(role => role.rank() <= rank).max_by(role => role.rank()) else :owner
}

pub fn is_crew(rank: Int) -> Bool { rank >= Role.repairer.rank() }
pub fn is_manager(rank: Int) -> Bool { rank >= Role.manager.rank() }

// The rules and the code both ask those two, so only this would notice a mistake in them.
claim every role: Role {
  is_crew(role.rank()) == (role != :owner) and is_manager(role.rank()) == (role == :manager)
}
