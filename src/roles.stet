// Each account has one role, which is saved as its rank (`user.role`). A role can do all that those
// below it can.

pub type Role = worker | storekeeper | supervisor

// The gap is for roles that are added later, since a saved rank can't change its meaning.
pub table Role.rank(self) -> Int {
  :worker      => 0
  :storekeeper => 1
  :supervisor  => 5
}

pub fn with_rank(rank: Int) -> Role {
  Role.all.filter(role => role.rank() <= rank).max_by(role => role.rank()) else :worker
}

pub fn keeps_store(rank: Int) -> Bool { rank >= Role.storekeeper.rank() }
pub fn supervises(rank: Int) -> Bool { rank >= Role.supervisor.rank() }

// The rules and the exports both go by these, so a mistake in one would be in the other.
claim every role: Role {
  keeps_store(role.rank()) == (role != :worker) and supervises(role.rank()) == (role == :supervisor)
}

// The library starts a new account at rank 0.
claim not keeps_store(0) and not supervises(0)
