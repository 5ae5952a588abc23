// Each account has one role, which is saved as its rank (`user.role`). An export that takes `Staff`
// in place of `User` refuses anyone whose rank is below a clerk's.
import calls

pub type Role = rider | clerk | supervisor

// The gap leaves room for more roles, since a saved rank can't change its meaning.
pub table Role.rank(self) -> Int {
  :rider      => 0
  :clerk      => 1
  :supervisor => 5
}

// The rules compare ranks, so they'd let a rider do a clerk's work if two were equal.
claim Role.rider.rank() < Role.clerk.rank() < Role.supervisor.rank()

pub fn with_rank(rank: Int) -> Role {
  Role.all.filter(role => role.rank() <= rank).max_by(role => role.rank()) else :rider
}

pub fn check_at_least(rank: Int, least: Role) {
  if rank < least.rank() { fail calls.forbidden("Only a {least.name} can do that.") }
}
