// Each account has one role, which is saved as its rank (`user.role`). An export that takes `Staff`
// in place of `User` refuses anyone whose rank is below a farmer's.
import calls

pub type Role = customer | farmer | admin

// Accounts are saved with these ranks, so none of them can change its meaning.
pub table Role.rank(self) -> Int {
  :customer => 0
  :farmer   => 1
  :admin    => 5
}

pub fn with_rank(rank: Int) -> Role {
  Role.all.filter(role => role.rank() <= rank).max_by(role => role.rank()) else :customer
}

pub fn check_at_least(rank: Int, least: Role) {
  if rank < least.rank() { fail calls.forbidden("You aren't allowed to do that.") }
}
