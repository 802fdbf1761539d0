// Each account has one role, which is saved as its rank (`user.role`). An export that takes `Staff`
// in place of `User` refuses anyone whose rank is below a dispatcher's.
import calls

pub type Role = shipper | dispatcher | admin

// The gap is for roles that you add later, since a saved rank can't change its meaning.
pub table Role.rank(self) -> Int {
  :shipper    => 0
  :dispatcher => 1
  :admin      => 5
}

// Whoever joins has rank 0. The rules and the secrecy proofs would say nothing of them if that were
// enough for a dispatcher.
claim Role.shipper.rank() == 0 < Role.dispatcher.rank() < Role.admin.rank()

pub fn with_rank(rank: Int) -> Role {
  Role.all.filter(role => role.rank() <= rank).max_by(role => role.rank()) else :shipper
}

pub fn check_at_least(rank: Int, least: Role) {
  if rank < least.rank() { fail calls.forbidden("You aren't allowed to do that.") }
}
