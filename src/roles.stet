// Each account has one role, which is saved as its rank (`user.role`). An export that takes `Staff`
// in place of `User` is for conflicts officers and admins.
import calls
import fields

pub type Role = lawyer | officer | admin

pub Role is fields.Fields

// The gap is for roles that are added later, since a saved rank can't change its meaning.
pub table Role.rank(self) -> Int {
  :lawyer  => 0
  :officer => 1
  :admin   => 5
}

pub fn with_rank(rank: Int) -> Role {
  Role.all.filter(role => role.rank() <= rank).max_by(role => role.rank()) else :lawyer
}

pub fn check_is_admin(rank: Int) {
  if rank < Role.admin.rank() { fail calls.forbidden("Only an admin can give out roles.") }
}
