// Each account has one role, which is saved as its rank (`user.role`). An export that takes `Staff`
// in place of `User` refuses anyone but an admin.
import fields

pub type Role = member | facilitator | admin

pub Role is fields.Fields

// Accounts are saved with these numbers, so they can't change.
pub table Role.rank(self) -> Int {
  :member      => 0
  :facilitator => 1
  :admin       => 5
}

pub fn with_rank(rank: Int) -> Role {
  Role.all.filter(role => role.rank() <= rank).max_by(role => role.rank()) else :member
}
