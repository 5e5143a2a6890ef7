// Each account has one role, which is saved as its rank (`user.role`). An export that takes `Staff`
// in place of `User` refuses anyone but an admin.

pub type Role = member | curator | admin

// Ranks are saved, so none of these numbers can change its meaning.
pub table Role.rank(self) -> Int {
  :member  => 0
  :curator => 1
  :admin   => 5
}

pub fn with_rank(rank: Int) -> Role {
  Role.all.filter(role => role.rank() <= rank).max_by(role => role.rank()) else :member
}
