// Each account has one role, which is saved as its rank (`user.role`). A role includes those below
// it. An export that takes `Staff` in place of `User` is only for farmers.

pub type Role = member | packer | farmer

// The gap is for roles that are added later, since a saved rank can't change its meaning.
pub table Role.rank(self) -> Int {
  :member => 0
  :packer => 1
  :farmer => 5
}

pub fn with_rank(rank: Int) -> Role {
  Role.all.filter(role => role.rank() <= rank).max_by(role => role.rank()) else :member
}
