// Each account has one role, which is saved as its rank (`user.role`). A higher rank doesn't
// include the lower ones, so access.stet says what each role may do.

pub type Role = passenger | controller | planner | admin

// The gap is for roles that are added later, since a saved rank can't change its meaning.
pub table Role.rank(self) -> Int {
  :passenger  => 0
  :controller => 1
  :planner    => 2
  :admin      => 5
}

pub table with_rank(rank: Int) -> Role {
  1    => :controller
  2    => :planner
  5    => :admin
  else => :passenger
}

claim every role: Role { with_rank(role.rank()) == role }
