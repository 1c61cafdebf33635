// Each account has one role, which is saved as its rank (`user.role`). A higher rank doesn't
// include a lower one, so access.stet says what each may do. Only the technician counts as `Staff`.
pub type Role = student | inspector | furnace_lead | technician

// The gap is for roles that are added later, since a saved rank can't change its meaning.
pub table Role.rank(self) -> Int {
  :student      => 0
  :inspector    => 1
  :furnace_lead => 2
  :technician   => 5
}

pub table with_rank(rank: Int) -> Role {
  1    => :inspector
  2    => :furnace_lead
  5    => :technician
  else => :student
}

claim every role: Role { with_rank(role.rank()) == role }
