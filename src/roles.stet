// Each account has one role, which is saved as its rank (`user.role`).

pub type Role = agent | inspector | manager

// The gap is for roles that are added later, since a saved rank can't change its meaning.
pub table Role.rank(self) -> Int {
  :agent     => 0
  :inspector => 1
  :manager   => 5
}

pub fn with_rank(rank: Int) -> Role {
  if rank >= Role.manager.rank() { return :manager }
  if rank >= Role.inspector.rank() { :inspector } else { :agent }
}

claim every role: Role { with_rank(role.rank()) == role }

// To serve is to deal with customers: their orders, returns, appeals and money.
pub type Duty = serve | inspect | manage

pub table Role.may(self, duty: Duty) -> Bool {
  :manager   | _        => true
  :agent     | :serve   => true
  :inspector | :inspect => true
  _          | _        => false
}
