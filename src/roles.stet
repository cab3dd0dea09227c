// Each account has one role, which is saved as its rank (`user.role`).

pub type Role = visitor | adviser | registrar

// The gap is for roles that are added later, since a saved rank can't change its meaning.
pub table Role.rank(self) -> Int {
  :visitor   => 0
  :adviser   => 1
  :registrar => 5
}

// The claims about who may do what go by these ranks too, so they wouldn't notice a change here.
expect Role.all.map(role => role.rank()) == [0, 1, 5]

pub fn with_rank(rank: Int) -> Role {
  if rank >= Role.registrar.rank() { return :registrar }
  if rank >= Role.adviser.rank() { :adviser } else { :visitor }
}

// A role together with its department, which is all that decides what someone may do.
pub type Post = visitor | adviser(department_id: Int) | registrar
