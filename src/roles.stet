// Each account has one role, which is saved as its rank. A senior is a student who has been
// appointed to listen to the others. An export that takes `Staff` is only for teachers.
pub type Role = student | senior | teacher

// The gap is for roles that are added later, since a saved rank can't change its meaning.
pub table Role.rank(self) -> Int {
  :student => 0
  :senior  => 1
  :teacher => 5
}

pub fn with_rank(rank: Int) -> Role {
  claim every role: Role {
    if rank == role.rank() { result == role }
  }

  if rank >= Role.teacher.rank() { return :teacher }
  if rank >= Role.senior.rank() { :senior } else { :student }
}

pub fn is_listener(rank: Int) -> Bool { with_rank(rank) is :senior | :teacher }

pub fn is_teacher(rank: Int) -> Bool { with_rank(rank) is :teacher }

// The rules and the exports both call these, so neither would notice a slip in one.
claim every role: Role {
  is_listener(role.rank()) == (role is not :student)
    and is_teacher(role.rank()) == (role is :teacher)
}
