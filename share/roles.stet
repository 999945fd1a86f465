// What someone who signs in does for the club. Whether they have a vote is a separate matter.

// An account's role is saved as its rank, which can't change its meaning later.
pub table Role | rank: Int | title: Str {
  member       | 0         | "Member"
  helper       | 1         | "Helper"
  secretary    | 5         | "Secretary"
}

pub fn with_rank(rank: Int) -> Role {
  claim every role: Role {
    if rank == role.rank { result == role }
  }

  if rank >= Role.secretary.rank {
    :secretary
  } else if rank >= Role.helper.rank {
    :helper
  } else {
    :member
  }
}
