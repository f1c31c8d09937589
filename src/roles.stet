// Each account has one role, which is saved as its rank (`user.role`). Whoever joins is a coach. An
// export that takes `Staff` in place of `User` refuses anyone but a director.

pub type Role = coach | official | director

// The gaps are for roles that are added later, since a saved rank can't change its meaning.
pub table Role.rank(self) -> Int {
  :coach    => 0
  :official => 2
  :director => 5
}

// Whoever joins has rank 0, and the rules in state.stet go by this order.
claim 0 == Role.coach.rank() < Role.official.rank() < Role.director.rank()

pub fn with_rank(rank: Int) -> Role {
  Role.all.filter(role => role.rank() <= rank).max_by(role => role.rank()) else :coach
}
