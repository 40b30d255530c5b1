// Each account has one role, which is saved as its rank. A higher rank doesn't include the lower
// ones: access.stet says what each role may do.

pub table Role  | label: Str {
  architect     | "Architect"
  drafter       | "Drafter"
  legal_officer | "Legal officer"
  admin         | "Administrator"
}

// The gap is for later roles, since a saved rank can't change its meaning.
pub table Role.rank(self) -> Int {
  :architect     => 0
  :drafter       => 1
  :legal_officer => 2
  :admin         => 5
}

// The rules tell roles apart by their ranks.
claim every a: Role, b: Role { a == b or a.rank() != b.rank() }

pub fn with_rank(rank: Int) -> Role {
  Role.all.first_where(role => role.rank() == rank) else :architect
}
