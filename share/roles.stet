// Each account has one role, which is saved as its rank (`user.role`). A higher rank doesn't
// include a lower one's work, so src/access.stet says what each role may do.

pub table Role  | label: Str           | rank: Int {
  family        | "Family"             | 0
  stage_manager | "Stage manager"      | 1
  coordinator   | "Access coordinator" | 2
  admin         | "Admin"              | 5
}

// A rank that no role has gets the fewest rights.
pub fn with_rank(rank: Int) -> Role {
  // The store's rules rest on this. Ranks are saved, so a role has to keep its number.
  claim result == match rank {
    1 => Role.stage_manager
    2 => :coordinator
    5 => :admin
    else => :family
  }

  Role.all.first_where(role => role.rank == rank) else :family
}
