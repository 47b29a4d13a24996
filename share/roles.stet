// Each account has one role, which is saved as its rank. A higher role doesn't include a lower one:
// src/access.stet says what each may do.

// The gap is for roles that are added later, since a saved rank can't change its meaning.
pub table Role | rank: Int | label: Str {
  family       | 0         | "Family"
  caseworker   | 1         | "Caseworker"
  supervisor   | 2         | "Supervisor"
  admin        | 5         | "Admin"
}

pub const staff_roles: List<Role> = [:caseworker, :supervisor, :admin]

pub fn with_rank(rank: Int) -> Role {
  if rank >= Role.admin.rank { return :admin }
  if rank >= Role.supervisor.rank { return :supervisor }
  if rank >= Role.caseworker.rank { :caseworker } else { :family }
}

claim every role: Role { with_rank(role.rank) == role }
