// Who is calling, and which rows they may reach.
import json { Json }

// Each account has one role. Everyone may read, and no role includes another's right to write.
pub type Role = crew | planner | safety_lead | admin
pub Role is Json

// server/members saves a role as this number, so it can't change. It only lets an admin manage
// those whose number is lower.
pub table Role.rank(self) -> Int {
  :crew        => 0
  :planner     => 1
  :safety_lead => 2
  :admin       => 10
}

pub fn role_with_rank(rank: Int) -> Role {
  Role.all.first_where(role => role.rank() == rank) else panic("only a Role's rank is ever saved")
}
