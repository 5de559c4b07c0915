// Who may see and do what. Queries and mutations get their rows from these functions, and don't
// test the user themselves.
import server/backend { User }
import ./roles { Role }

pub fn may_pack(user: User) -> Bool { user.role >= Role.packer.rank() }
pub fn may_farm(user: User) -> Bool { user.role >= Role.farmer.rank() }
