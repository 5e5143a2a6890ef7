// Who may see and do what. Queries and mutations get their rows from these functions, and don't
// test the user themselves.
import server/backend { User }
import ./roles { Role }

pub fn is_curator(user: User) -> Bool { user.role >= Role.curator.rank() }
pub fn is_admin(user: User) -> Bool { user.role >= Role.admin.rank() }
