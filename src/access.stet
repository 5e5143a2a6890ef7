// Who may see and do what. Queries and mutations get their rows from these functions, and don't
// test the user themselves.
import calls
import server/backend { User }
import ./roles { Role }
import ./rows/helper { Helper }
import ./rows/topic { Topic }
import ./state { State }

pub fn is_curator(user: User) -> Bool { user.role >= Role.curator.rank() }
pub fn is_admin(user: User) -> Bool { user.role >= Role.admin.rank() }

pub fn own_helper(db: State, user: User) -> Helper {
  db.helpers.get(user.id) else panic("everyone who can sign in is a helper")
}

// ## Topics

// Everyone who has signed in may see every topic.
pub fn topic(db: State, id: Str) -> Topic {
  db.topics.get(id) else fail calls.not_found("There's no such topic.")
}

pub fn check_may_curate(user: User) {
  if not is_curator(user) {
    fail calls.forbidden("Only a curator can change the topics.")
  }
}
