// Joining, signing in, and a user's own account.
import calls { Edit }
import server/backend { Password, Session, User }
import ../share/joining { anyone_may_join }
import ./access
import ./account_mail
import ./availability
import ./state { database, State }

pub type UserName = state.UserName

pub fn name_of(db: State, user_id: Str) -> Text { db.names.get(user_id) else "" }

pub data Me { name: UserName, is_curator: Bool, is_admin: Bool }

export query me(user: User, db: State) -> Me {
  Me {
    name: own_name(db, user),
    is_curator: access.is_curator(user),
    is_admin: access.is_admin(user),
  }
}

export mutation rename(user: User, edit db: State, change: Edit<UserName>) -> UserName {
  name = change.over(own_name(db, user))
  db.names.put(user.id, name)
  name
}

fn own_name(db: State, user: User) -> UserName {
  db.names.get(user.id) else panic("everyone who can sign in has a name")
}

// The page calls this twice: the first call mails a code, and the second brings it. Without that, a
// stranger could take someone's address, and be given their records by staff who go by it. The
// function that's passed last runs in the transaction that adds the user. It can refuse them or
// save rows.
export mutation join(
  edit session: Session,
  name: UserName,
  email: Text,
  password: Password,
  code: Text?,
) by anyone {
  safe to repeat

  if not anyone_may_join { fail calls.forbidden("You need an invitation to join.") }
  check_works_here(email)
  check_has_no_plus(email)
  account_mail.check_can_send()
  backend.sign_up_with_code(edit session, email, password, code, database, (draft, user) => {
    draft.state.names.insert(user.id, name)
    availability.add_helper(edit draft.state, edit draft.tx, user.id)
  })
}

// If the setting COMPANY_DOMAIN is there, only an address at that domain can join uninvited.
fn check_works_here(email: Str) {
  domain = (Env.get("COMPANY_DOMAIN") else "").trim().lower_ascii()
  if not domain.is_empty() and not email.trim().lower_ascii().ends_with("@{domain}") {
    fail calls.invalid("Join with your address at {domain}.", field: "email")
  }
}

// Mail for ann+2@ usually goes to ann@, so Ann could accept her own answers from a second account.
fn check_has_no_plus(email: Str) {
  if email.cut('@').0.has('+') {
    fail calls.invalid(
      "An address with a + can only join by invitation, since it could be a second account.",
      field: "email",
    )
  }
}

export mutation sign_in(edit session: Session, email: Text, password: Password) by anyone {
  safe to repeat

  backend.sign_in(edit session, email, password, database)
}

export mutation change_password(
  edit session: Session,
  user: User,
  old_password: Password,
  new_password: Password,
) {
  backend.change_password(edit session, user, old_password, new_password, database, (_, _) => {})
}
