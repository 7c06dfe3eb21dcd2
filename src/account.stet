// Joining, signing in, and a user's own account.
import calls { Edit }
import server/backend { Password, Session, Tx, User }
import ../share/joining { anyone_may_join }
import ./access
import ./account_mail
import ./names
import ./state { database, Signature, State }

pub type UserName = state.UserName
pub type Rights = access.Rights

pub fn name_of(db: State, user_id: Str) -> Text { db.names.get(user_id) else "" }

pub fn signature(db: State, tx: Tx) -> Signature {
  claim if succeeds { db.names.row(tx.user_id) == result.name }
  claim if succeeds { result.user_id == tx.user_id and result.at == tx.now }
  claim if succeeds { db.may_sign_as(result.name, tx.user_id) }

  name = db.names.get(tx.user_id) else panic("every account has a name")
  if not db.may_sign_as(name, tx.user_id) {
    fail calls.invalid("Your name could be taken for someone else's. Change it under Account.")
  }

  Signature { user_id: tx.user_id, name, at: tx.now }
}

// For someone who is on the crew or is joining it. An owner signs nothing and may take any name,
// since a refusal would tell them who else has an account.
pub fn check_crew_name(db: State, user_id: Str, name: Str) {
  claim succeeds == (names.is_plain(name) and not db.is_anothers_name(name, user_id))

  if not names.is_plain(name) {
    fail calls.invalid("A name on the crew can't mix alphabets, or have hidden characters.")
  }

  if db.is_anothers_name(name, user_id) {
    fail calls.invalid("Someone else goes by that name, or has signed with it. Use a fuller one.")
  }
}

pub fn set_name(edit db: State, tx: Tx, user_id: Str, name: UserName) {
  if access.is_on_crew(tx, user_id) { check_crew_name(db, user_id, name) }
  db.names.put(user_id, name)
}

export query my_name(user: User, db: State) -> UserName {
  db.names.get(user.id) else panic("every account has a name")
}

// Notes keep the name that they were signed with.
export mutation rename(user: User, edit db: State, edit tx: Tx, name: Edit<UserName>) -> UserName {
  chosen = name.over(db.names.get(user.id) else panic("every account has a name"))
  set_name(edit db, tx, user.id, chosen)
  chosen
}

export query my_rights(user: User) -> Rights { access.rights(user) }

// The page calls this twice: the first call mails a code, and the second brings it. Without that, a
// stranger could take someone's address, and be given their records by staff who go by it. The
// function that's passed last runs in the transaction that adds the user. It can refuse them or
// save rows.
export mutation join(
  edit session: Session,
  name: UserName,
  email: Text,
  password: Password,
  code: Text?,
) by anyone {
  safe to repeat

  if not anyone_may_join { fail calls.forbidden("You need an invitation to join.") }
  account_mail.check_can_send()
  backend.sign_up_with_code(edit session, email, password, code, database, (draft, user) => {
    draft.state.names.insert(user.id, name)
  })
}

export mutation sign_in(edit session: Session, email: Text, password: Password) by anyone {
  safe to repeat

  backend.sign_in(edit session, email, password, database)
}

export mutation change_password(
  edit session: Session,
  user: User,
  old_password: Password,
  new_password: Password,
) {
  backend.change_password(edit session, user, old_password, new_password, database, (_, _) => {})
}
