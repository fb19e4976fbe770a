// Joining, signing in, and a user's own account.
import calls { Edit }
import server/backend { Password, Session, Tx, User }
import ../share/joining { anyone_may_join }
import ./account_mail
import ./address
import ./roles { Role }
import ./state { database, State }

pub type UserName = state.UserName

pub fn name_of(db: State, user_id: Str) -> Text { db.names.get(user_id) else "" }

// This is false of someone who is disabled, or whose invitation was cancelled.
pub fn is_active(tx: Tx, user_id: Str) -> Bool { tx.members.get(user_id)?.disabled == false }

export query my_name(user: User, db: State) -> UserName {
  db.names.get(user.id) else panic("every account is given a name")
}

export mutation rename(user: User, edit db: State, name: Edit<UserName>) -> UserName {
  new_name = name.over(my_name(user, db))
  db.names.put(user.id, new_name)
  new_name
}

// Which parts of the app have something for this person.
pub data Sections { is_editor: Bool, has_reviews: Bool, has_papers: Bool }

export query sections(user: User, db: State) -> Sections {
  Sections {
    is_editor: user.role >= Role.editor.rank(),
    has_reviews: not db.all_assignments(user).is_empty(),
    has_papers: db.has_authored(user),
  }
}

export query is_admin(user: User) -> Bool { user.role >= Role.admin.rank() }
export query has_open_paper(user: User, db: State) -> Bool { db.has_open_paper(user.id) }

// The page calls this twice: the first call mails a code, and the second brings it. Without that, a
// stranger could take someone's address, and be given their records by staff who go by it. The
// function that's passed last runs in the transaction that adds the user. It can refuse them or
// save rows.
export mutation join(
  edit session: Session,
  name: UserName,
  email: Text,
  password: Password,
  code: Text?,
) by anyone {
  safe to repeat

  if not anyone_may_join { fail calls.forbidden("You need an invitation to join.") }
  account_mail.check_can_send()
  saved_as = address.for_new_account(database.members(), email)
  backend.sign_up_with_code(edit session, saved_as, password, code, database, (draft, user) => {
    draft.state.names.insert(user.id, name)
  })
}

export mutation sign_in(edit session: Session, email: Text, password: Password) by anyone {
  safe to repeat

  saved_as = address.for_signing_in(database.members(), email)
  backend.sign_in(edit session, saved_as, password, database)
}

export mutation change_password(
  edit session: Session,
  user: User,
  old_password: Password,
  new_password: Password,
) {
  backend.change_password(edit session, user, old_password, new_password, database, (_, _) => {})
}
