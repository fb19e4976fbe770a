// What editors and admins do to other people's accounts. Each can change those of a lower rank, and
// admins can also demote or disable each other. Nobody can change their own, so an admin is always
// left. An author of an open paper can only invite people and give roles.
//
// Nothing here sets a password or an address, since whoever can do that can sign in as anyone, and
// read what's private to them. People choose their own passwords, by a link that's mailed to them.
import calls
import fields
import text_search
import time { Date }
import unicode
import server/backend { After, Now, Staff, Tx, User }
import server/members
import server/password_reset
import ./account
import ./account { UserName }
import ./account_mail
import ./address
import ./load { Load }
import ./roles
import ./roles { Role }
import ./state { database, State }

// If the role went to whoever joined first, a stranger could take over a new server. If no admin
// can sign in, a new ADMIN_EMAIL adds another, who can then disable the old ones.
pub fn add_first_admin() {
  members.add_admin_from_env_with(
    "ADMIN_EMAIL",
    "ADMIN_PASSWORD",
    database,
    Role.admin.rank(),
    (draft, admin) => { draft.state.names.insert(admin.id, "Admin") },
  )
}

pub data Person {
  key id: Text,
  name: Text,
  email: Text,
  other_spelling: Text?,  // of the address, if its domain has accents
  role: Role,
  is_invited: Bool,
  is_disabled: Bool,
  may_change: Bool,
  load: Load,
}

pub Person is fields.Fields

fn Person.new(db: State, staff: Staff, member: members.Member, today: Date) -> Person {
  claim if succeeds {
    result.id == member.id and db.is_load_of(result.load, User.of_staff(staff), member, today)
  }

  Person {
    id: member.id,
    name: account.name_of(db, member.id),
    email: member.name,
    other_spelling: address.spellings(member.name).get(1),
    role: roles.with_rank(member.role),
    is_invited: member.invited,
    is_disabled: member.disabled,
    may_change: member.role < staff.role
      or (member.role == staff.role and staff.role >= Role.admin.rank() and member.id != staff.id),
    load: db.load_of(User.of_staff(staff), member, today),
  }
}

export query list(staff: Staff, now: Now) -> List<Person> {
  db = database.state()
  database.members().list().items.map(member => Person(db, staff, member, time.date(now)))
}

const max_matches = 8

// Finds people to pick as an author or a reviewer, by any part of their name or address. A whole
// address comes first, since it may be part of many others, and nothing more could be typed.
// Someone who is disabled can't review, but is still the author of what they wrote.
export query search(
  staff: Staff,
  now: Now,
  words: Text,
  with_disabled: Bool = false,
) -> List<Person> {
  (db, typed) = (database.state(), unicode.trim(words))
  owner_ids = address.owner_ids(database.members(), words)
  var matches = database.members().list().items.filter(member => {
    (with_disabled or not member.disabled)
      and (owner_ids.has(member.id) or is_match(db, member, typed))
  })

  matches.sort_by(
    member => (
      owner_ids.find(member.id) else owner_ids.size,
      text_search.fold(account.name_of(db, member.id)),
    )
  )

  // This runs at each keystroke, so only those who are shown have their reviews counted.
  matches.truncate(max_matches)
  matches.map(member => Person(db, staff, member, time.date(now)))
}

// Anyone can put someone else's address in their name, so words with an @ aren't looked for there.
fn is_match(db: State, member: members.Member, typed: Str) -> Bool {
  if typed.has('@') { return text_search.contains(member.name, typed) }
  text_search.contains("{account.name_of(db, member.id)} {member.name}", typed)
}

// The names of those who have been picked, by id.
export query names_of(_: Staff, db: State, ids: List<Text>) -> Map<Text, Text> {
  Map.of(ids, id => (id, account.name_of(db, id)))
}

// Adds a member, mails them a link, and returns their id. Until they've used it, inviting them
// again sends a new one, and they keep their role. Checking the mail settings needs a port, which a
// transaction can't use. So this returns `After`, and Invitation's `save` is the transaction.
export mutation invite(_: Staff, name: UserName, email: Text) -> After<Invitation, Text> {
  account_mail.check_can_send()
  After(Invitation { name, email })
}

data Invitation { name: UserName, email: Text }

Invitation is backend.Change {
  fn save(self, staff: Staff, edit db: State, edit tx: Tx) -> Text {
    email = address.for_new_account(tx.members, @email)
    member = password_reset.invite(edit tx, email, members.as_staff(staff), database)
    db.names.put(member.id, @name)
    member.id
  }
}

// Removes someone who hasn't accepted, which ends their links and frees their address. Their name
// stays, since a manuscript may list them as a reviewer.
export mutation cancel_invitation(staff: Staff, edit db: State, edit tx: Tx, id: Text) {
  claim if old db.wrote_open_paper(staff.id) { fails }
  claim if succeeds {
    every paper_id: Text { db.paper(paper_id)?.author_ids.has(id) != true }
  }

  db.check_may_shut_out(staff)
  member = tx.members.get(id) else fail calls.not_found()
  members.withdraw_invitation(edit tx, id, members.as_staff(staff), database)
  db.cancel_account(id, member.name)
}

export mutation set_role(staff: Staff, edit _db: State, edit tx: Tx, id: Text, role: Role) {
  roles.check_at_least(staff.role, :admin)
  members.set_role(edit tx, id, role.rank(), members.as_staff(staff), database)
}

// For someone who has left. They're signed out and can't sign in, and their rows stay.
export mutation set_disabled(
  staff: Staff,
  edit db: State,
  edit tx: Tx,
  id: Text,
  is_disabled: Bool,
) {
  claim if old db.wrote_open_paper(staff.id) { fails }

  db.check_may_shut_out(staff)
  if is_disabled {
    members.disable(edit tx, id, members.as_staff(staff), database)
  } else {
    members.enable(edit tx, id, members.as_staff(staff), database)
  }
}
