// What the server saves. Rows are held in memory, and each change is synced to a log on disk before
// the reply is sent. rules.stet says how they may change, and access.stet who may see them.
part access, rules

import calls
import unicode
import server/backend { User }
import server/members
import server/saved_state
import server/store
import ./manuscript { Manuscript }
import ./roles { Role }

// A form shows the message that follows each `where`.
pub type UserName = Text
  where not it.is_blank() and it.char_count() <= 100, "Enter a name of up to 100 characters."

// Other modules can only reach a private table through access.stet.
pub type State {
  // By user id. Show these to others, and not email addresses.
  pub names: store.Table<Text, UserName> = store.Table(),
  manuscripts: store.Table<Text, Manuscript, store.InMemory, ManuscriptIndexes> = store.Table(),
}

pub State is store.Tables

pub data ManuscriptIndexes { reference: store.Index<Text>, is_closed: store.Index<Int> }

pub ManuscriptIndexes is store.Indexes<Text, Manuscript> {
  fn add_keys(edit self, _id: Text, saved: Manuscript) {
    @reference.add_unique(unicode.name_key(saved.reference))
    @is_closed.add(Int(saved.is_closed))
  }
}

pub const database = saved_state.Database<State>.new()

// Users sign in with an email address that they've shown is theirs. Their session is in a cookie.
pub const store_options: saved_state.Options = saved_state.Options {
  members: members.Options {
    token_transport: :cookie,
    names: :confirmed_emails,
    top_role: Role.admin.rank(),  // so that an admin who leaves can be removed by another
  },
}

// ## Changing rows

pub fn State.add_manuscript(edit self, id: Str, take added: Manuscript) {
  @check_reference_is_free(id, added.reference)
  @manuscripts.insert(id, added)
}

pub fn State.put_manuscript(edit self, handled: Handled, take changed: Manuscript) {
  @check_reference_is_free(handled.id, changed.reference)
  @manuscripts.put(handled.id, changed)
}

fn State.check_reference_is_free(self, id: Str, reference: Str) {
  holder = @manuscripts.find(it => it.reference, unicode.name_key(reference))
  if holder is some((holder_id, _)) and holder_id != id {
    fail calls.invalid("Another manuscript has that reference.", field: "reference")
  }
}
