// Proofs that the exports keep reviewers hidden. Each makes one call on two journals that differ in
// a secret, and compares the replies. Nothing calls this code: `stet prove` shows that its claims
// are true for all their arguments.
part of state

// The parts of a module share their imports, but only the privacy files use these.
import ./account
import ./board
import ./check_ins
import ./history
import ./links
import ./manuscripts
import ./outlook
import ./papers
import ./people
import ./reminders
import ./reviewers

// An author's list is the same whoever is reviewing, whatever they're called and whatever their
// notes say. It only depends on which reviews each of their papers has, in no order.
pub fn papers_hide_reviewers(a: State, b: State, user: User, now: backend.Now) -> ProofOnly<Bool>
    fails nothing {
  proved require identical(a.manuscripts, b.manuscripts)
  proved require every id: Text {
    if a.wrote(user, id) { is_permutation(a.reviews_on(id), b.reviews_on(id)) }
  }

  claim result

  proof authored_agree(a, b, user, time.date(now))
  replies_match(a, b, db => papers.mine(user, db, now))
}

// A person may know of their own reviews, and an editor of those on papers that they didn't write.
spec fn State.may_know(self, user: User, manuscript_id: Str, reviewer_id: Str) -> Bool {
  reviewer_id == user.id or (user.role >= Role.editor.rank() and not @wrote(user, manuscript_id))
}

// Whether two journals differ only in reviews that the user may not know of. Those can have other
// reviewers, dates, reminders and notes, or be missing altogether. Any review can have other links.
spec fn State.looks_like(self, other: State, user: User) -> Bool {
  State {
    names,
    manuscripts,
    cancelled,
    reviews,
    reminded_on,
    history,
    links: _,
    link_uses: _,
    links_sent_on: _,
  } = self

  identical(names, other.names)
    and identical(manuscripts, other.manuscripts)
    and identical(cancelled, other.cancelled)
    and every key: ReviewKey {
      if @may_know(user, key.0, key.1) {
        identical(reviews.row(key), other.reviews.row(key))
          and identical(reminded_on.row(key), other.reminded_on.row(key))
      }
    }
    and every key: EntryKey {
      if @may_know(user, key.0, key.1) { identical(history.row(key), other.history.row(key)) }
    }
}

pub type Query =
  | open_board
  | closed_board
  | manuscript(id: Text)
  | panel(id: Text)
  | contacts(id: Text, accounts: members.Members)
  | history(id: Text)
  | own_reviews
  | sections
  | own_name
  | has_open_paper
  | names(staff: backend.Staff, ids: List<Text>)
  | load(person: members.Member)

// Every other query gives the same reply, or the same refusal, whatever those reviews are.
pub fn queries_hide_reviews(
  a: State,
  b: State,
  user: User,
  now: backend.Now,
  query: Query,
) -> ProofOnly<Bool> fails nothing {
  proved require a.looks_like(b, user)
  claim result

  match query {
    :open_board => {
      proof board_rows_agree(a, b, user, time.date(now))
      replies_match(a, b, db => board.open(user, db, now))
    }
    :closed_board => replies_match(a, b, db => board.closed(user, db))
    :manuscript(id) => replies_match(a, b, db => manuscripts.one(user, db, id))
    :panel(id) => {
      proof walks_agree(a, b, user)
      replies_match(a, b, db => reviewers.panel(user, db, now, id))
    }
    :contacts(id, accounts) => {
      proof walks_agree(a, b, user)
      replies_match(a, b, db => reviewers.contacts_in(user, db, accounts, id))
    }
    :history(id) => {
      proof histories_agree(a, b, user, id)
      replies_match(a, b, db => history.of_manuscript(user, db, id))
    }
    :own_reviews => {
      proof own_reviews_agree(a, b, user, time.date(now))
      replies_match(a, b, db => check_ins.mine(user, db, now))
    }
    :sections => {
      proof assignments_agree(a, b, user)
      replies_match(a, b, db => account.sections(user, db))
    }
    :own_name => replies_match(a, b, db => account.my_name(user, db))
    :has_open_paper => replies_match(a, b, db => account.has_open_paper(user, db))
    :names(staff, ids) => replies_match(a, b, db => people.names_of(staff, db, ids))
    :load(person) => {
      proof owed_rows_agree(a, b, user, a.known_as(person))
      replies_match(a, b, db => db.load_of(user, person, time.date(now)))
    }
  }
}

// Whether two journals have the same links, and agree on the review and the paper that this code
// opens. Everything else can differ, including all the names, histories and notes.
spec fn State.looks_like_by_link(self, other: State, code: Str) -> Bool {
  identical(@links, other.links) and every key: LinkKey {
    if @links.row(key) is not none and key.2 == hash_of(code) {
      identical(@reviews.row((key.0, key.1)), other.reviews.row((key.0, key.1)))
        and identical(@paper(key.0), other.paper(key.0))
    }
  }
}

pub fn opening_a_link_hides(
  a: State,
  b: State,
  accounts: members.Members,
  caller_id: Text,
  code: Text,
  today: time.Date,
) -> ProofOnly<Bool> fails nothing {
  proved require a.looks_like_by_link(b, code)
  claim result

  replies_match(a, b, db => links.opened(db, accounts, caller_id, code, today))
}

fn replies_match<T, E>(a: State, b: State, query: fn(State) -> T fails E) -> ProofOnly<Bool> {
  (from_a, from_b) = (outcome(() => query(a)), outcome(() => query(b)))
  proof_only(identical(from_a, from_b))
}

// A refusal could give a secret away too, so it's compared like any reply.
type Outcome<T, E> = replied(T) | refused(E)

inline fn outcome<T, E>(call: fn() -> T fails E) -> Outcome<T, E> {
  :replied(call() catch refusal { return :refused(refusal) })
}
