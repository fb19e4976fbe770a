// Who may see and do what. State's tables are private, so queries and mutations get their rows from
// these functions, and don't test the caller themselves.
part of state

// ## Editors

// A manuscript that the caller may handle as an editor. Only this module can make one.
pub check Handled { pub readonly id: Text, pub readonly manuscript: Manuscript }

pub fn check_is_editor(user: User) {
  if user.role < Role.editor.rank() { fail calls.forbidden("Only an editor can do that.") }
}

// On their own paper, an editor is just an author.
fn State.find_handled(self, user: User, id: Str) -> Handled? {
  claim if result is some(handled) { handled.id == id and not @is_author(user.id, id) }

  saved = try @manuscripts.get(id)
  if saved.author_ids.has(user.id) { none } else { Handled { id, manuscript: saved } }
}

// Anyone can call an export with any id, whatever the page shows them.
pub fn State.handled(self, user: User, id: Str) -> Handled {
  claim succeeds
    == (user.role >= Role.editor.rank()
      and @manuscripts.get(id) is some(saved)
      and not saved.author_ids.has(user.id))
  claim if succeeds { result.id == id and @paper(id) == result.manuscript }

  check_is_editor(user)
  @find_handled(user, id)
    else fail calls.not_found("That manuscript isn't on your board. It may be one of your own.")
}

pub fn State.all_handled(self, user: User, is_closed: Bool) -> List<Handled> {
  claim succeeds == (user.role >= Role.editor.rank())
  claim if succeeds {
    every it in result {
      @handles(user, it.id)
        and @paper(it.id) == it.manuscript
        and it.manuscript.is_closed == is_closed
    }
  }

  claim if succeeds {
    every id: Text {
      if @handles(user, id) and @paper(id)?.is_closed == is_closed { result.any(it => it.id == id) }
    }
  }

  check_is_editor(user)
  ids = @manuscripts.all_with_key(it => it.is_closed, Int(is_closed)).keys()
  ids.filter_map(id => @find_handled(user, id))
}

// Each reviewer's id, with their review.
pub fn State.reviewers_of(self, handled: Handled) -> List<(Text, Review)> {
  @rows_under(handled.id).map(((key, saved)) => (key.1, saved))
}

pub fn State.progress_of(self, handled: Handled, today: time.Date) -> Progress {
  @progress_under(handled.id, handled.manuscript.reviews_needed, today)
}

fn State.progress_under(self, id: Str, needed: ReviewCount, today: time.Date) -> Progress {
  claim is_progress(result, needed, @reviews_on(id), today)

  Progress(needed, @rows_under(id).map(row => row.1), today)
}

pub fn State.review_of(self, handled: Handled, reviewer_id: Str) -> Review {
  @reviews.get((handled.id, reviewer_id)) else fail calls.not_found()
}

pub fn State.last_reminder(self, handled: Handled, reviewer_id: Str) -> time.Date? {
  @reminded_on.get((handled.id, reviewer_id))
}

// This leaves out the caller's own papers, or a load that rose would tell them who is reviewing.
pub fn State.load_of(self, user: User, person: members.Member, today: time.Date) -> Load {
  claim succeeds == (user.role >= Role.editor.rank())
  claim if succeeds {
    @is_load_of(result, user, person, today) and result.overdue <= result.owed
  }

  check_is_editor(user)
  ids = @accounts_of(person)
  var owed = List<(ReviewKey, Review)>()
  for done, id in ids {
    invariant is_permutation(owed, @rows_owed(user, ids[..done]))

    proof owed_rows_join(self, user, ids[..done], id)
    owed.append(@owed_under(user, id))
  }

  proof same_members_sorted(
    @rows_owed(user, ids),
    @rows_owed(user, @known_as(person)),
    (a, b) => a.0 < b.0,
  )
  Load(owed.map(row => row.1), today)
}

// A person is known by their address, so the accounts of its cancelled invitations are theirs too.
fn State.accounts_of(self, person: members.Member) -> List<Text> {
  claim result.all_distinct(id => id)
  claim every id: Text { result.has(id) == @known_as(person).has(id) }

  var ids: List<Text> = [person.id]
  for id in address.cancelled_ids(@cancelled, person.name) { ids.push_unique(id) }
  ids
}

fn State.owed_under(self, user: User, account_id: Text) -> List<(ReviewKey, Review)> {
  proved require user.role >= Role.editor.rank()
  claim identical(result, @rows_owed(user, [account_id]))

  rows = @keys_with(account_id).filter_map(key => @find_owed(user, key))
  proof same_members_sorted(rows, @rows_owed(user, [account_id]), (a, b) => a.0 < b.0)
  rows
}

fn State.find_owed(self, user: User, key: ReviewKey) -> (ReviewKey, Review)? {
  saved = try @reviews.get(key)
  if saved.stage is not :awaited { return none }
  handled = try @find_handled(user, key.0)
  if handled.manuscript.is_closed { none } else { (key, saved) }
}

pub fn check_may_record(user: User, author_ids: [Text]) {
  check_is_editor(user)
  if author_ids.has(user.id) {
    fail calls.forbidden("You can't handle your own paper. Another editor has to.")
  }
}

// ## Reviewers

// What a reviewer may know of a manuscript, which leaves out its authors and its other reviewers.
pub check Assignment {
  pub readonly manuscript_id: Text,
  pub readonly reference: Text,
  pub readonly title: Text,
  pub readonly is_closed: Bool,
  pub readonly review: Review,
}

// Someone who was released may since have been listed as an author, and is then only that.
fn State.find_assignment(self, reviewer_id: Str, manuscript_id: Str) -> Assignment? {
  claim if result is not none { not @is_author(reviewer_id, manuscript_id) }

  own = try @reviews.get((manuscript_id, reviewer_id))
  Manuscript { reference, title, author_ids, is_closed, .. } = try @manuscripts.get(manuscript_id)
  if author_ids.has(reviewer_id) { return none }
  Assignment { manuscript_id, reference, title, is_closed, review: own }
}

pub fn State.assignment(self, user: User, manuscript_id: Str) -> Assignment {
  @find_assignment(user.id, manuscript_id) else fail calls.not_found("You aren't reviewing that.")
}

pub fn State.all_assignments(self, user: User) -> List<Assignment> {
  @keys_with(user.id).filter_map(key => @find_assignment(user.id, key.0))
}

// ## Links

// The one review that a link's holder may see and check in on.
pub check Linked { pub readonly key: LinkKey, pub readonly assignment: Assignment }

pub type Followed = usable(Linked) | someone_elses | not_working

// `caller_id` is "" for someone who is signed out. Reviewers quote our mail to editors, so a link
// is no use to anyone else who is signed in.
pub fn State.follow_link(
  self,
  accounts: members.Members,
  caller_id: Str,
  code: Str,
  today: time.Date,
) -> Followed {
  claim (result is :not_working)
    == every key: LinkKey { not @link_works(key, accounts, code, today) }
  claim if result is :usable(linked) {
    @link_works(linked.key, accounts, code, today)
      and (caller_id == "" or caller_id == linked.key.1)
  }

  (key, link) = @links.find(it => it.hash, hash_of(code)) else return :not_working
  (manuscript_id, reviewer_id, _) = key
  if time.days_between(link.mailed_on, today) > link_days { return :not_working }

  // A cancelled invitation's account is gone, and its id is never used again.
  if accounts.get(reviewer_id)?.disabled != false { return :not_working }
  assignment = @find_assignment(reviewer_id, manuscript_id) else return :not_working
  if caller_id != "" and caller_id != reviewer_id { return :someone_elses }
  :usable(Linked { key, assignment })
}

pub fn State.linked(self, tx: Tx, code: Str) -> Linked {
  match @follow_link(tx.members, tx.user_id, code, time.date(tx.now)) {
    :usable(linked) => linked
    :someone_elses => fail calls.forbidden("This link is someone else's. Sign out first.")
    :not_working => fail calls.not_found("This link doesn't work.")
  }
}

// ## Authors

// What an author may know of a manuscript. A Progress has only counts and a date.
pub check Authored { pub readonly manuscript: Manuscript, pub readonly progress: Progress }

pub fn State.all_authored(self, user: User, today: time.Date) -> List<Authored> {
  @manuscripts.all_with_key(it => it.author, user.id).to_list().map(((id, saved)) => Authored {
    manuscript: saved,
    progress: @progress_under(id, saved.reviews_needed, today),
  })
}

pub fn State.has_authored(self, user: User) -> Bool {
  @manuscripts.count_by(it => it.author, user.id) > 0
}

pub fn State.has_open_paper(self, person_id: Str) -> Bool {
  claim result == @wrote_open_paper(person_id)

  @manuscripts.all_with_key(it => it.author, person_id).values().any(it => not it.is_closed)
}

// An author could shut someone out, and see from their outlook whether that was their reviewer.
// Call this before looking at who is meant, so that the refusal is the same for everyone.
pub fn State.check_may_shut_out(self, staff: backend.Staff) {
  if @has_open_paper(staff.id) {
    fail calls.forbidden(
      "While you're an author of an open paper, you can't disable or enable anyone, or cancel an invitation."
    )
  }
}

// ## Notes

// Only an entry's reviewer and the manuscript's editors may read it, and never one of its authors.
pub fn State.read_entry(self, user: User, manuscript_id: Str, stored: Private<Entry>) -> Entry? {
  claim if result is not none {
    @manuscripts.get(manuscript_id) is some(paper)
      and not paper.author_ids.has(user.id)
      and (user.id == stored.owner or user.role >= Role.editor.rank())
  }

  saved = try @manuscripts.get(manuscript_id)
  if saved.author_ids.has(user.id) { return none }
  reads_as = if user.role >= Role.editor.rank() { stored.owner } else { user.id }
  stored.read(private_rows.read_as(reads_as))
}

// The entries of one review that the caller may read, from the oldest.
pub fn State.history_of(self, user: User, manuscript_id: Str, reviewer_id: Str) -> List<Entry> {
  rows = @entries_under((manuscript_id, reviewer_id))
  rows.filter_map(row => @read_entry(user, manuscript_id, row.1))
}

// ## Background work
// These have no caller to test, so main.stet lists the only functions that may use them.

// Each review of an open manuscript, with the day of its last reminder.
pub fn State.open_reviews(self) -> List<(ReviewKey, Review, time.Date?)> {
  open_ids = @manuscripts.all_with_key(it => it.is_closed, Int(false)).keys()
  rows = open_ids.flat_map(id => @reviews.all().under(id).to_list())
  rows.map(((key, saved)) => (key, saved, @reminded_on.get(key)))
}

pub fn State.assignment_to_mail(self, manuscript_id: Str, reviewer_id: Str) -> Assignment? {
  @find_assignment(reviewer_id, manuscript_id)
}

// The ids of the open papers on which this person's review is awaited.
pub fn State.papers_awaiting(self, reviewer_id: Str) -> List<Text> {
  @keys_with(reviewer_id).filter(key => @is_wanted(key)).map(key => key.0)
}

pub fn State.link_expiries(self) -> store.Times<LinkKey> { @links.times(it => it.expires) }

// ## Walks
// These test no caller, so they're private. Each says just which rows it gives, for the proofs.

fn State.rows_under(self, id: Str) -> List<(ReviewKey, Review)> {
  claim identical(result, @rows_on(id))

  rows = @reviews.all().under(id).to_list()
  proof same_members_sorted(rows, @rows_on(id), (a, b) => a.0.1 < b.0.1)
  rows
}

fn State.entries_under(self, key: ReviewKey) -> List<(EntryKey, Private<Entry>)> {
  claim identical(result, @entries_on(key))

  rows = @history.all().under((key.0, key.1)).to_list()
  prove every (at, stored) in rows {
    identical(at, (key.0, key.1, at.2)) and identical(@history.row(at), some(stored))
  }

  proof same_members_sorted(rows, @entries_on(key), (a, b) => a.0.2 < b.0.2)
  rows
}

fn State.keys_with(self, reviewer_id: Str) -> List<ReviewKey> {
  claim identical(result, @keys_for(reviewer_id))

  keys = @reviews.all_with_key(it => it.reviewer, reviewer_id).keys()
  proof same_members_sorted(keys, @keys_for(reviewer_id), (a, b) => a.0 < b.0)
  keys
}
