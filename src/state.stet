// What the server saves. Rows are held in memory, and each change is synced to a log on disk before
// the reply is sent. rules.stet says how they may change, and access.stet who may see them.
part access, facts, privacy, privacy_lemmas, privacy_of_changes, rules
part rules/closing, rules/history, rules/links, rules/people, rules/permissions, rules/promises

import calls { Edit, Seen }
import codec
import sha256
import time
import unicode
import server/backend { Tx, User }
import server/members
import server/private_rows { Private }
import server/saved_state
import server/store
import ../share/periods { link_days }
import ./address
import ./load { Load }
import ./manuscript { Manuscript, ReviewCount }
import ./progress { is_progress, Progress }
import ./review { Review }
import ./roles { Role }
import ./steps { Step }

// A form shows the message that follows each `where`.
pub type UserName = Text
  where not it.is_blank() and it.char_count() <= 100, "Enter a name of up to 100 characters."

pub type Note = Text where it.char_count() <= 1_000, "Keep the note to 1,000 characters."

// One step in a review's history.
pub data Entry { at: Moment, by_id: Text, step: Step, note: Note = "", is_by_link: Bool = false }

// Other modules can only reach a private table through access.stet.
pub type State {
  // By user id. Anyone can give any name, so an editor is shown the account's address too.
  pub names: store.Table<Text, UserName> = store.Table(),
  manuscripts: store.Table<Text, Manuscript, store.InMemory, ManuscriptIndexes> = store.Table(),
  reviews: store.Table<ReviewKey, Review, store.InMemory, ReviewIndexes> = store.Table(),
  reminded_on: store.Table<ReviewKey, time.Date> = store.Table(),

  // By manuscript, reviewer and an id that grows with time. The reviewer owns each entry.
  history: store.Table<(Text, Text, Text), Private<Entry>> = store.Table(),

  // By address.row_key, the ids of the accounts that went when an invitation was cancelled.
  cancelled: store.Table<Text, List<Text>> = store.Table(),

  // A link that ends is removed, so nothing that's undone later can revive it.
  links: Links = store.Table(),

  // Each review's latest check-in by link. There may be no caller, so the rules go by this.
  link_uses: store.Table<ReviewKey, LinkUse> = store.Table(),

  // By address.row_key, the last day on which it was sent links that someone had asked for.
  links_sent_on: store.Table<Text, time.Date> = store.Table(),
}

pub State is store.Tables

pub data ManuscriptIndexes {
  reference: store.Index<Text>,
  is_closed: store.Index<Int>,
  author: store.Index<Text>,
}

pub ManuscriptIndexes is store.Indexes<Text, Manuscript> {
  fn add_keys(edit self, _id: Text, saved: Manuscript) {
    claim every id: Text {
      @author.has(id) == ((old @author).has(id) or saved.author_ids.has(id))
    }

    claim every flag: Int {
      @is_closed.has(flag) == ((old @is_closed).has(flag) or flag == Int(saved.is_closed))
    }

    @reference.add_unique(unicode.name_key(saved.reference))
    @is_closed.add(Int(saved.is_closed))
    for author_id in saved.author_ids { @author.add(author_id) }
  }
}

// The manuscript's id and then the reviewer's, so nobody can be on one manuscript twice.
pub type ReviewKey = (Text, Text)

pub data ReviewIndexes { reviewer: store.Index<Text> }

pub ReviewIndexes is store.Indexes<ReviewKey, Review> {
  fn add_keys(edit self, key: ReviewKey, _review: Review) { @reviewer.add(key.1) }
}

// The manuscript's id, the reviewer's, and the hash of the link's code. The code is never saved.
pub type LinkKey = (Text, Text, Text)

type Links = store.Table<LinkKey, Link, store.InMemory, LinkIndexes>

pub data Link { mailed_on: time.Date }
pub data LinkIndexes { hash: store.Index<Text>, expires: store.Due }

pub LinkIndexes is store.Indexes<LinkKey, Link> {
  fn add_keys(edit self, key: LinkKey, link: Link) {
    @hash.add_unique(key.2)
    @expires.add(link.mailed_on.start_of_day() + 24h * (link_days + 1))
  }
}

// `revision` is the one that the review had when the link was used.
pub data LinkUse { hash: Text, revision: Int }

pub fn hash_of(code: Str) -> Text { codec.hex(sha256.sha256(code)) }

pub const database = saved_state.Database<State>.new()

// Users sign in with an email address that they've shown is theirs. Their session is in a cookie.
pub const store_options: saved_state.Options = saved_state.Options {
  members: members.Options {
    token_transport: :cookie,
    names: :confirmed_emails,
    top_role: Role.admin.rank(),  // so that an admin who leaves can be removed by another
  },
}

// ## Changing rows

pub fn State.add_manuscript(edit self, tx: Tx, id: Str, take added: Manuscript) {
  require not @manuscripts.has(id)

  @check_reference_is_free(id, added.reference)
  @check_none_is_reviewing(tx, id, added.author_ids)
  @manuscripts.insert(id, added)
}

pub fn State.put_manuscript(edit self, tx: Tx, handled: Handled, take changed: Manuscript) {
  @check_reference_is_free(handled.id, changed.reference)
  @check_none_is_reviewing(tx, handled.id, changed.author_ids)
  if changed.is_closed { _ = @links.remove_range(:under(handled.id)) }
  @manuscripts.put(handled.id, changed)
}

// Every change to a review is made here, or by reopening its paper.
pub fn State.take_step(
  edit self,
  edit tx: Tx,
  manuscript_id: Str,
  reviewer_id: Str,
  step: Step,
  note: Note = "",
  is_by_link: Bool = false,
) {
  claim succeeds
    == old (@paper(manuscript_id) is some(paper)
      and not paper.is_closed
      and not paper.author_ids.has(reviewer_id)
      and steps.is_possible(step, @reviews.row((manuscript_id, reviewer_id)), time.date(tx.now))
      and not (step is :agree(_) and @is_reviewing_as_invitee(tx, reviewer_id, manuscript_id)))
  claim if succeeds {
    @reviews.row((manuscript_id, reviewer_id)) is some(now)
      and steps.describes(
        step,
        (old @reviews).row((manuscript_id, reviewer_id)),
        now,
        time.date(tx.now),
      )
  }

  // The history gets just one entry, which says what was done, by whom, when and whether by link.
  spec doer = if is_by_link { reviewer_id } else { old tx.user_id[..] }
  spec told = Private(reviewer_id, Entry { at: old tx.now, by_id: doer, step, note, is_by_link })
  claim if succeeds {
    any id: Text {
      @history.differs_only_at(old @history, (manuscript_id, reviewer_id, id))
        and identical(@history.row((manuscript_id, reviewer_id, id)), some(told))
    }
  }

  saved = @manuscripts.get(manuscript_id) else fail calls.not_found()
  if saved.is_closed { fail calls.invalid("This manuscript has been closed.") }
  if saved.author_ids.has(reviewer_id) {
    fail calls.invalid("They're an author of this paper, so can't review it.", field: "reviewer_id")
  }

  if step is :agree(_) and @is_reviewing_as_invitee(tx, reviewer_id, manuscript_id) {
    fail calls.invalid(
      "They're already a reviewer here, under a cancelled invitation.",
      field: "reviewer_id",
    )
  }

  by_id: Text = if is_by_link { reviewer_id } else { tx.user_id }
  entry = Entry { at: tx.now, by_id, step, note, is_by_link }
  @save_step((manuscript_id, reviewer_id), tx.new_id(), entry)
  if step is :withdraw | :receive | :release { end_links(edit @links, manuscript_id, reviewer_id) }
}

// This is given only the links, so that a proof about take_step knows that the rest is left alone.
fn end_links(edit table: Links, manuscript_id: Str, reviewer_id: Str) {
  claim succeeds and table.count_in(:under((manuscript_id, reviewer_id))) == 0
  claim every key: LinkKey {
    if key.0 == manuscript_id and key.1 == reviewer_id {
      table.row(key) is none
    } else {
      identical(table.row(key), (old table).row(key))
    }
  }

  _ = table.remove_range(:under((manuscript_id, reviewer_id)))
}

pub fn State.take_step_by_link(edit self, edit tx: Tx, linked: Linked, step: Step, note: Note) {
  spec of = (linked.key.0, linked.key.1)
  claim if succeeds { @differs_only_in(old self, of) }
  claim if succeeds {
    @history.count_in(:under(of)) > (old @history).count_in(:under(of)) and every key: EntryKey {
      if (old @history).row(key) is some(was) { identical(@history.row(key), some(was)) }
    }
  }

  (manuscript_id, reviewer_id, hash) = linked.key
  @take_step(edit tx, manuscript_id, reviewer_id, step, note: note, is_by_link: true)
  @link_uses.put((manuscript_id, reviewer_id), LinkUse {
    hash,
    revision: linked.assignment.review.revision,
  })
}

// Reviewers are told to stop when a paper is closed, so on reopening they start again unconfirmed.
// Each of those histories gets an entry under `entry_id`, which has to be new.
pub fn State.set_closed(edit self, tx: Tx, handled: Handled, is_closed: Bool, entry_id: Str) {
  @put_manuscript(tx, handled, Manuscript { ..handled.manuscript, is_closed })
  if handled.manuscript.is_closed and not is_closed {
    @restart_reviews(handled.id, entry_id, Entry { at: tx.now, by_id: tx.user_id, step: :reopen })
  }
}

// Proofs can't follow this loop, so its claim says all that it changes.
fn State.restart_reviews(edit self, id: Str, entry_id: Str, entry: Entry) {
  proved require entry.step is :reopen
  claim succeeds and @has_restarted(old self, key => key.0 == id, entry_id, entry)

  spec before = self
  keys = @rows_under(id).map(row => row.0)
  for done, key in keys {
    invariant @has_restarted(before, it => keys[..done].has(it), entry_id, entry)

    prove not keys[..done].has(key)

    @restart_review(key, entry_id, entry)
  }
}

fn State.restart_review(edit self, key: ReviewKey, entry_id: Str, entry: Entry) {
  proved require entry.step is :reopen
  claim succeeds and @has_restarted(old self, it => identical(it, key), entry_id, entry)

  if @reviews.get(key)?.stage == :awaited { @save_step(key, entry_id, entry) }
}

fn State.save_step(edit self, key: ReviewKey, entry_id: Str, entry: Entry) {
  @reviews.put(key, steps.apply(@reviews.get(key), entry.step, time.date(entry.at)))
  @history.insert((key.0, key.1, entry_id), Private(key.1, entry))
}

pub fn State.note_reminder(edit self, key: ReviewKey, today: time.Date) {
  @reminded_on.put(key, today)
}

// Only a review that's awaited on an open paper gets a link. Returns whether this one did.
pub fn State.add_link(edit self, key: ReviewKey, code: Str, today: time.Date) -> Bool {
  if not @is_wanted(key) { return false }
  @links.insert((key.0, key.1, hash_of(code)), Link { mailed_on: today })
  true
}

pub fn State.remove_link(edit self, key: LinkKey) { @links.remove(key) }

// An address is served once a day. Returns false if it has been.
pub fn State.take_turn_for_links(edit self, email: Str, today: time.Date) -> Bool {
  if address.row_keys(email).any(key => @links_sent_on.get(key) == today) { return false }
  @links_sent_on.put(address.row_key(email), today)
  true
}

// Whoever comes back with this address gets a new id, which no paper lists. So an author's account
// has to stay. A reviewer's can't be kept like that, since the refusal would tell an editor who may
// be reviewing their own paper. Its id is remembered instead, whether or not it has any reviews.
pub fn State.cancel_account(edit self, account_id: Str, email: Str) {
  claim if succeeds {
    every id: Text { not @is_author(account_id, id) }
  }

  claim if succeeds {
    @cancelled.row(address.row_key(email)) is some(ids) and ids.has(account_id)
  }

  if @manuscripts.count_by(it => it.author, account_id) > 0 {
    fail calls.invalid(
      "They're listed as an author. Take them off their papers first, or disable them."
    )
  }

  key = address.row_key(email)
  var ids = @cancelled.get(key) else []
  ids.push(account_id)
  @cancelled.put(key, ids)
}

fn State.check_reference_is_free(self, id: Str, reference: Str) {
  holder = @manuscripts.find(it => it.reference, unicode.name_key(reference))
  if holder is some((holder_id, _)) and holder_id != id {
    fail calls.invalid("Another manuscript has that reference.", field: "reference")
  }
}

fn State.check_none_is_reviewing(self, tx: Tx, id: Str, author_ids: [Text]) {
  if author_ids.any(it => @is_reviewing(it, id) or @is_reviewing_as_invitee(tx, it, id)) {
    fail calls.invalid("One of those people is reviewing this paper, so can't be its author.")
  }
}
