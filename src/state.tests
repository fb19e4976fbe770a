// These tests break each rule in rules.stet and rules/ on purpose. The mutations never do, so
// nothing else would notice if a rule were weakened or removed. Each names the rule that has to
// refuse, since another might refuse the same change.
import ./helpers { march, promise }
import ./review { Stage, Tally }

fn paper_by(author_ids: [Text]) -> Manuscript {
  Manuscript { reference: "MS-1", title: "Moths", reviews_needed: 2, author_ids }
}

// It's March 5. Ed and Eve are editors. Ann and Eve wrote both papers, and Rae is reviewing them.
fn sample_state() -> State {
  var sample = State {}
  sample.manuscripts.insert("moths", paper_by(["ann", "eve"]))
  sample.manuscripts.insert("closed", Manuscript {
    ..paper_by(["ann", "eve"]),
    reference: "MS-2",
    is_closed: true,
  })

  for id in ["moths", "closed"] {
    sample.reviews.insert((id, "rae"), promise(20, confirmed_on: 1))
  }

  sample.history.insert(("moths", "rae", "1"), Private("rae", entry_by("rae", :promise(march(20)))))
  sample
}

const allowed = "allowed"

// Gives the name of the first rule that a change breaks, or `allowed`.
fn ruling(user_id: Str, make_edit: fn(edit State)) -> Text {
  ruling_from(sample_state(), user_id, make_edit)
}

fn ruling_from(before: State, user_id: Str, make_edit: fn(edit State)) -> Text {
  role = if user_id is "ed" | "eve" { Role.editor } else { Role.member }
  var after = copy before, tx = saved_state.fake_tx(user_id, march(5).start_of_day(), role.rank())
  make_edit(edit after)
  saved_state.run_rules(before, after, edit tx)
  if tx.broken_rule is some(broken) { "{broken.text()}" } else { allowed }
}

// The ruling on saving a review and its entry without any of take_step's checks.
fn forcing(
  user_id: Str,
  reviewer_id: Str,
  step: Step,
  forced: Review,
  paper: Str = "moths",
) -> Text {
  ruling(user_id, db => {
    db.reviews.put((paper, reviewer_id), Review { ..forced, revision: 1 })
    db.history.insert((paper, reviewer_id, "2"), Private(reviewer_id, entry_by(user_id, step)))
  })
}

fn adding(user_id: Str, reviewer_id: Str, due: Int = 20, paper: Str = "moths") -> Text {
  forcing(
    user_id,
    reviewer_id,
    :agree(march(due)),
    Review { ..agreed(), due: march(due) },
    paper: paper,
  )
}

fn promising(user_id: Str, due: Int, confirmed_on: Int) -> Text {
  forcing(user_id, "rae", :promise(march(due)), counted(promise(due, confirmed_on), 1))
}

fn counted(saved: Review, count: Size) -> Review {
  Review { ..saved, tally: Tally { on: march(5), count } }
}

fn entry_by(by_id: Str, step: Step) -> Entry { Entry { at: march(5).start_of_day(), by_id, step } }
fn agreed() -> Review { Review { due: march(20), agreed_on: march(5) } }
fn ticked_off() -> Review { Review { ..promise(20, confirmed_on: 1), stage: :received } }
fn ended(stage: Stage) -> Review { Review { due: march(20), agreed_on: march(1), stage } }

test "only an editor can set someone else's name" {
  rule = "only an editor can set someone else's name"
  expect ruling(each("ann", "ed"), db => db.names.put("ann", "Ann")) == allowed
  expect ruling("bo", db => db.names.put("ann", "Ann")) == rule
}

test "only an editor who didn't write a paper can change it" {
  rule = "only an editor who didn't write a paper can change it"
  expect ruling("ed", db => db.manuscripts.put("moths", paper_by(["ann"]))) == allowed
  expect ruling(each("eve", "bo"), db => db.manuscripts.put("moths", paper_by(["ann"]))) == rule
  expect ruling("ed", db => db.manuscripts.put("moths", paper_by(["ed"]))) == rule
}

test "a reviewer only checks in, and the rest takes an editor who didn't write the paper" {
  rule = "a reviewer only checks in, and the rest takes an editor who didn't write the paper"
  expect forcing("rae", "rae", :withdraw, ended(:withdrawn)) == allowed
  expect forcing(each("ann", "sam"), "rae", :withdraw, ended(:withdrawn)) == rule
  expect adding("ed", "sam") == allowed
  expect forcing("ed", "rae", :receive, ticked_off()) == allowed
  expect adding(each("eve", "sam"), "sam") == rule
  expect forcing(each("eve", "rae"), "rae", :receive, ticked_off()) == rule
}

test "only the reviewer makes a promise, and never in the past" {
  rule = "only the reviewer makes a promise, and never in the past"
  expect promising("rae", 5, confirmed_on: 5) == allowed
  expect promising("ed", 20, confirmed_on: 5) == rule
  expect promising("ed", 25, confirmed_on: 1) == rule
  expect promising("rae", 20, confirmed_on: each(4, 6)) == rule
  expect promising("rae", 4, confirmed_on: 5) == rule
}

test "only the reviewer withdraws" {
  expect forcing("ed", "rae", :release, ended(:released)) == allowed
  expect forcing("ed", "rae", :withdraw, ended(:withdrawn)) == "only the reviewer withdraws"
}

test "a review starts unconfirmed, as of the day that it's added" {
  rule = "a review starts unconfirmed, as of the day that it's added"
  step = Step.agree(march(20))
  expect forcing("ed", "sam", step, Review { ..agreed(), agreed_on: march(each(4, 6)) }) == rule
  expect forcing("ed", "sam", step, Review { ..agreed(), stage: :received }) == rule
  expect forcing("ed", "sam", step, Review { ..agreed(), reopened_on: march(6) }) == rule
  expect adding("ed", "rae") == rule
}

test "a new date is from today to a year ahead" {
  rule = "a new date is from today to a year ahead"
  expect adding("ed", "sam", due: each(5, 370)) == allowed
  expect adding("ed", "sam", due: each(4, 371)) == rule
  expect promising("rae", 371, confirmed_on: 5) == rule
}

test "a reviewer checks in on a paper at most 10 times a day" {
  rule = "a reviewer checks in on a paper at most 10 times a day"
  (confirmed, confirming) = (promise(20, confirmed_on: 5), Step.promise(march(20)))
  for (count, user_id, step, forced, expected) in [
    (9, "rae", confirming, counted(confirmed, 10), allowed),
    (9, "rae", confirming, counted(confirmed, 9), rule),
    (10, "rae", confirming, counted(confirmed, 11), rule),
    (10, "rae", confirming, counted(confirmed, 1), rule),
    (10, "rae", Step.withdraw, counted(ended(:withdrawn), 10), allowed),
    (10, "ed", Step.release, ended(:released), rule),
  ] {
    var before = sample_state()
    before.reviews.put(("moths", "rae"), counted(confirmed, count))
    changing = ruling_from(before, user_id, db => {
      db.reviews.put(("moths", "rae"), Review { ..forced, revision: 1 })
      db.history.insert(("moths", "rae", "2"), Private("rae", entry_by(user_id, step)))
    })

    expect changing == expected
  }
}

test "no paper or review is deleted" {
  rule = "no paper or review is deleted"
  expect ruling("ed", db => db.manuscripts.remove(each("moths", "closed"))) == rule
  expect ruling("ed", db => db.reviews.remove(("moths", "rae"))) == rule
}

test "a reviewer whose invitation was cancelled doesn't join the paper again" {
  rule = "a reviewer whose invitation was cancelled doesn't join the paper again"
  var before = sample_state(), tx = saved_state.fake_tx("ed", march(5).start_of_day(), 1)
  before.cancelled.put("rae@example.com", ["rae"])
  back = members.add_account(edit tx, "Rae@example.com", members.no_password(), database).id
  var after = copy before
  match each("reviews", "writes", "is forgotten") {
    "reviews" => after.reviews.put(("moths", back), agreed())
    "writes" => after.manuscripts.put("moths", paper_by([back]))
    else => after.cancelled.put("rae@example.com", ["sam"])
  }

  saved_state.run_rules(before, after, edit tx)
  expect tx.broken_rule is some(broken) and broken.text() == rule
}

// Letters that have several cases or several encodings, and some that only look as if they do.
const spellings: List<Text> = [
  "e", "E", "\u{e9}", "\u{c9}", "e\u{301}", "E\u{301}", "\u{1f0}", "j\u{30c}", "J\u{30c}", "i",
  "\u{130}", "I\u{307}", "i\u{307}", "\u{df}", "\u{1e9e}", "ss", "\u{3c2}", "\u{3a3}", "\u{e5}",
  "\u{212b}", "\u{1fb3}", "\u{3b1}\u{345}", "\u{d558}", "\u{1112}\u{1161}",
]

// The rule above shares is_reviewing_as_invitee with the code, so this holds that to the accounts.
test "a cancelled reviewer is known by just the addresses that were their account's" {
  first: Text = "{spellings[each(0..spellings.size)]}@example.com"
  var sample = sample_state()
  sample.cancel_account("rae", first)
  for spelling in spellings {
    var tx = saved_state.fake_tx("ed", march(5).start_of_day(), 1)
    back =
      members.add_account(edit tx, "{spelling}@example.com", members.no_password(), database).id
    is_same_account = tx.members.any_by_name(first) is not none
    expect sample.is_reviewing_as_invitee(tx, back, "moths") == is_same_account
  }
}

test "a reminder is only recorded for someone who can be mailed" {
  var tx = saved_state.fake_tx("ed", march(5).start_of_day(), 1)
  rae = members.add_account(edit tx, "rae@example.com", members.no_password(), database).id
  account_is = each("in use", "disabled", "gone")
  if account_is == "disabled" {
    members.disable(edit tx, rae, members.allowed_by_app(), database)
  }

  before = sample_state()
  var after = copy before
  after.note_reminder(("moths", if account_is == "gone" { "gone" } else { rae }), march(5))
  saved_state.run_rules(before, after, edit tx)
  if account_is == "in use" {
    expect tx.broken_rule is none
  } else {
    expect tx.broken_rule is some(broken)
      and broken.text() == "a reminder is only recorded for someone who can be mailed"
  }
}

test "a closed paper's reviews don't change" {
  rule = "a closed paper's reviews don't change"
  expect forcing("ed", "rae", :receive, ticked_off(), paper: "closed") == rule
  expect adding("ed", "sam", paper: each("closed", "missing")) == rule
}

test "a paper is reopened with no awaited review confirmed" {
  expect reopening(:reopen, restarted()) == allowed
  expect ruling("ed", db => reopen(edit db))
    == "a paper is reopened with no awaited review confirmed"
}

test "only a reopening starts a review again, and it does nothing else" {
  rule = "a closed paper's reviews don't change"
  expect reopening(:receive, ticked_off()) == rule
  expect reopening(:reopen, Review { ..restarted(), due: march(21) }) == rule
  expect reopening(:reopen, Review { ..restarted(), reopened_on: march(each(4, 6)) }) == rule
  expect forcing("ed", "rae", :reopen, restarted(), paper: each("moths", "closed"))
    == "a review starts unconfirmed, as of the day that it's added"
}

fn restarted() -> Review {
  Review { due: march(20), agreed_on: march(1), reopened_on: march(5) }
}

fn reopen(edit db: State) {
  _ = db.manuscripts.update("closed", paper => { paper.is_closed = false })
}

// The ruling on reopening the closed paper, and saving Rae's review of it in the same change.
fn reopening(step: Step, forced: Review) -> Text {
  ruling("ed", db => {
    reopen(edit db)
    db.reviews.put(("closed", "rae"), Review { ..forced, revision: 1 })
    db.history.insert(("closed", "rae", "2"), Private("rae", entry_by("ed", step)))
  })
}

test "nobody reviews their own paper" {
  rule = "nobody reviews their own paper"
  expect adding("ed", "ann") == rule
  expect ruling("ed", db => db.manuscripts.put("moths", paper_by(["ann", "rae"]))) == rule
}

test "every change to a review is in its history, which is never rewritten" {
  rule = "every change to a review is in its history, which is never rewritten"
  rewritten = Private("rae", entry_by("rae", :withdraw))
  expect ruling("ed", db => db.reviews.put(("moths", "rae"), ticked_off())) == rule
  expect ruling(each("ed", "rae"), db => db.history.remove(("moths", "rae", "1"))) == rule
  expect ruling("rae", db => db.history.put(("moths", "rae", "1"), rewritten)) == rule
}

const only_with_change = "an entry is its reviewer's, and comes with a change to their review"
const history_is_true = "a history says what was done, by whom and when"

test "nobody adds to a history without changing its review, least of all an author" {
  user_id = each("ann", "eve", "ed", "rae")
  added = Private("rae", entry_by(user_id, :promise(march(20))))
  expect ruling(user_id, db => db.history.insert(("moths", "rae", "2"), added)) == only_with_change
}

test "an entry belongs to its reviewer, and has the right person and time" {
  right = entry_by("ed", :receive)
  for (owner, entry, expected) in [
    ("rae", right, allowed),
    ("ann", right, only_with_change),
    ("rae", Entry { ..right, by_id: "rae" }, history_is_true),
    ("rae", Entry { ..right, at: right.at - 1s }, history_is_true),
  ] {
    ticking_off = ruling("ed", db => {
      db.reviews.put(("moths", "rae"), Review { ..ticked_off(), revision: 1 })
      db.history.insert(("moths", "rae", "2"), Private(owner, entry))
    })

    expect ticking_off == expected
  }
}

test "an entry has the step that was taken, and a tick leaves the promise alone" {
  expect forcing("ed", "rae", :withdraw, ended(:released)) == history_is_true
  expect forcing("ed", "sam", :agree(march(21)), agreed()) == history_is_true
  expect forcing("rae", "rae", :promise(march(21)), counted(promise(22, 5), 1)) == history_is_true
  expect forcing("ed", "rae", :receive, ended(:received)) == history_is_true
  expect forcing("ed", "rae", :promise(march(20)), ended(:awaited)) == history_is_true
}

fn with_link(mailed_on: Int = 1) -> State {
  var sample = sample_state()
  sample.links.insert(("moths", "rae", "old"), Link { mailed_on: march(mailed_on) })
  sample
}

test "a link is made today for an awaited review of an open paper, and never changed" {
  rule = "a link is made today for an awaited review of an open paper, and never changed"
  for (paper, reviewer_id, hash, mailed_on, expected) in [
    ("moths", "rae", "new", 5, allowed),
    ("moths", "rae", "new", 6, rule),
    ("moths", "rae", "old", 5, rule),
    ("moths", "sam", "new", 5, rule),
    ("closed", "rae", "new", 5, rule),
  ] {
    link = Link { mailed_on: march(mailed_on) }
    expect ruling_from(with_link(), "", db => db.links.put((paper, reviewer_id, hash), link))
      == expected
  }
}

test "a review's links go when it's no longer awaited, or its paper is closed" {
  (is_closing, is_removed) = (each(false, true), each(false, true))
  ending = ruling_from(with_link(), "ed", db => {
    if is_removed { db.links.remove(("moths", "rae", "old")) }
    if is_closing {
      _ = db.manuscripts.update("moths", paper => { paper.is_closed = true })
    } else {
      db.reviews.put(("moths", "rae"), Review { ..ticked_off(), revision: 1 })
      db.history.insert(("moths", "rae", "2"), Private("rae", entry_by("ed", :receive)))
    }
  })

  rule = "a review's links go when it's no longer awaited, or its paper is closed"
  expect ending == if is_removed { allowed } else { rule }
}

test "a check-in is only its reviewer's own by a working link to that review" {
  flaw = each(
    "none",
    "is signed in",
    "is an editor",
    "is old",
    "is disabled",
    "is cancelled",
    "is another's",
    "was used before",
    "names nobody",
    "isn't told",
  )

  caller_id = if flaw == "is an editor" {
    "ed"
  } else if flaw == "is signed in" {
    "ann"
  } else {
    ""
  }

  var tx = saved_state.fake_tx(caller_id, march(5).start_of_day(), Int(caller_id == "ed"))
  member = members.add_account(edit tx, "sam@example.com", members.no_password(), database)
  if flaw == "is disabled" {
    members.disable(edit tx, member.id, members.allowed_by_app(), database)
  }

  sam: Text = if flaw == "is cancelled" { "gone" } else { member.id }

  var before = sample_state()
  before.reviews.put(("moths", sam), Review { ..promise(20, confirmed_on: 1), revision: 1 })
  before.links.put(("moths", if flaw == "is another's" { "rae" } else { sam[..] }, "hash"), Link {
    mailed_on: march(if flaw == "is old" { -26 } else { -25 }),
  })

  var after = copy before
  entry = Entry {
    ..entry_by(if flaw == "names nobody" { "" } else { sam[..] }, :promise(march(21))),
    is_by_link: flaw != "isn't told",
  }

  after.link_uses.put(("moths", sam), LinkUse {
    hash: "hash",
    revision: Int(flaw != "was used before"),
  })

  after.reviews.put(("moths", sam), Review { ..counted(promise(21, 5), 1), revision: 2 })
  after.history.insert(("moths", sam, "1"), Private(sam, entry))
  saved_state.run_rules(before, after, edit tx)
  found: Text = if tx.broken_rule is some(broken) { "{broken.text()}" } else { allowed }
  expect found == match flaw {
    "none" => allowed
    "is an editor" => "only the reviewer makes a promise, and never in the past"
    "names nobody" | "isn't told" => history_is_true
    else => "a reviewer only checks in, and the rest takes an editor who didn't write the paper"
  }
}
