// These tests break each rule in rules.stet on purpose. The mutations never do, so nothing else
// would notice if a rule were weakened or removed.
import ./review { march, promise }

fn paper_by(author_ids: [Text]) -> Manuscript {
  Manuscript { reference: "MS-1", title: "Moths", reviews_needed: 2, author_ids }
}

// It's March 5. Ed and Eve are editors. Ann and Eve wrote both papers, and Rae is reviewing them.
fn sample_state() -> State {
  var sample = State {}
  sample.manuscripts.insert("moths", paper_by(["ann", "eve"]))
  sample.manuscripts.insert("closed", Manuscript {
    ..paper_by(["ann", "eve"]),
    reference: "MS-2",
    is_closed: true,
  })

  for id in ["moths", "closed"] {
    sample.reviews.insert((id, "rae"), promise(20, confirmed_on: 1))
  }

  sample.history.insert(("moths", "rae", "1"), entry_for("rae", "Half done"))
  sample
}

fn is_allowed(user_id: Str, make_edit: fn(edit State)) -> Bool {
  role = if user_id is "ed" | "eve" { Role.editor } else { Role.member }
  before = sample_state()
  var after = copy before, tx = saved_state.fake_tx(user_id, march(5).start_of_day(), role.rank())
  make_edit(edit after)
  saved_state.run_rules(before, after, edit tx)
  tx.broken_rule is none
}

// Saves a review without any of take_step's checks.
fn force(edit db: State, manuscript_id: Str, reviewer_id: Str, forced: Review) {
  db.reviews.put((manuscript_id, reviewer_id), forced)
  db.history.insert((manuscript_id, reviewer_id, "2"), entry_for(reviewer_id, ""))
}

fn entry_for(reviewer_id: Str, note: Note) -> Private<Entry> {
  Private(reviewer_id, Entry { at: Moment.epoch(), by_id: reviewer_id, step: :withdraw, note })
}

fn agreed() -> Review { Review { due: march(20), agreed_on: march(5) } }
fn ticked_off() -> Review { Review { ..promise(20, confirmed_on: 1), stage: :received } }

fn ended(stage: review.Stage) -> Review { Review { due: march(20), agreed_on: march(1), stage } }

test "only an editor can set someone else's name" {
  expect is_allowed(each("ann", "ed"), db => db.names.put("ann", "Ann"))
  expect not is_allowed("bo", db => db.names.put("ann", "Ann"))
}

test "only an editor who didn't write a paper can change it" {
  expect is_allowed("ed", db => db.manuscripts.put("moths", paper_by(["ann"])))
  expect not is_allowed(each("eve", "bo"), db => db.manuscripts.put("moths", paper_by(["ann"])))
  expect not is_allowed("ed", db => db.manuscripts.put("moths", paper_by(["ed"])))
}

test "a reviewer only checks in, and the rest takes an editor who didn't write the paper" {
  expect is_allowed("rae", db => force(edit db, "moths", "rae", ended(:withdrawn)))
  expect not is_allowed(each("ann", "sam"), db => force(edit db, "moths", "rae", ended(:withdrawn)))
  expect is_allowed("ed", db => force(edit db, "moths", "sam", agreed()))
  expect is_allowed("ed", db => force(edit db, "moths", "rae", ticked_off()))
  expect not is_allowed(each("eve", "sam"), db => force(edit db, "moths", "sam", agreed()))
  expect not is_allowed(each("eve", "rae"), db => force(edit db, "moths", "rae", ticked_off()))
}

test "only the reviewer makes a promise, and never in the past" {
  expect is_allowed("rae", db => force(edit db, "moths", "rae", promise(5, confirmed_on: 5)))
  expect not is_allowed("ed", db => force(edit db, "moths", "rae", promise(20, confirmed_on: 5)))
  expect not is_allowed("ed", db => force(edit db, "moths", "rae", promise(25, confirmed_on: 1)))
  expect not is_allowed("rae", db => force(edit db, "moths", "rae", promise(20, each(4, 6))))
  expect not is_allowed("rae", db => force(edit db, "moths", "rae", promise(4, confirmed_on: 5)))
}

test "only the reviewer withdraws" {
  expect is_allowed("ed", db => force(edit db, "moths", "rae", ended(:released)))
  expect not is_allowed("ed", db => force(edit db, "moths", "rae", ended(:withdrawn)))
}

test "a review starts unconfirmed, as of the day that it's added" {
  for refused in [
    Review { ..agreed(), agreed_on: march(4) },
    Review { ..agreed(), agreed_on: march(6) },
    Review { ..agreed(), stage: :received },
  ] {
    expect not is_allowed("ed", db => force(edit db, "moths", "sam", refused))
  }

  expect not is_allowed("ed", db => force(edit db, "moths", "rae", agreed()))
}

test "a new date is from today to a year ahead" {
  expect is_allowed("ed", db => force(edit db, "moths", "sam", Review {
    ..agreed(),
    due: march(each(5, 370)),
  }))

  expect not is_allowed("ed", db => force(edit db, "moths", "sam", Review {
    ..agreed(),
    due: march(each(4, 371)),
  }))

  expect not is_allowed("rae", db => force(edit db, "moths", "rae", promise(371, confirmed_on: 5)))
}

test "no paper or review is deleted" {
  expect not is_allowed("ed", db => db.manuscripts.remove(each("moths", "closed")))
  expect not is_allowed("ed", db => {
    force(edit db, "moths", "rae", ticked_off())
    db.reviews.remove(("moths", "rae"))
  })
}

test "a closed paper's reviews don't change" {
  expect not is_allowed("ed", db => force(edit db, "closed", "rae", ticked_off()))
  expect not is_allowed("ed", db => force(edit db, each("closed", "missing"), "sam", agreed()))
}

test "nobody reviews their own paper" {
  expect not is_allowed("ed", db => force(edit db, "moths", "ann", agreed()))
  expect not is_allowed("ed", db => db.manuscripts.put("moths", paper_by(["ann", "rae"])))
}

test "every change to a review is in its history, which is never rewritten" {
  expect not is_allowed("ed", db => db.reviews.put(("moths", "rae"), ticked_off()))
  expect not is_allowed(each("ed", "rae"), db => db.history.remove(("moths", "rae", "1")))
  expect not is_allowed("rae", db => db.history.put(("moths", "rae", "1"), entry_for("rae", "")))
}
