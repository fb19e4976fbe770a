// These tests break each rule in rules.stet on purpose. The mutations never do, so nothing else
// would notice if a rule were weakened or removed.

fn paper_by(author_ids: [Text]) -> Manuscript {
  Manuscript { reference: "MS-1", title: "Moths", reviews_needed: 2, author_ids }
}

// Ed and Eve are editors. Ann and Eve wrote the paper.
fn sample_state() -> State {
  var sample = State {}
  sample.manuscripts.insert("moths", paper_by(["ann", "eve"]))
  sample
}

fn is_allowed(user_id: Str, make_edit: fn(edit State)) -> Bool {
  role = if user_id is "ed" | "eve" { Role.editor } else { Role.member }
  before = sample_state()
  var after = copy before, tx = saved_state.fake_tx(user_id, Moment.epoch(), role.rank())
  make_edit(edit after)
  saved_state.run_rules(before, after, edit tx)
  tx.broken_rule is none
}

test "only an editor can set someone else's name" {
  expect is_allowed(each("ann", "ed"), db => db.names.put("ann", "Ann"))
  expect not is_allowed("bo", db => db.names.put("ann", "Ann"))
}

test "only an editor who didn't write a paper can change it" {
  expect is_allowed("ed", db => db.manuscripts.put("moths", paper_by(["ann"])))
  expect not is_allowed(each("eve", "bo"), db => db.manuscripts.put("moths", paper_by(["ann"])))
  expect not is_allowed("ed", db => db.manuscripts.put("moths", paper_by(["ed"])))
}
