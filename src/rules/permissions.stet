// Who may change a name, a paper or a review.
part of state

fn permission_rules(before: State, after: State, edit tx: Tx) {
  is_editor = tx.role >= Role.editor.rank()
  tx.guard_rule(
    "only an editor can set someone else's name",
    after.names.all_changes(before.names, (member_id, _, _) => member_id == tx.user_id)
      or is_editor,
  )

  // This looks at the old authors too, or an editor could take their own name off a paper.
  var kept = tx.keeps_rule(
    "only an editor who didn't write a paper can change it",
    after.manuscripts.all_changes(before.manuscripts, (id, _, _) => {
      is_editor and not before.is_author(tx.user_id, id) and not after.is_author(tx.user_id, id)
    }),
  )
  proved require kept

  kept = tx.keeps_rule(
    "a reviewer only checks in, and the rest takes an editor who didn't write the paper",
    after.reviews.all_changes(before.reviews, ((manuscript_id, reviewer_id), was, now) => {
      is_check_in = is_own(before, after, tx, (manuscript_id, reviewer_id))
        and was?.stage == :awaited
        and now?.stage is some(:awaited | :withdrawn)
      is_check_in or (is_editor and not before.is_author(tx.user_id, manuscript_id))
    }),
  )
  proved require kept

  // An editor who takes someone off a paper releases them, and can't make it look like their
  // choice.
  kept = tx.keeps_rule(
    "only the reviewer withdraws",
    after.reviews.all_changes(before.reviews, (key, _, now) => {
      now?.stage != :withdrawn or is_own(before, after, tx, key)
    }),
  )
  proved require kept
}

// Whether this change to a review is its reviewer's own.
fn is_own(before: State, after: State, tx: Tx, key: ReviewKey) -> Bool {
  key.1 == tx.user_id or is_by_link(before, after, tx, key)
}

// Whether it's made by a working link to that review, with nobody else signed in. This is written
// apart from follow_link, so that a slip there breaks a rule.
fn is_by_link(before: State, after: State, tx: Tx, key: ReviewKey) -> Bool {
  used = after.link_uses.get(key) else return false
  link = before.links.get((key.0, key.1, used.hash)) else return false
  before.reviews.get(key)?.revision == used.revision
    and time.days_between(link.mailed_on, time.date(tx.now)) <= 30
    and tx.members.get(key.1) is some(member)
    and not member.disabled
    and (tx.user_id == "" or tx.user_id == key.1)
}
