// Who may be on a paper, and who may be reminded.
part of state

fn people_rules(before: State, after: State, edit tx: Tx) {
  // Someone who comes back after a cancelled invitation has a new id, but is the same person.
  no_reviewer_returns = after.reviews.all_changes(before.reviews, ((manuscript_id, id), _, _) => {
    before.is_reviewing(id, manuscript_id)
      or not after.is_reviewing(id, manuscript_id)
      or not before.is_reviewing_as_invitee(tx, id, manuscript_id)
  })

  none_returns_as_author = after.manuscripts.all_changes(before.manuscripts, (id, _, changed) => {
    saved = changed else return true
    not saved.author_ids.any(author_id => after.is_reviewing_as_invitee(tx, author_id, id))
  })

  none_forgotten = after.cancelled.all_changes(before.cancelled, (_, was, now) => {
    now is some(ids) and (was else []).all(id => ids.has(id))
  })

  var kept = tx.keeps_rule(
    "a reviewer whose invitation was cancelled doesn't join the paper again",
    no_reviewer_returns and none_returns_as_author and none_forgotten,
  )
  proved require kept

  // An editor who reads "reminded" waits for an answer.
  kept = tx.keeps_rule(
    "a reminder is only recorded for someone who can be mailed",
    after.reminded_on.all_changes(before.reminded_on, ((_, reviewer_id), _, _) => {
      tx.members.get(reviewer_id) is some(member) and not member.disabled
    }),
  )
  proved require kept
}
