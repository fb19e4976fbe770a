// A review's history tells just what happened to it.
part of state

fn history_rules(before: State, after: State, edit tx: Tx) {
  is_recorded = after.reviews.all_changes(before.reviews, (key, _, _) => {
    after.history.count_under(key) > before.history.count_under(key)
  })

  is_fixed = after.history.all_old_rows(before.history, _ => false)
  var kept = tx.keeps_rule(
    "every change to a review is in its history, which is never rewritten",
    is_recorded and is_fixed,
  )
  proved require kept

  // With this, the rules on who may change a review also say who may add to its history.
  kept = tx.keeps_rule(
    "an entry is its reviewer's, and comes with a change to their review",
    after.history.all_changes(before.history, ((manuscript_id, reviewer_id, _), _, added) => {
      key: ReviewKey = (manuscript_id, reviewer_id)
      added?.owner == reviewer_id and after.reviews.get(key) != before.reviews.get(key)
    }),
  )
  proved require kept

  // A proof can't see inside a Private, so this is only guarded. take_step claims as much itself.
  tx.guard_rule(
    "a history says what was done, by whom and when",
    after.history.all_changes(before.history, ((manuscript_id, reviewer_id, _), _, added) => {
      key: ReviewKey = (manuscript_id, reviewer_id)
      has_link = is_by_link(before, after, tx, key)
      by_id = if has_link { reviewer_id[..] } else { tx.user_id[..] }
      added is some(stored)
        and after.reviews.get(key) is some(now)
        and is_entry_for(stored, before.reviews.get(key), now, by_id, has_link, tx.now)
    }),
  )
}

// Whether an entry tells of this change to a review. It doesn't look at the note.
fn is_entry_for(
  stored: Private<Entry>,
  was: Review?,
  now: Review,
  by_id: Str,
  has_link: Bool,
  at: Moment,
) -> Bool {
  entry = stored.read(private_rows.read_as(stored.owner)) else return false
  entry.by_id == by_id
    and entry.is_by_link == has_link
    and entry.at == at
    and steps.describes(entry.step, was, now, time.date(at))
}
