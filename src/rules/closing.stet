// What closing and reopening a paper do to its reviews.
part of state

fn closing_rules(before: State, after: State, edit tx: Tx) {
  today = time.date(tx.now)

  // The change that reopens a paper starts its awaited reviews again, and does no more to any.
  var kept = tx.keeps_rule(
    "a closed paper's reviews don't change",
    after.reviews.all_changes(before.reviews, ((manuscript_id, _), was, now) => {
      if is_reopened(before, after, manuscript_id) {
        return was is some(earlier)
          and now is some(saved)
          and steps.is_restart(earlier, saved, today)
      }

      before.manuscripts.get(manuscript_id)?.is_closed == false
    }),
  )
  proved require kept

  // Those reviewers were told to stop. By the rule on promises, only they can bring one back.
  kept = tx.keeps_rule(
    "a paper is reopened with no awaited review confirmed",
    after.manuscripts.all_changes(before.manuscripts, (id, _, _) => {
      not is_reopened(before, after, id)
        or after.rows_under(id)
          .all(row => row.1.stage is not :awaited or row.1.confirmed_on is none)
    }),
  )
  proved require kept
}

fn is_reopened(before: State, after: State, id: Str) -> Bool {
  before.manuscripts.get(id)?.is_closed == true and after.manuscripts.get(id)?.is_closed == false
}
