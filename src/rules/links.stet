// When a link is made, and when it ends. permissions.stet says what its holder may do.
part of state

fn link_rules(before: State, after: State, edit tx: Tx) {
  today = time.date(tx.now)

  // So a link's days can't be extended, and one isn't made for a review that has ended.
  var kept = tx.keeps_rule(
    "a link is made today for an awaited review of an open paper, and never changed",
    after.links.all_changes(before.links, ((manuscript_id, id, _), was, now) => {
      link = now else return true
      was is none and link.mailed_on == today and after.is_wanted((manuscript_id, id))
    }),
  )
  proved require kept

  end_with_review = after.reviews.all_changes(before.reviews, (key, _, now) => {
    now?.stage == :awaited or after.links.count_under(key) == 0
  })

  end_with_paper = after.manuscripts.all_changes(before.manuscripts, (id, _, now) => {
    now?.is_closed == false or after.links.count_under(id) == 0
  })

  kept = tx.keeps_rule(
    "a review's links go when it's no longer awaited, or its paper is closed",
    end_with_review and end_with_paper,
  )
  proved require kept
}
