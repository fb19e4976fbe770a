// The rules about saved data. Most are in rules/, which has a file for each subject. They're tested
// after every change, whichever mutation, job or sign-up made it, and nothing is saved if one is
// broken. `stet prove` shows that no change breaks one that has a `proved require`, and state.tests
// breaks each on purpose.
part of state

pub State is saved_state.Stored {
  keeps_members = true
  keeps_jobs = true
  staff_role = Role.editor.rank()  // The lowest rank for an export that takes `Staff`.

  // If a change breaks several rules, the log names the first.
  fn rules(before: State, after: State, edit tx: Tx) {
    // A new table doesn't compile until it's listed here, so that its rules aren't forgotten.
    State {
      names: _,
      manuscripts,
      reviews,
      reminded_on: _,
      history: _,
      cancelled: _,
      links: _,
      link_uses: _,
      links_sent_on: _,
    } = after

    // Keep a `proved require` here. A function with none can't pass on those of the ones it calls.
    kept = tx.keeps_rule(
      "no paper or review is deleted",
      manuscripts.all_changes(before.manuscripts, (_, _, now) => now is not none)
        and reviews.all_changes(before.reviews, (_, _, now) => now is not none),
    )
    proved require kept

    permission_rules(before, after, edit tx)
    promise_rules(before, after, edit tx)
    closing_rules(before, after, edit tx)
    people_rules(before, after, edit tx)
    link_rules(before, after, edit tx)
    history_rules(before, after, edit tx)
  }

  // A release also tests these on the rows that it starts with.
  fn invariants(before: State, after: State, edit checks: saved_state.Checks) {
    // This can be broken from either side, by adding a reviewer or by adding an author.
    no_author_joins = after.reviews.all_changes(before.reviews, ((manuscript_id, id), _, _) => {
      not (after.is_reviewing(id, manuscript_id) and after.is_author(id, manuscript_id))
    })

    no_reviewer_is_listed = after.manuscripts.all_changes(before.manuscripts, (id, _, changed) => {
      saved = changed else return true
      not saved.author_ids.any(author_id => after.is_reviewing(author_id, id))
    })

    kept =
      checks.keeps_rule("nobody reviews their own paper", no_author_joins and no_reviewer_is_listed)
    proved require kept
  }
}

// ## What the rules and the code both ask

fn State.is_author(self, person_id: Str, manuscript_id: Str) -> Bool {
  // The rules and the code both call this and the next, so only a claim would notice a slip in one.
  claim result
    == (@manuscripts.row(manuscript_id) is some(paper)
      and paper.author_ids.any(id => id == person_id))

  @manuscripts.get(manuscript_id) is some(saved) and saved.author_ids.has(person_id)
}

fn State.is_reviewing(self, person_id: Str, manuscript_id: Str) -> Bool {
  claim result
    == (@reviews.row((manuscript_id, person_id)) is some(saved)
      and saved.stage is not (:withdrawn | :released))

  @reviews.get((manuscript_id, person_id))?.stage is some(:awaited | :received)
}

fn State.is_wanted(self, key: ReviewKey) -> Bool {
  @reviews.get(key)?.stage == :awaited and @manuscripts.get(key.0)?.is_closed == false
}

// Whether an earlier account with this person's address is reviewing the paper.
fn State.is_reviewing_as_invitee(self, tx: Tx, person_id: Str, manuscript_id: Str) -> Bool {
  member = tx.members.get(person_id) else return false
  address.cancelled_ids(@cancelled, member.name).any(id => @is_reviewing(id, manuscript_id))
}
