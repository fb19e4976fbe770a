// The rules about saved data. They're tested after every change, whichever mutation, job or sign-up
// made it, and nothing is saved if one is broken. `stet prove` shows that no change breaks one that
// has a `proved require`.
part of state

pub State is saved_state.Stored {
  keeps_members = true
  keeps_jobs = true
  staff_role = Role.editor.rank()  // The lowest rank for an export that takes `Staff`.

  fn rules(before: State, after: State, edit tx: saved_state.Tx) {
    State {
      names,
      manuscripts,
      reviews,
      reminded_on,
      history,
      cancelled,
      links,
      link_uses: _,
      links_sent_on: _,
    } = after

    is_editor = tx.role >= Role.editor.rank()

    only_own_name = names.all_changes(before.names, (member_id, _, _) => member_id == tx.user_id)
    tx.guard_rule("only an editor can set someone else's name", only_own_name or is_editor)

    // This looks at the old authors too, or an editor could take their own name off a paper.
    by_outside_editor = manuscripts.all_changes(before.manuscripts, (id, _, _) => {
      is_editor and not before.is_author(tx.user_id, id) and not after.is_author(tx.user_id, id)
    })

    kept_by_outside_editor =
      tx.keeps_rule("only an editor who didn't write a paper can change it", by_outside_editor)
    proved require kept_by_outside_editor

    by_right_person = reviews.all_changes(
      before.reviews,
      ((manuscript_id, reviewer_id), was, now) => {
        is_check_in = is_own(before, after, tx, (manuscript_id, reviewer_id))
          and was?.stage == :awaited
          and now?.stage is some(:awaited | :withdrawn)
        is_check_in or (is_editor and not before.is_author(tx.user_id, manuscript_id))
      },
    )

    kept_by_right_person = tx.keeps_rule(
      "a reviewer only checks in, and the rest takes an editor who didn't write the paper",
      by_right_person,
    )
    proved require kept_by_right_person

    // An editor who takes someone off a paper releases them, and can't make it look like their
    // choice.
    only_own_withdrawal = reviews.all_changes(before.reviews, (key, _, now) => {
      now?.stage != :withdrawn or is_own(before, after, tx, key)
    })

    kept_only_own_withdrawal = tx.keeps_rule("only the reviewer withdraws", only_own_withdrawal)
    proved require kept_only_own_withdrawal

    // A later day would hold a place, and keep the paper unflagged, for longer than a week.
    today = time.date(tx.now)
    agreed_today = reviews.all_changes(before.reviews, ((manuscript_id, _), was, now) => {
      saved = now else return true
      if was is some(earlier) and earlier.stage is :awaited | :received {
        return earlier.agreed_on == saved.agreed_on
          and (earlier.reopened_on == saved.reopened_on
            or is_reopened(before, after, manuscript_id))
      }

      saved.stage is :awaited
        and saved.confirmed_on is none
        and saved.agreed_on == today
        and saved.reopened_on is none
    })

    kept_agreed_today =
      tx.keeps_rule("a review starts unconfirmed, as of the day that it's added", agreed_today)
    proved require kept_agreed_today

    only_own_promise = reviews.all_changes(before.reviews, (key, was, now) => {
      saved = now else return true
      confirmed_on = saved.confirmed_on else return true
      is_as_before = was?.due == saved.due and was?.confirmed_on == confirmed_on
      is_as_before
        or (is_own(before, after, tx, key) and confirmed_on == today and saved.due >= today)
    })

    kept_only_own_promise =
      tx.keeps_rule("only the reviewer makes a promise, and never in the past", only_own_promise)
    proved require kept_only_own_promise

    due_within_a_year = reviews.all_new_values(
      before.reviews,
      saved => saved.due,
      due => today <= due and time.days_between(today, due) <= 365,
    )

    kept_due_within_a_year =
      tx.keeps_rule("a new date is from today to a year ahead", due_within_a_year)
    proved require kept_due_within_a_year

    // The change that reopens a paper starts its awaited reviews again, and does no more to any.
    only_while_open = reviews.all_changes(before.reviews, ((manuscript_id, _), was, now) => {
      if is_reopened(before, after, manuscript_id) {
        return was is some(earlier)
          and now is some(saved)
          and steps.is_restart(earlier, saved, today)
      }

      before.manuscripts.get(manuscript_id)?.is_closed == false
    })

    kept_only_while_open = tx.keeps_rule("a closed paper's reviews don't change", only_while_open)
    proved require kept_only_while_open

    // Those reviewers were told to stop. By the rule on promises, only they can bring one back.
    no_promise_returns = manuscripts.all_changes(before.manuscripts, (id, _, _) => {
      not is_reopened(before, after, id)
        or after.rows_under(id)
          .all(row => row.1.stage is not :awaited or row.1.confirmed_on is none)
    })

    kept_no_promise_returns =
      tx.keeps_rule("a paper is reopened with no awaited review confirmed", no_promise_returns)
    proved require kept_no_promise_returns

    within_daily_limit = reviews.all_changes(before.reviews, (_, was, now) => {
      saved = now else return true
      if was is some(earlier)
          and earlier.stage is :awaited
          and saved.stage is :awaited
          and saved.confirmed_on is not none {
        return earlier.check_ins_today(today) + 1 == saved.check_ins_today(today) <= 10
      }

      saved.tally == was?.tally
    })

    kept_within_daily_limit =
      tx.keeps_rule("a reviewer checks in on a paper at most 10 times a day", within_daily_limit)
    proved require kept_within_daily_limit

    none_deleted = manuscripts.all_changes(before.manuscripts, (_, _, now) => now is not none)
      and reviews.all_changes(before.reviews, (_, _, now) => now is not none)
    kept_none_deleted = tx.keeps_rule("no paper or review is deleted", none_deleted)
    proved require kept_none_deleted

    // Someone who comes back after a cancelled invitation has a new id, but is the same person.
    no_reviewer_returns = reviews.all_changes(before.reviews, ((manuscript_id, id), _, _) => {
      before.is_reviewing(id, manuscript_id)
        or not after.is_reviewing(id, manuscript_id)
        or not before.is_reviewing_as_invitee(tx, id, manuscript_id)
    })

    none_returns_as_author = manuscripts.all_changes(before.manuscripts, (id, _, changed) => {
      saved = changed else return true
      not saved.author_ids.any(author_id => after.is_reviewing_as_invitee(tx, author_id, id))
    })

    none_forgotten = cancelled.all_changes(before.cancelled, (_, was, now) => {
      now is some(ids) and (was else []).all(id => ids.has(id))
    })

    kept_one_person = tx.keeps_rule(
      "a reviewer whose invitation was cancelled doesn't join the paper again",
      no_reviewer_returns and none_returns_as_author and none_forgotten,
    )
    proved require kept_one_person

    // An editor who reads "reminded" waits for an answer.
    only_if_mailed = reminded_on.all_changes(before.reminded_on, ((_, reviewer_id), _, _) => {
      tx.members.get(reviewer_id) is some(member) and not member.disabled
    })

    kept_only_if_mailed =
      tx.keeps_rule("a reminder is only recorded for someone who can be mailed", only_if_mailed)
    proved require kept_only_if_mailed

    // So a link's days can't be extended, and one isn't made for a review that has ended.
    made_for_wanted = links.all_changes(before.links, ((manuscript_id, id, _), was, now) => {
      link = now else return true
      was is none and link.mailed_on == today and after.is_wanted((manuscript_id, id))
    })

    kept_made_for_wanted = tx.keeps_rule(
      "a link is made today for an awaited review of an open paper, and never changed",
      made_for_wanted,
    )
    proved require kept_made_for_wanted

    end_with_review = reviews.all_changes(before.reviews, (key, _, now) => {
      now?.stage == :awaited or links.count_under(key) == 0
    })

    end_with_paper = manuscripts.all_changes(before.manuscripts, (id, _, now) => {
      now?.is_closed == false or links.count_under(id) == 0
    })

    kept_links_end = tx.keeps_rule(
      "a review's links go when it's no longer awaited, or its paper is closed",
      end_with_review and end_with_paper,
    )
    proved require kept_links_end

    is_recorded = reviews.all_changes(before.reviews, (key, _, _) => {
      history.count_under(key) > before.history.count_under(key)
    })

    is_fixed = history.all_old_rows(before.history, _ => false)
    kept_history = tx.keeps_rule(
      "every change to a review is in its history, which is never rewritten",
      is_recorded and is_fixed,
    )
    proved require kept_history

    // With this, the rules on who may change a review also say who may add to its history.
    only_with_change = history.all_changes(
      before.history,
      ((manuscript_id, reviewer_id, _), _, added) => {
        key: ReviewKey = (manuscript_id, reviewer_id)
        added?.owner == reviewer_id and reviews.get(key) != before.reviews.get(key)
      },
    )

    kept_only_with_change = tx.keeps_rule(
      "an entry is its reviewer's, and comes with a change to their review",
      only_with_change,
    )
    proved require kept_only_with_change

    // A proof can't see inside a Private, so this is only guarded. take_step claims as much itself.
    is_truthful = history.all_changes(
      before.history,
      ((manuscript_id, reviewer_id, _), _, added) => {
        key: ReviewKey = (manuscript_id, reviewer_id)
        has_link = is_by_link(before, after, tx, key)
        by_id = if has_link { reviewer_id[..] } else { tx.user_id[..] }
        added is some(stored)
          and reviews.get(key) is some(now)
          and is_entry_for(stored, before.reviews.get(key), now, by_id, has_link, tx.now)
      },
    )

    tx.guard_rule("a history says what was done, by whom and when", is_truthful)
  }

  // A release also tests these on the rows that it starts with.
  fn invariants(before: State, after: State, edit checks: saved_state.Checks) {
    // This can be broken from either side, by adding a reviewer or by adding an author.
    no_author_joins = after.reviews.all_changes(before.reviews, ((manuscript_id, id), _, _) => {
      not (after.is_reviewing(id, manuscript_id) and after.is_author(id, manuscript_id))
    })

    no_reviewer_is_listed = after.manuscripts.all_changes(before.manuscripts, (id, _, changed) => {
      saved = changed else return true
      not saved.author_ids.any(author_id => after.is_reviewing(author_id, id))
    })

    kept_apart =
      checks.keeps_rule("nobody reviews their own paper", no_author_joins and no_reviewer_is_listed)
    proved require kept_apart
  }
}

fn is_reopened(before: State, after: State, id: Str) -> Bool {
  before.manuscripts.get(id)?.is_closed == true and after.manuscripts.get(id)?.is_closed == false
}

// Whether this change to a review is its reviewer's own.
fn is_own(before: State, after: State, tx: Tx, key: ReviewKey) -> Bool {
  key.1 == tx.user_id or is_by_link(before, after, tx, key)
}

// Whether it's made by a working link to that review, with nobody else signed in. This is written
// apart from follow_link, so that a slip there breaks a rule.
fn is_by_link(before: State, after: State, tx: Tx, key: ReviewKey) -> Bool {
  used = after.link_uses.get(key) else return false
  link = before.links.get((key.0, key.1, used.hash)) else return false
  before.reviews.get(key)?.revision == used.revision
    and time.days_between(link.mailed_on, time.date(tx.now)) <= 30
    and tx.members.get(key.1) is some(member)
    and not member.disabled
    and (tx.user_id == "" or tx.user_id == key.1)
}

// Whether an entry tells of this change to a review. It doesn't look at the note.
fn is_entry_for(
  stored: Private<Entry>,
  was: Review?,
  now: Review,
  by_id: Str,
  has_link: Bool,
  at: Moment,
) -> Bool {
  entry = stored.read(private_rows.read_as(stored.owner)) else return false
  entry.by_id == by_id
    and entry.is_by_link == has_link
    and entry.at == at
    and steps.describes(entry.step, was, now, time.date(at))
}

fn State.is_author(self, person_id: Str, manuscript_id: Str) -> Bool {
  // The rules and the code both call this and the next, so only a claim would notice a slip in one.
  claim result
    == (@manuscripts.row(manuscript_id) is some(paper)
      and paper.author_ids.any(id => id == person_id))

  @manuscripts.get(manuscript_id) is some(saved) and saved.author_ids.has(person_id)
}

fn State.is_reviewing(self, person_id: Str, manuscript_id: Str) -> Bool {
  claim result
    == (@reviews.row((manuscript_id, person_id)) is some(saved)
      and saved.stage is not (:withdrawn | :released))

  @reviews.get((manuscript_id, person_id))?.stage is some(:awaited | :received)
}

fn State.is_wanted(self, key: ReviewKey) -> Bool {
  @reviews.get(key)?.stage == :awaited and @manuscripts.get(key.0)?.is_closed == false
}

// Whether an earlier account with this person's address is reviewing the paper.
fn State.is_reviewing_as_invitee(self, tx: Tx, person_id: Str, manuscript_id: Str) -> Bool {
  member = tx.members.get(person_id) else return false
  cancelled_ids(@cancelled, member.name).any(id => @is_reviewing(id, manuscript_id))
}
