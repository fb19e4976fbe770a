// What has happened to a manuscript's reviews, with the reviewers' notes.
import time { Date }
import server/backend { User }
import server/store
import ./state { Entry, State, UserName }
import ./steps { Step }

// `due_before` tells a promise that confirmed the date from one that moved it.
pub data Event {
  at: Moment,
  by: Text,
  reviewer_id: Text,
  reviewer: Text,
  step: Step,
  due_before: Date?,
  note: Text,
  is_by_link: Bool,
}

// Gives the newest first.
export query of_manuscript(user: User, db: State, id: Text) -> List<Event> {
  reviewers = db.reviewers_of(db.handled(user, id))
  events = reviewers.flat_map(((reviewer_id, _)) => of_review(db, user, id, reviewer_id))
  events.sorted_by(event => event.at).reversed()
}

// Gives the oldest first.
pub fn of_review(db: State, user: User, manuscript_id: Str, reviewer_id: Str) -> List<Event> {
  events_from(db.history_of(user, manuscript_id, reviewer_id), reviewer_id, db.names)
}

// This isn't given the State, so that privacy.stet's proofs needn't follow its loop.
fn events_from(
  entries: [Entry],
  reviewer_id: Str,
  names: store.Table<Text, UserName>,
) -> List<Event> {
  reviewer = names.get(reviewer_id) else ""
  var events = List<Event>(), due_before: Date? = none
  for entry in entries {
    by = names.get(entry.by_id) else ""
    events.push(Event {
      at: entry.at,
      by,
      reviewer_id,
      reviewer,
      step: entry.step,
      due_before,
      note: entry.note,
      is_by_link: entry.is_by_link,
    })

    if entry.step is :agree(due) | :promise(due) { due_before = due }
  }

  events
}
