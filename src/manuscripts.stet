// What an editor records about a manuscript.
import calls { Edit }
import server/backend { Tx, User }
import ./account
import ./manuscript { Manuscript, Reference, ReviewCount, Title }
import ./reviewer_mail
import ./state { State }

pub data Details {
  reference: Reference,
  title: Title,
  reviews_needed: ReviewCount = 2,
  author_ids: List<Text> = [],
}

pub fn Details.new(saved: Manuscript) -> Details {
  Manuscript { reference, title, reviews_needed, author_ids, .. } = saved
  Details { reference, title, reviews_needed, author_ids }
}

pub data Record { id: Text, details: Details, authors: List<Text>, is_closed: Bool }

export query one(user: User, db: State, id: Text) -> Record {
  saved = db.handled(user, id).manuscript
  authors = saved.author_ids.map(it => account.name_of(db, it))
  Record { id, details: Details(saved), authors, is_closed: saved.is_closed }
}

// Returns the new manuscript's id.
export mutation add(user: User, edit db: State, edit tx: Tx, details: Details) -> Text {
  Details { reference, title, reviews_needed, author_ids } = details
  state.check_may_record(user, author_ids)
  check_authors(tx, author_ids)
  id = tx.new_id()
  db.add_manuscript(tx, id, Manuscript { reference, title, reviews_needed, author_ids })
  id
}

export mutation update(
  user: User,
  edit db: State,
  edit tx: Tx,
  id: Text,
  change: Edit<Details>,
) -> Details {
  handled = db.handled(user, id)
  saved = handled.manuscript
  details = change.over(Details(saved))
  Details { reference, title, reviews_needed, author_ids } = details
  state.check_may_record(user, author_ids)
  check_authors(tx, author_ids, listed_before: saved.author_ids)
  db.put_manuscript(tx, handled, Manuscript {
    ..saved,
    reference,
    title,
    reviews_needed,
    author_ids,
  })

  details
}

// A manuscript is closed once it has been decided or withdrawn. Those who are still reviewing it
// are told either way, so that nobody works for nothing.
export mutation set_closed(user: User, edit db: State, edit tx: Tx, id: Text, is_closed: Bool) {
  handled = db.handled(user, id)
  if handled.manuscript.is_closed == is_closed { return }

  entry_id = tx.new_id()
  db.set_closed(tx, handled, is_closed, entry_id)
  for (reviewer_id, saved) in db.reviewers_of(handled) {
    if saved.stage is :awaited { reviewer_mail.queue(edit tx, id, reviewer_id) }
  }
}

fn check_authors(tx: Tx, author_ids: [Text], listed_before: [Text] = []) {
  if Set.of(author_ids).size < author_ids.size { fail calls.invalid("An author is listed twice.") }
  if author_ids.any(id => tx.members.get(id) is none and not listed_before.has(id)) {
    fail calls.invalid("One of those authors no longer has an account.")
  }
}
