// What an editor records about a manuscript.
import calls
import server/backend { Tx, User }
import ./manuscript { Manuscript, Reference, ReviewCount, Title }
import ./state { State }

pub data Details {
  reference: Reference,
  title: Title,
  reviews_needed: ReviewCount = 2,
  author_ids: List<Text> = [],
}

pub data Listed { key id: Text, reference: Text, title: Text, reviews_needed: Int }

export query list(user: User, db: State) -> List<Listed> {
  db.all_handled(user, is_closed: false).map(handled => Listed {
    id: handled.id,
    reference: handled.manuscript.reference,
    title: handled.manuscript.title,
    reviews_needed: handled.manuscript.reviews_needed,
  })
}

// Returns the new manuscript's id.
export mutation add(user: User, edit db: State, edit tx: Tx, details: Details) -> Text {
  Details { reference, title, reviews_needed, author_ids } = details
  state.check_may_record(user, author_ids)
  check_authors(tx, author_ids)
  id = tx.new_id()
  db.add_manuscript(id, Manuscript { reference, title, reviews_needed, author_ids })
  id
}

fn check_authors(tx: Tx, author_ids: [Text]) {
  if Set.of(author_ids).size < author_ids.size { fail calls.invalid("An author is listed twice.") }
  if author_ids.any(id => tx.members.get(id) is none) {
    fail calls.invalid("One of those authors no longer has an account.")
  }
}
