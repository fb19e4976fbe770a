// What the saved rows say, in words that a claim on a query can use. None of this is built.
part of state

pub spec fn State.paper(self, id: Str) -> Manuscript? { @manuscripts.row(id) }

// A paper's own rows of `reviews`, each once and with none left out.
pub spec fn State.rows_on(self, id: Str) -> [(ReviewKey, Review)] {
  opaque

  claim result.strictly_sorted((a, b) => a.0.1 < b.0.1)
  claim every (key, saved) in result { key.0 == id and identical(@reviews.row(key), some(saved)) }
  claim every reviewer_id: Text {
    if @reviews.row((id, reviewer_id)) is some(saved) { result.has(((id, reviewer_id), saved)) }
  }

  @reviews.entries().filter(row => row.0.0 == id)
}

pub spec fn State.reviews_on(self, id: Str) -> [Review] { @rows_on(id).map(row => row.1) }

pub spec fn State.wrote(self, user: User, id: Str) -> Bool {
  @paper(id) is some(saved) and saved.author_ids.has(user.id)
}

// Whether the user is an editor who didn't write the paper.
pub spec fn State.handles(self, user: User, id: Str) -> Bool {
  user.role >= Role.editor.rank()
    and @paper(id) is some(saved)
    and not saved.author_ids.has(user.id)
}
