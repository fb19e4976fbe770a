// What the saved rows say, in words that a claim on a query can use. None of this is built.
part of state

pub spec fn State.paper(self, id: Str) -> Manuscript? { @manuscripts.row(id) }

pub spec fn State.review_by(self, reviewer_id: Str, manuscript_id: Str) -> Review? {
  @reviews.row((manuscript_id, reviewer_id))
}

// A paper's own rows of `reviews`, each once and with none left out.
pub spec fn State.rows_on(self, id: Str) -> [(ReviewKey, Review)] {
  opaque

  claim result.strictly_sorted((a, b) => a.0.1 < b.0.1)
  claim every (key, saved) in result { key.0 == id and identical(@reviews.row(key), some(saved)) }
  claim every reviewer_id: Text {
    if @reviews.row((id, reviewer_id)) is some(saved) { result.has(((id, reviewer_id), saved)) }
  }

  @reviews.entries().filter(row => row.0.0 == id)
}

pub spec fn State.reviews_on(self, id: Str) -> [Review] { @rows_on(id).map(row => row.1) }

type EntryKey = (Text, Text, Text)

// One review's own rows of `history`.
spec fn State.entries_on(self, of: ReviewKey) -> [(EntryKey, Private<Entry>)] {
  opaque

  claim result.strictly_sorted((a, b) => a.0.2 < b.0.2)
  claim every (key, stored) in result {
    key.0 == of.0 and key.1 == of.1 and identical(@history.row(key), some(stored))
  }

  claim every id: Text {
    if @history.row((of.0, of.1, id)) is some(stored) { result.has(((of.0, of.1, id), stored)) }
  }

  @history.entries().filter(row => row.0.0 == of.0 and row.0.1 == of.1)
}

// The keys of one person's reviews.
spec fn State.keys_for(self, reviewer_id: Str) -> [ReviewKey] {
  opaque

  claim result.strictly_sorted((a, b) => a.0 < b.0)
  claim every key in result { key.1 == reviewer_id and @reviews.row(key) is not none }
  claim every id: Text {
    if @reviews.row((id, reviewer_id)) is not none { result.has((id, reviewer_id)) }
  }

  @reviews.entries().filter(row => row.0.1 == reviewer_id).map(row => row.0)
}

pub spec fn State.wrote(self, user: User, id: Str) -> Bool {
  @paper(id) is some(saved) and saved.author_ids.has(user.id)
}

// Whether the user is an editor who didn't write the paper.
pub spec fn State.handles(self, user: User, id: Str) -> Bool {
  user.role >= Role.editor.rank()
    and @paper(id) is some(saved)
    and not saved.author_ids.has(user.id)
}

pub spec fn State.wrote_open_paper(self, person_id: Str) -> Bool {
  any id: Text {
    @paper(id) is some(saved) and not saved.is_closed and saved.author_ids.has(person_id)
  }
}

// A person's account, and those that went when an invitation to their address was cancelled.
spec fn State.known_as(self, person: members.Member) -> [Text] {
  [person.id] + address.cancelled_ids(@cancelled, person.name)
}

// These accounts' rows of `reviews` that are awaited on an open paper which the user handles, each
// once and with none left out.
spec fn State.rows_owed(self, user: User, accounts: [Text]) -> [(ReviewKey, Review)] {
  claim result.strictly_sorted((a, b) => a.0 < b.0)

  @reviews.entries().filter(((key, saved)) => {
    accounts.has(key.1)
      and saved.stage is :awaited
      and @handles(user, key.0)
      and @paper(key.0)?.is_closed == false
  })
}

proof fn owed_rows_join(db: State, user: User, earlier: [Text], id: Text) {
  require not earlier.has(id)
  claim is_permutation(
    db.rows_owed(user, earlier) + db.rows_owed(user, [id]),
    db.rows_owed(user, earlier + [id]),
  )

  rows = db.rows_owed(user, earlier + [id])
  permutation_partition(rows, row => row.0.1 != id, row => row.0.1 == id)
}

pub spec fn State.is_load_of(
  self,
  load: Load,
  user: User,
  person: members.Member,
  today: time.Date,
) -> Bool {
  rows = @rows_owed(user, @known_as(person))
  load.owed == rows.size and load.overdue == rows.count(row => row.1.due < today)
}

// Whether that link has this code, was mailed in the last 30 days, and isn't suspended or
// cancelled. The rules see to it that a link which has ended in any other way isn't there.
pub spec fn State.link_works(
  self,
  key: LinkKey,
  accounts: members.Members,
  code: Str,
  today: time.Date,
) -> Bool {
  key.2 == hash_of(code)
    and @links.row(key) is some(link)
    and time.days_between(link.mailed_on, today) <= 30
    and accounts.get(key.1) is some(member)
    and not member.disabled
    and @reviews.row((key.0, key.1)) is not none
    and @paper(key.0) is some(saved)
    and not saved.author_ids.has(key.1)
}

// Whether this is `before`, but for one review, with its history and its links.
pub spec fn State.differs_only_in(self, before: State, of: ReviewKey) -> Bool {
  State {
    names,
    manuscripts,
    cancelled,
    reviews,
    reminded_on,
    history,
    links,
    link_uses,
    links_sent_on,
  } = self

  identical(names, before.names)
    and identical(manuscripts, before.manuscripts)
    and identical(cancelled, before.cancelled)
    and identical(reminded_on, before.reminded_on)
    and identical(links_sent_on, before.links_sent_on)
    and reviews.differs_only_at(before.reviews, of)
    and link_uses.differs_only_at(before.link_uses, of)
    and every key: (Text, Text, Text) {
      if key.0 != of.0 or key.1 != of.1 {
        identical(history.row(key), before.history.row(key))
          and identical(links.row(key), before.links.row(key))
      }
    }
}

// Whether this is `before`, but with each awaited review that's chosen started again, and the entry
// added to its history.
spec fn State.has_restarted(
  self,
  before: State,
  is_chosen: fn(ReviewKey) -> Bool,
  entry_id: Str,
  entry: Entry,
) -> Bool {
  State {
    names,
    manuscripts,
    cancelled,
    reviews,
    reminded_on,
    history,
    links,
    link_uses,
    links_sent_on,
  } = self

  identical(names, before.names)
    and identical(manuscripts, before.manuscripts)
    and identical(cancelled, before.cancelled)
    and identical(reminded_on, before.reminded_on)
    and identical(links, before.links)
    and identical(link_uses, before.link_uses)
    and identical(links_sent_on, before.links_sent_on)
    and every key: ReviewKey {
      if is_chosen(key) and before.reviews.row(key) is some(was) and was.stage is :awaited {
        reviews.row(key) is some(now)
          and now.revision == was.revision + 1
          and identical(now, Review {
            ..was,
            reopened_on: time.date(entry.at),
            confirmed_on: none,
            revision: now.revision,
          })
          and history.count_in(:under(key)) > before.history.count_in(:under(key))
      } else {
        identical(reviews.row(key), before.reviews.row(key))
          and history.count_in(:under(key)) >= before.history.count_in(:under(key))
      }
    }
    and every key: EntryKey {
      if key.2 == entry_id
          and is_chosen((key.0, key.1))
          and before.reviews.row((key.0, key.1))?.stage == :awaited {
        before.history.row(key) is none and identical(history.row(key), some(Private(key.1, entry)))
      } else {
        identical(history.row(key), before.history.row(key))
      }
    }
}
