// The steps of privacy.stet's proofs. Each says that a piece of a reply is the same in two
// journals.
part of state

proof fn authored_agree(a: State, b: State, user: User, today: time.Date) {
  require identical(a.manuscripts, b.manuscripts)
  require every id: Text {
    if a.wrote(user, id) { is_permutation(a.reviews_on(id), b.reviews_on(id)) }
  }

  claim if a.all_authored(user, today) returns x and b.all_authored(user, today) returns y {
    identical(x, y)
  }

  prove every id: Text {
    if a.wrote(user, id)
        and a.paper(id) is some(paper)
        and a.progress_under(id, paper.reviews_needed, today) returns x
        and b.progress_under(id, paper.reviews_needed, today) returns y {
      identical(x, y)
    }
  } by {
    progress_agrees(a, b, id, today)
  }
}

proof fn progress_agrees(a: State, b: State, id: Str, today: time.Date) {
  require is_permutation(a.reviews_on(id), b.reviews_on(id))
  claim if a.paper(id) is some(paper)
      and a.progress_under(id, paper.reviews_needed, today) returns x
      and b.progress_under(id, paper.reviews_needed, today) returns y {
    identical(x, y)
  }

  if a.paper(id) is some(paper)
      and a.progress_under(id, paper.reviews_needed, today) returns x
      and b.progress_under(id, paper.reviews_needed, today) returns y {
    outlook.is_unique(
      x.outlook,
      y.outlook,
      paper.reviews_needed,
      a.reviews_on(id),
      b.reviews_on(id),
      today,
    )
  }
}

proof fn walks_agree(a: State, b: State, user: User) {
  require a.looks_like(b, user)
  claim every id: Text {
    if a.handles(user, id) { identical(a.rows_on(id), b.rows_on(id)) }
  } by {
    same_members_sorted(a.rows_on(id), b.rows_on(id), (x, y) => x.0.1 < y.0.1)
  }
}

proof fn board_rows_agree(a: State, b: State, user: User, today: time.Date) {
  require a.looks_like(b, user)
  claim every it: Handled {
    if a.handles(user, it.id)
        and board.Row(a, it, today) returns x
        and board.Row(b, it, today) returns y {
      identical(x, y)
    }
  }

  walks_agree(a, b, user)
}

proof fn owed_rows_agree(a: State, b: State, user: User, accounts: [Text]) {
  require a.looks_like(b, user)
  claim identical(a.rows_owed(user, accounts), b.rows_owed(user, accounts))

  same_members_sorted(a.rows_owed(user, accounts), b.rows_owed(user, accounts), (x, y) => x.0 < y.0)
}

proof fn events_agree(a: State, b: State, user: User, id: Str, reviewer_id: Str) {
  require a.looks_like(b, user), a.may_know(user, id, reviewer_id)
  claim if history.of_review(a, user, id, reviewer_id) returns x
      and history.of_review(b, user, id, reviewer_id) returns y {
    identical(x, y)
  }

  rows = a.entries_on((id, reviewer_id))
  same_members_sorted(rows, b.entries_on((id, reviewer_id)), (x, y) => x.0.2 < y.0.2)
  filter_map_same(rows, row => a.read_entry(user, id, row.1), row => b.read_entry(user, id, row.1))
}

proof fn histories_agree(a: State, b: State, user: User, id: Text) {
  require a.looks_like(b, user)
  claim if history.of_manuscript(user, a, id) returns x
      and history.of_manuscript(user, b, id) returns y {
    identical(x, y)
  }

  walks_agree(a, b, user)
  prove every reviewer_id: Text {
    if a.handles(user, id)
        and history.of_review(a, user, id, reviewer_id) returns x
        and history.of_review(b, user, id, reviewer_id) returns y {
      identical(x, y)
    }
  } by {
    events_agree(a, b, user, id, reviewer_id)
  }

  if history.of_manuscript(user, a, id) returns _
      and history.of_manuscript(user, b, id) returns _
      and a.handled(user, id) returns handled
      and a.reviewers_of(handled) returns listed {
    flat_map_same(
      listed,
      ((reviewer_id, _)) => history.of_review(a, user, id, reviewer_id),
      listed,
      ((reviewer_id, _)) => history.of_review(b, user, id, reviewer_id),
    )
  }
}

proof fn assignments_agree(a: State, b: State, user: User) {
  require a.looks_like(b, user)
  claim if a.all_assignments(user) returns x and b.all_assignments(user) returns y {
    identical(x, y)
  }

  keys = a.keys_for(user.id)
  same_members_sorted(keys, b.keys_for(user.id), (x, y) => x.0 < y.0)
  filter_map_same(
    keys,
    key => a.find_assignment(user.id, key.0),
    key => b.find_assignment(user.id, key.0),
  )
}

proof fn own_reviews_agree(a: State, b: State, user: User, today: time.Date) {
  require a.looks_like(b, user)
  claim if a.all_assignments(user) returns x and b.all_assignments(user) returns y {
    identical(x, y)
  }

  claim every it: Assignment {
    if check_ins.OwnReview(a, user, it, today) returns x
        and check_ins.OwnReview(b, user, it, today) returns y {
      identical(x, y)
    }
  } by {
    events_agree(a, b, user, it.manuscript_id, user.id)
  }

  assignments_agree(a, b, user)
}

proof fn links_agree(a: State, b: State, tx: Tx, code: Str) {
  require a.looks_like_by_link(b, code)
  claim if a.follow_link(tx.members, tx.user_id, code, time.date(tx.now)) returns x
      and b.follow_link(tx.members, tx.user_id, code, time.date(tx.now)) returns y {
    identical(x, y)
  }

  claim if a.follow_link(tx.members, tx.user_id, code, time.date(tx.now)) returns :usable(it) {
    identical(a.reviews.row((it.key.0, it.key.1)), b.reviews.row((it.key.0, it.key.1)))
      and identical(a.manuscripts.row(it.key.0), b.manuscripts.row(it.key.0))
  }
}

proof fn filter_map_same<T: Exact, U: Exact>(items: [T], f: fn(T) -> U?, g: fn(T) -> U?) {
  require every item in items { identical(f(item), g(item)) }
  claim identical(items.filter_map(f), items.filter_map(g))
}
