// Nothing calls this code. `stet prove` shows that its claim is true for all its arguments.
part of state

// Whatever anyone is called, and whatever has been written in any history, an author's list of
// papers is the same.
pub fn papers_hide_names_and_notes(
  edit db: State,
  user: User,
  now: backend.Now,
  take other: State,
) -> ProofOnly<Bool> fails nothing {
  claim result

  before = outcome(() => papers.mine(user, db, now))
  db.names = other.names
  db.history = other.history
  after = outcome(() => papers.mine(user, db, now))
  proof_only(identical(before, after))
}

// A refusal could give a secret away too, so it's compared like any reply.
type Outcome<T, E> = replied(T) | refused(E)

fn outcome<T, E>(call: fn() -> T fails E) -> Outcome<T, E> {
  :replied(call() catch refusal { return :refused(refusal) })
}
