// privacy.stet's proofs, for the mutations. Each gets the same reply or refusal in two journals
// that differ only in reviews that the caller may not know of. It also leaves them differing only
// in those, so the next call tells no more.
part of state

pub type LookAlikes { a: State, b: State, user: User, tx: Tx }
  claim @a.looks_like(@b, @user)

inline fn LookAlikes.agree_on<T, E>(
  self,
  change: fn(User, edit State, edit Tx) -> T fails E,
) -> ProofOnly<Bool> {
  var a = copy @a, b = copy @b, tx_a = copy @tx, tx_b = copy @tx

  // allow(lost-edit): the copies are only compared
  (from_a, from_b) = (
    outcome(() => change(@user, edit a, edit tx_a)),
    outcome(() => change(@user, edit b, edit tx_b)),
  )
  proof_only(identical(from_a, from_b) and (from_a is :refused(_) or a.looks_like(b, @user)))
}

pub fn promising_hides(
  both: LookAlikes,
  seen: Seen<check_ins.OwnVersion>,
  due: time.Date,
  note: Note,
) -> ProofOnly<Bool> fails nothing {
  claim result

  spec key: ReviewKey = (seen.value.manuscript_id, both.user.id)
  prove identical(both.a.reviews.row(key), both.b.reviews.row(key))
  both.agree_on((user, db, tx) => check_ins.promise(user, edit db, edit tx, seen, due, note: note))
}

pub fn withdrawing_hides(
  both: LookAlikes,
  seen: Seen<check_ins.OwnVersion>,
  note: Note,
) -> ProofOnly<Bool> fails nothing {
  claim result

  both.agree_on((user, db, tx) => check_ins.withdraw(user, edit db, edit tx, seen, note: note))
}

pub fn recording_hides(both: LookAlikes, details: manuscripts.Details) -> ProofOnly<Bool>
    fails nothing {
  claim result

  both.agree_on((user, db, tx) => manuscripts.add(user, edit db, edit tx, details))
}

pub fn updating_hides(
  both: LookAlikes,
  id: Text,
  change: Edit<manuscripts.Details>,
) -> ProofOnly<Bool> fails nothing {
  claim result

  both.agree_on((user, db, tx) => manuscripts.update(user, edit db, edit tx, id, change))
}

// This is agree_on written out, since a reopening is only proved a table at a time.
pub fn closing_hides(both: LookAlikes, id: Text, is_closed: Bool) -> ProofOnly<Bool> fails nothing {
  claim result

  var a = copy both.a, b = copy both.b, tx_a = copy both.tx, tx_b = copy both.tx

  // allow(lost-edit): the copies are only compared
  (from_a, from_b) = (
    outcome(() => manuscripts.set_closed(both.user, edit a, edit tx_a, id, is_closed)),
    outcome(() => manuscripts.set_closed(both.user, edit b, edit tx_b, id, is_closed)),
  )
  prove identical(from_a, from_b)
  prove every key: ReviewKey {
    if from_a is :replied(_) and both.a.may_know(both.user, key.0, key.1) {
      identical(a.reviews.row(key), b.reviews.row(key))
    }
  }

  prove every key: EntryKey {
    if from_a is :replied(_) and both.a.may_know(both.user, key.0, key.1) {
      identical(a.history.row(key), b.history.row(key))
    }
  }

  proof_only(identical(from_a, from_b) and (from_a is :refused(_) or a.looks_like(b, both.user)))
}

pub fn adding_hides(
  both: LookAlikes,
  id: Text,
  reviewer_id: Text,
  due: time.Date,
) -> ProofOnly<Bool> fails nothing {
  claim result

  both.agree_on((user, db, tx) => reviewers.add(user, edit db, edit tx, id, reviewer_id, due))
}

pub fn ticking_off_hides(both: LookAlikes, seen: Seen<reviewers.Version>) -> ProofOnly<Bool>
    fails nothing {
  claim result

  both.agree_on((user, db, tx) => reviewers.tick_off(user, edit db, edit tx, seen))
}

pub fn unticking_hides(both: LookAlikes, seen: Seen<reviewers.Version>) -> ProofOnly<Bool>
    fails nothing {
  claim result

  both.agree_on((user, db, tx) => reviewers.undo_tick(user, edit db, edit tx, seen))
}

pub fn releasing_hides(both: LookAlikes, seen: Seen<reviewers.Version>) -> ProofOnly<Bool>
    fails nothing {
  claim result

  both.agree_on((user, db, tx) => reviewers.release(user, edit db, edit tx, seen))
}

pub fn reminding_hides(both: LookAlikes, id: Text, reviewer_id: Text) -> ProofOnly<Bool>
    fails nothing {
  claim result

  both.agree_on((user, db, tx) => reminders.send(user, edit db, edit tx, id, reviewer_id))
}

pub fn renaming_hides(both: LookAlikes, name: Edit<UserName>) -> ProofOnly<Bool> fails nothing {
  claim result

  both.agree_on((user, db, _) => account.rename(user, edit db, name))
}

pub fn cancelling_hides(both: LookAlikes, staff: backend.Staff, id: Text) -> ProofOnly<Bool>
    fails nothing {
  claim result

  both.agree_on((_, db, tx) => people.cancel_invitation(staff, edit db, edit tx, id))
}

pub fn disabling_hides(
  both: LookAlikes,
  staff: backend.Staff,
  id: Text,
  is_disabled: Bool,
) -> ProofOnly<Bool> fails nothing {
  claim result

  both.agree_on((_, db, tx) => people.set_disabled(staff, edit db, edit tx, id, is_disabled))
}

// A check-in by link gets the same reply or refusal whatever is outside its review and its paper.
pub type LookAlikesByLink { a: State, b: State, code: Text, tx: Tx }
  claim @a.looks_like_by_link(@b, @code)

inline fn LookAlikesByLink.agree_on<E>(
  self,
  change: fn(edit State, edit Tx) fails E,
) -> ProofOnly<Bool> {
  var a = copy @a, b = copy @b, tx_a = copy @tx, tx_b = copy @tx

  // allow(lost-edit): only the replies are compared
  (from_a, from_b) =
    (outcome(() => change(edit a, edit tx_a)), outcome(() => change(edit b, edit tx_b)))
  proof_only(identical(from_a, from_b))
}

pub fn promising_by_link_hides(
  both: LookAlikesByLink,
  user: User?,
  seen: Seen<links.LinkVersion>,
  due: time.Date,
  note: Note,
) -> ProofOnly<Bool> fails nothing {
  claim result

  proof links_agree(both.a, both.b, both.tx, both.code)
  both.agree_on((db, tx) => links.promise(user, edit db, edit tx, both.code, seen, due, note: note))
}

pub fn withdrawing_by_link_hides(
  both: LookAlikesByLink,
  user: User?,
  seen: Seen<links.LinkVersion>,
  note: Note,
) -> ProofOnly<Bool> fails nothing {
  claim result

  proof links_agree(both.a, both.b, both.tx, both.code)
  both.agree_on((db, tx) => links.withdraw(user, edit db, edit tx, both.code, seen, note: note))
}
