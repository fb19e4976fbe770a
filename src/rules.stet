// The rules about saved data. They're tested after every change, whichever mutation, job or sign-up
// made it, and nothing is saved if one is broken. `stet prove` shows that no change breaks one that
// has a `proved require`.
part of state

pub State is saved_state.Stored {
  keeps_members = true
  keeps_jobs = true
  staff_role = Role.editor.rank()  // The lowest rank for an export that takes `Staff`.

  fn rules(before: State, after: State, edit tx: saved_state.Tx) {
    State { names, manuscripts } = after
    is_editor = tx.role >= Role.editor.rank()

    only_own_name = names.all_changes(before.names, (member_id, _, _) => member_id == tx.user_id)
    tx.guard_rule("only an editor can set someone else's name", only_own_name or is_editor)

    // This looks at the old authors too, or an editor could take their own name off a paper.
    by_outside_editor = manuscripts.all_changes(before.manuscripts, (id, _, _) => {
      is_editor and not before.is_author(tx.user_id, id) and not after.is_author(tx.user_id, id)
    })

    kept_by_outside_editor =
      tx.keeps_rule("only an editor who didn't write a paper can change it", by_outside_editor)
    proved require kept_by_outside_editor
  }
}

fn State.is_author(self, person_id: Str, manuscript_id: Str) -> Bool {
  @manuscripts.get(manuscript_id) is some(saved) and saved.author_ids.has(person_id)
}
