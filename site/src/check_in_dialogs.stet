// The two check-ins that take more than a click.
import time { Date }
import widgets/dialog
import ../../src/check_ins { Note }
import ./layout { Field }

pub data NewDate { due: Date, note: Note }
pub data Withdrawal { note: Note }

pub view NewDateDialog(title: Str, due: Date, today: Date, on.promise: NewDate, on.close) {
  <dialog.Dialog aria-label="When will you deliver?" on.close={on.close()}>
    // allow(unchecked-edit): The card sends the revision that it showed, so an old date is refused.
    <form on.submit={await on.promise(form)}>
      <hgroup><h2>"When will you deliver?"</h2><p>{title}</p></hgroup>
      <Field label="Delivery date" name="due" type="date" value={max(due, today)} required/>
      <NoteField/>
      <footer>
        <button class="primary">"Promise this date"</button>
        <button type="button" on.click={on.close()}>"Cancel"</button>
      </footer>
    </form>
  </dialog.Dialog>
}

pub view WithdrawDialog(title: Str, on.withdraw: Withdrawal, on.close) {
  <dialog.Dialog aria-label="Withdraw from this review?" on.close={on.close()}>
    <form on.submit={await on.withdraw(form)}>
      <hgroup><h2>"Withdraw from this review?"</h2><p>{title}</p></hgroup>
      <p>"The editor can then look for someone else. Only they can put you back on it."</p>
      <NoteField/>
      <footer>
        <button class="danger">"Yes, withdraw"</button>
        <button type="button" on.click={on.close()}>"Cancel"</button>
      </footer>
    </form>
  </dialog.Dialog>
}

view NoteField() {
  <div><label>"Note to the editors (optional)" <textarea name="note"></textarea></label></div>
}
