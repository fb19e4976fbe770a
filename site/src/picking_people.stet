// What the forms that pick an author or a reviewer share.
import widgets/combobox { Option }
import widgets/dialog
import ../../src/account
import ../../src/people { Person }
import ./layout { Field }
import ./wording

// People choose their own names, so an editor needs the address to be sure who it is. That comes
// first, where no name can imitate it or push it out of sight. A SearchableSelect draws only an
// option's label, so a remark has to be part of that.
pub fn option_for(id: Str, name: Str, email: Str, remark: Str? = none) -> Option {
  ending: Text = if remark is some(it) { " · {it}" } else { "" }
  Option { value: id, label: "{email} · {name}{ending}" }
}

pub fn author_option(person: Person) -> Option {
  remark: Str? = if person.is_disabled { "Disabled" } else { none }
  option_for(person.id, person.name, person.email, remark: remark)
}

pub fn reviewer_option(person: Person) -> Option {
  option_for(person.id, person.name, person.email, remark: wording.owes(person.load))
}

// Goes around a field that searches for people. Its list opens below it, or above if there's no
// room, so only what's beside it is never covered.
pub view Picker(children: view(), on.invite) {
  <div class="picker-row">
    <div class="search">children()</div>
    <button type="button" class="link" on.click={on.invite()}>"Invite someone new"</button>
  </div>
}

pub data Invitee { id: Text, name: Text, email: Text }

// Invites someone who has no account, so that they can be picked at once.
pub view InviteDialog(on.invite: Invitee, on.close) {
  action invite(name: account.UserName, email: Text) {
    skip if running

    id = await Server.people.invite(name, email)
    await on.invite(Invitee { id, name, email })
    await on.close()
  }

  <dialog.Dialog aria-label="Invite someone new" on.close={on.close()}>
    <form on.submit={invite(form)}>
      <h2>"Invite someone new"</h2>
      <p class="muted">"They'll get an email with a link for choosing a password."</p>
      <Field label="Their name" name="name" required autocomplete="off"/>
      <Field label="Their email" name="email" type="email" required autocomplete="off"/>
      <footer>
        <button class="primary">"Invite"</button>
        <button type="button" on.click={on.close()}>"Cancel"</button>
      </footer>
    </form>
  </dialog.Dialog>
}
