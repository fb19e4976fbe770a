// The form on which an editor records that someone has agreed to review.
import time { Date }
import widgets/combobox { Option }
import ../../src/account
import ../../src/people
import ../../src/reviewers
import ./layout { Field }
import ./picking_people { InviteDialog, option_for, Picker, reviewer_option }
import ./wording

const usual_days_to_review = 28

pub view AddReviewerForm(manuscript_id: Text, today: Date) {
  var words = ""
  var is_inviting = false
  var invited: Option? = none
  live found = Server.people.search(@words)
  live has_open_paper = Server.account.has_open_paper()

  // allow(unchecked-edit): The date is only a suggestion, and adding replaces nothing.
  <form
    class="card add-reviewer"
    on.submit={
      await Server.reviewers.add(manuscript_id, form)
      (@invited, @words) = (none, "")
      form.reset()
    }
  >
    <div class="picker">
      <label for="reviewer">"Reviewer"</label>
      <Picker on.invite={@is_inviting = true}>
        <combobox.SearchableSelect
          id="reviewer"
          name="reviewer_id"
          key={@invited?.value}
          placeholder="Search by name or email"
          required
          options={@found.map(matches => matches.map(reviewer_option))}
          initial={@invited}
          on.search={@words = value}
          // Long words leave the field scrolled, which would hide the address of whoever is picked.
          on.change={Window.scroll("reviewer", 0, 0)}
        />
      </Picker>
    </div>
    <Field
      label="Agreed date"
      name="due"
      type="date"
      value={today.plus_days(usual_days_to_review)}
      required
    />
    <button class="primary">"Add reviewer"</button>
    <small class="muted">"Their date counts once they've confirmed it themselves."</small>
    if @has_open_paper == true { <small class="muted">{wording.own_papers_left_out}</small> }
  </form>
  if @is_inviting {
    <InviteDialog
      on.invite={@invited = option_for(value.id, value.name, value.email)}
      on.close={@is_inviting = false}
    />
  }
}
