// A manuscript's reviewers, with the editor's buttons for each.
import avatar { Avatar }
import calls
import icons { Icon }
import time { Date }
import widgets/dialog
import ../../src/reminders
import ../../src/reviewers { Contact, Panel, Reviewer }
import ./parts { Address, StandingBadge }
import ./wording { day, days_away }

pub view ReviewerList(panel: Panel, contacts: Map<Text, Contact>, is_closed: Bool) {
  if panel.reviewers.is_empty() { <p class="empty">"Nobody has agreed to review this yet."</p> }
  <ul class="list">
    for reviewer in panel.reviewers key reviewer.version.reviewer_id {
      <ReviewerRow
        reviewer={reviewer}
        contact={contacts.get(reviewer.version.reviewer_id)}
        today={panel.today}
        is_closed={is_closed}
      />
    }
  </ul>
}

// Why someone can't sign in, if they can't.
fn mark_for(contact: Contact?) -> Literal? {
  match contact {
    some(:disabled(_)) => "Disabled"
    some(:cancelled) => "Invitation cancelled"
    some(:plain(_)) | none => none
  }
}

view ReviewerRow(reviewer: Reviewer, contact: Contact?, today: Date, is_closed: Bool) {
  mark = mark_for(contact)

  <li class="reviewer" tabindex="-1">
    <Avatar name={reviewer.name}/>
    <div class="who">
      <p class="row">
        <strong>{reviewer.name}</strong>
        <StandingBadge standing={reviewer.standing} is_closed={is_closed}/>
        if not is_closed and wording.is_awaited(reviewer.standing) and mark is some(why) {
          <span class="badge danger">{why}</span>
        }
      </p>
      <Address contact={contact}/>
      if not is_closed { <small>{describe(reviewer, today)}</small> }
    </div>
    if not is_closed {
      <Buttons reviewer={reviewer} gets_mail={mark is none} today={today}/>
    }
  </li>
}

view Buttons(reviewer: Reviewer, gets_mail: Bool, today: Date) {
  live decision = calls.deciding_on(reviewer.version)

  fn release() {
    detail = "They'll be told that their review isn't needed. You can add them again later."
    if await dialog.confirm(
      "Release {reviewer.name}?",
      detail: detail,
      accept: "Release reviewer",
    ) {
      await Server.reviewers.release(@decision.seen)
    }
  }

  <div class="row buttons">
    if reviewer.standing is :received {
      <button
        class="ghost small"
        aria-label="Undo the tick for {reviewer.name}"
        on.click={await Server.reviewers.undo_tick(@decision.seen)}
      >
        "Undo"
      </button>
    } else if wording.is_awaited(reviewer.standing) {
      if gets_mail and reviewer.standing is not :promised {
        <RemindButton reviewer={reviewer} today={today}/>
      }
      <button class="ghost small" aria-label="Release {reviewer.name}" on.click={await release()}>
        "Release"
      </button>
      <button
        class="small"
        aria-label="Tick off {reviewer.name}'s review"
        on.click={await Server.reviewers.tick_off(@decision.seen)}
      >
        <Icon name={icons.check}/>
        "Tick off"
      </button>
    }
  </div>
}

view RemindButton(reviewer: Reviewer, today: Date) {
  <button
    class="ghost small"
    aria-label="Remind {reviewer.name}"
    disabled={reviewer.reminded_on == today}
    on.click={
      await Server.reminders.send(reviewer.version.manuscript_id, reviewer.version.reviewer_id)
    }
  >
    <Icon name={icons.bell}/>
    "Remind"
  </button>
}

fn describe(reviewer: Reviewer, today: Date) -> Text {
  due = day(reviewer.due, today)
  check_in = match reviewer.confirmed_on {
    some(date) => "checked in {days_away(date, today)}"
    none if reviewer.reopened_on is not none => "no check-in since the reopening"
    none => "never checked in"
  }

  reminder = if reviewer.reminded_on is some(date) {
    " · reminded {days_away(date, today)}"
  } else {
    ""
  }

  match reviewer.standing {
    :received => "Their review is in hand"
    :promised => "Promised for {due} · {check_in}"
    :unconfirmed if reviewer.reopened_on is some(date) =>
      "Due {due} · reopened {days_away(date, today)}{reminder}"
    :unconfirmed => "Agreed {days_away(reviewer.agreed_on, today)} to deliver by {due}{reminder}"
    :quiet => "Not counted for {due} · {check_in}{reminder}"
    :lapsed => "Was due {due} · {check_in}{reminder}"
    :withdrawn | :released => "No longer expected"
  }
}
