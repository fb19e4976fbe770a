// What has happened to some reviews, from the newest.
import time { Date }
import widgets/relative_time { RelativeTime }
import ../../src/history { Event }
import ../../src/reviewers { Contact }
import ./parts { Address }
import ./wording { day }

const shown_at_first = 7

// `contacts` are the reviewers', by id. Someone who reads their own history needs none.
pub view HistoryList(events: [Event], contacts: Map<Text, Contact> = Map(), today: Date) {
  var shows_all = false

  if events.is_empty() {
    <p class="muted">"Check-ins and their notes will be listed here."</p>
  }
  <ol class="history">
    for i, happened in events if @shows_all or i < shown_at_first key events.size - i {
      <li>
        <Address contact={contacts.get(happened.reviewer_id)}/>
        <p>
          {sentence(happened, today)}
          if happened.is_by_link { " by link" }
        </p>
        if not happened.note.is_blank() { <blockquote>{happened.note}</blockquote> }
        <RelativeTime class="muted" at={happened.at} is_past={true}/>
      </li>
    }
  </ol>
  if events.size > shown_at_first and not @shows_all {
    <button class="link" on.click={@shows_all = true}>"Show all {events.size}"</button>
  }
}

fn sentence(happened: Event, today: Date) -> Text {
  Event { by, reviewer, step, due_before, .. } = happened
  match step {
    :agree(due) => "{by} added {reviewer}, for {day(due, today)}"
    :promise(due) if due_before is some(before) and before != due =>
      "{by} moved the date from {day(before, today)} to {day(due, today)}"
    :promise(due) => "{by} confirmed {day(due, today)}"
    :withdraw => "{by} withdrew"
    :receive => "{by} ticked off {reviewer}'s review"
    :undo_receive => "{by} took back the tick for {reviewer}"
    :release => "{by} released {reviewer}"
    :reopen => "{by} reopened the manuscript, so {reviewer} has to check in again"
  }
}
