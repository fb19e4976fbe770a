// One manuscript, as its editors see it.
import icons { Icon }
import locale
import time { Date }
import widgets/dialog
import ../../src/history
import ../../src/manuscripts { Record }
import ../../src/progress { Progress }
import ../../src/reviewers { Panel }
import ./add_reviewer { AddReviewerForm }
import ./history_list { HistoryList }
import ./layout { Shell }
import ./parts { Meter }
import ./reviewer_list { ReviewerList }
import ./timeline { Timeline }
import ./wording

view ManuscriptScreen(id: Text) at "/manuscripts/{id}" in Shell {
  live record = await Server.manuscripts.one(id)
  live panel = await Server.reviewers.panel(id)
  live contacts = await Server.reviewers.contacts(id)
  live events = await Server.history.of_manuscript(id)

  <title>{@record.details.title}</title>
  <main class="flow">
    <Heading record={@record}/>
    if @record.is_closed {
      <p class="alert">"This manuscript is closed. Its authors see that, and no outlook."</p>
    } else {
      <Summary panel={@panel}/>
    }
    <div class="columns">
      <section class="wide">
        <h2>"Reviewers"</h2>
        <ReviewerList panel={@panel} contacts={@contacts} is_closed={@record.is_closed}/>
        if not @record.is_closed {
          <AddReviewerForm manuscript_id={id} today={@panel.today}/>
        }
      </section>
      <section>
        <h2>"History and notes"</h2>
        <HistoryList events={@events} contacts={@contacts} today={@panel.today}/>
      </section>
    </div>
  </main>
}

view Heading(record: Record) {
  action close() {
    skip if running

    detail =
      "Do this once it's decided or withdrawn. Anyone who is still reviewing it is told to stop."
    if await dialog.confirm("Close this manuscript?", detail: detail, accept: "Close manuscript") {
      await Server.manuscripts.set_closed(record.id, true)
    }
  }

  <header>
    <hgroup>
      <h1>{record.details.title}</h1>
      authors = if record.authors.is_empty() {
        "No authors listed"
      } else {
        locale.list(record.authors)
      }
      <p>"{record.details.reference} · {authors}"</p>
    </hgroup>
    <div class="row">
      <a class="button ghost" href="/manuscripts/{record.id}/edit">
        <Icon name={icons.pencil}/>
        "Edit"
      </a>
      if record.is_closed {
        <button on.click={await Server.manuscripts.set_closed(record.id, false)}>"Reopen"</button>
      } else {
        <button class="ghost" on.click={close()}><Icon name={icons.archive}/>"Close"</button>
      }
    </div>
  </header>
}

view Summary(panel: Panel) {
  Panel { progress, today, .. } = panel

  <div class="card stack {wording.verdict_tone(progress.verdict)}-edge">
    <div class="summary">
      <div>
        <p class="eyebrow">"Outlook"</p>
        <p class="headline">{wording.outlook(progress.outlook, today)}</p>
        <p class="advice">{advice(progress, today)}</p>
      </div>
      <Meter needed={progress.needed} received={progress.received} promised={progress.promised}/>
    </div>
    <Timeline panel={panel}/>
  </div>
}

fn advice(progress: Progress, today: Date) -> Text {
  match (progress.outlook, progress.verdict) {
    (:in_hand, _) => "You have what you need for a decision."
    (:expected(day), _) => "That's {wording.days_away(day, today)}. The authors see this date."
    (_, :waiting) => "Enough people have agreed. A date appears once they've checked in."
    else => "Find {wording.more_reviewers(progress.vacancies)} now."
  }
}
