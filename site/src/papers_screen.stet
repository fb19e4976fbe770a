// An author's own papers, each with its outlook.
import time { Date }
import ../../share/periods { fresh_days }
import ../../src/papers { Forecast, Paper }
import ./layout { Shell }
import ./parts { Meter }
import ./wording

view PapersScreen() at "/papers" in Shell {
  live mine = await Server.papers.mine()

  <title>"My papers"</title>
  <main class="flow reading">
    <hgroup>
      <h1>"My papers"</h1><p>"When the editor should have enough reviews to decide."</p>
    </hgroup>
    if @mine.papers.is_empty() {
      <p class="empty">"You aren't listed as an author of anything."</p>
    }
    for paper in @mine.papers { <PaperCard paper={paper} today={@mine.today}/> }
    <section class="muted">
      <h2>"How the date is worked out"</h2>
      <p>
        "A reviewer is counted only if they've confirmed their date in the last {fresh_days} days, and that date hasn't passed. If two more reviews are needed, you see the second earliest of those dates. So it can move either way, or disappear for a while. It's when the reviews are due, and a decision comes after that."
      </p>
    </section>
  </main>
}

view PaperCard(paper: Paper, today: Date) {
  <article class="card stack {tone(paper)}-edge">
    <hgroup><h2>{paper.title}</h2><p>{paper.reference}</p></hgroup>
    if paper.forecast is some(forecast) {
      <div class="summary">
        <div>
          <p class="headline">{wording.outlook(forecast.outlook, today)}</p>
          <p class="advice">{explanation(forecast, today)}</p>
        </div>
        <Meter needed={forecast.needed} received={forecast.received} promised={forecast.promised}/>
      </div>
    } else {
      <p class="advice">"Review has ended. Any decision comes to you from the editor."</p>
    }
  </article>
}

fn tone(paper: Paper) -> Literal {
  match paper.forecast?.outlook {
    some(:in_hand) => "success"
    some(:expected(_)) => "primary"
    some(:unknown) => "warning"
    none => "muted"
  }
}

fn explanation(forecast: Forecast, today: Date) -> Text {
  unpromised = forecast.needed - forecast.received - forecast.promised
  match forecast.outlook {
    :in_hand => "It's with the editor now."
    :expected(date) =>
      "That's {wording.days_away(date, today)}, if the reviewers keep to their word."
    :unknown => "A date needs {wording.more_reviewers(unpromised)} to confirm."
  }
}
