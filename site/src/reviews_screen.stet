// A reviewer's own reviews.
import calls
import time { Date }
import widgets/toasts
import ../../share/periods { fresh_days }
import ../../src/check_ins { Note, OwnReview }
import ./history_list { HistoryList }
import ./layout { Shell }
import ./parts { StandingBadge }
import ./review_card { ReviewCard }

view ReviewsScreen() at "/reviews" in Shell {
  live workload = await Server.check_ins.mine()

  <title>"My reviews"</title>
  <main class="flow reading">
    <hgroup>
      <h1>"My reviews"</h1>
      <p>
        "Check in at least every {fresh_days} days, and your date counts toward the authors' outlook. They never see your name or your notes. Days end at midnight UTC."
      </p>
    </hgroup>
    if @workload.awaited.is_empty() { <p class="empty">"Nobody is waiting on you."</p> }
    for own in @workload.awaited key own.version.manuscript_id {
      <OwnCard own={own} today={@workload.today}/>
    }
    if not @workload.finished.is_empty() {
      <section>
        <h2>"Finished"</h2>
        <ul class="list">
          for own in @workload.finished key own.version.manuscript_id { <FinishedRow own={own}/> }
        </ul>
      </section>
    }
  </main>
}

view OwnCard(own: OwnReview, today: Date) {
  live decision = calls.deciding_on(own.version)

  fn withdraw(note: Note) {
    await Server.check_ins.withdraw(@decision.seen, note)
    toasts.show("You've withdrawn. Thank you for saying so.")
  }

  <ReviewCard
    title={own.title}
    reference={own.reference}
    standing={own.standing}
    due={own.due}
    days_left={own.days_left}
    is_confirmed_today={own.confirmed_on == today}
    today={today}
    if_unconfirmed={why_unconfirmed(own)}
    on.promise={await Server.check_ins.promise(@decision.seen, value.due, value.note)}
    on.withdraw={await withdraw(value.note)}
  >
    <details>
      <summary>"History"</summary>
      <HistoryList events={own.events} today={today}/>
    </details>
  </ReviewCard>
}

fn why_unconfirmed(own: OwnReview) -> Text {
  if own.reopened_on is none {
    "This is the date that the editor recorded. It counts once you confirm it."
  } else {
    "This manuscript was reopened. Your date counts once you confirm it."
  }
}

view FinishedRow(own: OwnReview) {
  <li>
    <div>{own.title}<small>{own.reference}</small></div>
    <StandingBadge standing={own.standing} is_closed={own.is_closed}/>
  </li>
}
