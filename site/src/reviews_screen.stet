// A reviewer's own reviews.
import calls
import icons { Icon }
import time { Date }
import widgets/toasts
import ../../share/periods { fresh_days }
import ../../src/check_ins { Note, OwnReview }
import ./check_in_dialogs { NewDateDialog, WithdrawDialog }
import ./history_list { HistoryList }
import ./layout { Shell }
import ./parts { StandingBadge }
import ./wording { day, days_away }

view ReviewsScreen() at "/reviews" in Shell {
  live workload = await Server.check_ins.mine()

  <title>"My reviews"</title>
  <main class="flow reading">
    <hgroup>
      <h1>"My reviews"</h1>
      <p>
        "Check in at least every {fresh_days} days, and your date counts toward the authors' outlook. They never see your name or your notes. Days end at midnight UTC."
      </p>
    </hgroup>
    if @workload.awaited.is_empty() { <p class="empty">"Nobody is waiting on you."</p> }
    for own in @workload.awaited key own.version.manuscript_id {
      <ReviewCard own={own} today={@workload.today}/>
    }
    if not @workload.finished.is_empty() {
      <section>
        <h2>"Finished"</h2>
        <ul class="list">
          for own in @workload.finished key own.version.manuscript_id { <FinishedRow own={own}/> }
        </ul>
      </section>
    }
  </main>
}

type Question = new_date | withdrawal

view ReviewCard(own: OwnReview, today: Date) {
  live decision = calls.deciding_on(own.version)
  live is_confirmed_today = own.confirmed_on == today
  var asking: Question? = none

  fn promise(due: Date, note: Note) {
    await Server.check_ins.promise(@decision.seen, due, note)
    @asking = none
    toasts.show("Thank you. You're counted for {day(due, today)}.", kind: :success)
  }

  fn withdraw(note: Note) {
    await Server.check_ins.withdraw(@decision.seen, note)
    toasts.show("You've withdrawn. Thank you for saying so.")
  }

  <article class="card stack {wording.standing_tone(own.standing)}-edge" aria-label={own.title}>
    <hgroup><h2>{own.title}</h2><p>{own.reference}</p></hgroup>
    <div>
      <p class="row">
        <span class="headline">"Due {day(own.due, today)}"</span>
        <StandingBadge standing={own.standing}/>
      </p>
      <p class="advice">{advice(own, today)}</p>
    </div>
    <div class="row">
      if own.standing is :lapsed {
        <button class="primary" on.click={@asking = :new_date}>"Give a new date"</button>
      } else {
        <button
          class="primary"
          disabled={@is_confirmed_today}
          on.click={await promise(own.due, "")}
        >
          <Icon name={icons.check}/>
          if @is_confirmed_today { "Confirmed today" } else { "Confirm {day(own.due, today)}" }
        </button>
        <button on.click={@asking = :new_date}>"Move it, or add a note"</button>
      }
      <button class="ghost end" on.click={@asking = :withdrawal}>"Withdraw"</button>
    </div>
    <details>
      <summary>"History"</summary>
      <HistoryList events={own.events} today={today}/>
    </details>
  </article>

  if @asking is some(:new_date) {
    <NewDateDialog
      own={own}
      today={today}
      on.promise={await promise(value.due, value.note)}
      on.close={@asking = none}
    />
  } else if @asking is some(:withdrawal) {
    <WithdrawDialog own={own} on.withdraw={await withdraw(value.note)} on.close={@asking = none}/>
  }
}

fn advice(own: OwnReview, today: Date) -> Text {
  last_day = today.plus_days(own.days_left) else own.due
  match own.standing {
    :unconfirmed if own.reopened_on is not none =>
      "This manuscript was reopened. Your date counts once you confirm it."
    :unconfirmed => "This is the date that the editor recorded. It counts once you confirm it."
    :quiet => "You haven't checked in lately, so this date isn't counted. Is it still good?"
    :lapsed =>
      "That was {days_away(own.due, today)}. If you've sent it, the editor will tick it off."
    _ if last_day == own.due => "That's {days_away(own.due, today)}. You needn't check in again."
    else => "That's {days_away(own.due, today)}. Check in again by {day(last_day, today)}."
  }
}

view FinishedRow(own: OwnReview) {
  <li>
    <div>{own.title}<small>{own.reference}</small></div>
    <StandingBadge standing={own.standing} is_closed={own.is_closed}/>
  </li>
}
