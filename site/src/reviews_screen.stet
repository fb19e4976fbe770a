// A reviewer's own reviews.
import calls
import icons { Icon }
import time { Date }
import widgets/dialog
import widgets/toasts
import ../../share/periods { fresh_days }
import ../../src/check_ins { Note, OwnReview }
import ./history_list { HistoryList }
import ./layout { Field, Shell }
import ./parts { StandingBadge }
import ./wording { day, days_away }

view ReviewsScreen() at "/reviews" in Shell {
  live workload = await Server.check_ins.mine()

  <title>"My reviews"</title>
  <main class="flow reading">
    <hgroup>
      <h1>"My reviews"</h1>
      <p>
        "Check in at least every {fresh_days} days, and your date counts toward the authors' outlook. They never see your name or your notes."
      </p>
    </hgroup>
    if @workload.awaited.is_empty() { <p class="empty">"Nobody is waiting on you."</p> }
    for own in @workload.awaited key own.version.manuscript_id {
      <ReviewCard own={own} today={@workload.today}/>
    }
    if not @workload.finished.is_empty() {
      <section>
        <h2>"Finished"</h2>
        <ul class="list">
          for own in @workload.finished key own.version.manuscript_id { <FinishedRow own={own}/> }
        </ul>
      </section>
    }
  </main>
}

type Question = new_date | withdrawal

view ReviewCard(own: OwnReview, today: Date) {
  live decision = calls.deciding_on(own.version)
  live is_confirmed_today = own.confirmed_on == today
  var asking: Question? = none

  action promise(due: Date, note: Note) {
    skip if running

    await Server.check_ins.promise(@decision.seen, due, note)
    @asking = none
    toasts.show("Thank you. You're counted for {day(due, today)}.", kind: :success)
  }

  action withdraw(note: Note) {
    skip if running

    await Server.check_ins.withdraw(@decision.seen, note)
    toasts.show("You've withdrawn. Thank you for saying so.")
  }

  <article class="card stack {wording.standing_tone(own.standing)}-edge" aria-label={own.title}>
    <hgroup><h2>{own.title}</h2><p>{own.reference}</p></hgroup>
    <div>
      <p class="row">
        <span class="headline">"Due {day(own.due, today)}"</span>
        <StandingBadge standing={own.standing}/>
      </p>
      <p class="advice">{advice(own, today)}</p>
    </div>
    <div class="row">
      if own.standing is :lapsed {
        <button class="primary" on.click={@asking = :new_date}>"Give a new date"</button>
      } else {
        <button class="primary" disabled={@is_confirmed_today} on.click={promise(own.due, "")}>
          <Icon name={icons.check}/>
          if @is_confirmed_today { "Confirmed today" } else { "Confirm {day(own.due, today)}" }
        </button>
        <button on.click={@asking = :new_date}>"Move it, or add a note"</button>
      }
      <button class="ghost end" on.click={@asking = :withdrawal}>"Withdraw"</button>
    </div>
    <details>
      <summary>"History"</summary>
      <HistoryList events={own.events} today={today}/>
    </details>
  </article>

  match @asking {
    none => {}
    some(:new_date) => <dialog.Dialog aria-label="When will you deliver?" on.close={@asking = none}>
      <form on.submit={promise(form)}>
        <hgroup><h2>"When will you deliver?"</h2><p>{own.title}</p></hgroup>
        <Field label="Delivery date" name="due" type="date" value={max(own.due, today)} required/>
        <NoteField/>
        <footer>
          <button class="primary">"Promise this date"</button>
          <button type="button" on.click={@asking = none}>"Cancel"</button>
        </footer>
      </form>
    </dialog.Dialog>
    some(:withdrawal) => <dialog.Dialog aria-label="Withdraw?" on.close={@asking = none}>
      <form on.submit={withdraw(form)}>
        <hgroup><h2>"Withdraw from this review?"</h2><p>{own.title}</p></hgroup>
        <p>"The editor can then look for someone else. Only they can put you back on it."</p>
        <NoteField/>
        <footer>
          <button class="danger">"Yes, withdraw"</button>
          <button type="button" on.click={@asking = none}>"Cancel"</button>
        </footer>
      </form>
    </dialog.Dialog>
  }
}

view NoteField() {
  <div>
    <label>"Note to the editors (optional)" <textarea name="note"></textarea></label>
  </div>
}

fn advice(own: OwnReview, today: Date) -> Text {
  last_day = today.plus_days(own.days_left) else own.due
  match own.standing {
    :unconfirmed => "This is the date that the editor recorded. It counts once you confirm it."
    :quiet => "You haven't checked in lately, so this date isn't counted. Is it still good?"
    :lapsed =>
      "That was {days_away(own.due, today)}. If you've sent it, the editor will tick it off."
    _ if last_day == own.due => "That's {days_away(own.due, today)}. You needn't check in again."
    else => "That's {days_away(own.due, today)}. Check in again by {day(last_day, today)}."
  }
}

view FinishedRow(own: OwnReview) {
  <li>
    <div>{own.title}<small>{own.reference}</small></div>
    if own.standing is :received | :withdrawn | :released {
      <StandingBadge standing={own.standing}/>
    } else {
      <span class="badge muted">"No longer needed"</span>
    }
  </li>
}
