// An awaited review as its reviewer sees it, with the buttons for checking in.
import icons { Icon }
import time { Date }
import widgets/toasts
import ../../src/check_ins { Note }
import ../../src/review { Standing }
import ./check_in_dialogs { NewDate, NewDateDialog, Withdrawal, WithdrawDialog }
import ./parts { StandingBadge }
import ./wording { day, days_away }

type Question = new_date | withdrawal

// `if_unconfirmed` is what it says until their first check-in.
pub view ReviewCard(
  title: Str,
  reference: Str,
  standing: Standing,
  due: Date,
  days_left: Int,
  is_confirmed_today: Bool,
  today: Date,
  if_unconfirmed: Str,
  on.promise: NewDate,
  on.withdraw: Withdrawal,
  children: view() = view() {},
) {
  var asking: Question? = none

  fn promise(date: Date, note: Note) {
    await on.promise(NewDate { due: date, note })
    @asking = none
    toasts.show("Thank you. You're counted for {day(date, today)}.", kind: :success)
  }

  <article class="card stack {wording.standing_tone(standing)}-edge" aria-label={title}>
    <hgroup><h2>{title}</h2><p>{reference}</p></hgroup>
    <div>
      <p class="row">
        <span class="headline">"Due {day(due, today)}"</span>
        <StandingBadge standing={standing}/>
      </p>
      <p class="advice">
        if standing is :unconfirmed {
          "{if_unconfirmed}"
        } else {
          "{advice(standing, due, days_left, today)}"
        }
      </p>
    </div>
    <div class="row">
      if standing is :lapsed {
        <button class="primary" on.click={@asking = :new_date}>"Give a new date"</button>
      } else {
        <button class="primary" disabled={is_confirmed_today} on.click={await promise(due, "")}>
          <Icon name={icons.check}/>
          if is_confirmed_today { "Confirmed today" } else { "Confirm {day(due, today)}" }
        </button>
        <button on.click={@asking = :new_date}>"Move it, or add a note"</button>
      }
      <button class="ghost end" on.click={@asking = :withdrawal}>"Withdraw"</button>
    </div>
    children()
  </article>

  if @asking is some(:new_date) {
    <NewDateDialog
      title={title}
      due={due}
      today={today}
      on.promise={await promise(value.due, value.note)}
      on.close={@asking = none}
    />
  } else if @asking is some(:withdrawal) {
    <WithdrawDialog title={title} on.withdraw={await on.withdraw(value)} on.close={@asking = none}/>
  }
}

fn advice(standing: Standing, due: Date, days_left: Int, today: Date) -> Text {
  last_day = today.plus_days(days_left) else due
  match standing {
    :quiet => "You haven't checked in lately, so this date isn't counted. Is it still good?"
    :lapsed => "That was {days_away(due, today)}. If you've sent it, the editor will tick it off."
    _ if last_day == due => "That's {days_away(due, today)}. You needn't check in again."
    else => "That's {days_away(due, today)}. Check in again by {day(last_day, today)}."
  }
}
