// The mail that tells a reviewer where their review stands. It's worded when it's sent, so one that
// has been held up has the latest date, and isn't sent once they've delivered or withdrawn.
import codec
import error
import json { Json }
import smtp
import time { Date }
import server/backend { Tx }
import server/jobs
import server/mail
import server/rules
import ../share/periods { link_days }
import ./mail_settings { Mailer }
import ./state { Assignment, database, State }

data Addressee { manuscript_id: Text, reviewer_id: Text }

Addressee is Json { is_saved = true }

data Outbox {}

Outbox is jobs.Queue {
  name = "reviewer mail"
  Value = Addressee
}

pub fn queue(edit tx: Tx, manuscript_id: Str, reviewer_id: Str) {
  Outbox {}.add(edit tx, reviewer_id, Addressee { manuscript_id, reviewer_id })
}

// Sends until the server stops. account_mail logs what's wrong with the settings.
pub fn send_queued() {
  (mailer, site_url) = (mail_settings.mailer(), mail_settings.site_url()) catch _ { return }
  Outbox {}.run_calls(database, :one_peer, job => send(mailer, site_url, job.value))
}

// If this fails, it's called again later. Each try makes its own link, since only a hash is saved.
pub fn send(mailer: Mailer, site_url: Href, to: Addressee) {
  member = database.members().get(to.reviewer_id) else return
  if member.disabled { return }

  code = codec.hex(Random.bytes(16))
  composed = database.change(rules.no_caller(), (db, tx) => {
    compose(edit db, to, member.invited, site_url, code, time.date(tx.now))
  })

  (subject, text) = composed else return
  address =
    smtp.Address.parse_international(member.name) else fail jobs.give_up(error.other("bad address"))

  message = smtp.Mail {
    sender: smtp.Mailbox { name: "", address: mailer.sender },
    to: [smtp.Mailbox { name: "", address }],
    subject,
    text,
  }

  with mail.Transport = mailer.relay { jobs.require_sent(mail.try_send("", message)) }
}

// Gives the subject and the text. The link is saved in the change that reads the review, so the
// mail has one exactly when it asks for a check-in.
fn compose(
  edit db: State,
  to: Addressee,
  is_invitee: Bool,
  site_url: Href,
  code: Str,
  today: Date,
) -> (Text, Text)? {
  assignment = try db.assignment_to_mail(to.manuscript_id, to.reviewer_id)
  (subject, request) = try wording(assignment, today)
  ending = if db.add_link((to.manuscript_id, to.reviewer_id), code, today) {
    link_to_check_in(site_url, code, today, is_invitee)
  } else {
    link_to_reviews(site_url, is_invitee)
  }

  (subject, "{assignment.title} ({assignment.reference})\n\n{request}\n\n{ending}")
}

fn link_to_check_in(site_url: Href, code: Str, today: Date, is_invitee: Bool) -> Text {
  link: Href = "{site_url}/check-in#{code}"
  last_day = day_in_words(today.plus_days(link_days) else panic("the calendar has ended"), today)
  terms: Text = "That link needs no password, and works through {last_day}. Anyone who has it can check in for you, so keep it to yourself."
  if is_invitee { return "{link}\n\n{terms}\n" }
  "{link}\n\n{terms}\n\nAll your reviews are listed here:\n{link_to_reviews(site_url, false)}"
}

fn link_to_reviews(site_url: Href, is_invitee: Bool) -> Text {
  link: Href = "{site_url}/reviews"
  help = if is_invitee { help_for_invitee } else { "" }
  "{link}\n{help}"
}

const help_for_invitee = "\nChoose a password first, by the link in your invitation. If that has expired, ask the editor.\n"

// Gives the subject and the request, or none if there's nothing left to say.
fn wording(assignment: Assignment, today: Date) -> (Text, Text)? {
  due = day_in_words(assignment.review.due, today)
  choices = "Please confirm that date, move it or withdraw. It takes a moment:"
  new_date = "It was due on {due}. Unless you've sent it, please give a new date or withdraw:"

  // Reminders give this news too, until they've answered it.
  is_news = assignment.review.reopened_on is not none and assignment.review.confirmed_on is none
  news = "This manuscript was reopened, so your review is wanted again."
  match (assignment.review.standing(today), assignment.is_closed) {
    (:received | :withdrawn, _) => none
    (:released, _) | (_, true) => (
      "Your review is no longer needed",
      "Thank you for agreeing to it. All your reviews are listed here:",
    )
    (:unconfirmed | :quiet, false) if is_news =>
      ("Your review is wanted again", "{news} It's due on {due}. {choices}")
    (:lapsed, false) if is_news => ("Your review is wanted again", "{news} {new_date}")
    (:unconfirmed, false) =>
      ("Please confirm your review date", "The editor has you down for {due}. {choices}")
    (:promised, false) => ("Is your review still coming?", "You promised it for {due}. {choices}")
    (:quiet, false) => (
      "We've stopped counting on your review",
      "It's due on {due}, but you haven't checked in lately. {choices}",
    )
    (:lapsed, false) => ("Your review date has passed", new_date)
  }
}

// A date in another year says which, as it does on the page.
fn day_in_words(date: Date, today: Date) -> Text {
  month_and_day: Text = "{time.month_names[date.month - 1]} {date.day}"
  if date.year == today.year { month_and_day } else { "{month_and_day}, {date.year}" }
}
