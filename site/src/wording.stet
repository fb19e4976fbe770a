// The words and colors for the server's answers, so that every screen uses the same ones.
import locale
import time { Date, days_between }
import ../../src/load { Load }
import ../../src/outlook { Outlook }
import ../../src/progress { Verdict }
import ../../src/review { Standing }

// A date in another year says which.
pub fn day(date: Date, today: Date) -> Text {
  if date.year == today.year { locale.date(date, :month_and_day) } else { locale.date(date) }
}

// This stays in days, since "2 weeks ago" would hide which side of the limit a check-in is on.
pub fn days_away(date: Date, today: Date) -> Text {
  match days_between(today, date) {
    0 => "today"
    1 => "tomorrow"
    -1 => "yesterday"
    days => if days > 0 { "in {days} days" } else { "{-days} days ago" }
  }
}

pub fn outlook(ahead: Outlook, today: Date) -> Text {
  match ahead {
    :in_hand => "All reviews are in"
    :expected(date) => "Expected by {day(date, today)}"
    :unknown => "No date yet"
  }
}

pub fn more_reviewers(count: Int) -> Text { count.with_noun("more reviewer", "more reviewers") }

pub fn owes(load: Load) -> Text {
  if load.owed == 0 { return "Owes no reviews" }
  owed = load.owed.with_noun("review", "reviews")
  if load.overdue == 0 { "Owes {owed}" } else { "Owes {owed}, {load.overdue} overdue" }
}

pub const own_papers_left_out = "The reviews owed that you see leave out your own papers."

pub fn load_figure(load: Load) -> Text {
  if load.overdue == 0 { "{load.owed}" } else { "{load.owed} ({load.overdue} overdue)" }
}

pub table verdict_label(verdict: Verdict) -> Str {
  :needs_reviewer => "Needs a reviewer"
  :ready          => "Ready to decide"
  :waiting        => "Awaiting check-ins"
  :on_track       => "On track"
}

pub table verdict_tone(verdict: Verdict) -> Literal {
  :needs_reviewer => "danger"
  :ready          => "success"
  :waiting        => "warning"
  :on_track       => "primary"
}

pub fn is_awaited(standing: Standing) -> Bool {
  standing is not (:received | :withdrawn | :released)
}

pub table standing_label(standing: Standing) -> Str {
  :received    => "Received"
  :promised    => "Promised"
  :unconfirmed => "Not yet confirmed"
  :quiet       => "Gone quiet"
  :lapsed      => "Date passed"
  :withdrawn   => "Withdrawn"
  :released    => "Released"
}

pub table standing_tone(standing: Standing) -> Literal {
  :received               => "success"
  :promised               => "primary"
  :unconfirmed            => "warning"
  :quiet or :lapsed       => "danger"
  :withdrawn or :released => "muted"
}
