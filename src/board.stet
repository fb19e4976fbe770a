// The editor's view of all the manuscripts that they handle.
import fields
import time { Date }
import server/backend { Now, User }
import ./progress { Verdict }
import ./review { Standing }
import ./reviewers
import ./state { Handled, State }

// A reviewer who was expected to deliver, and is no longer counted.
pub data Setback { name: Text, standing: Standing }

pub data Row {
  key id: Text,
  reference: Text,
  title: Text,
  verdict: Verdict,
  needed: Int,
  received: Int,
  promised: Int,
  vacancies: Int,
  expected_on: Date?,
  setbacks: List<Setback>,
}

pub Row is fields.Fields

pub data Board { today: Date, rows: List<Row> }

// Gives the most pressing first. Of those that tie, the oldest comes first.
export query open(user: User, db: State, now: Now) -> Board {
  today = time.date(now)
  rows = db.all_handled(user, is_closed: false).map(handled => Row(db, handled, today))
  Board {
    today,
    rows: rows.sorted_by(row => (Int(row.verdict), -row.vacancies, row.expected_on else today)),
  }
}

fn Row.new(db: State, handled: Handled, today: Date) -> Row {
  progress = db.progress_of(handled, today)
  setbacks = reviewers.listed(db, handled, today)
    .filter(reviewer => reviewer.standing is :quiet | :lapsed | :withdrawn)
    .map(reviewer => Setback { name: reviewer.name, standing: reviewer.standing })

  Row {
    id: handled.id,
    reference: handled.manuscript.reference,
    title: handled.manuscript.title,
    verdict: progress.verdict,
    needed: progress.needed,
    received: progress.received,
    promised: progress.promised,
    vacancies: progress.vacancies,
    expected_on: if progress.outlook is :expected(date) { date } else { none },
    setbacks,
  }
}

pub data ClosedRow { id: Text, reference: Text, title: Text }

pub ClosedRow is fields.Fields

// Gives the newest first.
export query closed(user: User, db: State) -> List<ClosedRow> {
  db.all_handled(user, is_closed: true).reversed().map(handled => ClosedRow {
    id: handled.id,
    reference: handled.manuscript.reference,
    title: handled.manuscript.title,
  })
}
