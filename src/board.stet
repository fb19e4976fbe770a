// The editor's view of all the manuscripts that they handle.
import fields
import time { Date }
import server/backend { Now, User }
import ./outlook { Outlook }
import ./progress { is_progress, Progress, Verdict }
import ./review { Standing }
import ./reviewers
import ./roles { Role }
import ./state { Handled, State }

// A reviewer who was expected to deliver, and is no longer counted.
pub data Setback { name: Text, standing: Standing }

pub data Row {
  key id: Text,
  reference: Text,
  title: Text,
  verdict: Verdict,
  needed: Int,
  received: Int,
  promised: Int,
  vacancies: Int,
  expected_on: Date?,
  setbacks: List<Setback>,
}

pub Row is fields.Fields

pub data Board { today: Date, rows: List<Row> }

// Gives the most pressing first. Of those that tie, the oldest comes first.
export query open(user: User, db: State, now: Now) -> Board {
  claim succeeds == (user.role >= Role.editor.rank())
  claim if succeeds { result.today == time.date(now) }
  claim if succeeds {
    every row in result.rows {
      db.handles(user, row.id) and is_row_for(row, db, time.date(now))
    }
  }

  // No open paper is left off the board, or is buried under those that don't need a reviewer.
  claim if succeeds {
    every id: Text {
      if db.handles(user, id) and db.paper(id)?.is_closed == false {
        result.rows.any(row => row.id == id)
      }
    }
  }

  claim if succeeds {
    every i in 1..result.rows.size {
      if result.rows[i].verdict is :needs_reviewer { result.rows[i - 1].verdict is :needs_reviewer }
    }
  }

  today = time.date(now)
  rows = db.all_handled(user, is_closed: false).map(handled => Row(db, handled, today))
  Board {
    today,
    rows: rows.sorted_by(row => (Int(row.verdict), -row.vacancies, row.expected_on else today)),
  }
}

// Whether a row has its own paper's title and figures, as of today.
spec fn is_row_for(row: Row, db: State, today: Date) -> Bool {
  paper = db.paper(row.id) else return false
  Row { needed, received, promised, vacancies, verdict, .. } = row
  outlook: Outlook = match row.expected_on {
    some(date) => :expected(date)
    none => if verdict is :ready { :in_hand } else { :unknown }
  }

  shown = Progress { needed, received, promised, vacancies, outlook, verdict }
  not paper.is_closed
    and row.reference == paper.reference
    and row.title == paper.title
    and is_progress(shown, paper.reviews_needed, db.reviews_on(row.id), today)
}

pub fn Row.new(db: State, handled: Handled, today: Date) -> Row {
  claim result.id == handled.id
  claim if db.paper(handled.id) == handled.manuscript and not handled.manuscript.is_closed {
    is_row_for(result, db, today)
  }

  progress = db.progress_of(handled, today)
  setbacks = reviewers.listed(db, handled, today)
    .filter(reviewer => reviewer.standing is :quiet | :lapsed | :withdrawn)
    .map(reviewer => Setback { name: reviewer.name, standing: reviewer.standing })

  Row {
    id: handled.id,
    reference: handled.manuscript.reference,
    title: handled.manuscript.title,
    verdict: progress.verdict,
    needed: progress.needed,
    received: progress.received,
    promised: progress.promised,
    vacancies: progress.vacancies,
    expected_on: if progress.outlook is :expected(date) { date } else { none },
    setbacks,
  }
}

pub data ClosedRow { id: Text, reference: Text, title: Text }

pub ClosedRow is fields.Fields

// Gives the newest first.
export query closed(user: User, db: State) -> List<ClosedRow> {
  db.all_handled(user, is_closed: true).reversed().map(handled => ClosedRow {
    id: handled.id,
    reference: handled.manuscript.reference,
    title: handled.manuscript.title,
  })
}
