// An author's own papers. This is all that an author is sent about one.
import time { Date }
import server/backend { Now, User }
import ./outlook { Outlook }
import ./state { Authored, State }

// `promised` stops at what's still needed, so it doesn't tell how many have been asked.
pub data Forecast { needed: Int, received: Int, promised: Int, outlook: Outlook }

// A closed paper has no forecast.
pub data Paper { key reference: Text, title: Text, forecast: Forecast? }

pub data Papers { today: Date, papers: List<Paper> }

// Gives the open papers first, and the newest of those first.
export query mine(user: User, db: State, now: Now) -> Papers {
  today = time.date(now)
  newest_first = db.all_authored(user, today).map(it => Paper(it)).reversed()
  Papers { today, papers: newest_first.sorted_by(paper => paper.forecast is none) }
}

fn Paper.new(authored: Authored) -> Paper {
  (saved, progress) = (authored.manuscript, authored.progress)
  received = min(progress.received, progress.needed)
  forecast = Forecast {
    needed: progress.needed,
    received,
    promised: min(progress.promised, progress.needed - received),
    outlook: progress.outlook,
  }

  Paper {
    reference: saved.reference,
    title: saved.title,
    forecast: if saved.is_closed { none } else { forecast },
  }
}
