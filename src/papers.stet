// An author's own papers. This is all that an author is sent about one.
import time { Date }
import server/backend { Now, User }
import ./outlook { is_outlook, Outlook }
import ./review { is_live }
import ./state { Authored, State }

// `promised` stops at what's still needed, so it doesn't tell how many have been asked.
pub data Forecast { needed: Int, received: Int, promised: Int, outlook: Outlook }

// A closed paper has no forecast.
pub data Paper { key reference: Text, title: Text, forecast: Forecast? }

pub data Papers { today: Date, papers: List<Paper> }

// Gives the open papers first, and the newest of those first.
export query mine(user: User, db: State, now: Now) -> Papers {
  claim succeeds and result.today == time.date(now)

  // Each paper in the list is one of theirs, and each of theirs is in the list.
  claim succeeds and every shown in result.papers {
    any id: Text {
      db.wrote(user, id) and is_paper_for(shown, db, id, time.date(now))
    }
  }

  claim succeeds and every id: Text {
    if db.wrote(user, id) {
      result.papers.any(shown => is_paper_for(shown, db, id, time.date(now)))
    }
  }

  today = time.date(now)
  newest_first = db.all_authored(user, today).map(it => Paper(it)).reversed()
  Papers { today, papers: newest_first.sorted_by(paper => paper.forecast is none) }
}

// Whether an author is shown this paper's own title, counts and outlook, as of today.
spec fn is_paper_for(shown: Paper, db: State, id: Str, today: Date) -> Bool {
  paper = db.paper(id) else return false
  if shown.reference != paper.reference or shown.title != paper.title { return false }

  forecast = shown.forecast else return paper.is_closed
  (needed, reviews) = (paper.reviews_needed, db.reviews_on(id))
  received = reviews.count(it => it.stage is :received)
  not paper.is_closed
    and is_outlook(forecast.outlook, needed, reviews, today)
    and forecast.needed == needed
    and forecast.received == min(received, needed)
    and forecast.received + forecast.promised
      == min(received + reviews.count(it => is_live(it, today)), needed)
}

fn Paper.new(authored: Authored) -> Paper {
  (saved, progress) = (authored.manuscript, authored.progress)
  received = min(progress.received, progress.needed)
  forecast = Forecast {
    needed: progress.needed,
    received,
    promised: min(progress.promised, progress.needed - received),
    outlook: progress.outlook,
  }

  Paper {
    reference: saved.reference,
    title: saved.title,
    forecast: if saved.is_closed { none } else { forecast },
  }
}
