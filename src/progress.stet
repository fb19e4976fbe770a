// How far a manuscript's reviews have got, and whether its editor has to act.
import time { Date }
import ./manuscript { ReviewCount }
import ./outlook { Outlook }
import ./review { Review }

// From the most pressing to the least. A paper is `waiting` if it has enough reviewers only by
// counting new ones who have yet to check in.
pub type Verdict = needs_reviewer | ready | waiting | on_track

pub data Progress {
  needed: Int,
  received: Int,
  promised: Int,
  vacancies: Int,  // How many more reviewers the editor should find now.
  outlook: Outlook,
  verdict: Verdict,
}

pub fn Progress.new(needed: ReviewCount, reviews: [Review], today: Date) -> Progress {
  claim result.outlook == outlook.outlook(needed, reviews, today)
  claim (result.verdict is :needs_reviewer) == (result.vacancies > 0)

  // An editor is never sent looking for a reviewer while the authors have a date.
  claim if result.vacancies > 0 { result.outlook is :unknown }

  // Nor is a paper with no date left unflagged, except while a new reviewer has time to check in.
  claim if result.outlook is :unknown and result.vacancies == 0 {
    reviews.any(it => {
      it.stage is :awaited
        and it.confirmed_on is none
        and it.due >= today
        and time.days_between(it.agreed_on, today) <= 7
    })
  }

  received = reviews.count(it => it.standing(today) is :received)
  promised = reviews.count(it => it.standing(today) is :promised)
  unconfirmed = reviews.count(it => it.standing(today) is :unconfirmed)
  vacancies = max(0, needed - received - promised - unconfirmed)
  ahead = outlook.outlook(needed, reviews, today)
  verdict: Verdict = match ahead {
    :in_hand => :ready
    :expected(_) => :on_track
    :unknown => if vacancies > 0 { :needs_reviewer } else { :waiting }
  }

  Progress { needed, received, promised, vacancies, outlook: ahead, verdict }
}
