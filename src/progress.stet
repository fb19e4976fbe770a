// How far a manuscript's reviews have got, and whether its editor has to act.
import time { Date }
import ./manuscript { ReviewCount }
import ./outlook { is_outlook, Outlook }
import ./review { is_live, is_new, Review }

// From the most pressing to the least. A paper is `waiting` if it has enough reviewers only by
// counting new ones who have yet to check in.
pub type Verdict = needs_reviewer | ready | waiting | on_track

pub data Progress {
  needed: Int,
  received: Int,
  promised: Int,
  vacancies: Int,  // How many more reviewers the editor should find now.
  outlook: Outlook,
  verdict: Verdict,
}

pub fn Progress.new(needed: ReviewCount, reviews: [Review], today: Date) -> Progress {
  claim is_progress(result, needed, reviews, today)
  claim (result.verdict is :needs_reviewer) == (result.vacancies > 0)

  // An editor is never sent looking for a reviewer while the authors have a date.
  claim if result.vacancies > 0 { result.outlook is :unknown }

  // Nor is a paper with no date left unflagged, unless it has a new reviewer for each promise that
  // it's short of.
  claim if result.outlook is :unknown and result.verdict is not :needs_reviewer {
    reviews.count(it => is_new(it, today))
      >= needed
        - reviews.count(it => it.stage is :received)
        - reviews.count(it => is_live(it, today))
  }

  received = reviews.count(it => it.standing(today) is :received)
  promised = reviews.count(it => it.standing(today) is :promised)
  unconfirmed = reviews.count(it => it.standing(today) is :unconfirmed)
  vacancies = max(0, needed - received - promised - unconfirmed)
  ahead = outlook.outlook(needed, reviews, today)
  verdict: Verdict = match ahead {
    :in_hand => :ready
    :expected(_) => :on_track
    :unknown => if vacancies > 0 { :needs_reviewer } else { :waiting }
  }

  Progress { needed, received, promised, vacancies, outlook: ahead, verdict }
}

// What a paper's figures have to be, written apart from the code.
pub spec fn is_progress(
  shown: Progress,
  needed: ReviewCount,
  reviews: [Review],
  today: Date,
) -> Bool {
  received = reviews.count(it => it.stage is :received)
  promised = reviews.count(it => is_live(it, today))
  hoped_for = reviews.count(it => is_new(it, today))
  verdict: Verdict = if received >= needed {
    :ready
  } else if received + promised >= needed {
    :on_track
  } else if received + promised + hoped_for >= needed {
    :waiting
  } else {
    :needs_reviewer
  }

  shown.needed == needed
    and shown.received == received
    and shown.promised == promised
    and shown.vacancies == max(0, needed - received - promised - hoped_for)
    and shown.verdict == verdict
    and is_outlook(shown.outlook, needed, reviews, today)
}
