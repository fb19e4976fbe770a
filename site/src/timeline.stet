// A drawing of the reviews that are still awaited, each as a bar between today and its date. It
// shows which promise the outlook rests on. The list below it says the same in words.
import time { Date, days_between }
import ../../src/reviewers { Panel, Reviewer }
import ./wording

// This keeps a date that's two days off from filling the whole width.
const least_days = 14

data Axis { first: Date, days: Int }

fn Axis.new(dates: [Date], today: Date) -> Axis {
  first = min(today, dates.min() else today)
  last = max(today, dates.max() else today)
  Axis { first, days: max(least_days, days_between(first, last)) }
}

// To a tenth of a percent.
fn Axis.percent(self, days: Int) -> F64 { (F64(days) * 1000.0 / F64(@days)).round() / 10.0 }

fn Axis.place(self, date: Date) -> F64 { @percent(days_between(@first, date)) }

pub view Timeline(panel: Panel) {
  live awaited = panel.reviewers
    .filter(reviewer => wording.is_awaited(reviewer.standing))
    .sorted_by(reviewer => reviewer.due)
  live axis = Axis(@awaited.map(reviewer => reviewer.due), panel.today)

  if @awaited.is_empty() { return }
  <div class="timeline" role="img" aria-label="The awaited reviews, in order of date">
    for reviewer in @awaited key reviewer.version.reviewer_id {
      <Lane reviewer={reviewer} axis={@axis} today={panel.today}/>
    }
    <div class="lines">
      <span class="line" style.left="{@axis.place(panel.today)}%"><b>"Today"</b></span>
      if panel.progress.outlook is :expected(date) {
        <span class="line outlook" style.left="{@axis.place(date)}%"><b>"Outlook"</b></span>
      }
    </div>
  </div>
}

view Lane(reviewer: Reviewer, axis: Axis, today: Date) {
  <span class="name">{reviewer.name}</span>
  <div class="track">
    <span
      class="bar {reviewer.standing.name}"
      style.left="{axis.place(min(today, reviewer.due))}%"
      style.width="{axis.percent(days_between(today, reviewer.due).abs())}%"
    ></span>
  </div>
  <span class="date" class.uncounted={reviewer.standing is not :promised}>
    {wording.day(reviewer.due, today)}
  </span>
}
