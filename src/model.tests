// Plays generated histories on the server and on a plain model of NOTES.md, which shares no code
// with it. After each action, they have to agree on whether it was accepted and on what's shown.
import calls { Edit }
import time
import server/scenarios { Checkpoint, TestClient, anonymous, checkpoint, day, kill, start, wait }
import ./board
import ./check_ins { OwnVersion }
import ./helpers { add_paper, invited, march, newest_link, signed_in }
import ./history
import ./links { LinkVersion }
import ./main { play }
import ./manuscripts { Details }
import ./outlook
import ./papers
import ./people
import ./reviewers { Version }

type PaperIndex = Int where 0 <= it <= 1
type PersonIndex = Int where 0 <= it <= 2
type Days = Int where 1 <= it <= 16
type Ahead = Int where -1 <= it <= 20
type Times = Int where 2 <= it <= 11
type Needed = Int where 1 <= it <= 3

type Move =
  | add(Ahead)
  | promise(Ahead)
  | withdraw
  | tick_off
  | undo_tick
  | release
  | promise_by_link(Ahead)
  | withdraw_by_link

type Action =
  | review(PaperIndex, PersonIndex, Move)
  | keep_confirming(PaperIndex, PersonIndex, Times)
  | need(PaperIndex, Needed)
  | set_closed(PaperIndex, Bool)
  | pass(Days)
  | restart

type Actions = List<Action> where it.size <= 20

// Days are those of March. `changes` counts from 0, as a revision does. `link` is the one that was
// mailed when they were last added or their paper was reopened.
data Seat {
  is_awaited: Bool = false,
  is_in: Bool = false,
  due: Int = 0,
  added: Int = 0,
  confirmed: Int? = none,
  changes: Int = -1,
  check_in_days: List<Int> = [],
  link: Text = "",
  link_works: Bool = false,
}

data ModelPaper { id: Text, title: Text, needed: Int, is_closed: Bool = false, seats: List<Seat> }

// Returns none if the move has to be refused.
fn Seat.after(self, move: Move, today: Int) -> Seat? {
  next = Seat { ..self, changes: @changes + 1 }
  match move {
    :add(ahead) if ahead >= 0 and not @is_awaited and not @is_in => Seat {
      is_awaited: true,
      due: today + ahead,
      added: today,
      changes: next.changes,
      check_in_days: @check_in_days,
      link_works: true,
    }
    :promise(ahead)
      if ahead >= 0 and @is_awaited and @check_in_days.count(it => it == today) < 10 => Seat {
        ..next,
        check_in_days: @check_in_days + [today],
        due: today + ahead,
        confirmed: today,
      }
    :withdraw | :release if @is_awaited => Seat { ..next, is_awaited: false, link_works: false }
    :tick_off if @is_awaited => Seat { ..next, is_awaited: false, is_in: true, link_works: false }
    :undo_tick if @is_in => Seat { ..next, is_awaited: true, is_in: false }
    :promise_by_link(ahead) if @link_works => @after(:promise(ahead), today)
    :withdraw_by_link if @link_works => @after(:withdraw, today)
    else => none
  }
}

const names: List<Text> = ["rae", "sam", "tom"]

fn ModelPaper.set_closed(edit self, is_closed: Bool, today: Int, since: Checkpoint) {
  if @is_closed and not is_closed {
    for person, edit seat in @seats {
      if seat.is_awaited {
        seat = Seat { ..seat, added: today, confirmed: none, changes: seat.changes + 1 }
        seat.link = newest_link(names[person], @title, since)
        seat.link_works = true
      }
    }
  }

  @is_closed = is_closed
}

// The day by which enough should be in hand, and how many more reviewers to find.
fn ModelPaper.figures(self, today: Int) -> (time.Date?, Int) {
  missing = @needed - @seats.count(it => it.is_in)
  in_time = @seats.filter(it => it.is_awaited and it.due >= today)
  dates =
    in_time.filter(it => it.confirmed is some(on) and today - on <= 14).map(it => it.due).sorted()
  newcomers = in_time.count(it => it.confirmed is none and today - it.added <= 7)
  expected_on = if 1 <= missing <= dates.size { some(march(dates[missing - 1])) } else { none }
  (expected_on, max(0, missing - dates.size - newcomers))
}

fn is_accepted(
  editor: TestClient,
  reviewer: TestClient,
  version: Version,
  link: Str,
  move: Move,
  today: Int,
) -> Bool {
  Version { manuscript_id, reviewer_id, revision } = version
  (seen, own) = (calls.Seen.of(version), calls.Seen.of(OwnVersion { manuscript_id, revision }))
  linked = calls.Seen.of(LinkVersion { revision })
  reply = match move {
    :add(ahead) =>
      editor.post_call(Server.reviewers.add(manuscript_id, reviewer_id, march(today + ahead)))
    :promise(ahead) => reviewer.post_call(Server.check_ins.promise(own, march(today + ahead)))
    :withdraw => reviewer.post_call(Server.check_ins.withdraw(own))
    :tick_off => editor.post_call(Server.reviewers.tick_off(seen))
    :undo_tick => editor.post_call(Server.reviewers.undo_tick(seen))
    :release => editor.post_call(Server.reviewers.release(seen))
    :promise_by_link(ahead) =>
      anonymous().post_call(Server.links.promise(link, linked, march(today + ahead)))
    :withdraw_by_link => anonymous().post_call(Server.links.withdraw(link, linked))
  }

  expect reply.status() < 500
  reply.status() == 200
}

// Makes the move on both.
fn ModelPaper.play(
  edit self,
  editor: TestClient,
  people: [(TestClient, Text)],
  person: PersonIndex,
  move: Move,
  today: Int,
) {
  (reviewer, reviewer_id) = people[person]
  version = Version { manuscript_id: @id, reviewer_id, revision: @seats[person].changes }
  next = if @is_closed { none } else { @seats[person].after(move, today) }
  since = checkpoint()
  expect is_accepted(editor, reviewer, version, @seats[person].link, move, today)
    == (next is not none)
  @seats[person] = next else return
  if move is :add(_) {
    @seats[person].link = newest_link(names[person], @title, since)
  }
}

// Generated actions would seldom get as far as a live promise or the daily limit, so every history
// begins with these.
const opening: List<Action> = [
  :review(0, 0, :add(9)), :review(0, 0, :promise(18)), :review(0, 1, :add(9)),
  :review(0, 1, :promise(6)), :review(0, 2, :add(12)), :review(1, 0, :add(3)),
  :keep_confirming(1, 0, 8), :review(1, 0, :promise(3)),
]

test "the server agrees with a plain model of two papers" (actions: Actions) with scenarios {
  set_time_limit(2m)
  play(() => {
    (editor, (author, author_id)) = (signed_in("admin"), invited("ann"))
    people = names.map(name => invited(name))
    var today = 1
    var model = [("Moths", 2), ("Tides", 1)].map(((title, needed)) => ModelPaper {
      id: add_paper(editor, title, needed, [author_id]),
      title,
      needed,
      seats: List.filled(3, Seat {}),
    })

    for action in opening + actions {
      match action {
        :review(at, person, move) => model[at].play(editor, people, person, move, today)
        :keep_confirming(at, person, times) => for turn in 0..times {
          move: Move = if turn % 3 == 2 { :promise_by_link(9) } else { :promise(9) }
          model[at].play(editor, people, person, move, today)
        }
        :need(at, needed) => {
          was = editor.send(Server.manuscripts.one(model[at].id)).details
          _ = editor.send(Server.manuscripts.update(model[at].id, Edit.of(was, Details {
            ..was,
            reviews_needed: needed,
          })))

          model[at].needed = needed
        }
        :set_closed(at, is_closed) => {
          since = checkpoint()
          editor.send(Server.manuscripts.set_closed(model[at].id, is_closed))
          model[at].set_closed(is_closed, today, since)
        }

        // Sessions end after 30 days.
        :pass(days) => if today + days <= 30 {
          wait(day * days)
          today += days
        }
        :restart => {
          kill()
          start([])
        }
      }

      expect_shown(editor, author, model, today)
      expect_loads(editor, model, today)
    }
  })
}

fn expect_shown(editor: TestClient, author: TestClient, model: [ModelPaper], today: Int) {
  (rows, own) = (editor.send(Server.board.open()).rows, author.send(Server.papers.mine()).papers)
  expect rows.size == model.count(it => not it.is_closed) and own.size == model.size
  for paper in model.filter(it => not it.is_closed) {
    row = rows.first_where(it => it.id == paper.id) else panic("not on the board")
    expect (row.expected_on, row.vacancies) == paper.figures(today)
    expect row.received == paper.seats.count(it => it.is_in)

    told = own.first_where(it => it.title == row.title)?.forecast?.outlook
    expect told
      == if row.expected_on is some(date) {
        outlook.Outlook.expected(date)
      } else if row.received >= paper.needed {
        :in_hand
      } else {
        :unknown
      }

    expect editor.send(Server.history.of_manuscript(paper.id)).size
      == paper.seats.sum(it => it.changes + 1)
  }
}

fn expect_loads(editor: TestClient, model: [ModelPaper], today: Int) {
  for shown in [editor.send(Server.people.list()), editor.send(Server.people.search(""))] {
    for person, name in names {
      owed = model.filter(it => not it.is_closed and it.seats[person].is_awaited)
      overdue = owed.count(it => today >= it.seats[person].due + 1)
      load = (shown.first_where(it => it.name == name) else panic("not listed")).load
      expect (load.owed, load.overdue) == (owed.size, overdue)
    }
  }
}
