import calls { Edit }
import tasks
import test_tabs { css }
import server/scenarios { TestClient, becomes_true, day, kill, start, wait }
import server/two_worlds
import ./helpers {
  add_paper, add_reviewer, invited, invitee, joined, march, promise_day, release_reviewer,
  reviewer_named, seen_by, seen_now, signed_in, tick_review, untick_review,
}
import ./history
import ./main { play }
import ./manuscripts { Details }
import ./reviewers
import ./people

with scenarios

// The admin has a paper that needs one review, which Rae has agreed to for that day of March.
fn set_up(due: Int) -> (TestClient, Text, TestClient) {
  editor = signed_in("admin")
  paper = add_paper(editor, "Moths", 1)
  rae = add_reviewer(editor, paper, "rae", due)
  (editor, paper, rae)
}

test "a promise outlasts a restart, goes quiet after 14 days, and counts again at a check-in" {
  play(() => {
    (editor, paper, rae) = set_up(30)
    promise_day(rae, paper, 30)
    kill()
    start([])
    wait(day * 14)
    expect editor.send(Server.reviewers.panel(paper)).progress.outlook == :expected(march(30))
    wait(day)
    expect editor.send(Server.reviewers.panel(paper)).progress.outlook is :unknown
    promise_day(rae, paper, 28)
    expect editor.send(Server.reviewers.panel(paper)).progress.outlook == :expected(march(28))
  })
}

test "taking back a tick leaves the promise as it was" {
  play(() => {
    (editor, paper, rae) = set_up(20)
    promise_day(rae, paper, 20)
    wait(day)
    tick_review(editor, paper, "rae")
    untick_review(editor, paper, "rae")
    restored = reviewer_named(editor, paper, "rae")
    expect restored.standing is :promised and restored.confirmed_on == march(1)
  })
}

test "an old screen can't bring back a date that has been moved" {
  play(() => {
    (editor, paper, rae) = set_up(20)
    old_screen = seen_by(rae, paper)
    promise_day(rae, paper, 27)
    expect rae.send(Server.check_ins.promise(old_screen, march(20))) fails e
      and e.code == "changed_elsewhere"
    expect reviewer_named(editor, paper, "rae").due == march(27)
  })
}

test "nobody checks in on a review that isn't theirs, not even its editor" {
  play(() => {
    (editor, paper, rae) = set_up(20)
    seen = seen_by(rae, paper)
    for other in [editor, joined("sam")] {
      expect other.send(Server.check_ins.promise(seen, march(9))) fails e and e.kind is :not_found
      expect other.send(Server.check_ins.withdraw(seen)) fails e and e.kind is :not_found
      expect other.send(Server.check_ins.mine()).awaited.is_empty()
    }
  })
}

test "a review that has arrived, been given up or been closed takes no check-in" {
  play(() => {
    (editor, paper, rae) = set_up(20)
    tick_review(editor, paper, "rae")
    expect promise_day(rae, paper, 9) fails e and e.message == "This review has already arrived."
    untick_review(editor, paper, "rae")
    editor.send(Server.manuscripts.set_closed(paper, true))
    expect promise_day(rae, paper, 9) fails e and e.message == "This manuscript has been closed."
    expect rae.send(Server.check_ins.mine()).awaited.is_empty()
    editor.send(Server.manuscripts.set_closed(paper, false))
    rae.send(Server.check_ins.withdraw(seen_by(rae, paper)))
    expect promise_day(rae, paper, 9) fails e and e.message == "This review is no longer expected."
  })
}

test "if a reviewer checks in just as they're released, one of the two is told" {
  play(() => {
    (editor, paper, rae) = set_up(20)
    racing = [
      rae.new_call(Server.check_ins.promise(seen_by(rae, paper), march(20))),
      editor.new_call(Server.reviewers.release(seen_now(editor, paper, "rae"))),
    ]

    simulate(only: [], () => {
      is_saved = tasks.map_index(2, i => racing[i].send().status() == 200)
      expect is_saved[0] != is_saved[1]
      expect reviewer_named(editor, paper, "rae").standing
        == if is_saved[0] { Standing.promised } else { Standing.released }
    })
  })
}

test "a reviewer can't tell who wrote the paper" {
  set_time_limit(5m)
  two_worlds.run(play, worlds => {
    (editor, paper, rae) = set_up(20)
    ((_, ann), (_, bo)) = (invited("ann"), invited("bo"))
    was = editor.send(Server.manuscripts.one(paper)).details
    _ = worlds.secretly_either(
      owner: editor,
      outsiders: [rae],
      () => editor.post_call(Server.manuscripts.update(paper, Edit.of(was, Details {
        ..was,
        author_ids: [ann],
      }))),
      () => editor.post_call(Server.manuscripts.update(paper, Edit.of(was, Details {
        ..was,
        author_ids: [bo],
      }))),
    )

    // The test finds no invitation to cancel by itself.
    zed = invitee(editor, "zed")
    for id in [ann, bo, zed] { expect rae.send(Server.people.cancel_invitation(id)) fails _ }
  })
}

// ## Through the page

test "a reviewer confirms, moves and withdraws, and the editor's screen follows" with test_tabs {
  play(() => {
    (editor, paper, rae) = set_up(20)
    (desk, tab) = (editor.open_tab("/manuscripts/{paper}"), rae.open_tab("/"))
    expect tab.texts(css("article .badge")) == ["Not yet confirmed"]
    tab.click("Confirm Mar 20")
    expect tab.is_visible("That's in 19 days. Check in again by Mar 15.")
    expect tab.is_disabled("Confirmed today")
    expect becomes_true(15s, () => desk.is_visible("Expected by Mar 20"))
    expect desk.is_visible("Promised for Mar 20 · checked in today")

    tab.click("Move it, or add a note")
    tab.type("Delivery date", "2027-02-28")
    tab.click("Promise this date")
    expect tab.is_visible("That date has passed. Choose a new one.")
    tab.type("Delivery date", "2027-03-10")
    tab.click("Promise this date")
    expect tab.is_visible("Due Mar 10")
    expect tab.is_visible("That's in 9 days. You needn't check in again.")

    tab.click("Withdraw")
    tab.click("Yes, withdraw")
    expect tab.is_visible("Nobody is waiting on you.") and tab.texts(css(".badge")) == ["Withdrawn"]
    expect becomes_true(15s, () => desk.is_visible("Find 1 more reviewer now."))
  })
}

test "a reviewer whose date has passed is asked for a new one" with test_tabs {
  play(() => {
    (_, paper, rae) = set_up(3)
    promise_day(rae, paper, 3)
    wait(day * 4)
    expect promise_day(rae, paper, 3) fails e and e.message.contains("has passed")
    tab = rae.open_tab("/reviews")
    expect tab.is_visible("Date passed") and not tab.is_visible("Confirm Mar 3")
    expect tab.is_visible("That was 2 days ago. If you've sent it, the editor will tick it off.")
    tab.click("Give a new date")
    tab.click("Promise this date")
    expect tab.is_visible("Due Mar 5") and tab.texts(css("article .badge")) == ["Promised"]
  })
}

test "a reviewer's papers are in order of date, apart from those that are closed" with test_tabs {
  play(() => {
    (editor, paper, rae) = set_up(20)
    rae_id = reviewer_named(editor, paper, "rae").version.reviewer_id
    (tides, ferns) = (add_paper(editor, "Tides", 1), add_paper(editor, "Ferns", 1))
    for other in [tides, ferns] { editor.send(Server.reviewers.add(other, rae_id, march(9))) }
    editor.send(Server.manuscripts.set_closed(ferns, true))
    tab = rae.open_tab("/reviews")
    expect tab.texts(css("article h2")) == ["Tides", "Moths"]
    expect tab.texts(css(".list .badge")) == ["No longer needed"]
  })
}

test "a date in another year says so" with test_tabs {
  play(() => {
    expect set_up(365).2.open_tab("/reviews").is_visible("Due Feb 28, 2028")
  })
}

// ## The daily limit

const try_tomorrow = "You've checked in on this manuscript 10 times today. Try again tomorrow."

fn check_ins_saved(editor: TestClient, paper: Str) -> Int {
  editor.send(Server.history.of_manuscript(paper)).count(it => it.step is :promise(_))
}

test "a reviewer's eleventh check-in on a paper waits for midnight UTC" {
  play(() => {
    (editor, paper, rae) = set_up(25)
    for _ in 0..10 { promise_day(rae, paper, 25) }
    expect promise_day(rae, paper, 26) fails e and e.message == try_tomorrow
    expect reviewer_named(editor, paper, "rae").due == march(25)
    expect check_ins_saved(editor, paper) == 10

    tides = add_paper(editor, "Tides", 1)
    rae_id = reviewer_named(editor, paper, "rae").version.reviewer_id
    editor.send(Server.reviewers.add(tides, rae_id, march(9)))
    promise_day(rae, tides, 9)

    wait(14h + 50m)
    expect promise_day(rae, paper, 26) fails e and e.message == try_tomorrow
    wait(10m)
    promise_day(rae, paper, 26)
    expect reviewer_named(editor, paper, "rae").due == march(26)
  })
}

test "a reviewer who has checked in ten times can still withdraw" {
  play(() => {
    (editor, paper, rae) = set_up(25)
    for _ in 0..10 { promise_day(rae, paper, 25) }
    rae.send(Server.check_ins.withdraw(seen_by(rae, paper)))
    expect reviewer_named(editor, paper, "rae").standing is :withdrawn
  })
}

test "refusals don't count toward the limit, and nothing resets it before midnight" {
  play(() => {
    (editor, paper, rae) = set_up(25)
    rae_id = reviewer_named(editor, paper, "rae").version.reviewer_id
    for i in 0..10 {
      expect promise_day(rae, paper, 0) fails e and e.message.contains("has passed")
      promise_day(rae, paper, 10 + i)
    }

    match each("withdrawn", "released", "reopened", "unticked", "restarted") {
      "withdrawn" => {
        rae.send(Server.check_ins.withdraw(seen_by(rae, paper)))
        editor.send(Server.reviewers.add(paper, rae_id, march(25)))
      }
      "released" => {
        release_reviewer(editor, paper, "rae")
        editor.send(Server.reviewers.add(paper, rae_id, march(25)))
      }
      "reopened" => for is_closed in [true, false] {
        editor.send(Server.manuscripts.set_closed(paper, is_closed))
      }
      "unticked" => {
        tick_review(editor, paper, "rae")
        untick_review(editor, paper, "rae")
      }
      else => {
        kill()
        start([])
      }
    }

    expect promise_day(rae, paper, 25) fails e and e.message == try_tomorrow
  })
}

test "of three check-ins that race to be the tenth, one is saved" {
  play(() => {
    (editor, paper, rae) = set_up(25)
    for _ in 0..9 { promise_day(rae, paper, 25) }

    // Each guesses the revision that the one before it would leave.
    revision = seen_by(rae, paper).value.revision
    racing = [0, 1, 2].map(i => {
      seen = Seen.of(OwnVersion { manuscript_id: paper, revision: revision + i })
      rae.new_call(Server.check_ins.promise(seen, march(26)))
    })

    simulate(only: [], () => {
      expect tasks.map_index(3, i => racing[i].send().status()).count(it => it == 200) == 1
      expect check_ins_saved(editor, paper) == 10
    })
  })
}

test "a reviewer who is over the limit is told so, and keeps their note" with test_tabs {
  play(() => {
    (_, paper, rae) = set_up(25)
    for _ in 0..10 { promise_day(rae, paper, 25) }
    tab = rae.open_tab("/reviews")
    tab.click("Move it, or add a note")
    tab.type("Note to the editors (optional)", "Marking exams")
    tab.click("Promise this date")
    expect tab.is_visible(try_tomorrow)
    expect tab.value("Note to the editors (optional)") == "Marking exams"
  })
}
