// What reopening a paper does to its reviews.
import tasks
import test_tabs { css }
import server/scenarios { TestClient, checkpoint, day, kill, start, wait }
import ./board
import ./check_ins
import ./helpers {
  add_paper, add_promise, invited, march, promise_day, release_reviewer, requests_to,
  reviewer_named, seen_by, signed_in, tick_review, untick_review,
}
import ./history
import ./main { play }
import ./manuscripts
import ./papers { Forecast }
import ./reviewers

with scenarios

fn forecast_for(author: TestClient) -> Forecast? {
  author.send(Server.papers.mine()).papers[0].forecast
}

fn is_flagged(editor: TestClient) -> Bool {
  editor.send(Server.board.open()).rows[0].verdict is :needs_reviewer
}

test "a reopened paper doesn't count a promise until its reviewer checks in again" {
  play(() => {
    (editor, (ann, ann_id)) = (signed_in("admin"), invited("ann"))
    paper = add_paper(editor, "Moths", 2, [ann_id])
    (_, rae) = (add_promise(editor, paper, "sam", 9), add_promise(editor, paper, "rae", 25))
    tick_review(editor, paper, "sam")
    editor.send(Server.manuscripts.set_closed(paper, true))
    wait(day * 10)

    since = checkpoint()
    editor.send(Server.manuscripts.set_closed(paper, false))
    expect forecast_for(ann) == Forecast { needed: 2, received: 1, promised: 0, outlook: :unknown }
    expect requests_to("rae", since) == [
      "This manuscript was reopened, so your review is wanted again. It's due on March 25. Please confirm that date, move it or withdraw. It takes a moment:",
    ]
    expect requests_to("sam", since).is_empty()

    for _ in 11..=18 {
      expect not is_flagged(editor)
      wait(day)
    }

    expect is_flagged(editor)
    promise_day(rae, paper, 25)
    expect forecast_for(ann)?.outlook == :expected(march(25)) and not is_flagged(editor)
  })
}

test "a date that passed while the paper was closed has lapsed when it's reopened" {
  play(() => {
    editor = signed_in("admin")
    paper = add_paper(editor, "Moths", 1)
    _ = add_promise(editor, paper, "rae", 5)
    editor.send(Server.manuscripts.set_closed(paper, true))
    wait(day * 10)

    since = checkpoint()
    editor.send(Server.manuscripts.set_closed(paper, false))
    expect reviewer_named(editor, paper, "rae").standing is :lapsed and is_flagged(editor)
    expect requests_to("rae", since) == [
      "This manuscript was reopened, so your review is wanted again. It was due on March 5. Unless you've sent it, please give a new date or withdraw:",
    ]
  })
}

test "reopening leaves received, withdrawn and released reviews alone" {
  play(() => {
    editor = signed_in("admin")
    paper = add_paper(editor, "Moths", 1)
    reviewers = ["rae", "sam", "tom"].map(name => add_promise(editor, paper, name, 25))
    reviewers[0].send(Server.check_ins.withdraw(seen_by(reviewers[0], paper)))
    release_reviewer(editor, paper, "sam")
    tick_review(editor, paper, "tom")

    before = editor.send(Server.reviewers.panel(paper))
    for is_closed in [true, false] { editor.send(Server.manuscripts.set_closed(paper, is_closed)) }
    expect editor.send(Server.reviewers.panel(paper)) == before
    untick_review(editor, paper, "tom")
    expect reviewer_named(editor, paper, "tom").standing is :promised
  })
}

test "no old screen, restart or tick brings back a promise that was awaited at closing" {
  play(() => {
    editor = signed_in("admin")
    paper = add_paper(editor, "Moths", 1)
    rae = add_promise(editor, paper, "rae", 25)
    old_screen = seen_by(rae, paper)
    for is_closed in [true, false] { editor.send(Server.manuscripts.set_closed(paper, is_closed)) }
    expect rae.send(Server.check_ins.promise(old_screen, march(25))) fails e
      and e.code == "changed_elsewhere"

    kill()
    start([])
    tick_review(editor, paper, "rae")
    untick_review(editor, paper, "rae")
    expect reviewer_named(editor, paper, "rae").standing is :unconfirmed
  })
}

test "two editors reopen a paper at once, and its review starts again once" {
  play(() => {
    editors = [signed_in("admin"), invited("eve", :editor).0]
    paper = add_paper(editors[0], "Moths", 1)
    _ = add_promise(editors[0], paper, "rae", 25)
    editors[0].send(Server.manuscripts.set_closed(paper, true))
    simulate(only: [], () => {
      replies =
        tasks.map_index(2, i => editors[i].post_call(Server.manuscripts.set_closed(paper, false)))
      expect replies.all(reply => reply.status() == 200)
      expect editors[0].send(Server.history.of_manuscript(paper)).count(it => it.step is :reopen)
        == 1
    })
  })
}

test "the editor's screen and the reviewer's tell of a reopening" with test_tabs {
  play(() => {
    (chief, (eve, _)) = (signed_in("admin"), invited("eve", :editor))
    paper = add_paper(chief, "Moths", 1)
    rae = add_promise(chief, paper, "rae", 25)
    chief.send(Server.manuscripts.set_closed(paper, true))
    wait(day * 10)

    told = "eve reopened the manuscript, so rae has to check in again"
    desk = eve.open_tab("/manuscripts/{paper}")
    desk.click("Reopen")
    expect desk.texts(css(".history p"))
      == [told, "rae confirmed Mar 25", "Admin added rae, for Mar 25"]
    expect desk.texts(css(".reviewer .badge")) == ["Not yet confirmed"]
    expect desk.is_visible("Due Mar 25 · reopened today")
    desk.close()

    tab = rae.open_tab("/reviews")
    expect tab.is_visible("This manuscript was reopened. Your date counts once you confirm it.")
    tab.click("History")
    expect tab.is_visible(told)
    tab.close()

    wait(day * 8)
    expect eve.open_tab("/manuscripts/{paper}")
      .is_visible("Not counted for Mar 25 · no check-in since the reopening · reminded today")
  })
}

test "reminders tell of a reopening only until the reviewer has checked in" {
  play(() => {
    editor = signed_in("admin")
    paper = add_paper(editor, "Moths", 1)
    rae = add_promise(editor, paper, "rae", 12)
    for is_closed in [true, false] { editor.send(Server.manuscripts.set_closed(paper, is_closed)) }
    wait(1m)
    since = checkpoint()
    wait(day * 8)
    promise_day(rae, paper, 12)
    wait(day * 4)
    expect requests_to("rae", since).map(it => it.contains("reopened"))
      == [true, true, false, false]
  })
}
