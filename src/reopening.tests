// What reopening a paper does to its reviews.
import server/scenarios { TestClient, checkpoint, day, wait }
import ./account { signed_in }
import ./board
import ./check_ins { add_promise, promise_day, seen_by }
import ./history
import ./main { play }
import ./manuscripts { add_paper }
import ./papers { Forecast }
import ./people { invited }
import ./reminders { requests_to }
import ./review { march }
import ./reviewers { reviewer_named, seen_now }

with scenarios

fn forecast_for(author: TestClient) -> Forecast? {
  author.send(Server.papers.mine()).papers[0].forecast
}

fn is_flagged(editor: TestClient) -> Bool {
  editor.send(Server.board.open()).rows[0].verdict is :needs_reviewer
}

test "a reopened paper doesn't count a promise until its reviewer checks in again" {
  play(() => {
    (editor, (ann, ann_id)) = (signed_in("admin"), invited("ann"))
    paper = add_paper(editor, "Moths", 2, [ann_id])
    (_, rae) = (add_promise(editor, paper, "sam", 9), add_promise(editor, paper, "rae", 25))
    editor.send(Server.reviewers.tick_off(seen_now(editor, paper, "sam")))
    editor.send(Server.manuscripts.set_closed(paper, true))
    wait(day * 10)

    since = checkpoint()
    editor.send(Server.manuscripts.set_closed(paper, false))
    expect forecast_for(ann) == Forecast { needed: 2, received: 1, promised: 0, outlook: :unknown }
    expect requests_to("rae", since) == [
      "This manuscript was reopened, so your review is wanted again. It's due on March 25. Please confirm that date, move it or withdraw. It takes a moment:",
    ]
    expect requests_to("sam", since).is_empty()

    for _ in 11..=18 {
      expect not is_flagged(editor)
      wait(day)
    }

    expect is_flagged(editor)
    promise_day(rae, paper, 25)
    expect forecast_for(ann)?.outlook == :expected(march(25)) and not is_flagged(editor)
  })
}

test "a date that passed while the paper was closed has lapsed when it's reopened" {
  play(() => {
    editor = signed_in("admin")
    paper = add_paper(editor, "Moths", 1)
    _ = add_promise(editor, paper, "rae", 5)
    editor.send(Server.manuscripts.set_closed(paper, true))
    wait(day * 10)

    since = checkpoint()
    editor.send(Server.manuscripts.set_closed(paper, false))
    expect reviewer_named(editor, paper, "rae").standing is :lapsed and is_flagged(editor)
    expect requests_to("rae", since) == [
      "This manuscript was reopened, so your review is wanted again. It was due on March 5. Unless you've sent it, please give a new date or withdraw:",
    ]
  })
}
