import calls { Edit }
import test_tabs { css }
import server/scenarios { wait }
import ./check_ins
import ./helpers {
  add_paper, add_promise, add_reviewer, march, promise_day, seen_by, signed_in, tick_review,
}
import ./main { play }

with scenarios

test "an editor reads every step and note, and a reviewer just their own" with test_tabs {
  play(() => {
    editor = signed_in("admin")
    paper = add_paper(editor, "Moths", 2)
    rae = add_promise(editor, paper, "rae", 20)
    sam = add_reviewer(editor, paper, "sam", 9)
    sam.send(Server.check_ins.withdraw(seen_by(sam, paper), "I know the author"))

    tab = rae.open_tab("/reviews")
    wait(1m)
    tab.click("Move it, or add a note")
    tab.type("Delivery date", "2027-03-27")
    tab.type("Note to the editors (optional)", "Marking exams")
    tab.click("Promise this date")
    tab.click("History")
    expect tab.texts(css("blockquote")) == ["Marking exams"] and not tab.screen().contains("sam")

    tick_review(editor, paper, "rae")
    desk = editor.open_tab("/manuscripts/{paper}")
    expect desk.texts(css("blockquote")) == ["Marking exams", "I know the author"]
    expect desk.texts(css(".history p")) == [
      "Admin ticked off rae's review",
      "rae moved the date from Mar 20 to Mar 27",
      "sam withdrew",
      "Admin added sam, for Mar 9",
      "rae confirmed Mar 20",
      "Admin added rae, for Mar 20",
    ]
    expect rae.send(Server.history.of_manuscript(paper)) fails e and e.kind is :forbidden
  })
}

test "a date that's confirmed after a move isn't told as another move" with test_tabs {
  play(() => {
    editor = signed_in("admin")
    paper = add_paper(editor, "Moths", 1)
    rae = add_reviewer(editor, paper, "rae", 20)
    for _ in 0..2 { promise_day(rae, paper, 27) }
    expect editor.open_tab("/manuscripts/{paper}").texts(css(".history p"))[..2]
      == ["rae confirmed Mar 27", "rae moved the date from Mar 20 to Mar 27"]
  })
}

test "a check-in is saved once, even if the server crashes or its disk fails" {
  play(() => {
    editor = signed_in("admin")
    paper = add_paper(editor, "Moths", 1)
    rae = add_reviewer(editor, paper, "rae", 20)
    (same_call, seen) = (rae.with_header("idempotency-key", "k1"), seen_by(rae, paper))
    _ = simulate(() => same_call.post_call(Server.check_ins.promise(seen, march(22), "Soon")))
    same_call.send(Server.check_ins.promise(seen, march(22), "Soon"))
    expect editor.send(Server.history.of_manuscript(paper)).map(it => it.note) == ["Soon", ""]
  })
}
