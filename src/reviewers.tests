import tasks
import test_tabs { BrowserTab, css }
import server/scenarios { TestClient, becomes_true, day, wait }
import ./board
import ./check_ins
import ./helpers {
  Account, add_paper, add_reviewer, invite_by_form, invited, invitee, march, pick, promise_day,
  release_reviewer, reviewer_named, seen_by, seen_now, set_authors, signed_in, tick_review,
  untick_review,
}
import ./main { play }
import ./manuscripts
import ./people
import ./reminders
import ./sample { busy_journal }

with scenarios

test "an editor ticks a review off, takes that back, releases the reviewer and asks again" {
  play(() => {
    editor = signed_in("admin")
    paper = add_paper(editor, "Moths", 2)
    _ = add_reviewer(editor, paper, "rae", 20)
    tick_review(editor, paper, "rae")
    expect reviewer_named(editor, paper, "rae").standing is :received
    expect release_reviewer(editor, paper, "rae") fails e
      and e.message == "This review has already arrived."

    untick_review(editor, paper, "rae")
    release_reviewer(editor, paper, "rae")
    released = reviewer_named(editor, paper, "rae")
    expect released.standing is :released

    editor.send(Server.reviewers.add(paper, released.version.reviewer_id, march(25)))
    asked_again = reviewer_named(editor, paper, "rae")
    expect asked_again.standing is :unconfirmed and asked_again.due == march(25)
  })
}

test "a reviewer needs an account that works, and a date from today to a year ahead" {
  play(() => {
    (editor, (_, rae), (_, sam)) = (signed_in("admin"), invited("rae"), invited("sam"))
    paper = add_paper(editor, "Moths", 2)
    editor.send(Server.people.set_disabled(sam, true))
    for id in [sam, "nobody"] {
      expect editor.send(Server.reviewers.add(paper, id, march(9))) fails e
        and e.message.contains("can't sign in")
    }

    expect editor.send(Server.reviewers.add(paper, rae, march(0))) fails e
      and e.message.contains("has passed")
    expect editor.send(Server.reviewers.add(paper, rae, march(367))) fails e
      and e.message.contains("within a year")
    editor.send(Server.reviewers.add(paper, rae, march(each(1, 366))))
  })
}

test "an author can't be made a reviewer, nor a reviewer an author until they're released" {
  play(() => {
    (editor, (_, ann), (_, rae)) = (signed_in("admin"), invited("ann"), invited("rae"))
    paper = add_paper(editor, "Moths", 2, [ann])
    expect editor.send(Server.reviewers.add(paper, ann, march(9))) fails e
      and e.message.contains("an author of this paper")

    editor.send(Server.reviewers.add(paper, rae, march(9)))
    expect set_authors(editor, editor, paper, [ann, rae]) fails e
      and e.message.contains("is reviewing this paper")
    release_reviewer(editor, paper, "rae")
    set_authors(editor, editor, paper, [ann, rae])
  })
}

test "only an editor who didn't write the paper sees or manages its reviewers" {
  play(() => {
    (chief, (eve, eve_id), (_, sam)) = (signed_in("admin"), invited("eve", :editor), invited("sam"))
    paper = add_paper(chief, "Moths", 2, [eve_id])
    rae = add_reviewer(chief, paper, "rae", 20)
    seen = seen_now(chief, paper, "rae")
    for (outsider, kind) in [
      (eve, calls.CallErrorKind.not_found),
      (rae, calls.CallErrorKind.forbidden),
    ] {
      expect outsider.send(Server.reviewers.panel(paper)) fails e and e.kind == kind
      expect outsider.send(Server.reviewers.contacts(paper)) fails e and e.kind == kind
      expect outsider.send(Server.reviewers.add(paper, sam, march(9))) fails e and e.kind == kind
      expect outsider.send(Server.reviewers.tick_off(seen)) fails e and e.kind == kind
      expect outsider.send(Server.reviewers.undo_tick(seen)) fails e and e.kind == kind
      expect outsider.send(Server.reviewers.release(seen)) fails e and e.kind == kind
    }
  })
}

test "a closed paper takes no new reviewers or ticks" {
  play(() => {
    (editor, (_, sam)) = (signed_in("admin"), invited("sam"))
    paper = add_paper(editor, "Moths", 2)
    _ = add_reviewer(editor, paper, "rae", 20)
    editor.send(Server.manuscripts.set_closed(paper, true))
    expect editor.send(Server.reviewers.add(paper, sam, march(9))) fails e
      and e.message == "This manuscript has been closed."
    expect tick_review(editor, paper, "rae") fails e
      and e.message == "This manuscript has been closed."
  })
}

test "two editors add the same reviewer at once, and they're on the paper once" {
  play(() => {
    (editors, (_, rae)) = ([signed_in("admin"), invited("eve", :editor).0], invited("rae"))
    paper = add_paper(editors[0], "Moths", 2)
    simulate(only: [], () => {
      replies = tasks.map_index(
        2,
        i => editors[i].post_call(Server.reviewers.add(paper, rae, march(9 + i))),
      )
      expect replies.count(reply => reply.contains("already a reviewer")) == 1
      expect editors[0].send(Server.reviewers.panel(paper)).reviewers.size == 1
    })
  })
}

// ## Through the page

test "an editor adds reviewers, and is told how many more to find" with test_tabs {
  play(() => {
    (editor, _) = (signed_in("admin"), invited("rae"))
    tab = editor.open_tab("/manuscripts/{add_paper(editor, "Moths", 2)}")
    expect tab.is_visible("Nobody has agreed to review this yet.")
    expect tab.is_visible("Find 2 more reviewers now.")

    pick(tab, "Reviewer", "rae")
    tab.type("Agreed date", "2027-03-20")
    tab.click("Add reviewer")
    expect tab.is_visible("Find 1 more reviewer now.") and tab.value("Reviewer") == ""

    invite_by_form(tab, "sam", name: "Sam")
    tab.click("Add reviewer")
    expect tab.texts(css(".reviewer strong")) == ["rae", "Sam"]
    expect tab.texts(css(".reviewer small"))
      == ["Agreed today to deliver by Mar 20", "Agreed today to deliver by Mar 29"]
    expect tab.is_visible("No date yet")
    expect tab.is_visible("Enough people have agreed. A date appears once they've checked in.")
  })
}

test "an editor ticks off, unticks and releases on the page" with test_tabs {
  play(() => {
    editor = signed_in("admin")
    paper = add_paper(editor, "Moths", 1)
    _ = add_reviewer(editor, paper, "rae", 20)
    tab = editor.open_tab("/manuscripts/{paper}")
    tab.click("Tick off rae's review")
    expect tab.is_visible("All reviews are in") and tab.is_visible("1 of 1 in hand")
    tab.click("Undo the tick for rae")
    tab.click("Release rae")
    tab.click("Release reviewer")
    expect tab.texts(css(".reviewer .badge")) == ["Released"] and tab.is_visible("0 of 1 in hand")
  })
}

test "a release is stopped once if the reviewer checked in while it was being asked"
    with test_tabs {
  play(() => {
    editor = signed_in("admin")
    paper = add_paper(editor, "Moths", 1)
    rae = add_reviewer(editor, paper, "rae", 20)
    tab = editor.open_tab("/manuscripts/{paper}")
    tab.click("Release rae")
    promise_day(rae, paper, 20)
    wait(5s)
    tab.click("Release reviewer")
    expect tab.has_text(css("body"), "has changed since")
    expect reviewer_named(editor, paper, "rae").standing is :promised
  })
}

test "a closed paper shows no outlook, and nobody on it is late" with test_tabs {
  play(() => {
    editor = signed_in("admin")
    paper = add_paper(editor, "Moths", 1)
    _ = add_reviewer(editor, paper, "rae", 1)
    editor.send(Server.manuscripts.set_closed(paper, true))
    wait(48h)
    tab = editor.open_tab("/manuscripts/{paper}")
    expect tab.texts(css(".reviewer .badge")) == ["No longer needed"]
    expect tab.count(css(".headline")) == 0 and tab.count(css(".reviewer button")) == 0
  })
}

test "a reviewer is added once, whatever the network does" with test_tabs {
  play(() => {
    (editor, _) = (signed_in("admin"), invited("rae"))
    tab = editor.open_tab("/manuscripts/{add_paper(editor, "Moths", 2)}")
    pick(tab, "Reviewer", "rae")
    tab.set_network(each(:lost_request(1), :lost_reply(1), :repeat(5s)))
    tab.click("Add reviewer")
    wait(45s)
    expect tab.texts(css(".reviewer strong")) == ["rae"]
    expect not tab.has_text(css("body"), "already a reviewer")
  })
}

test "a busy paper's screen lists each reviewer, and draws their dates to scale" with test_tabs {
  play(() => {
    journal = busy_journal()
    tab = journal.editor.open_tab("/manuscripts/{journal.moths}")
    expect tab.is_visible("Expected by Apr 5")
    expect tab.is_visible("That's in 15 days. The authors see this date.")
    expect tab.texts(css(".reviewer small")) == [
      "Their review is in hand",
      "Promised for Mar 29 · checked in 2 days ago",
      "Promised for Apr 5 · checked in 2 days ago",
      "Promised for Apr 9 · checked in 9 days ago",
      "Not counted for Mar 27 · checked in 20 days ago · reminded 5 days ago",
    ]

    // The axis runs for 19 days, from March 21 to April 9.
    expect tab.texts(css(".timeline .name"))
      == ["Tomas Rivera", "Uma Raghavan", "Raewyn Park", "Victor Chen"]
    expect tab.texts(css(".timeline .date")) == ["Mar 27", "Mar 29", "Apr 5", "Apr 9"]
    expect tab.count(css(".bar.promised")) == 3
    expect tab.attribute(css(".bar.quiet"), "style") == "left: 0%; width: 31.6%;"
    expect tab.attribute(css(".line.outlook"), "style") == "left: 78.9%;"

    expect tab.count(css(".history li")) == 7
    tab.click("Show all 14")
    expect tab.count(css(".history li")) == 14
  })
}

test "a date that has passed is drawn to the left of today" with test_tabs {
  play(() => {
    editor = signed_in("admin")
    paper = add_paper(editor, "Moths", 2)
    _ = (add_reviewer(editor, paper, "rae", 2), add_reviewer(editor, paper, "sam", 22))
    wait(96h)
    tab = editor.open_tab("/manuscripts/{paper}")
    expect tab.is_visible("Was due Mar 2 · never checked in · reminded 2 days ago")
    expect tab.attribute(css(".bar.lapsed"), "style") == "left: 0%; width: 15%;"
    expect tab.attribute(css(".bar.unconfirmed"), "style") == "left: 15%; width: 85%;"
    expect tab.count(css(".line.outlook")) == 0
  })
}

// ## Reviewers who can't sign in

test "a disabled reviewer is marked until they're enabled, and their promise still counts"
    with test_tabs {
  play(() => {
    (editor, (ann, ann_id), (rae, rae_id)) = (signed_in("admin"), invited("ann"), invited("rae"))
    paper = add_paper(editor, "Moths", 1, [ann_id])
    editor.send(Server.reviewers.add(paper, rae_id, march(25)))
    promise_day(rae, paper, 25)
    wait(day)
    editor.send(Server.people.set_disabled(rae_id, true))

    tab = editor.open_tab("/manuscripts/{paper}")
    expect tab.texts(css(".reviewer .badge")) == ["Promised", "Disabled"]
    expect not tab.is_visible("Remind rae") and tab.is_visible("Expected by Mar 25")
    expect ann.open_tab("/papers").is_visible("Expected by Mar 25")

    editor.send(Server.people.set_disabled(rae_id, false))
    expect becomes_true(15s, () => tab.texts(css(".reviewer .badge")) == ["Promised"])
  })
}

test "a reviewer whose invitation was cancelled is marked, and can be released" with test_tabs {
  play(() => {
    editor = signed_in("admin")
    (paper, rae) = (add_paper(editor, "Moths", 1), invitee(editor, "rae"))
    editor.send(Server.reviewers.add(paper, rae, march(25)))
    editor.send(Server.people.cancel_invitation(rae))

    tab = editor.open_tab("/manuscripts/{paper}")
    expect tab.texts(css(".reviewer .badge")) == ["Not yet confirmed", "Invitation cancelled"]
    expect not tab.is_visible("Remind rae")
    tab.click("Release rae")
    tab.click("Release reviewer")
    expect tab.texts(css(".reviewer .badge")) == ["Released"]
  })
}

test "someone who can't sign in is only marked once their tick is taken back" with test_tabs {
  play(() => {
    editor = signed_in("admin")
    (paper, rae, sam) =
      (add_paper(editor, "Moths", 2), invitee(editor, "rae"), invitee(editor, "sam"))
    for (name, id) in [("rae", rae), ("sam", sam)] {
      editor.send(Server.reviewers.add(paper, id, march(25)))
      tick_review(editor, paper, name)
    }

    editor.send(Server.people.set_disabled(rae, true))
    editor.send(Server.people.cancel_invitation(sam))
    tab = editor.open_tab("/manuscripts/{paper}")
    expect row_on(tab, 1) == ["rae", "Received", "rae@example.com"]
    expect row_on(tab, 2) == ["sam", "Received"]
    expect editor.send(Server.reviewers.contacts(paper)).get(rae)
      == Contact.plain("rae@example.com")

    for name in ["rae", "sam"] {
      wait(1s)
      tab.click("Undo the tick for {name}")
    }

    expect row_on(tab, 1) == ["rae", "Not yet confirmed", "Disabled", "rae@example.com"]
    expect row_on(tab, 2) == ["sam", "Not yet confirmed", "Invitation cancelled"]
    expect not tab.is_visible("Remind rae") and not tab.is_visible("Remind sam")
    expect tab.texts(css(".history li:nth-child(-n + 2) :is(p, .address)"))
      == ["Admin took back the tick for sam", "rae@example.com", "Admin took back the tick for rae"]
  })
}

// A reviewer's name, their badges and any address.
fn row_on(tab: BrowserTab, number: Int) -> List<Text> {
  tab.texts(css(".reviewer:nth-child({number}) :is(strong, .badge, .address)"))
}

test "in every standing, just the awaited who can't sign in are marked, and Remind always works"
    with test_tabs {
  play(() => {
    (editor, account) = (signed_in("admin"), each(Account.all))
    id = account.open("rae")
    rae: TestClient? = if account.has_password { signed_in("rae") } else { none }

    // Someone who never accepted can't have promised or withdrawn.
    standings = Standing.all.filter(it => rae is not none or it is not (:promised | :withdrawn))
    ids = standings.map(it => add_paper(editor, it.name, 1))
    for i, standing in standings {
      if standing is :unconfirmed { continue }
      editor.send(Server.reviewers.add(ids[i], id, march(if standing is :lapsed { 2 } else { 25 })))
    }

    wait(day * 9)
    for i, standing in standings {
      match (standing, rae) {
        (:unconfirmed, _) => editor.send(Server.reviewers.add(ids[i], id, march(25)))
        (:received, _) => tick_review(editor, ids[i], "rae")
        (:released, _) => release_reviewer(editor, ids[i], "rae")
        (:promised, some(client)) => promise_day(client, ids[i], 25)
        (:withdrawn, some(client)) =>
          client.send(Server.check_ins.withdraw(seen_by(client, ids[i])))
        else => {}
      }
    }

    board_before = editor.send(Server.board.open())
    _ = account.finish(editor, "rae")
    expect editor.send(Server.board.open()) == board_before

    for i, standing in standings {
      expect reviewer_named(editor, ids[i], "rae").standing == standing
      marks: List<Text> = match (standing, account) {
        (:received | :withdrawn | :released, _) | (_, :in_use | :invited) => []
        (_, :disabled | :invited_and_disabled) => ["Disabled"]
        (_, :cancelled | :cancelled_and_invited_again) => ["Invitation cancelled"]
      }

      tab = editor.open_tab("/manuscripts/{ids[i]}")
      is_offered = tab.is_visible("Remind rae")
      expect is_offered == (editor.post_call(Server.reminders.send(ids[i], id)).status() == 200)
      expect tab.texts(css(".reviewer .badge"))[1..] == marks

      editor.send(Server.manuscripts.set_closed(ids[i], true))
      tab.reload()
      expect tab.count(css(".reviewer .badge")) == 1
      tab.close()
    }
  })
}
