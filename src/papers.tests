import test_tabs { css }
import server/scenarios { TestClient, anonymous, becomes_true, day, wait }
import server/two_worlds
import ./check_ins
import ./helpers {
  add_paper, add_promise, add_reviewer, change_name, invited, invitee, joined, march, seen_by,
  seen_now, set_authors, signed_in, tick_review,
}
import ./main { play }
import ./manuscripts
import ./people
import ./reviewers

with scenarios

test "an author's date follows the promises as they lapse, arrive and go quiet" with test_tabs {
  play(() => {
    (editor, (ann, ann_id)) = (signed_in("admin"), invited("ann"))
    paper = add_paper(editor, "Moths", 3, [ann_id])
    _ = (add_promise(editor, paper, "rae", 25), add_promise(editor, paper, "sam", 3))
    tab = ann.open_tab("/")
    expect tab.is_visible("No date yet") and tab.is_visible("0 of 3 in hand, 2 promised")
    expect tab.is_visible("A date needs 1 more reviewer to confirm.")
    expect tab.count(css(".slots span")) == 3 and tab.count(css(".slots .promised")) == 2

    _ = (add_promise(editor, paper, "tom", 28), add_promise(editor, paper, "uma", 12))
    expect becomes_true(15s, () => tab.is_visible("Expected by Mar 25"))
    expect tab.is_visible("That's in 24 days, if the reviewers keep to their word.")
    expect tab.is_visible("0 of 3 in hand, 3 promised")
    tab.close()

    wait(day * 3)  // Sam's date passes.
    tick_review(editor, paper, "uma")
    later = ann.open_tab("/papers")
    expect later.is_visible("Expected by Mar 28") and later.is_visible("1 of 3 in hand, 2 promised")
    expect later.count(css(".slots .received")) == 1 and later.count(css(".slots .promised")) == 2
    later.close()

    wait(day * 12)  // Rae and Tom go quiet.
    expect ann.open_tab("/papers").is_visible("A date needs 2 more reviewers to confirm.")
  })
}

test "an author sees just their own papers, with the closed ones last" with test_tabs {
  play(() => {
    (editor, (ann, ann_id)) = (signed_in("admin"), invited("ann"))
    ids = ["Moths", "Tides", "Ferns"].map(title => add_paper(editor, title, 1, [ann_id]))
    _ = add_paper(editor, "Someone else's", 1)
    for name in ["rae", "sam"] {
      _ = add_promise(editor, ids[0], name, 9)
      tick_review(editor, ids[0], name)
    }

    editor.send(Server.manuscripts.set_closed(ids[2], true))
    tab = ann.open_tab("/papers")
    expect tab.texts(css("article h2")) == ["Tides", "Moths", "Ferns"]
    expect tab.texts(css(".headline")) == ["No date yet", "All reviews are in"]
    expect tab.texts(css(".tally")) == ["0 of 1 in hand", "1 of 1 in hand"]
    expect joined("bo").open_tab("/papers").count(css("article")) == 0
  })
}

test "a released reviewer who is made an author sees the paper only as an author" {
  play(() => {
    editor = signed_in("admin")
    paper = add_paper(editor, "Moths", 1)
    rae = add_promise(editor, paper, "rae", 9)
    seen = seen_now(editor, paper, "rae")
    editor.send(Server.reviewers.release(seen))
    set_authors(editor, editor, paper, [seen.value.reviewer_id])
    expect rae.send(Server.check_ins.mine()).finished.is_empty()
    expect rae.send(Server.papers.mine()).papers.size == 1
  })
}

// The test can only try an editor's calls if they have a paper that those work on.
fn give_work(editor: TestClient) {
  paper = add_paper(editor, "Tides", 2)
  for name in ["tom", "uma"] { _ = add_reviewer(editor, paper, name, 9) }
  tick_review(editor, paper, "tom")
}

// Each of these plays a scene twice, changing only a secret. The outsiders then make every call,
// including any that's added later, and the test fails if a reply differs. Eve is an editor too.

test "authors can't tell who is reviewing their paper" {
  set_time_limit(5m)
  two_worlds.run(play, worlds => {
    (chief, (ann, ann_id), (eve, eve_id)) =
      (signed_in("admin"), invited("ann"), invited("eve", :editor))
    ((_, rae), (_, sam)) = (invited("rae"), invited("sam"))
    paper = add_paper(chief, "Moths", 1, [ann_id, eve_id])
    give_work(eve)
    _ = worlds.secretly_either(
      owner: chief,
      outsiders: [ann, eve, anonymous()],
      () => chief.post_call(Server.reviewers.add(paper, rae, march(9))),
      () => chief.post_call(Server.reviewers.add(paper, sam, march(9))),
    )

    // The test finds no invitation to cancel by itself.
    zed = invitee(chief, "zed")
    for outsider in [ann, eve, anonymous()] {
      for id in [rae, sam, zed] {
        expect outsider.send(Server.people.cancel_invitation(id)) fails _
      }
    }
  })
}

test "an editor can't find their own paper's reviewer by cancelling invitations" {
  set_time_limit(5m)
  is_closed = each(false, true)
  two_worlds.run(play, worlds => {
    (chief, (eve, eve_id)) = (signed_in("admin"), invited("eve", :editor))
    (rae, sam) = (invitee(chief, "rae"), invitee(chief, "sam"))
    paper = add_paper(chief, "Moths", 1, [eve_id])
    give_work(eve)
    _ = worlds.secretly_either(
      owner: chief,
      outsiders: [eve],
      () => chief.post_call(Server.reviewers.add(paper, rae, march(9))),
      () => chief.post_call(Server.reviewers.add(paper, sam, march(9))),
    )

    chief.send(Server.manuscripts.set_closed(paper, is_closed))
    expect eve.post_call(Server.people.cancel_invitation(rae)).status()
      == if is_closed { 200 } else { 403 }
    eve.send(Server.reviewers.add(add_paper(eve, "Ferns", 1), invitee(eve, "rae"), march(9)))
  })
}

test "authors and other reviewers can't tell what a reviewer's note says" {
  set_time_limit(5m)
  two_worlds.run(play, worlds => {
    (chief, (ann, ann_id), (eve, eve_id)) =
      (signed_in("admin"), invited("ann"), invited("eve", :editor))
    paper = add_paper(chief, "Moths", 2, [ann_id, eve_id])
    (rae, sam) = (add_promise(chief, paper, "rae", 9), add_promise(chief, paper, "sam", 9))
    give_work(eve)
    seen = seen_by(rae, paper)
    _ = worlds.secretly_either(
      owner: rae,
      outsiders: [ann, eve, sam],
      () => rae.post_call(Server.check_ins.promise(seen, march(12), "It's brilliant")),
      () => rae.post_call(Server.check_ins.promise(seen, march(12), "It's dreadful")),
    )

    undoing = Server.reviewers.undo_tick(seen_now(chief, paper, "rae"))
    for outsider in [ann, eve, sam] {
      expect outsider.send(undoing) fails _
      change_name(outsider, "Kim")
    }
  })
}
