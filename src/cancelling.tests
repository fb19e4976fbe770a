// Cancelling an invitation.
import tasks
import test_tabs { BrowserTab, css }
import server/scenarios { anonymous, checkpoint, day, kill, start, wait }
import ./account
import ./board
import ./helpers {
  add_paper, choose, id_of, invited, invitee, joined, mailed_code, march, newest_link,
  promise_by_link, release_reviewer, set_authors, signed_in, tick_review, untick_review, works,
}
import ./main { play }
import ./manuscripts
import ./people
import ./reset
import ./reviewers
import ./sample { Journal }

with scenarios, test_tabs

// ## What it does

test "cancelling an invitation ends its link and frees its address" {
  play(() => {
    (admin, since) = (signed_in("admin"), checkpoint())
    _ = invitee(admin, "ann")
    (code, office) = (mailed_code("ann", since), admin.open_tab("/people"))
    choose(office, "ann", "Cancel the invitation")
    office.click("Cancel invitation")
    expect office.texts(css("tbody td:nth-child(2)")) == ["admin@example.com"]
    expect anonymous().send(Server.reset.set_password(code, "a-password")) fails _
    expect joined("ann").send(Server.account.my_name()) == "ann"
    expect admin.send(Server.people.cancel_invitation(id_of(admin, "ann"))) fails e
      and e.code == "in_use"
  })
}

test "an author's invitation can't be cancelled, so they can't come back as a stranger" {
  play(() => {
    chief = signed_in("admin")
    (ann, bo) = (invitee(chief, "ann"), invitee(chief, "bo"))
    paper = add_paper(chief, "Moths", 2, [ann, bo])
    is_closed = each(false, true)
    chief.send(Server.manuscripts.set_closed(paper, is_closed))
    expect chief.send(Server.people.cancel_invitation(ann)) fails e
      and e.message.contains("listed as an author")

    chief.send(Server.manuscripts.set_closed(paper, false))
    (as_editor, id) = invited("ann", :editor)
    expect as_editor.send(Server.reviewers.panel(paper)) fails e and e.kind is :not_found
    expect chief.send(Server.reviewers.add(paper, id, march(9))) fails e
      and e.message.contains("an author of this paper")

    set_authors(chief, chief, paper, [ann])
    chief.send(Server.people.cancel_invitation(bo))
  })
}

test "a reviewer who comes back after a cancelled invitation isn't on the paper twice" {
  play(() => {
    chief = signed_in("admin")
    (paper, first) = (add_paper(chief, "Moths", 2), invitee(chief, "Rae"))
    chief.send(Server.reviewers.add(paper, first, march(9)))
    is_received = each(false, true)
    if is_received { tick_review(chief, paper, "Rae") }

    // They're cancelled twice, and come back with the address in another case.
    chief.send(Server.people.cancel_invitation(first))
    chief.send(Server.people.cancel_invitation(invitee(chief, "Rae")))
    kill()
    start([])
    _ = if each(false, true) { joined("rae") } else { invited("rae").0 }
    rae = id_of(chief, "rae")
    expect chief.send(Server.reviewers.add(paper, rae, march(9))) fails e
      and e.message.contains("under a cancelled invitation")
    expect set_authors(chief, chief, paper, [rae]) fails e
      and e.message.contains("is reviewing this paper")
    chief.send(Server.reviewers.add(add_paper(chief, "Tides", 2), rae, march(9)))

    if is_received { untick_review(chief, paper, "Rae") }

    release_reviewer(chief, paper, "Rae")
    chief.send(Server.reviewers.add(paper, rae, march(9)))
    expect chief.send(Server.reviewers.add(paper, first, march(9))) fails e
      and e.message.contains("can't sign in")
  })
}

test "a reviewer is known again if an accent in their address is typed another way" {
  play(() => {
    chief = signed_in("admin")
    (paper, first) = (add_paper(chief, "Moths", 2), invitee(chief, "zo\u{eb}"))
    expect invitee(chief, "zoe\u{308}") == first

    chief.send(Server.reviewers.add(paper, first, march(9)))
    chief.send(Server.people.cancel_invitation(first))
    expect chief.send(Server.reviewers.add(paper, invitee(chief, "zoe\u{308}"), march(9))) fails e
      and e.message.contains("under a cancelled invitation")
  })
}

test "if an invitation is cancelled just as they're made an author, one of the two is refused" {
  play(() => {
    (chief, (eve, _)) = (signed_in("admin"), invited("eve", :editor))
    ann = invitee(chief, "ann")
    details = manuscripts.Details { reference: "MS-1", title: "Moths", author_ids: [ann] }
    racing = [
      chief.new_call(Server.people.cancel_invitation(ann)),
      eve.new_call(Server.manuscripts.add(details)),
    ]
    simulate(only: [], () => {
      is_saved = tasks.map_index(2, i => racing[i].send().status() == 200)
      expect is_saved[0] != is_saved[1]
      expect chief.send(Server.board.open()).rows.size == Int(is_saved[1])
    })
  })
}

// ## The question on People
// A reviewer who only uses links is still "Invited" there.

fn question_on(tab: BrowserTab) -> List<Text> { tab.texts(css("dialog :is(h2, p)")) }

test "cancelling a working reviewer's invitation asks first, and declining changes nothing" {
  play(() => {
    Journal { editor, moths, rae_id, first_link, .. } = Journal()
    promise_by_link(first_link, 25)
    (tab, everyone) = (editor.open_tab("/people"), editor.send(Server.people.list()))
    choose(tab, "rae", "Cancel the invitation")
    expect works(first_link)
    expect question_on(tab) == [
      "Cancel this invitation?",
      "rae@example.com owes 1 review. Their check-in links will end for good.",
    ]

    if each(false, true) { tab.press("escape") } else { tab.click("Keep invitation") }
    wait(1m)
    expect works(first_link) and editor.send(Server.people.list()) == everyone

    choose(tab, "rae", "Cancel the invitation")
    tab.click("Cancel invitation")
    expect not works(first_link) and tab.texts(css("tbody .name")) == ["Admin", "ann"]
    expect editor.send(Server.reviewers.contacts(moths)).get(rae_id) == reviewers.Contact.cancelled
  })
}

test "someone who owes nothing is asked about too" {
  play(() => {
    editor = Journal().editor
    _ = invitee(editor, "zed")
    tab = editor.open_tab("/people")
    choose(tab, "zed", "Cancel the invitation")
    expect question_on(tab)
      .has("zed@example.com owes no reviews. Their check-in links will end for good.")
  })
}

test "the question says how many of the reviews owed are overdue" {
  play(() => {
    editor = signed_in("admin")
    rae = invitee(editor, "rae")
    for (title, due) in [("Moths", 3), ("Tides", 25)] {
      editor.send(Server.reviewers.add(add_paper(editor, title, 1), rae, march(due)))
    }

    wait(day * 3)
    tab = editor.open_tab("/people")
    choose(tab, "rae", "Cancel the invitation")
    expect question_on(tab)
      .has("rae@example.com owes 2 reviews, 1 overdue. Their check-in links will end for good.")
  })
}

type Owed = Int where 1 <= it <= 3

// This presses whatever the menu has, including any choice that's added later.
test "no one press on People ends a link for good, and a question says whose and what they owe" (
  has_password: Bool,
  is_disabled: Bool,
  owed: Owed,
) {
  set_time_limit(2m)
  play(() => {
    (editor, since) = (signed_in("admin"), checkpoint())
    rae = if has_password { invited("rae").1 } else { invitee(editor, "rae") }
    for n in 0..owed {
      editor.send(Server.reviewers.add(add_paper(editor, "Moths {n}", 1), rae, march(25)))
    }

    link = newest_link("rae", "Moths 0", since)
    editor.send(Server.people.set_disabled(rae, is_disabled))
    tab = editor.open_tab("/people")
    tab.click("Change rae@example.com")
    for choice in tab.texts(css("[role=menuitem]")) {
      tab.reload()
      choose(tab, "rae", choice)
      if question_on(tab) is [_, detail] {
        expect detail.starts_with("rae@example.com owes {owed} review")
        tab.press("escape")
      }

      // Whatever else it did can be undone.
      expect editor.send(Server.people.list()).any(it => it.id == rae)
      editor.send(Server.people.set_role(rae, :member))
      editor.send(Server.people.set_disabled(rae, false))
      expect works(link)
      editor.send(Server.people.set_disabled(rae, is_disabled))
    }
  })
}

// This needs layout, so it runs in Chromium.
test "a phone cuts none of a long address off the question" {
  play(() => {
    (editor, name) = (signed_in("admin"), "wilhelmina.featherstonehaugh.of.the.zoology.department")
    _ = invitee(editor, name)
    tab = editor.open_tab("/people")
    tab.resize(320, 600)
    choose(tab, name, "Cancel the invitation")
    expect question_on(tab).size == 2 and not tab.overflows_horizontally(css("dialog, dialog p"))
  })
}
