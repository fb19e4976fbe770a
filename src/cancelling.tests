// Cancelling an invitation on People. A reviewer who only uses links is still "Invited" there.
import test_tabs { BrowserTab, css }
import server/scenarios { checkpoint, day, wait }
import ./helpers {
  add_paper, choose, invited, invitee, march, newest_link, promise_by_link, signed_in, works,
}
import ./main { play }
import ./people
import ./reviewers
import ./sample { Journal }

with scenarios, test_tabs

fn question_on(tab: BrowserTab) -> List<Text> { tab.texts(css("dialog :is(h2, p)")) }

test "cancelling a working reviewer's invitation asks first, and declining changes nothing" {
  play(() => {
    Journal { editor, moths, rae_id, first_link, .. } = Journal()
    promise_by_link(first_link, 25)
    (tab, everyone) = (editor.open_tab("/people"), editor.send(Server.people.list()))
    choose(tab, "rae", "Cancel the invitation")
    expect works(first_link)
    expect question_on(tab) == [
      "Cancel this invitation?",
      "rae@example.com owes 1 review. Their check-in links will end for good.",
    ]

    if each(false, true) { tab.press("escape") } else { tab.click("Keep invitation") }
    wait(1m)
    expect works(first_link) and editor.send(Server.people.list()) == everyone

    choose(tab, "rae", "Cancel the invitation")
    tab.click("Cancel invitation")
    expect not works(first_link) and tab.texts(css("tbody .name")) == ["Admin", "ann"]
    expect editor.send(Server.reviewers.barred(moths)).get(rae_id) == reviewers.Bar.cancelled
  })
}

test "someone who owes nothing is asked about too" {
  play(() => {
    editor = Journal().editor
    _ = invitee(editor, "zed")
    tab = editor.open_tab("/people")
    choose(tab, "zed", "Cancel the invitation")
    expect question_on(tab)
      .has("zed@example.com owes no reviews. Their check-in links will end for good.")
  })
}

test "the question says how many of the reviews owed are overdue" {
  play(() => {
    editor = signed_in("admin")
    rae = invitee(editor, "rae")
    for (title, due) in [("Moths", 3), ("Tides", 25)] {
      editor.send(Server.reviewers.add(add_paper(editor, title, 1), rae, march(due)))
    }

    wait(day * 3)
    tab = editor.open_tab("/people")
    choose(tab, "rae", "Cancel the invitation")
    expect question_on(tab)
      .has("rae@example.com owes 2 reviews, 1 overdue. Their check-in links will end for good.")
  })
}

type Owed = Int where 1 <= it <= 3

// This presses whatever the menu has, including any choice that's added later.
test "no one press on People ends a link for good, and a question says whose and what they owe" (
  has_password: Bool,
  is_disabled: Bool,
  owed: Owed,
) {
  set_time_limit(2m)
  play(() => {
    (editor, since) = (signed_in("admin"), checkpoint())
    rae = if has_password { invited("rae").1 } else { invitee(editor, "rae") }
    for n in 0..owed {
      editor.send(Server.reviewers.add(add_paper(editor, "Moths {n}", 1), rae, march(25)))
    }

    link = newest_link("rae", "Moths 0", since)
    editor.send(Server.people.set_disabled(rae, is_disabled))
    tab = editor.open_tab("/people")
    tab.click("Change rae@example.com")
    for choice in tab.texts(css("[role=menuitem]")) {
      tab.reload()
      choose(tab, "rae", choice)
      if question_on(tab) is [_, detail] {
        expect detail.starts_with("rae@example.com owes {owed} review")
        tab.press("escape")
      }

      // Whatever else it did can be undone.
      expect editor.send(Server.people.list()).any(it => it.id == rae)
      editor.send(Server.people.set_role(rae, :member))
      editor.send(Server.people.set_disabled(rae, false))
      expect works(link)
      editor.send(Server.people.set_disabled(rae, is_disabled))
    }
  })
}

// This needs layout, so it runs in Chromium.
test "a phone cuts none of a long address off the question" {
  play(() => {
    (editor, name) = (signed_in("admin"), "wilhelmina.featherstonehaugh.of.the.zoology.department")
    _ = invitee(editor, name)
    tab = editor.open_tab("/people")
    tab.resize(320, 600)
    choose(tab, name, "Cancel the invitation")
    expect question_on(tab).size == 2 and not tab.overflows_horizontally(css("dialog, dialog p"))
  })
}
