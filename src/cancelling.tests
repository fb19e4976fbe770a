// Cancelling an invitation on People. A reviewer who only uses links is still "Invited" there.
import test_tabs { BrowserTab, css }
import server/scenarios { wait }
import ./links { Journal, promise_by_link, works }
import ./main { play }
import ./people { invitee }
import ./reviewers

with scenarios, test_tabs

fn choose(tab: BrowserTab, name: Str, choice: Str) {
  tab.click("Change {name}@example.com")
  tab.click(choice)
}

fn question_on(tab: BrowserTab) -> List<Text> { tab.texts(css("dialog :is(h2, p)")) }

test "cancelling a working reviewer's invitation asks first, and declining changes nothing" {
  play(() => {
    Journal { editor, moths, rae_id, first_link, .. } = Journal()
    promise_by_link(first_link, 25)
    (tab, everyone) = (editor.open_tab("/people"), editor.send(Server.people.list()))
    choose(tab, "rae", "Cancel the invitation")
    expect works(first_link)
    expect question_on(tab) == [
      "Cancel this invitation?",
      "rae@example.com owes 1 review. Their check-in links will end for good.",
    ]

    if each(false, true) { tab.press("escape") } else { tab.click("Keep invitation") }
    wait(1m)
    expect works(first_link) and editor.send(Server.people.list()) == everyone

    choose(tab, "rae", "Cancel the invitation")
    tab.click("Cancel invitation")
    expect not works(first_link) and tab.texts(css("tbody .name")) == ["Admin", "ann"]
    expect editor.send(Server.reviewers.barred(moths)).get(rae_id) == reviewers.Bar.cancelled
  })
}

test "someone who owes nothing is asked about too" {
  play(() => {
    editor = Journal().editor
    _ = invitee(editor, "zed")
    tab = editor.open_tab("/people")
    choose(tab, "zed", "Cancel the invitation")
    expect question_on(tab)
      .has("zed@example.com owes no reviews. Their check-in links will end for good.")
  })
}
