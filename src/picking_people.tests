// These need layout, so they run in Chromium. The simulated browser clicks a button that's covered.
import test_tabs { BrowserTab, css }
import server/scenarios { wait }
import ./account { signed_in }
import ./main { play }
import ./manuscripts { add_paper }

with scenarios, test_tabs

const invite = "Invite someone new"

test "one click invites a stranger whose address was typed as a reviewer or an author" {
  play(() => {
    editor = signed_in("admin")
    paper = add_paper(editor, "Moths", 1)
    (address, field) = each(("/manuscripts/{paper}", "Reviewer"), ("/board/new", "Authors"))
    tab = editor.open_tab(address)
    tab.type(field, "zed@example.com")
    expect tab.is_visible("No matches")
    expect not tab.bounding_box(invite).overlaps(tab.bounding_box(css(".floating-panel")))
    tab.click(invite)
    expect tab.is_visible("Their email")
  })
}
