// These need layout, so they run in Chromium. The simulated browser clicks a button that's covered.
import test_tabs { css }
import server/scenarios
import ./helpers { add_paper, invite_by_form, invitee, signed_in }
import ./main { play }

with scenarios, test_tabs

const invite = "Invite someone new"

test "one click invites a stranger whose address was typed as a reviewer or an author" {
  play(() => {
    editor = signed_in("admin")
    paper = add_paper(editor, "Moths", 1)
    (address, field) = each(("/manuscripts/{paper}", "Reviewer"), ("/board/new", "Authors"))
    tab = editor.open_tab(address)
    tab.type(field, "zed@example.com")
    expect tab.is_visible("No matches")
    expect not tab.bounding_box(invite).overlaps(tab.bounding_box(css(".floating-panel")))
    invite_by_form(tab, "zed", name: "Zed")
    if field == "Reviewer" {
      tab.click("Add reviewer")
      expect tab.texts(css(".reviewer strong")) == ["Zed"]
    } else {
      tab.type("Title", "Tides")
      tab.type("Reference", "MS-2")
      tab.click("Record manuscript")
      expect tab.is_visible("MS-2 · Zed")
    }
  })
}

// A desk, a tablet, two phones, and a phone whose keyboard is up, where a list opens upward.
const windows = [(1280, 800), (720, 900), (390, 800), (320, 568), (390, 300)]

// A stranger's address may be part of other people's, so a list of matches mustn't hide it either.
test "inviting is in sight and takes one tap, whatever the window and whatever a search finds" {
  set_time_limit(3m)
  play(() => {
    editor = signed_in("admin")
    for name in ["ali", "bli", "cli", "dli", "eli", "fli", "gli", "hli"] {
      _ = invitee(editor, name)
    }

    authors = ["Annika.Sorensen", "Bo.Lindqvist", "Cyrus.Vandermeer"].map(it => invitee(editor, it))
    paper = add_paper(editor, "Moths", 1, authors)
    (address, field) = each(
      ("/manuscripts/{paper}", "Reviewer"),
      ("/board/new", "Authors"),
      ("/manuscripts/{paper}/edit", "Authors"),
    )

    tab = editor.open_tab(address)
    for (width, height) in windows {
      tab.resize(width, height)
      for typed in ["zed@example.com", "li@example.com"] {
        tab.type(field, typed)
        (link, list) = (tab.bounding_box(invite), tab.bounding_box(css(".floating-panel")))
        expect not link.overlaps(list) and not tab.overflows_horizontally(css("html"))
        expect link.y >= 0.0 and link.y + link.height <= F64(height)
        tab.tap(invite)
        expect tab.is_visible("Their email")
        tab.press("escape")
      }
    }
  })
}
