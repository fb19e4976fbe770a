// The page that a link opens. links.tests has the calls behind it.
import test_tabs { BrowserTab, css, open_blank_tab, open_tab }
import server/scenarios { day, wait }
import ./board
import ./helpers {
  add_paper, invited, is_like_made_up, links_to, march, newest_link, release_reviewer,
  reviewer_named, tick_review, untick_review, works,
}
import ./history
import ./main { play }
import ./manuscripts
import ./reviewers
import ./sample { Journal }

with scenarios, test_tabs

fn open_link(code: Str, browser: Str = "phone") -> BrowserTab {
  open_tab("/check-in#{code}", browser: browser)
}

fn move_date(tab: BrowserTab, due: Str, note: Str = "") {
  tab.click(
    if tab.is_visible("Give a new date") { "Give a new date" } else { "Move it, or add a note" }
  )
  tab.type("Delivery date", due)
  tab.type("Note to the editors (optional)", note)
  tab.click("Promise this date")
}

fn all_text(tab: BrowserTab) -> Text { tab.texts(css("body")).join("") }

const not_working = "This link doesn't work"

test "a reviewer whose invitation has expired confirms by link, and is still only invited" {
  play(() => {
    Journal { editor, ann, moths, first_link, .. } = Journal()
    wait(day * 8)
    tab = open_link(first_link)
    expect tab.texts(css("article hgroup > *")) == ["Moths", "MS-Moths"]
    expect tab.is_visible("Due Mar 25") and tab.is_visible("Gone quiet")
    expect editor.send(Server.board.open()).rows[0].vacancies == 1
    expect editor.send(Server.history.of_manuscript(moths)).size == 1

    tab.click("Confirm Mar 25")
    expect tab.is_visible("That's in 16 days. Check in again by Mar 23.")
      and tab.is_visible("Promised")
    expect ann.open_tab("/papers").is_visible("Expected by Mar 25")
    expect editor.send(Server.board.open()).rows[0].vacancies == 0
    desk = editor.open_tab("/manuscripts/{moths}")
    expect desk.texts(css(".history p"))
      == ["rae confirmed Mar 25 by link", "Admin added rae, for Mar 25"]
    desk.visit("/people")
    expect desk.texts(css("tbody td:nth-child(1)")) == ["Admin", "ann", "rae Invited"]
    tab.visit("/reviews")
    expect tab.is_visible("Sign in") and not tab.screen().contains("Moths")
  })
}

test "a link's page is sent no note, name or address, and works for 30 days after its mail" {
  play(() => {
    Journal { editor, moths, rae_id, first_link, since, .. } = Journal()
    first = open_link(first_link)
    move_date(first, "2027-04-20", note: "In the field")
    expect first.is_visible("That's in 50 days. Check in again by Mar 15.")
    desk = editor.open_tab("/manuscripts/{moths}")
    expect desk.texts(css("blockquote")) == ["In the field"]
    expect desk.is_visible("rae moved the date from Mar 25 to Apr 20 by link")

    again = open_link(first_link, browser: "laptop")
    expect again.is_visible("Due Apr 20") and again.received_text().contains("MS-Moths")
    for secret in ["In the field", "\"rae\"", "\"ann\"", "Admin", "@example.com", rae_id] {
      expect not again.received_text().contains(secret)
    }

    for tab in [first, desk, again] { tab.close() }
    wait(day * 12)
    [_, reminder] = links_to("rae", "Moths", since) else panic("not two links")
    wait(day * 18)
    expect open_link(first_link).is_visible("Due Apr 20")
    wait(day)
    expect is_like_made_up(first_link)
      and all_text(open_link(first_link)) == all_text(open_link("x"))
    wait(day * 11)
    expect works(reminder)
    wait(day)
    expect is_like_made_up(reminder)
  })
}

test "a note of 1,001 characters is refused, and one of 1,000 is saved whole" {
  play(() => {
    Journal { editor, moths, first_link, .. } = Journal()
    (tab, letter) = (open_link(first_link), each("n", "é"))
    move_date(tab, "2027-03-25", note: letter.repeat(1_001))
    expect tab.is_visible("Keep the note to 1,000 characters.")
    expect editor.send(Server.history.of_manuscript(moths)).size == 1

    tab.type("Note to the editors (optional)", letter.repeat(1_000))
    tab.click("Promise this date")
    expect reviewer_named(editor, moths, "rae").standing is :promised
    expect editor.send(Server.history.of_manuscript(moths)).map(it => it.note)
      == [letter.repeat(1_000), ""]
  })
}

test "someone who withdraws by link is told so, and it doesn't work again" {
  play(() => {
    Journal { editor, moths, first_link, .. } = Journal()
    tab = open_link(first_link)
    tab.click("Withdraw")
    tab.type("Note to the editors (optional)", "I know the author")
    tab.set_network(each(:ok, :lost_reply(1)))
    tab.click("Yes, withdraw")
    wait(5s)
    expect tab.texts(css("h1")) == ["You've withdrawn"] and not tab.screen().contains("I know")
    desk = editor.open_tab("/manuscripts/{moths}")
    expect desk.is_visible("rae withdrew by link") and desk.is_visible("I know the author")
    tab.visit("/check-in#{first_link}")
    expect tab.texts(css("h1")) == [not_working]
  })
}

test "a page that was open on a link saves nothing once that has ended and been undone" {
  play(() => {
    Journal { editor, moths, rae_id, first_link, .. } = Journal()
    tab = open_link(first_link)
    match each("release", "close", "tick") {
      "release" => {
        release_reviewer(editor, moths, "rae")
        editor.send(Server.reviewers.add(moths, rae_id, march(25)))
      }
      "close" => for it in [true, false] { editor.send(Server.manuscripts.set_closed(moths, it)) }
      else => {
        tick_review(editor, moths, "rae")
        untick_review(editor, moths, "rae")
      }
    }

    before = editor.send(Server.history.of_manuscript(moths))
    tab.click("Confirm Mar 25")
    expect tab.texts(css("h1")) == [not_working] and not tab.screen().contains("Moths")
    expect not tab.screen().contains("Thank you")
    expect editor.send(Server.history.of_manuscript(moths)) == before
  })
}

test "someone who is signed in is told to sign out first, unless the link is their own" {
  play(() => {
    (Journal { editor, ann, moths, first_link, since, .. }, (sam, sam_id)) =
      (Journal(), invited("sam"))
    editor.send(Server.reviewers.add(moths, sam_id, march(10)))
    own = sam.open_tab("/check-in#{newest_link("sam", "Moths", since)}")
    own.click("Confirm Mar 10")
    expect own.is_visible("That's in 9 days. You needn't check in again.")

    tab = [editor, ann][each(0, 1)].open_tab("/check-in#{first_link}")
    expect tab.texts(css("h1")) == ["Sign out first"] and not tab.received_text().contains("Moths")
    expect not all_text(tab).contains(first_link)
    tab.click("Sign out")
    tab.click("Confirm Mar 25")
    expect tab.is_visible("Confirmed today")
    expect since.places_reached(first_link) == [:mail("rae@example.com")]
  })
}

test "a reviewer whose session has run out isn't asked for a password by their link" {
  play(() => {
    (Journal { editor, moths, since, .. }, (sam, sam_id)) = (Journal(), invited("sam"))
    editor.send(Server.reviewers.add(moths, sam_id, march(60)))
    sam.open_tab("/reviews").close()
    wait(day * 32)
    tab = sam.open_tab("/check-in#{newest_link("sam", "Moths", since)}")
    tab.click("Confirm Apr 29")
    expect tab.is_visible("Confirmed today") and not tab.is_visible("Your session has ended.")
  })
}

test "a confirmation from a device that shows an old date is refused" {
  play(() => {
    Journal { editor, moths, first_link, .. } = Journal()
    (phone, laptop) = (open_link(first_link), open_link(first_link, browser: "laptop"))
    move_date(phone, "2027-04-02")
    laptop.click("Confirm Mar 25")
    expect laptop.is_visible("Due Apr 2") and not laptop.screen().contains("Thank you")
    expect reviewer_named(editor, moths, "rae").due == march(33)
    expect editor.send(Server.history.of_manuscript(moths)).size == 2
  })
}

// This needs layout, so it runs in Chromium.
test "a link's page and its dialogs fit a phone, even with the longest title" {
  play(() => {
    Journal { editor, rae_id, since, .. } = Journal()
    details = manuscripts.Details { reference: "W".repeat(30), title: "Moth".repeat(75) }
    editor.send(
      Server.reviewers.add(editor.send(Server.manuscripts.add(details)), rae_id, march(25))
    )
    tab = open_blank_tab()
    tab.add_touch_screen()
    tab.resize(320, 568)
    tab.visit("/check-in#{newest_link("rae", "MothMoth", since)}")
    for label in ["Confirm Mar 25", "Move it, or add a note", "Withdraw"] {
      expect tab.bounding_box(label).height >= 40.0
    }

    expect not tab.overflows_horizontally(css("html"))
    for (opening, saving) in [
      ("Move it, or add a note", "Promise this date"),
      ("Withdraw", "Yes, withdraw"),
    ] {
      tab.tap(opening)
      expect not tab.overflows_horizontally(css("dialog"))
      tab.tap(saving)
      wait(10s)
    }

    expect tab.texts(css("h1")) == ["You've withdrawn"]
  })
}

test "a second link that's opened in the same tab shows its own review" {
  play(() => {
    Journal { editor, moths, rae_id, first_link, since, .. } = Journal()
    editor.send(Server.reviewers.add(add_paper(editor, "Tides", 1), rae_id, march(9)))
    tab = open_link(first_link)
    tab.visit("/check-in#{newest_link("rae", "Tides", since)}")
    tab.click("Confirm Mar 9")
    expect tab.is_visible("Confirmed today") and not tab.screen().contains("Moths")
    expect reviewer_named(editor, moths, "rae").standing is :unconfirmed
  })
}
