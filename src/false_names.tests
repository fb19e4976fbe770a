// Anyone may join, and may give any name. So an editor has only the address to go by.
import test_tabs { BrowserTab, css }
import server/scenarios
import ./account { signed_in }
import ./main { play }
import ./manuscripts { add_paper }
import ./people

with scenarios, test_tabs

const bob = "bob@other.example"

const disguise: Text =
  "Rae Park (rae@uni.example) · Owes no reviews{"\u{2003}".repeat(45)}Bob Jones"

const option = "[role=option]"

// Opens a screen that has this field.
fn open_picker(field: Str) -> BrowserTab {
  editor = signed_in("admin")
  editor.open_tab(
    if field == "Authors" { "/board/new" } else { "/manuscripts/{add_paper(editor, "Moths", 1)}" }
  )
}

test "an address that's only in someone's name has no match" {
  play(() => {
    _ = signed_in("admin").send(Server.people.invite(disguise, bob))
    field = each("Reviewer", "Authors")
    tab = open_picker(field)
    tab.type(field, "rae@uni.example")
    expect tab.is_visible("No matches") and tab.count(css(option)) == 0
  })
}

test "a match and a picked reviewer start with the true address, which a phone has in sight" {
  play(() => {
    _ = signed_in("admin").send(Server.people.invite(disguise, bob))
    field = each("Reviewer", "Authors")
    tab = open_picker(field)
    tab.resize(390, 800)
    for words in ["other.example", "Rae Park"] {
      tab.type(field, words)
      expect tab.texts(css(option)) is [only] and only.starts_with("{bob} ")
      box = tab.bounding_box(css(option))
      expect box.x >= 0.0 and box.x + box.width <= 390.0
      expect not tab.overflows_horizontally(css(option))
    }

    tab.click(css(option))
    if field == "Reviewer" { expect tab.value(field).starts_with("{bob} ") }
  })
}
