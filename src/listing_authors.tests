// The Authors field. Whoever is left off a paper's authors may be shown its reviewers.
import test_tabs { css }
import server/scenarios
import ./account { signed_in }
import ./board
import ./main { play }
import ./manuscripts { add_paper, pick }
import ./papers
import ./people { invite_by_form, invited, invitee }

with scenarios, test_tabs

const pick_or_clear = "Pick that person from the list, or clear this field."

test "a paper isn't recorded while an author is typed but not picked" {
  play(() => {
    (editor, (eve, _)) = (signed_in("admin"), invited("eve", :editor))
    tab = editor.open_tab("/board/new")
    tab.type("Authors", "eve@example.com")
    tab.type("Title", "Moths")
    tab.type("Reference", "M-1")
    tab.click("Record manuscript")
    expect editor.send(Server.board.open()).rows.is_empty()
    expect tab.is_visible(pick_or_clear)
    expect ["Authors", "Title", "Reference"].map(field => tab.value(field))
      == ["eve@example.com", "Moths", "M-1"]

    pick(tab, "Authors", "eve")
    expect tab.value("Authors") == "" and not tab.is_visible(pick_or_clear)
    tab.click("Record manuscript")
    expect eve.send(Server.papers.mine()).papers.map(it => it.title) == ["Moths"]
    expect eve.send(Server.board.open()).rows.is_empty()
  })
}

test "an edit isn't saved by Enter or Save until the stranger who was typed has been invited" {
  play(() => {
    editor = signed_in("admin")
    paper = add_paper(editor, "Moths", 1, [invitee(editor, "ann")])
    tab = editor.open_tab("/manuscripts/{paper}/edit")
    tab.type("Title", "Tides")
    tab.type("Authors", "zed@example.com")
    tab.press_in("Authors", "enter")
    before = editor.send(Server.manuscripts.one(paper))
    expect before.details.title == "Moths" and before.authors == ["ann"]
    tab.click("Save")
    expect editor.send(Server.manuscripts.one(paper)) == before and tab.is_visible(pick_or_clear)

    invite_by_form(tab, "zed")
    expect tab.value("Authors") == "" and not tab.is_visible(pick_or_clear)
    tab.click("Save")
    expect tab.texts(css("h1")) == ["Tides"] and tab.is_visible("MS-Moths · ann and zed")
  })
}

test "nothing but spaces in Authors doesn't stop a save" {
  play(() => {
    editor = signed_in("admin")
    tab = editor.open_tab("/manuscripts/{add_paper(editor, "Moths", 1)}/edit")
    tab.type("Title", "Tides")
    tab.type("Authors", each("  ", "\u{a0}\u{3000}"))
    tab.click("Save")
    expect tab.texts(css("h1")) == ["Tides"]
  })
}
