// The Authors field. Whoever is left off a paper's authors may be shown its reviewers.
import test_tabs { BrowserTab, css }
import unicode
import server/scenarios { checkpoint, wait }
import ./board
import ./check_ins
import ./helpers {
  Account, add_paper, add_reviewer, invite_by_form, invited, invitee, march, pick, seen_by,
  signed_in,
}
import ./history
import ./main { play }
import ./manuscripts { Details }
import ./papers
import ./people
import ./reviewers
import ./roles { Role }

with scenarios, test_tabs

const pick_or_clear = "Pick that person from the list, or clear this field."

test "a paper isn't recorded while an author is typed but not picked" {
  play(() => {
    (editor, (eve, _)) = (signed_in("admin"), invited("eve", :editor))
    tab = editor.open_tab("/board/new")
    tab.type("Authors", "eve@example.com")
    tab.type("Title", "Moths")
    tab.type("Reference", "M-1")
    tab.click("Record manuscript")
    expect editor.send(Server.board.open()).rows.is_empty()
    expect tab.is_visible(pick_or_clear)
    expect ["Authors", "Title", "Reference"].map(field => tab.value(field))
      == ["eve@example.com", "Moths", "M-1"]

    pick(tab, "Authors", "eve")
    expect tab.value("Authors") == "" and not tab.is_visible(pick_or_clear)
    tab.click("Record manuscript")
    expect eve.send(Server.papers.mine()).papers.map(it => it.title) == ["Moths"]
    expect eve.send(Server.board.open()).rows.is_empty()
  })
}

test "an edit isn't saved by Enter or Save until the stranger who was typed has been invited" {
  play(() => {
    editor = signed_in("admin")
    paper = add_paper(editor, "Moths", 1, [invitee(editor, "ann")])
    tab = editor.open_tab("/manuscripts/{paper}/edit")
    tab.type("Title", "Tides")
    tab.type("Authors", "zed@example.com")
    tab.press_in("Authors", "enter")
    before = editor.send(Server.manuscripts.one(paper))
    expect before.details.title == "Moths" and before.authors == ["ann"]
    tab.click("Save")
    expect editor.send(Server.manuscripts.one(paper)) == before and tab.is_visible(pick_or_clear)

    invite_by_form(tab, "zed")
    expect tab.value("Authors") == "" and not tab.is_visible(pick_or_clear)
    tab.click("Save")
    expect tab.texts(css("h1")) == ["Tides"] and tab.is_visible("MS-Moths · ann and zed")
  })
}

test "nothing but spaces in Authors doesn't stop a save" {
  play(() => {
    editor = signed_in("admin")
    tab = editor.open_tab("/manuscripts/{add_paper(editor, "Moths", 1)}/edit")
    tab.type("Title", "Tides")
    tab.type("Authors", each("  ", "\u{a0}\u{3000}"))
    tab.click("Save")
    expect tab.texts(css("h1")) == ["Tides"]
  })
}

test "words that Back puts in Authors again stop a save too" {
  play(() => {
    tab = signed_in("admin").open_tab("/board/new")
    tab.type("Title", "Moths")
    tab.type("Reference", "M-1")
    tab.type("Authors", "zed@example.com")
    tab.click("People")
    tab.back()
    tab.click("Record manuscript")
    expect tab.is_visible(pick_or_clear) and tab.value("Title") == "Moths"
  })
}

// Zed has no account until he's invited.
type Someone = ann | bo | zed

type Move =
  | type_address(Someone)
  | type_spaces
  | clear
  | pick_by_mouse(Someone)
  | pick_by_keys(Someone)
  | invite(Someone)
  | give_up_inviting
  | remove(Someone)
  | escape
  | backspace
  | leave_and_return
  | reload

type Moves = List<Move> where it.size <= 4
type Tries = List<Moves> where 1 <= it.size <= 3

test "however Authors was filled in, a save keeps everyone that it shows or saves nothing" (
  is_new: Bool,
  is_by_enter: Bool,
  tries: Tries,
) {
  set_time_limit(3m)
  play(() => {
    editor = signed_in("admin")
    (ann, _) = (invitee(editor, "ann"), invitee(editor, "bo"))
    tab = editor.open_tab(
      if is_new { "/board/new" } else { "/manuscripts/{add_paper(editor, "Moths", 1, [ann])}/edit" }
    )

    // A save that's stopped is followed by more moves.
    for moves in tries {
      for move in moves { make(tab, move) }
      tab.type("Title", "Tides")
      tab.type("Reference", "M-1")
      (words, shown) = (tab.value("Authors"), chips(tab))
      if is_by_enter { tab.press_in("Authors", "enter") } else { tab.click(css("form .primary")) }
      saved = editor.send(Server.board.open()).rows.first_where(it => it.title == "Tides")
      expect (saved is not none) == unicode.trim(words).is_empty()
      if saved is some(row) {
        expect editor.send(Server.manuscripts.one(row.id)).authors.sorted() == shown
        return
      }

      expect tab.is_visible(pick_or_clear) and tab.value("Title") == "Tides"
      expect tab.value("Authors") == words and chips(tab) == shown
    }
  })
}

fn chips(tab: BrowserTab) -> List<Text> {
  Someone.all.map(it => Text(it.name)).filter(name => tab.is_visible("Remove: {name}"))
}

fn make(tab: BrowserTab, move: Move) {
  match move {
    :type_address(someone) => tab.type("Authors", "{someone.name}@example.com")
    :type_spaces => tab.type("Authors", "  ")
    :clear => tab.type("Authors", "")
    :pick_by_mouse(someone) | :pick_by_keys(someone) => {
      tab.type("Authors", "{someone.name}@")
      if tab.count(css("[role=option]")) == 0 { return }
      if move is :pick_by_mouse(_) {
        tab.click(css("[role=option]"))
      } else {
        for key in ["arrowdown", "enter"] { tab.press(key) }
      }

      expect tab.value("Authors") == "" and chips(tab).has(someone.name)
    }
    :invite(someone) => {
      invite_by_form(tab, someone.name)
      expect tab.value("Authors") == "" and chips(tab).has(someone.name)
    }
    :give_up_inviting => {
      tab.click("Invite someone new")
      tab.press("escape")
    }
    :remove(someone) => if chips(tab).has(someone.name) { tab.click("Remove: {someone.name}") }
    :escape => tab.press_in("Authors", "escape")
    :backspace => tab.press_in("Authors", "backspace")
    :leave_and_return => {
      tab.click("People")
      tab.back()
    }
    :reload => tab.reload()
  }
}

// ## People who can't sign in

test "a disabled editor is listed as an author, and sees no reviewers once she's enabled" {
  play(() => {
    (chief, (editor, _), (_, eve_id)) =
      (signed_in("admin"), invited("ed", :editor), invited("eve", :editor))
    chief.send(Server.people.set_disabled(eve_id, true))
    (tab, since) = (editor.open_tab("/board/new"), checkpoint())
    tab.type("Title", "Moths")
    tab.type("Reference", "M-1")
    tab.type("Authors", "eve@example.com")
    expect tab.texts(css("[role=option]")) == ["eve@example.com · eve · Disabled"]
    tab.click(css("[role=option]"))
    tab.click("Record manuscript")
    expect tab.is_visible("M-1 · eve")
    tab.type("Reviewer", "eve@example.com")
    expect tab.is_visible("No matches")

    paper = editor.send(Server.board.open()).rows[0].id
    rae = add_reviewer(editor, paper, "rae", 20)
    rae.send(Server.check_ins.promise(seen_by(rae, paper), march(20), "Weak methods"))
    wait(1m)
    expect since.outgoing_calls("MAIL eve@example.com").is_empty()
    expect chief.send(Server.people.list()).any(it => it.id == eve_id and it.is_disabled)

    chief.send(Server.people.set_disabled(eve_id, false))
    eve = signed_in("eve")
    expect eve.send(Server.papers.mine()).papers.map(it => it.title) == ["Moths"]
    expect eve.send(Server.reviewers.panel(paper)) fails e and e.kind is :not_found
    expect eve.send(Server.history.of_manuscript(paper)) fails e and e.kind is :not_found
  })
}

test "whatever someone's account, each field offers them just when the server would take them" {
  play(() => {
    (chief, (editor, _)) = (signed_in("admin"), invited("ed", :editor))
    (moths, tides) = (add_paper(editor, "Moths", 1), add_paper(editor, "Tides", 1))
    (editing, adding) =
      (editor.open_tab("/manuscripts/{moths}/edit"), editor.open_tab("/manuscripts/{tides}"))
    account = each(Account.all)
    for role in Role.all {
      name: Text = "an-{role.name}"
      chief.send(Server.people.set_role(account.open(name), role))
      id = account.finish(chief, name)

      editing.type("Authors", "{name}@example.com")
      adding.type("Reviewer", "{name}@example.com")
      (as_author, as_reviewer) =
        (editing.texts(css("[role=option]")), adding.texts(css("[role=option]")))
      details = Details { reference: name, title: "Owls", author_ids: [id] }
      expect as_author.size
        == Int(editor.post_call(Server.manuscripts.add(details)).status() == 200)
      expect as_author.all(it => it.ends_with("Disabled") == account.is_disabled)
      expect as_reviewer.size
        == Int(editor.post_call(Server.reviewers.add(tides, id, march(9))).status() == 200)
    }
  })
}
