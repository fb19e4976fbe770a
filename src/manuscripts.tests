import test_tabs { css }
import server/scenarios { anonymous, kill, start, wait }
import ./board
import ./helpers {
  add_paper, add_reviewer, invite_by_form, invited, invitee, joined, pick, set_authors, signed_in,
  tick_review,
}
import ./main { play }

with scenarios

test "only an editor can record or list papers" {
  play(() => {
    ann = joined("ann")
    expect add_paper(ann, "Moths", 2) fails e and e.kind is :forbidden
    expect ann.send(Server.board.open()) fails e and e.kind is :forbidden
    expect anonymous().send(Server.board.open()) fails e and e.kind is :signed_out
  })
}

test "an editor can't record their own paper, and doesn't see it on their board" {
  play(() => {
    (chief, (eve, eve_id)) = (signed_in("admin"), invited("eve", :editor))
    expect add_paper(eve, "Moths", 2, [eve_id]) fails e and e.message.contains("your own paper")
    _ = add_paper(chief, "Moths", 2, [eve_id])
    expect chief.send(Server.board.open()).rows.size == 1
    expect eve.send(Server.board.open()).rows.is_empty()
  })
}

test "a reference is used once, and each author has an account and is listed once" {
  play(() => {
    (editor, (_, ann)) = (signed_in("admin"), invited("ann"))
    _ = add_paper(editor, "Moths", 2)
    expect add_paper(editor, "MOTHS", 2) fails e
      and e.message == "Another manuscript has that reference."
    expect add_paper(editor, "Tides", 2, [ann, ann]) fails e and e.message.contains("listed twice")
    expect add_paper(editor, "Tides", 2, ["nobody"]) fails e and e.message.contains("an account")
  })
}

test "a paper is recorded once, even if it's sent again after the server is killed" {
  play(() => {
    editor = signed_in("admin")
    same_call = editor.with_header("idempotency-key", "k1")
    id = add_paper(same_call, "Moths", 2)
    kill()
    start([])
    expect add_paper(same_call, "Moths", 2) == id
    expect editor.send(Server.board.open()).rows.size == 1
  })
}

test "an editor can't change a paper that they wrote, or add themselves to another" {
  play(() => {
    (chief, (eve, eve_id)) = (signed_in("admin"), invited("eve", :editor))
    (own, other) = (add_paper(chief, "Moths", 2, [eve_id]), add_paper(chief, "Tides", 2))
    expect set_authors(eve, chief, own, []) fails e and e.kind is :not_found
    expect eve.send(Server.manuscripts.set_closed(own, true)) fails e and e.kind is :not_found
    expect set_authors(eve, chief, other, [eve_id]) fails e and e.kind is :forbidden
  })
}

// ## Through the page

test "an editor records a paper, with one author picked and one invited" with test_tabs {
  play(() => {
    (_, tab) = (invited("ann"), signed_in("admin").open_tab("/"))
    tab.click("New manuscript")
    tab.type("Title", "Moths")
    tab.type("Reference", "MS-1")
    tab.type("Reviews needed", "12")
    pick(tab, "Authors", "ann")
    invite_by_form(tab, "bo", name: "Bo Lund")
    tab.click("Record manuscript")
    expect tab.is_visible("Choose from 1 to 9 reviews.") and tab.value("Title") == "Moths"

    tab.type("Reviews needed", "3")
    tab.click("Record manuscript")
    expect tab.texts(css("h1")) == ["Moths"] and tab.is_visible("MS-1 · ann and Bo Lund")
  })
}

test "an author who is invited twice is listed once" with test_tabs {
  play(() => {
    tab = signed_in("admin").open_tab("/board/new")
    tab.type("Title", "Moths")
    tab.type("Reference", "MS-1")
    for name in ["ann", "bo", "ann"] { invite_by_form(tab, name) }
    tab.click("Record manuscript")
    expect tab.is_visible("MS-1 · ann and bo")
  })
}

test "one editor's edit doesn't overwrite another's unasked" with test_tabs {
  play(() => {
    (chief, (eve, _)) = (signed_in("admin"), invited("eve", :editor))
    address = "/manuscripts/{add_paper(chief, "Moths", 2)}/edit"
    (first, second) = (chief.open_tab(address), eve.open_tab(address))
    first.type("Title", "Night moths")
    second.type("Title", "Day moths")
    first.click("Save")
    second.click("Save")
    expect second.has_text(css("body"), "This changed to “Night moths” while you were editing")
    expect first.texts(css("h1")) == ["Night moths"]
  })
}

test "an editor is shown the authors that another saved, and nothing is saved until they choose"
    with test_tabs {
  play(() => {
    (chief, (eve, _)) = (signed_in("admin"), invited("eve", :editor))
    (ann, _) = (invitee(chief, "ann"), invitee(chief, "bo"))
    paper = add_paper(chief, "Moths", 1)
    tab = eve.open_tab("/manuscripts/{paper}/edit")
    pick(tab, "Authors", "bo")
    set_authors(chief, chief, paper, [ann])
    for _ in 0..2 {
      tab.click("Save")
      expect tab.is_visible("Keep mine") and tab.is_visible("Their list: ann")
      expect chief.send(Server.manuscripts.one(paper)).authors == ["ann"]
    }

    tab.click("Keep mine")
    tab.click("Save")
    expect tab.is_visible("MS-Moths · bo")
  })
}

// Whether Ann, Bo and Cy are listed.
type Listed = (Bool, Bool, Bool)
type Saves = List<Listed> where 1 <= it.size <= 2

fn names_in(listed: Listed) -> List<Text> {
  [("ann", listed.0), ("bo", listed.1), ("cy", listed.2)].filter(it => it.1).map(it => Text(it.0))
}

test "whenever an editor is asked whose authors to keep, they see the list that they'd get" (
  began: Listed,
  saves: Saves,
  has_heard: Bool,
) with test_tabs {
  set_time_limit(2m)
  play(() => {
    editor = signed_in("admin")
    ids = Map.of(["ann", "bo", "cy", "dee"], name => (Text(name), invitee(editor, name)))
    paper = add_paper(editor, "Moths", 1, names_in(began).map(name => ids[name]))
    tab = editor.open_tab("/manuscripts/{paper}/edit")
    pick(tab, "Authors", "dee")
    for saved in saves {
      set_authors(editor, editor, paper, names_in(saved).map(name => ids[name]))
      if has_heard { wait(10s) }
    }

    latest = saves.last() else panic("there's at least one")
    expect tab.texts(css(".their-authors")).is_empty()
    tab.click("Save")
    expect tab.is_visible("Use theirs") == (latest != began)
    if latest == began { return }

    told: Text = match names_in(latest) {
      [] => "Their list is empty."
      [only] => "Their list: {only}"
      [first, second] => "Their list: {first} and {second}"
      else => "Their list: ann, bo, and cy"
    }

    expect tab.texts(css(".their-authors")) == [told]
    tab.click("Use theirs")
    expect tab.texts(css(".their-authors")).is_empty()
    tab.click("Save")
    expect tab.texts(css("h1")) == ["Moths"]
    expect editor.send(Server.manuscripts.one(paper)).authors == names_in(latest)
  })
}

test "a closed paper leaves the board until it's reopened" with test_tabs {
  play(() => {
    editor = signed_in("admin")
    tab = editor.open_tab("/manuscripts/{add_paper(editor, "Moths", 2)}")
    tab.click("Close")
    tab.click("Close manuscript")
    expect editor.send(Server.board.open()).rows.is_empty()
    tab.click("Reopen")
    expect editor.send(Server.board.open()).rows.size == 1
  })
}

test "a paper can be made to need fewer reviews than it has, and be retitled once it's closed"
    with test_tabs {
  play(() => {
    (editor, (ann, ann_id)) = (signed_in("admin"), invited("ann"))
    paper = add_paper(editor, "Moths", 2, [ann_id])
    for name in ["rae", "sam"] {
      _ = add_reviewer(editor, paper, name, 20)
      tick_review(editor, paper, name)
    }

    desk = editor.open_tab("/manuscripts/{paper}")
    desk.click("Edit")
    desk.type("Reviews needed", "1")
    desk.click("Save")
    expect desk.is_visible("2 of 1 in hand")
    expect desk.is_visible("You have what you need for a decision.")
    tab = ann.open_tab("/papers")
    expect tab.is_visible("1 of 1 in hand") and tab.is_visible("It's with the editor now.")

    desk.click("Close")
    desk.click("Close manuscript")
    desk.click("Edit")
    desk.type("Title", "Tides")
    desk.click("Save")
    expect desk.texts(css("h1")) == ["Tides"]
    expect desk.texts(css(".reviewer .badge")) == ["Received", "Received"]
    tab.reload()
    expect tab.texts(css("article h2")) == ["Tides"]
    expect tab.is_visible("Review has ended. Any decision comes to you from the editor.")
  })
}
