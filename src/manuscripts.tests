import test_tabs { css }
import server/scenarios { TestClient, anonymous, kill, start }
import ./account { joined, signed_in }
import ./main { play }
import ./people { invited }

with scenarios

// Records a paper whose reference is "MS-" and its title, and returns its id.
pub fn add_paper(editor: TestClient, title: Str, needed: Int, author_ids: [Text] = []) -> Text {
  details = Details { reference: "MS-{title}", title, reviews_needed: needed, author_ids }
  editor.send(Server.manuscripts.add(details))
}

test "the board lists the papers that an editor has recorded" with test_tabs {
  play(() => {
    editor = signed_in("admin")
    _ = (add_paper(editor, "Moths", 2), add_paper(editor, "Tides", 3))
    expect editor.open_tab("/").texts(css("li")) == ["Moths needs 2", "Tides needs 3"]
  })
}

test "only an editor can record or list papers" {
  play(() => {
    ann = joined("ann")
    expect add_paper(ann, "Moths", 2) fails e and e.kind is :forbidden
    expect ann.send(Server.manuscripts.list()) fails e and e.kind is :forbidden
    expect anonymous().send(Server.manuscripts.list()) fails e and e.kind is :signed_out
  })
}

test "an editor can't record their own paper, and doesn't see it on their board" {
  play(() => {
    (chief, (eve, eve_id)) = (signed_in("admin"), invited("eve", :editor))
    expect add_paper(eve, "Moths", 2, [eve_id]) fails e and e.message.contains("your own paper")
    _ = add_paper(chief, "Moths", 2, [eve_id])
    expect chief.send(Server.manuscripts.list()).size == 1
    expect eve.send(Server.manuscripts.list()).is_empty()
  })
}

test "a reference is used once, and each author has an account and is listed once" {
  play(() => {
    (editor, (_, ann)) = (signed_in("admin"), invited("ann"))
    _ = add_paper(editor, "Moths", 2)
    expect add_paper(editor, "MOTHS", 2) fails e
      and e.message == "Another manuscript has that reference."
    expect add_paper(editor, "Tides", 2, [ann, ann]) fails e and e.message.contains("listed twice")
    expect add_paper(editor, "Tides", 2, ["nobody"]) fails e and e.message.contains("an account")
  })
}

test "a paper is recorded once, even if it's sent again after the server is killed" {
  play(() => {
    editor = signed_in("admin")
    same_call = editor.with_header("idempotency-key", "k1")
    id = add_paper(same_call, "Moths", 2)
    kill()
    start([])
    expect add_paper(same_call, "Moths", 2) == id
    expect editor.send(Server.manuscripts.list()).size == 1
  })
}
