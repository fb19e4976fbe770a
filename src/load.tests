import test_tabs { BrowserTab, css }
import server/scenarios { Checkpoint, TestClient, becomes_true, checkpoint, day, wait }
import ./account { signed_in }
import ./main { play }
import ./manuscripts { add_paper }
import ./people { invited, invitee }
import ./review { march }
import ./roles { Role }
import ./reviewers

with scenarios, test_tabs

// The ticket's journal, on March 1. Ann wrote every paper, and Sam reviews nothing. Rae is down for
// Moths on March 10, Tides on March 25 and Owls on April 20.
data Journal {
  editor: TestClient,
  rae: TestClient,
  ann_id: Text,
  rae_id: Text,
  sam_id: Text,
  moths: Text,
  tides: Text,
  owls: Text,
  bats: Text,
  since: Checkpoint,
}

const april_20 = 51

fn Journal.new() -> Journal {
  (editor, (rae, rae_id), (_, sam_id)) = (signed_in("admin"), invited("rae"), invited("sam"))
  (ann_id, since) = (invitee(editor, "ann"), checkpoint())
  [moths, tides, owls, bats] = ["Moths", "Tides", "Owls", "Bats"].map(
    title => add_paper(editor, title, 2, [ann_id])
  ) else panic("there are four")
  for (paper, due) in [(moths, 10), (tides, 25), (owls, april_20)] {
    editor.send(Server.reviewers.add(paper, rae_id, march(due)))
  }

  Journal { editor, rae, ann_id, rae_id, sam_id, moths, tides, owls, bats, since }
}

// Each row of People, as its name and what it has under "Reviews owed".
fn rows_of(tab: BrowserTab) -> List<Text> {
  figures = tab.texts(css("tbody td:nth-child(4)"))
  var rows = List<Text>()
  for i, name in tab.texts(css("tbody .name")) { rows.push("{name}: {figures[i]}") }
  rows
}

test "People gives everyone a figure, and a review is overdue from the UTC day after its date" {
  play(() => {
    editor = Journal().editor
    first = editor.open_tab("/people")
    expect rows_of(first) == ["Admin: 0", "ann: 0", "rae: 3", "sam: 0"]
    first.close()

    wait(march(11).start_of_day() - 1m - Clock.now())
    tab = editor.open_tab("/people")
    expect rows_of(tab).has("rae: 3")
    expect becomes_true(2m, () => rows_of(tab).has("rae: 3 (1 overdue)"))
  })
}

test "People sorts by the number owed, and its search doesn't read that" {
  play(() => {
    Journal { editor, ann_id, sam_id, moths, tides, .. } = Journal()
    for paper in [moths, tides] { editor.send(Server.reviewers.add(paper, sam_id, march(5))) }
    una = invitee(editor, "una")
    for n in 0..10 {
      paper = add_paper(editor, "Ferns {n}", 1, [ann_id])
      editor.send(Server.reviewers.add(paper, una, march(april_20)))
    }

    wait(day * 10)
    tab = editor.open_tab("/people")
    tab.click("Reviews owed")
    expect rows_of(tab)[2..] == ["sam: 2 (2 overdue)", "rae: 3 (1 overdue)", "una: 10"]
    tab.click("Reviews owed")
    expect rows_of(tab)[..3] == ["una: 10", "rae: 3 (1 overdue)", "sam: 2 (2 overdue)"]
    tab.type(css("input[type=search]"), "10")
    expect becomes_true(5s, () => rows_of(tab).is_empty())
  })
}

test "an editor's figures leave out a paper that she wrote, and another editor's don't" {
  play(() => {
    Journal { editor, rae_id, sam_id, .. } = Journal()
    (eve, eve_id) = invited("eve", each(Role.editor, Role.admin))
    own = add_paper(editor, "Ferns", 2, [eve_id])
    for id in [rae_id, sam_id] { editor.send(Server.reviewers.add(own, id, march(5))) }
    wait(day * 10)
    expect rows_of(eve.open_tab("/people"))[3..] == ["rae: 3 (1 overdue)", "sam: 0"]
    expect rows_of(editor.open_tab("/people"))[3..] == ["rae: 4 (2 overdue)", "sam: 1 (1 overdue)"]
  })
}
