import test_tabs { BrowserTab, css }
import server/scenarios { Checkpoint, TestClient, becomes_true, checkpoint, day, wait }
import ./check_ins
import ./helpers {
  add_paper, invited, invitee, march, newest_link, pick, promise_by_link, release_reviewer, seen_by,
  signed_in, tick_review, untick_review,
}
import ./main { play }
import ./manuscripts
import ./people
import ./reviewers
import ./roles { Role }

with scenarios, test_tabs

// It's March 1. Ann wrote every paper, and Sam reviews nothing. Rae is down for Moths on March 10,
// Tides on March 25 and Owls on April 20.
data Workloads {
  editor: TestClient,
  rae: TestClient,
  ann_id: Text,
  rae_id: Text,
  sam_id: Text,
  moths: Text,
  tides: Text,
  owls: Text,
  bats: Text,
  since: Checkpoint,
}

const april_20 = 51

fn Workloads.new() -> Workloads {
  (editor, (rae, rae_id), (_, sam_id)) = (signed_in("admin"), invited("rae"), invited("sam"))
  (ann_id, since) = (invitee(editor, "ann"), checkpoint())
  [moths, tides, owls, bats] = ["Moths", "Tides", "Owls", "Bats"].map(
    title => add_paper(editor, title, 2, [ann_id])
  ) else panic("there are four")
  for (paper, due) in [(moths, 10), (tides, 25), (owls, april_20)] {
    editor.send(Server.reviewers.add(paper, rae_id, march(due)))
  }

  Workloads { editor, rae, ann_id, rae_id, sam_id, moths, tides, owls, bats, since }
}

// Each row of People, as its name and what it has under "Reviews owed".
fn rows_of(tab: BrowserTab) -> List<Text> {
  figures = tab.texts(css("tbody td:nth-child(4)"))
  var rows = List<Text>()
  for i, name in tab.texts(css("tbody .name")) { rows.push("{name}: {figures[i]}") }
  rows
}

fn matches_for(tab: BrowserTab, field: Str, words: Str) -> List<Text> {
  tab.type(field, words)
  tab.texts(css("[role=option]"))
}

// What follows someone's address and name when they're searched for from a paper's screen.
fn told_of(editor: TestClient, paper: Str, name: Str) -> Text {
  tab = editor.open_tab("/manuscripts/{paper}")
  [label] = matches_for(tab, "Reviewer", "{name}@") else panic("there isn't just one match")
  tab.close()
  Text(label.strip_prefix("{name}@example.com · {name} · ") else panic("it has no load"))
}

test "a match for a reviewer says what they owe, which includes the paper that's on the screen" {
  play(() => {
    Workloads { editor, moths, bats, .. } = Workloads()
    expect matches_for(editor.open_tab("/manuscripts/{each(bats, moths)}"), "Reviewer", "example")
      == [
        "admin@example.com · Admin · Owes no reviews",
        "ann@example.com · ann · Owes no reviews",
        "rae@example.com · rae · Owes 3 reviews",
        "sam@example.com · sam · Owes no reviews",
      ]
  })
}

test "a quiet reviewer's reviews are owed, and one is overdue until its date is moved" {
  play(() => {
    Workloads { editor, bats, since, .. } = Workloads()
    wait(day * 9)
    expect told_of(editor, bats, "rae") == "Owes 3 reviews"
    wait(day)
    expect told_of(editor, bats, "rae") == "Owes 3 reviews, 1 overdue"
    promise_by_link(newest_link("rae", "Moths", since), 30)
    expect told_of(editor, bats, "rae") == "Owes 3 reviews"
  })
}

test "a review isn't owed while it's received, withdrawn or released" {
  play(() => {
    Workloads { editor, rae, rae_id, moths, tides, owls, bats, .. } = Workloads()
    wait(day * 10)
    tick_review(editor, moths, "rae")
    expect told_of(editor, bats, "rae") == "Owes 2 reviews"

    untick_review(editor, moths, "rae")
    rae.send(Server.check_ins.withdraw(seen_by(rae, tides)))
    release_reviewer(editor, owls, "rae")
    expect told_of(editor, bats, "rae") == "Owes 1 review, 1 overdue"

    editor.send(Server.reviewers.add(tides, rae_id, march(25)))
    expect told_of(editor, bats, "rae") == "Owes 2 reviews, 1 overdue"
  })
}

test "a review isn't owed while its paper is closed" {
  play(() => {
    Workloads { editor, moths, bats, .. } = Workloads()
    wait(day * 10)
    editor.send(Server.manuscripts.set_closed(moths, true))
    expect told_of(editor, bats, "rae") == "Owes 2 reviews"
    editor.send(Server.manuscripts.set_closed(moths, false))
    expect told_of(editor, bats, "rae") == "Owes 3 reviews, 1 overdue"
  })
}

test "someone who is disabled keeps their figure, and nobody is refused for being busy" {
  play(() => {
    Workloads { editor, rae_id, bats, .. } = Workloads()
    wait(day)
    editor.send(Server.people.set_disabled(rae_id, true))
    expect rows_of(editor.open_tab("/people")).has("rae: 3")
    tab = editor.open_tab("/manuscripts/{bats}")
    expect matches_for(tab, "Reviewer", "rae@").is_empty()

    editor.send(Server.people.set_disabled(rae_id, false))
    pick(tab, "Reviewer", "rae")
    tab.click("Add reviewer")
    expect tab.texts(css(".reviewer strong")) == ["rae"]
    expect tab.count(css("dialog, .alert, .field-error")) == 0
    expect matches_for(tab, "Reviewer", "rae") == ["rae@example.com · rae · Owes 4 reviews"]
  })
}

test "someone who has been picked is added, even if their load has changed meanwhile" {
  play(() => {
    Workloads { editor, sam_id, moths, bats, .. } = Workloads()
    tab = editor.open_tab("/manuscripts/{bats}")
    pick(tab, "Reviewer", "sam")
    editor.send(Server.reviewers.add(moths, sam_id, march(25)))
    wait(30s)
    tab.click("Add reviewer")
    expect tab.texts(css(".reviewer strong")) == ["sam"]
  })
}

test "a match for an author has no load" {
  play(() => {
    Workloads { editor, bats, .. } = Workloads()
    tab = editor.open_tab(each("/board/new", "/manuscripts/{bats}/edit"))
    expect matches_for(tab, "Authors", "rae") == ["rae@example.com · rae"]
    expect matches_for(tab, "Authors", "sam") == ["sam@example.com · sam"]
  })
}

// This needs layout, so it runs in Chromium.
test "a phone cuts off no load, however long the name and the address" {
  play(() => {
    Workloads { editor, bats, .. } = Workloads()
    email = "wilhelmina.featherstonehaugh@zoology.university.example"
    _ = editor.send(Server.people.invite("Wilhelmina Featherstonehaugh", email))
    wait(day * 10)
    tab = editor.open_tab("/manuscripts/{bats}")
    for width in [390, 320] {
      tab.resize(width, 800)
      for words in ["rae", "wilhelmina"] {
        expect matches_for(tab, "Reviewer", words).size == 1
        box = tab.bounding_box(css("[role=option]"))
        expect box.x >= 0.0 and box.x + box.width <= F64(width)
        expect not tab.overflows_horizontally(css("[role=option]"))
      }
    }
  })
}

test "People gives everyone a figure, and a review is overdue from the UTC day after its date" {
  play(() => {
    editor = Workloads().editor
    first = editor.open_tab("/people")
    expect rows_of(first) == ["Admin: 0", "ann: 0", "rae: 3", "sam: 0"]
    first.close()

    wait(march(11).start_of_day() - 1m - Clock.now())
    tab = editor.open_tab("/people")
    expect rows_of(tab).has("rae: 3")
    expect becomes_true(2m, () => rows_of(tab).has("rae: 3 (1 overdue)"))
  })
}

test "People sorts by the number owed, and its search doesn't read that" {
  play(() => {
    Workloads { editor, ann_id, sam_id, moths, tides, .. } = Workloads()
    for paper in [moths, tides] { editor.send(Server.reviewers.add(paper, sam_id, march(5))) }
    una = invitee(editor, "una")
    for n in 0..10 {
      paper = add_paper(editor, "Ferns {n}", 1, [ann_id])
      editor.send(Server.reviewers.add(paper, una, march(april_20)))
    }

    wait(day * 10)
    tab = editor.open_tab("/people")
    tab.click("Reviews owed")
    expect rows_of(tab)[2..] == ["sam: 2 (2 overdue)", "rae: 3 (1 overdue)", "una: 10"]
    tab.click("Reviews owed")
    expect rows_of(tab)[..3] == ["una: 10", "rae: 3 (1 overdue)", "sam: 2 (2 overdue)"]
    tab.type(css("input[type=search]"), "10")
    expect becomes_true(5s, () => rows_of(tab).is_empty())
  })
}

test "an editor's figures leave out a paper that she wrote, and another editor's don't" {
  play(() => {
    Workloads { editor, rae_id, sam_id, bats, .. } = Workloads()
    (eve, eve_id) = invited("eve", each(Role.editor, Role.admin))
    own = add_paper(editor, "Ferns", 2, [eve_id])
    for id in [rae_id, sam_id] { editor.send(Server.reviewers.add(own, id, march(5))) }
    wait(day * 10)
    expect rows_of(eve.open_tab("/people"))[3..] == ["rae: 3 (1 overdue)", "sam: 0"]
    expect rows_of(editor.open_tab("/people"))[3..] == ["rae: 4 (2 overdue)", "sam: 1 (1 overdue)"]
    expect told_of(eve, bats, "sam") == "Owes no reviews"
    expect told_of(editor, bats, "sam") == "Owes 1 review, 1 overdue"
  })
}

test "an editor with an open paper is told that it's left out, even if it has no reviewers" {
  play(() => {
    Workloads { editor, bats, .. } = Workloads()
    (eve, eve_id) = invited("eve", :editor)
    _ = add_paper(editor, "Ferns", 2, [eve_id])
    address: Text = each("/people", "/manuscripts/{bats}")
    notice = "The reviews owed that you see leave out your own papers."
    expect eve.open_tab(address).is_visible(notice)
    expect not editor.open_tab(address).is_visible(notice)
  })
}

test "someone who comes back after a cancelled invitation still owes its reviews, once each" {
  play(() => {
    Workloads { editor, moths, tides, bats, .. } = Workloads()
    first = invitee(editor, "Una")
    editor.send(Server.reviewers.add(moths, first, march(5)))
    editor.send(Server.people.cancel_invitation(first))
    editor.send(Server.people.cancel_invitation(invitee(editor, "Una")))
    una = invitee(editor, "una")
    editor.send(Server.reviewers.add(tides, una, march(25)))
    wait(day * 10)
    expect told_of(editor, bats, "una") == "Owes 2 reviews, 1 overdue"
    expect rows_of(editor.open_tab("/people"))[3..] == ["sam: 0", "una: 2 (1 overdue)"]

    release_reviewer(editor, moths, "Una")
    expect told_of(editor, bats, "una") == "Owes 1 review"
    editor.send(Server.reviewers.add(moths, una, march(25)))
    expect told_of(editor, bats, "una") == "Owes 2 reviews"
  })
}
