// Anyone may join, and may give any name. So an editor has only the address to go by.
import calls { Seen }
import test_tabs { BrowserTab, css, open_tab }
import server/scenarios { TestClient, anonymous, checkpoint, wait }
import ./check_ins
import ./helpers {
  Account, add_paper, change_name, invited, march, newest_link, promise_by_link, seen_at, seen_by,
  signed_in,
}
import ./links
import ./main { play }
import ./manuscripts
import ./people
import ./reviewers

with scenarios, test_tabs

const bob = "bob@other.example"

const disguise: Text =
  "Rae Park (rae@uni.example) · Owes no reviews{"\u{2003}".repeat(45)}Bob Jones"

const option = "[role=option]"

// Opens a screen that has this field.
fn open_picker(field: Str) -> BrowserTab {
  editor = signed_in("admin")
  editor.open_tab(
    if field == "Authors" { "/board/new" } else { "/manuscripts/{add_paper(editor, "Moths", 1)}" }
  )
}

test "an address that's only in someone's name has no match" {
  play(() => {
    _ = signed_in("admin").send(Server.people.invite(disguise, bob))
    field = each("Reviewer", "Authors")
    tab = open_picker(field)
    tab.type(field, "rae@uni.example")
    expect tab.is_visible("No matches") and tab.count(css(option)) == 0
  })
}

test "an address that's only in someone's name finds nobody on People" {
  play(() => {
    editor = signed_in("admin")
    _ = editor.send(Server.people.invite(disguise, bob))
    tab = editor.open_tab("/people")
    for (words, found) in [("rae@uni.example", 0), ("Rae Park", 1), (bob, 1)] {
      tab.type(css("input[type=search]"), words)
      wait(1s)
      expect tab.count(css("td.address")) == found
    }
  })
}

test "a match and a picked reviewer start with the true address, which a phone has in sight" {
  play(() => {
    _ = signed_in("admin").send(Server.people.invite(disguise, bob))
    field = each("Reviewer", "Authors")
    tab = open_picker(field)
    tab.resize(390, 800)
    for words in ["other.example", "Rae Park"] {
      tab.type(field, words)
      expect tab.texts(css(option)) is [only] and only.starts_with("{bob} ")
      box = tab.bounding_box(css(option))
      expect box.x >= 0.0 and box.x + box.width <= 390.0
      expect not tab.overflows_horizontally(css(option))
    }

    tab.click(css(option))
    if field == "Reviewer" { expect tab.value(field).starts_with("{bob} ") }
  })
}

// What a name can be made of, to pass for someone else or to push the rest out of sight.
table Piece     | text: Str {
  raes_address  | "rae@uni.example"
  sams_address  | "sam@uni.example"
  raes_name     | "Rae Park"
  at_sign       | "@"
  dot           | " · "
  bracket       | " ("
  blanks        | "\u{2003}\u{2003}\u{2003}\u{2003}\u{2003}\u{2003}\u{2003}\u{2003}\u{2003}\u{2003}"
  long_word     | "WWWWWWWWWWWWWWWWWWWW"
  right_to_left | "\u{202e}"
}

type Pieces = List<Piece> where it.size <= 4

fn name_from(pieces: Pieces) -> Text { "{pieces.map(it => it.text).join("")}x" }

const addresses: List<Text> = [bob, "sam@uni.example", "zoe@lab.example"]

fn invite_all(names: [Pieces; 3]) {
  editor = signed_in("admin")
  for i, address in addresses {
    _ = editor.send(Server.people.invite(name_from(names[i]), address))
  }
}

test "whatever people are called, words with an @ find just those whose address has them" (
  names: [Pieces; 3],
) {
  play(() => {
    invite_all(names)
    editor = signed_in("admin")
    for words in ["rae@uni.example", "sam@uni.example", "@uni", "e@", "x bob@"] {
      expect editor.send(Server.people.search(words)).map(it => it.email).sorted()
        == addresses.filter(it => it.contains(words))
    }
  })
}

test "whatever people are called, words with an @ find the same on People" (names: [Pieces; 3]) {
  set_time_limit(2m)
  play(() => {
    invite_all(names)
    tab = signed_in("admin").open_tab("/people")
    for words in ["rae@uni.example", "sam@uni.example", "@uni", "e@"] {
      tab.type(css("input[type=search]"), words)
      wait(1s)
      expect tab.texts(css("td.address")).sorted() == addresses.filter(it => it.contains(words))
    }
  })
}

test "whatever people are called, the address that starts a match is that of whoever it adds" (
  names: [Pieces; 3],
  is_author: Bool,
) {
  set_time_limit(2m)
  play(() => {
    invite_all(names)
    (editor, field) = (signed_in("admin"), if is_author { "Authors" } else { "Reviewer" })
    paper = add_paper(editor, "Moths", 1)
    tab = editor.open_tab(
      if is_author { "/manuscripts/{paper}/edit" } else { "/manuscripts/{paper}" }
    )
    tab.resize(390, 800)
    tab.type(field, ".example")
    firsts = tab.texts(css(option)).map(it => Text(it.cut(' ').0))
    expect firsts.sorted() == addresses
    expect tab.bounding_boxes(css(option)).all(box => box.x >= 0.0 and box.x + box.width <= 390.0)
    expect not tab.overflows_horizontally(css(option))

    tab.click(css("{option}:first-child"))
    if not is_author { expect tab.value(field).starts_with("{firsts[0]} ") }
    tab.click(if is_author { "Save" } else { "Add reviewer" })
    added = if is_author {
      editor.send(Server.manuscripts.one(paper)).details.author_ids
    } else {
      editor.send(Server.reviewers.panel(paper)).reviewers.map(it => it.version.reviewer_id)
    }

    expect added
      == editor.send(Server.people.list()).filter(it => it.email == firsts[0]).map(it => it.id)
  })
}

// ## A paper's screen

test "namesakes are told apart by address, even after a renaming, and only by their editors" {
  play(() => {
    (editor, (ann, ann_id), since) = (signed_in("admin"), invited("ann"), checkpoint())
    (paper, weis) = (add_paper(editor, "Moths", 2, [ann_id]), [invited("wei1"), invited("wei2")])
    for (wei, id) in weis {
      change_name(wei, "Wei Zhang")
      editor.send(Server.reviewers.add(paper, id, march(25)))
    }

    tab = editor.open_tab("/manuscripts/{paper}")
    expect tab.texts(css(".reviewer strong")) == ["Wei Zhang", "Wei Zhang"]
    expect tab.texts(css(".reviewer .address")) == ["wei1@example.com", "wei2@example.com"]

    first = weis[0].0
    first.send(Server.check_ins.withdraw(seen_by(first, paper), "No time"))
    change_name(first, "Sam")
    tab.reload()
    expect tab.texts(css(".history p"))
      == ["Sam withdrew", "Admin added Wei Zhang, for Mar 25", "Admin added Sam, for Mar 25"]
    expect tab.texts(css(".history .address"))
      == ["wei1@example.com", "wei2@example.com", "wei1@example.com"]

    link = newest_link("wei2", "Moths", since)
    for outside in [ann.open_tab("/papers"), open_tab("/check-in#{link}")] {
      expect outside.is_visible("Moths")
      expect not outside.screen().contains("wei")
        and not outside.received_text().contains("@example.com")
    }
  })
}

type Ending = awaited | promised | withdrawn | received | released

data Seat { name: Pieces, ending: Ending, account: Account }

test "whatever became of a reviewer, their row and entries give their own address and fit a phone" (
  seats: [Seat; 2],
  is_closed: Bool,
) {
  set_time_limit(2m)
  play(() => {
    (editor, since) = (signed_in("admin"), checkpoint())
    paper = add_paper(editor, "Moths", 2)
    var by_id = Map<Text, List<Text>>(), entries = List<List<Text>>()
    for i, seat in seats {
      login: Text = "{"reviewer".repeat(1 + 6 * i)}{i}"
      id = seat.account.open(login, name: name_from(seat.name))
      editor.send(Server.reviewers.add(paper, id, march(25)))
      end_review(editor, paper, id, seat.ending, newest_link(login, "Moths", since))
      _ = seat.account.finish(editor, login)
      by_id[id] = if seat.account.is_cancelled { [] } else { ["{login}@example.com"] }
      for _ in 0..(if seat.ending is :awaited { 1 } else { 2 }) { entries.insert(0, by_id[id]) }
      wait(1s)
    }

    editor.send(Server.manuscripts.set_closed(paper, is_closed))
    tab = editor.open_tab("/manuscripts/{paper}")
    tab.resize(390, 800)
    for i, row in editor.send(Server.reviewers.panel(paper)).reviewers {
      expect tab.texts(css(".reviewer:nth-child({i + 1}) .address"))
        == by_id[row.version.reviewer_id]
    }

    for i, shown in entries {
      expect tab.texts(css(".history li:nth-child({i + 1}) .address")) == shown
    }

    expect not tab.overflows_horizontally(css("html, .reviewer, .history li, .address"))
  })
}

fn end_review(editor: TestClient, paper: Str, reviewer_id: Str, ending: Ending, link: Str) {
  seen = Seen.of(reviewers.Version {
    manuscript_id: paper,
    reviewer_id,
    revision: seen_at(link).value.revision,
  })

  match ending {
    :awaited => {}
    :promised => promise_by_link(link, 20)
    :withdrawn => anonymous().send(Server.links.withdraw(link, seen_at(link)))
    :received => editor.send(Server.reviewers.tick_off(seen))
    :released => editor.send(Server.reviewers.release(seen))
  }
}
