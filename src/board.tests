import test_tabs { BrowserTab, css }
import server/scenarios
import ./helpers { add_paper, add_promise, release_reviewer, signed_in }
import ./main { play }
import ./manuscripts
import ./sample { busy_journal }

with scenarios

fn column(tab: BrowserTab, number: Int) -> List<Text> {
  tab.texts(css("tbody td:nth-child({number})"))
}

test "the board counts, flags and orders a busy journal's papers" with test_tabs {
  play(() => {
    tab = busy_journal().editor.open_tab("/")
    expect tab.texts(css(".stats dt"))
      == ["Needs a reviewer", "Ready to decide", "Awaiting check-ins", "On track"]
    expect tab.texts(css(".stats dd")) == ["2", "1", "1", "1"]
    expect tab.texts(css(".shortfall .eyebrow"))
      == ["Find 2 more reviewers", "Find 1 more reviewer"]
    expect tab.texts(css(".shortfall .reasons")) == [
      "2027-014 · Raewyn Park's date has passed. Uma Raghavan withdrew.",
      "2027-012 · Raewyn Park has gone quiet. Samir Haddad's date has passed.",
    ]

    expect column(tab, 2) == ["2027-014", "2027-012", "2027-013", "2027-015", "2027-011"]
    expect column(tab, 4) == ["No date", "No date", "All in", "No date", "Apr 5"]
    expect column(tab, 5) == [
      "Needs a reviewer", "Needs a reviewer", "Ready to decide", "Awaiting check-ins", "On track",
    ]
    expect tab.texts(css("tbody .tally")) == [
      "0 of 2 in hand",
      "0 of 2 in hand, 1 promised",
      "2 of 2 in hand",
      "0 of 1 in hand",
      "1 of 3 in hand, 3 promised",
    ]

    tab.click("Closed")
    expect column(tab, 2) == ["2027-009"]
  })
}

test "of papers that tie the oldest is first, and a release isn't given as a reason"
    with test_tabs {
  play(() => {
    editor = signed_in("admin")
    [moths, tides, owls, bats] = ["Moths", "Tides", "Owls", "Bats"].map(
      title => add_paper(editor, title, 1)
    ) else panic("there are four")
    for (paper, name, due) in [(moths, "rae", 25), (tides, "sam", 10), (bats, "tom", 20)] {
      _ = add_promise(editor, paper, name, due)
    }

    release_reviewer(editor, bats, "tom")
    tab = editor.open_tab("/board")
    expect column(tab, 1) == ["Owls", "Bats", "Tides", "Moths"]
    expect tab.texts(css(".shortfall .reasons"))
      == ["MS-Owls · Too few people have agreed.", "MS-Bats · Too few people have agreed."]

    for paper in [owls, moths] { editor.send(Server.manuscripts.set_closed(paper, true)) }
    tab.click("Closed")
    expect column(tab, 1) == ["Owls", "Moths"]
  })
}

test "a new journal's board says how to begin" with test_tabs {
  play(() => {
    tab = signed_in("admin").open_tab("/")
    expect tab.is_visible("No manuscripts are in review. Record one to begin.")
    expect not tab.is_visible("Needs another reviewer now")
  })
}
