import tasks
import test_tabs { css, open_tab }
import server/scenarios { anonymous, checkpoint, day, kill, start, wait }
import ./helpers {
  add_paper, id_of, invitee, links_to, mailed_on_asking, march, newest_link, release_reviewer,
  requests_to, reviewer_named, signed_in, tick_review, works,
}
import ./main { play }
import ./manuscripts
import ./people
import ./reminders
import ./reviewers
import ./sample { Journal }

with scenarios

const moths_mail = "Moths (MS-Moths)"

test "an address gets a link for each awaited review of an open paper, once a day" with test_tabs {
  play(() => {
    Journal { editor, moths, rae_id, .. } = Journal()
    papers = ["Tides", "Owls", "Ferns", "Kelp"].map(title => add_paper(editor, title, 1))
    for paper in papers { editor.send(Server.reviewers.add(paper, rae_id, march(25))) }
    editor.send(Server.manuscripts.set_closed(papers[1], true))
    tick_review(editor, papers[2], "rae")
    release_reviewer(editor, papers[3], "rae")

    wait(day * 35)  // It's April 5, and everyone's session has ended.
    (chief, since) = (signed_in("admin"), checkpoint())
    reminded_on = reviewer_named(chief, moths, "rae").reminded_on
    expect mailed_on_asking("rae@example.com") == [moths_mail, "Tides (MS-Tides)"]
    link = newest_link("rae", "Moths", since)
    kill()
    start([])
    for email in ["rae@example.com", "RAE@example.com", "ann@example.com", "zed@example.com", ""] {
      expect mailed_on_asking(email).is_empty()
    }

    expect reviewer_named(chief, moths, "rae").reminded_on == reminded_on
    chief.send(Server.reminders.send(moths, rae_id))
    expect links_to("rae", "Moths", since).size == 2

    tab = open_tab("/check-in#{link}")
    tab.click("Give a new date")
    tab.type("Delivery date", "2027-04-04")
    tab.click("Promise this date")
    expect tab.is_visible("That date has passed. Choose a new one.")
    tab.type("Delivery date", "2027-04-20")
    tab.click("Promise this date")
    expect signed_in("ann").open_tab("/papers").is_visible("Expected by Apr 20")

    wait(15h)
    expect mailed_on_asking(" Rae@Example.com ") == [moths_mail, "Tides (MS-Tides)"]
  })
}

test "the sign-in screen and a link that doesn't work both offer new links" with test_tabs {
  play(() => {
    Journal { since, .. } = Journal()
    tab = open_tab(each("/", "/check-in#made-up"))
    if tab.address() == "/" { tab.click("Reviewing? Get a link to check in") }
    var replies = Set<Text>()
    for name in ["rae", "rae", "ann", "zed"] {
      tab.type("Email", "{name}@example.com")
      tab.click("Send new links")
      replies.add(tab.texts(css("form [role=status]"))[0])
      wait(1s)
    }

    expect replies.size == 1 and not replies.has("")
    codes = links_to("rae", "Moths", since)
    expect codes.size == 2 and codes[0] != codes[1] and codes.all(it => works(it))
  })
}

test "asking for links doesn't put off a reminder" {
  play(() => {
    _ = Journal()
    wait(day * 4)
    expect mailed_on_asking("rae@example.com") == [moths_mail]
    since = checkpoint()
    wait(day)
    expect requests_to("rae", since).size == 1
  })
}

test "a disabled person gets no links, and a new account doesn't give an address a second turn" {
  play(() => {
    Journal { editor, moths, rae_id, .. } = Journal()
    editor.send(Server.people.set_disabled(rae_id, true))
    expect mailed_on_asking("rae@example.com").is_empty()
    editor.send(Server.people.set_disabled(rae_id, false))
    expect mailed_on_asking("rae@example.com") == [moths_mail]

    editor.send(Server.people.cancel_invitation(rae_id))
    release_reviewer(editor, moths, "rae")
    editor.send(Server.reviewers.add(moths, invitee(editor, "Rae"), march(25)))
    expect mailed_on_asking("rae@example.com").is_empty()
  })
}

test "the first editor in chief, who never confirmed their address, gets links too" {
  play(() => {
    editor = signed_in("admin")
    editor.send(
      Server.reviewers.add(add_paper(editor, "Moths", 1), id_of(editor, "admin"), march(9))
    )
    expect mailed_on_asking("admin@example.com") == [moths_mail]
  })
}

test "an address that's asked for several times at once is served once" {
  play(() => {
    Journal { since, .. } = Journal()
    racing = [0, 1, 2].map(_ => anonymous().new_call(Server.new_links.ask("rae@example.com")))
    simulate(only: [], () => {
      expect tasks.map_index(3, i => racing[i].send().status()) == [200, 200, 200]
      expect links_to("rae", "Moths", since).size == 2
    })
  })
}
