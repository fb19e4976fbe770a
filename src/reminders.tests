import test_tabs
import server/scenarios { becomes_true, checkpoint, day, kill, start, wait }
import ./helpers {
  add_paper, add_promise, add_reviewer, id_of, invited, invitee, march, promise, promise_day,
  release_reviewer, requests_to, reviewer_named, signed_in, tick_review,
}
import ./main { play }
import ./manuscripts
import ./people
import ./reviewers

with scenarios

// The days of March on which a daily run would remind someone who never checks in again.
fn reminder_days(saved: Review) -> List<Int> {
  var days = List<Int>()
  for number in 1..=60 {
    if is_due(saved, days.last().map(it => march(it)), march(number)) { days.push(number) }
  }

  days
}

expect reminder_days(promise(30, confirmed_on: 1)) == [13, 16]
expect reminder_days(promise(10, confirmed_on: 1)) == [8, 11]
expect reminder_days(promise(10, confirmed_on: 9)) == [11]
expect reminder_days(Review { due: march(30), agreed_on: march(1) }) == [6, 9]

expect reminder_days(Review { due: march(30), agreed_on: march(1), reopened_on: march(11) })
  == [16, 19]

expect reminder_days(Review { ..promise(10, confirmed_on: 1), stage: :received }).is_empty()

test "a reviewer is asked to confirm, and is reminded before and after they go quiet" {
  play(() => {
    (editor, (rae, rae_id)) = (signed_in("admin"), invited("rae"))
    (paper, since) = (add_paper(editor, "Moths", 1), checkpoint())
    editor.send(Server.reviewers.add(paper, rae_id, march(30)))
    expect requests_to("rae", since)[0].starts_with("The editor has you down for March 30.")
    expect since.outgoing_calls("MAIL rae@example.com")[0].body
      .contains("https://app.example/reviews")

    promise_day(rae, paper, 30)
    wait(day * 11)
    expect requests_to("rae", since).size == 1
    wait(day * 9)
    requests = requests_to("rae", since)
    expect requests.size == 3 and requests[1].starts_with("You promised it for March 30.")
    expect requests[2].starts_with("It's due on March 30, but you haven't checked in lately.")
  })
}

test "each mail's subject says where the review stands" {
  play(() => {
    (editor, (rae, rae_id)) = (signed_in("admin"), invited("rae"))
    paper = add_paper(editor, "Moths", 1)
    var subjects = List<(Int, Text)>(), since = checkpoint()
    editor.send(Server.reviewers.add(paper, rae_id, march(20)))
    for today in 1..=22 {
      wait(1m)
      if today is 1 | 16 { promise_day(rae, paper, 20) }
      if today == 22 {
        for is_closed in [true, false] {
          editor.send(Server.manuscripts.set_closed(paper, is_closed))
          wait(1m)
        }
      }

      for sent in since.outgoing_calls("MAIL rae@example.com") {
        subjects.push((today, sent.header("subject")))
      }

      since = checkpoint()
      wait(day)
    }

    expect subjects == [
      (1, "Please confirm your review date"),
      (13, "Is your review still coming?"),
      (16, "We've stopped counting on your review"),
      (18, "Is your review still coming?"),
      (21, "Your review date has passed"),
      (22, "Your review is no longer needed"),
      (22, "Your review is wanted again"),
    ]
  })
}

test "a mail gives the year of a date that isn't in this one" {
  play(() => {
    (editor, (_, rae)) = (signed_in("admin"), invited("rae"))
    wait(day * 2)
    since = checkpoint()
    editor.send(Server.reviewers.add(add_paper(editor, "Moths", 1), rae, march(368)))
    expect requests_to("rae", since)[0].starts_with("The editor has you down for March 2, 2028.")
  })
}

test "someone who hasn't accepted their invitation needs a password for their list, not to check in" {
  play(() => {
    editor = signed_in("admin")
    rae_id = editor.send(Server.people.invite("rae", "rae@example.com"))
    wait(30s)
    since = checkpoint()
    paper = add_paper(editor, "Moths", 1)
    editor.send(Server.reviewers.add(paper, rae_id, march(30)))
    wait(30s)
    editor.send(Server.manuscripts.set_closed(paper, true))
    wait(30s)
    [asking, ending] = since.outgoing_calls("MAIL rae@example.com") else panic("not two mails")
    expect asking.contains("That link needs no password, and works through March 31.")
    expect not asking.contains("Choose a password") and not asking.contains("/reviews")
    expect ending.contains("Choose a password first") and not ending.contains("/check-in")
  })
}

test "someone who has been disabled isn't reminded" {
  play(() => {
    editor = signed_in("admin")
    paper = add_paper(editor, "Moths", 1)
    _ = add_promise(editor, paper, "rae", 6)
    wait(1m)
    editor.send(Server.people.set_disabled(id_of(editor, "rae"), true))
    since = checkpoint()
    wait(day * 8)
    expect requests_to("rae", since).is_empty()
  })
}

test "nobody is shown as reminded if they're disabled, or their invitation was cancelled" {
  play(() => {
    editor = signed_in("admin")
    (paper, rae) = (add_paper(editor, "Moths", 1), invitee(editor, "rae"))
    editor.send(Server.reviewers.add(paper, rae, march(30)))
    if each(false, true) {
      editor.send(Server.people.set_disabled(rae, true))
    } else {
      editor.send(Server.people.cancel_invitation(rae))
    }

    wait(day * 9)
    expect reviewer_named(editor, paper, "rae").reminded_on is none
    expect editor.send(Server.reminders.send(paper, rae)) fails e
      and e.message.contains("disabled, or their invitation was cancelled")
  })
}

test "someone who is enabled again gets the reminder that they missed" {
  play(() => {
    (editor, (_, rae)) = (signed_in("admin"), invited("rae"))
    editor.send(Server.reviewers.add(add_paper(editor, "Moths", 1), rae, march(30)))
    editor.send(Server.people.set_disabled(rae, true))
    wait(day * 9)
    since = checkpoint()
    editor.send(Server.people.set_disabled(rae, false))
    wait(day)
    requests = requests_to("rae", since)
    expect requests.size == 1 and requests[0].contains("you haven't checked in lately")
  })
}

test "reminders that fell due while the server was down are sent as one" {
  play(() => {
    editor = signed_in("admin")
    _ = add_promise(editor, add_paper(editor, "Moths", 1), "rae", 6)
    wait(day)
    since = checkpoint()
    kill()
    wait(day * 8)
    start([])
    requests = requests_to("rae", since)
    expect requests.size == 1 and requests[0].starts_with("It was due on March 6.")
  })
}

test "releasing or closing tells those who were still reviewing, once" {
  play(() => {
    editor = signed_in("admin")
    paper = add_paper(editor, "Moths", 1)
    for name in ["rae", "sam", "tom"] { _ = add_promise(editor, paper, name, 6) }
    wait(1m)
    since = checkpoint()
    release_reviewer(editor, paper, "rae")
    tick_review(editor, paper, "tom")
    for _ in 0..2 { editor.send(Server.manuscripts.set_closed(paper, true)) }
    wait(day * 10)
    for name in ["rae", "sam"] {
      expect requests_to(name, since)
        == ["Thank you for agreeing to it. All your reviews are listed here:"]
    }

    expect requests_to("tom", since).is_empty()
  })
}

test "an editor can remind someone who isn't counted, once a day" with test_tabs {
  play(() => {
    editor = signed_in("admin")
    paper = add_paper(editor, "Moths", 1)
    rae = add_reviewer(editor, paper, "rae", 20)
    reminding = Server.reminders.send(paper, id_of(editor, "rae"))
    expect rae.send(reminding) fails e and e.kind is :forbidden

    wait(1m)
    (tab, since) = (editor.open_tab("/manuscripts/{paper}"), checkpoint())
    tab.click("Remind rae")
    expect tab.is_visible("Agreed today to deliver by Mar 20 · reminded today")
    expect tab.is_disabled("Remind rae")
    expect editor.send(reminding) fails e and e.message == "They've already been reminded today."
    expect requests_to("rae", since).size == 1

    promise_day(rae, paper, 20)
    expect editor.send(reminding) fails e and e.message.contains("don't need a reminder")
    tick_review(editor, paper, "rae")
    expect editor.send(reminding) fails e and e.message == "Their review is no longer awaited."
    editor.send(Server.manuscripts.set_closed(paper, true))
    expect editor.send(reminding) fails e and e.message == "This manuscript has been closed."
  })
}

test "an author's page that's left open drops a date at the midnight when it lapses"
    with test_tabs {
  play(() => {
    (editor, (ann, ann_id)) = (signed_in("admin"), invited("ann"))
    _ = add_promise(editor, add_paper(editor, "Moths", 1, [ann_id]), "rae", 1)
    wait(14h + 50m)
    tab = ann.open_tab("/papers")
    expect tab.is_visible("Expected by Mar 1")
    expect becomes_true(11m, () => tab.is_visible("No date yet"))
  })
}
