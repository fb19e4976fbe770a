import tasks
import server/scenarios {
  anonymous, count_files_containing, day, kill, move_clock, start, stored_rows, wait,
}
import ./helpers {
  add_paper, invited, invitee, is_like_made_up, links_to, march, newest_link, promise_by_link,
  promise_day, release_reviewer, reviewer_named, seen_at, seen_now, tick_review, untick_review,
  works,
}
import ./history
import ./main { play }
import ./manuscripts
import ./people
import ./reviewers
import ./sample { Journal }

with scenarios

test "a link opens its own review after a restart, and its code is in no log and on no disk" {
  play(() => {
    Journal { first_link, since, .. } = Journal()
    kill()
    start([])
    expect anonymous().send(Server.links.open(first_link)) == :review(LinkedReview {
      version: LinkVersion { revision: 0 },
      reference: "MS-Moths",
      title: "Moths",
      standing: :unconfirmed,
      due: march(25),
      days_left: 7,
      is_confirmed_today: false,
      today: march(1),
    })

    expect since.places_reached(first_link) == [:mail("rae@example.com")]
    expect count_files_containing(first_link) == 0
    for other in ["", first_link[1..], "{first_link}0", state.hash_of(first_link)] {
      expect is_like_made_up(other)
    }
  })
}

test "a link works through the 30th day, and not after it even if the clock is put back" {
  play(() => {
    Journal { first_link, since, .. } = Journal()
    wait(day * 30 + 14h + 50m)
    expect works(first_link) and links_to("rae", "Moths", since).size == 3
    wait(20m)
    expect is_like_made_up(first_link) and stored_rows("links").size == 2
    move_clock(day * -2)
    expect is_like_made_up(first_link)
  })
}

test "a link that has ended isn't revived by undoing what ended it" {
  play(() => {
    Journal { editor, moths, rae_id, first_link, since, .. } = Journal()
    ending = each("release", "close", "tick")
    match ending {
      "release" => release_reviewer(editor, moths, "rae")
      "close" => editor.send(Server.manuscripts.set_closed(moths, true))
      else => tick_review(editor, moths, "rae")
    }

    expect is_like_made_up(first_link) and links_to("rae", "Moths", since) == [first_link]
    match ending {
      "release" => editor.send(Server.reviewers.add(moths, rae_id, march(25)))
      "close" => editor.send(Server.manuscripts.set_closed(moths, false))
      else => untick_review(editor, moths, "rae")
    }

    expect is_like_made_up(first_link) and is_like_made_up(first_link, holder: editor)
    expect works(newest_link("rae", "Moths", since)) == (ending != "tick")
  })
}

test "a link is suspended while its reviewer is disabled, and ends with their invitation" {
  play(() => {
    Journal { editor, moths, rae_id, first_link, since, .. } = Journal()
    wait(day)
    editor.send(Server.people.set_disabled(rae_id, true))
    expect is_like_made_up(first_link)
    wait(day)
    editor.send(Server.people.set_disabled(rae_id, false))
    expect works(first_link)
    wait(day)
    editor.send(Server.people.cancel_invitation(rae_id))
    back = invitee(editor, "rae")
    expect is_like_made_up(first_link)

    release_reviewer(editor, moths, "rae")
    editor.send(Server.reviewers.add(moths, back, march(25)))
    expect is_like_made_up(first_link) and works(newest_link("rae", "Moths", since))
  })
}

test "a check-in by link follows the rules about dates, and signs nobody in" {
  play(() => {
    Journal { editor, moths, first_link, .. } = Journal()
    expect promise_by_link(first_link, 0) fails e and e.message.starts_with("That date has passed")
    expect promise_by_link(first_link, 367) fails e and e.message == "Choose a date within a year."
    reply = anonymous().post_call(Server.links.promise(first_link, seen_at(first_link), march(366)))
    expect reply.status() == 200 and not reply.header_text.lower_ascii().contains("set-cookie")
    expect editor.send(Server.history.of_manuscript(moths)).map(it => (it.by[..], it.is_by_link))
      == [("rae", true), ("Admin", false)]
  })
}

test "the ten check-ins of a day are shared with those made signed in, on each paper" {
  play(() => {
    (Journal { editor, moths, since, .. }, (sam, sam_id)) = (Journal(), invited("sam"))
    tides = add_paper(editor, "Tides", 1)
    for paper in [moths, tides] { editor.send(Server.reviewers.add(paper, sam_id, march(20))) }
    link = newest_link("sam", "Moths", since)
    for _ in 0..6 { promise_day(sam, moths, 20) }
    for _ in 0..4 { promise_by_link(link, 20) }
    expect promise_day(sam, moths, 20) fails e and e.message.contains("10 times today")
    expect promise_by_link(link, 20) fails e and e.message.contains("10 times today")
    promise_by_link(newest_link("sam", "Tides", since), 21)
    expect [moths, tides].map(it => reviewer_named(editor, it, "sam").due) == [march(20), march(21)]
    expect not anonymous().post_call(Server.links.open(link)).contains("Tides")

    anonymous().send(Server.links.withdraw(link, seen_at(link)))
    expect reviewer_named(editor, moths, "sam").standing is :withdrawn and is_like_made_up(link)
    expect works(newest_link("sam", "Tides", since)) and works(newest_link("rae", "Moths", since))
    editor.send(Server.reviewers.add(moths, sam_id, march(20)))
    expect is_like_made_up(link)
  })
}

test "someone who is signed in can use their own link, and nobody else's" {
  play(() => {
    (Journal { editor, ann, moths, first_link, since, .. }, (sam, sam_id)) =
      (Journal(), invited("sam"))
    editor.send(Server.reviewers.add(moths, sam_id, march(20)))
    for other in [editor, ann, sam] {
      expect other.send(Server.links.open(first_link)) is :sign_out_first
      expect promise_by_link(first_link, 25, holder: other) fails e and e.kind is :forbidden
      expect other.send(Server.links.withdraw(first_link, seen_at(first_link))) fails e
        and e.message.contains("Sign out first")
    }

    own = newest_link("sam", "Moths", since)
    expect sam.send(Server.links.open(own)) is :review(_)
    promise_by_link(own, 20, holder: sam)
    promise_day(sam, moths, 20)
    expect editor.send(Server.history.of_manuscript(moths)).map(it => (it.by[..], it.is_by_link))
      == [("sam", false), ("sam", true), ("Admin", false), ("Admin", false)]
  })
}

test "of two check-ins by link and a release at the same time, just one is saved" {
  play(() => {
    Journal { editor, moths, first_link, .. } = Journal()
    racing = [
      anonymous().new_call(Server.links.promise(first_link, seen_at(first_link), march(26))),
      anonymous().new_call(Server.links.promise(first_link, seen_at(first_link), march(27))),
      editor.new_call(Server.reviewers.release(seen_now(editor, moths, "rae"))),
    ]

    simulate(only: [], () => {
      statuses = tasks.map_index(3, i => racing[i].send().status())
      expect statuses.count(it => it == 200) == 1 and statuses.all(it => it < 500)
      winner = statuses.find(200) else panic("none was saved")
      expect reviewer_named(editor, moths, "rae").due == march([26, 27, 25][winner])
      expect works(first_link) == (winner != 2)
    })
  })
}

test "a check-in by link is saved once, even if the server crashes or its disk fails" {
  play(() => {
    Journal { editor, moths, first_link, .. } = Journal()
    (same_call, seen) = (anonymous().with_header("idempotency-key", "k1"), seen_at(first_link))
    withdrawing = Server.links.withdraw(first_link, seen, "Sorry")
    _ = simulate(() => same_call.post_call(withdrawing))
    same_call.send(withdrawing)
    expect editor.send(Server.history.of_manuscript(moths)).map(it => it.note) == ["Sorry", ""]
  })
}
