import server/scenarios {
  Checkpoint, TestClient, anonymous, checkpoint, count_files_containing, day, kill, move_clock,
  start, stored_rows, wait,
}
import ./account { signed_in }
import ./main { play }
import ./manuscripts { add_paper }
import ./people { invited, invitee }
import ./review { march }
import ./reviewers { seen_now }

with scenarios

// The codes of the links that someone has been mailed for a paper, from the oldest.
pub fn links_to(name: Str, title: Str, since: Checkpoint) -> List<Text> {
  wait(30s)
  mails = since.outgoing_calls("MAIL {name}@example.com").filter(it => it.body.starts_with(title))
  lines = mails.flat_map(it => it.body.lines().map(line => Text(line)))
  lines.filter_map(line => line.strip_prefix("https://app.example/check-in#").map(it => Text(it)))
}

pub fn newest_link(name: Str, title: Str, since: Checkpoint) -> Text {
  copy (links_to(name, title, since).last() else panic("no link was mailed"))
}

// The ticket's journal. Moths needs one review, and Ann wrote it. Rae is down for March 25, and
// never chooses a password.
pub data Journal {
  editor: TestClient,
  ann: TestClient,
  moths: Text,
  rae_id: Text,
  first_link: Text,
  since: Checkpoint,
}

pub fn Journal.new() -> Journal {
  (editor, (ann, ann_id), since) = (signed_in("admin"), invited("ann"), checkpoint())
  (moths, rae_id) = (add_paper(editor, "Moths", 1, [ann_id]), invitee(editor, "rae"))
  editor.send(Server.reviewers.add(moths, rae_id, march(25)))
  Journal { editor, ann, moths, rae_id, first_link: newest_link("rae", "Moths", since), since }
}

const made_up = "0123456789abcdef0123456789abcdef"

pub fn works(code: Str) -> Bool { anonymous().send(Server.links.open(code)) is :review(_) }

// Whether the server's reply is the one for a made-up link, byte for byte.
pub fn is_like_made_up(code: Str, holder: TestClient = anonymous()) -> Bool {
  [reply, other] =
    [code, made_up].map(it => holder.post_call(Server.links.open(it))) else return false
  holder.send(Server.links.open(code)) is :not_working
    and (reply.status(), reply.body) == (other.status(), other.body)
}

test "a link opens its own review after a restart, and its code is in no log and on no disk" {
  play(() => {
    Journal { first_link, since, .. } = Journal()
    kill()
    start([])
    expect anonymous().send(Server.links.open(first_link)) == :review(LinkedReview {
      version: LinkVersion { revision: 0 },
      reference: "MS-Moths",
      title: "Moths",
      standing: :unconfirmed,
      due: march(25),
      days_left: 7,
      is_confirmed_today: false,
      today: march(1),
    })

    expect since.places_reached(first_link) == [:mail("rae@example.com")]
    expect count_files_containing(first_link) == 0
    for other in ["", first_link[1..], "{first_link}0", state.hash_of(first_link)] {
      expect is_like_made_up(other)
    }
  })
}

test "a link works through the 30th day, and not after it even if the clock is put back" {
  play(() => {
    Journal { first_link, since, .. } = Journal()
    wait(day * 30 + 14h + 50m)
    expect works(first_link) and links_to("rae", "Moths", since).size == 3
    wait(20m)
    expect is_like_made_up(first_link) and stored_rows("links").size == 2
    move_clock(day * -2)
    expect is_like_made_up(first_link)
  })
}

test "a link that has ended isn't revived by undoing what ended it" {
  play(() => {
    Journal { editor, moths, rae_id, first_link, since, .. } = Journal()
    ending = each("release", "close", "tick")
    match ending {
      "release" => editor.send(Server.reviewers.release(seen_now(editor, moths, "rae")))
      "close" => editor.send(Server.manuscripts.set_closed(moths, true))
      else => editor.send(Server.reviewers.tick_off(seen_now(editor, moths, "rae")))
    }

    expect is_like_made_up(first_link) and links_to("rae", "Moths", since) == [first_link]
    match ending {
      "release" => editor.send(Server.reviewers.add(moths, rae_id, march(25)))
      "close" => editor.send(Server.manuscripts.set_closed(moths, false))
      else => editor.send(Server.reviewers.undo_tick(seen_now(editor, moths, "rae")))
    }

    expect is_like_made_up(first_link) and is_like_made_up(first_link, holder: editor)
    expect works(newest_link("rae", "Moths", since)) == (ending != "tick")
  })
}

test "a link is suspended while its reviewer is disabled, and ends with their invitation" {
  play(() => {
    Journal { editor, moths, rae_id, first_link, since, .. } = Journal()
    wait(day)
    editor.send(Server.people.set_disabled(rae_id, true))
    expect is_like_made_up(first_link)
    wait(day)
    editor.send(Server.people.set_disabled(rae_id, false))
    expect works(first_link)
    wait(day)
    editor.send(Server.people.withdraw(rae_id))
    back = invitee(editor, "rae")
    expect is_like_made_up(first_link)

    editor.send(Server.reviewers.release(seen_now(editor, moths, "rae")))
    editor.send(Server.reviewers.add(moths, back, march(25)))
    expect is_like_made_up(first_link) and works(newest_link("rae", "Moths", since))
  })
}
