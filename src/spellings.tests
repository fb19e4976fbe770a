// A domain with an accent has a second spelling, in ASCII, and either one may be typed.
import tasks
import test_tabs { css }
import unicode
import server/members
import server/password_reset
import server/rules
import server/saved_state
import server/scenarios { TestClient, anonymous, as_user, kill, main_host, start, wait }
import ./account
import ./check_ins
import ./helpers {
  add_paper, code_in, invited, mailed_by, mailed_on_asking, march, set_authors, signed_in,
}
import ./main { play }
import ./papers
import ./people
import ./reset
import ./reviewers
import ./state { database }

with scenarios

const accented = "jo@bücher.example"
const in_ascii = "jo@xn--bcher-kva.example"

// Saves invitations just as they're spelled, as releases did before the spellings were one address.
fn invite_as_before(emails: [Str]) {
  kill()
  main_host().run_function(() => {
    with saved_state.Store = database.open(state.store_options) {
      database.change(rules.no_caller(), (_, tx) => {
        for email in emails {
          _ = password_reset.invite(edit tx, email, members.allowed_by_app(), database)
        }
      })
    }
  })

  start([])
  wait(1m)
}

fn accept_invitation(editor: TestClient, email: Str, password: Str) {
  code = code_in(mailed_by(() => { _ = editor.send(Server.people.invite("Jo", email)) }))
  anonymous().send(Server.reset.set_password(code, password))
}

fn sign_in(email: Str, password: Str) -> TestClient {
  reply = anonymous().post_call(Server.account.sign_in(email, password))
  expect reply.status() == 200
  as_user(email).with_login(reply)
}

test "Jo is one person by either spelling of her domain, whichever she was invited by" {
  play(() => {
    (editor, first) = (signed_in("admin"), each(in_ascii, accented))
    jo = editor.send(Server.people.invite("Jo", first))
    other = editor.send(Server.people.invite("Al", "jo@bucher.example"))
    (moths, tides) = (add_paper(editor, "Moths", 1, [jo]), add_paper(editor, "Tides", 1))
    editor.send(Server.reviewers.add(tides, jo, march(25)))
    for email in [accented, in_ascii] {
      expect editor.send(Server.people.search(email)).first()?.id == jo
    }

    expect other != jo
    expect editor.send(Server.people.search("jo@bucher.example")).map(it => it.id) == [other]

    code = code_in(mailed_by(() => {
      expect editor.send(Server.people.invite("Jo", "jo@BÜCHER.example")) == jo
    }))

    expect editor.send(Server.people.list()).size == 3
    expect editor.send(Server.reviewers.add(moths, jo, march(25))) fails e
      and e.message.contains("an author of this paper")

    expect mailed_on_asking(accented) == ["Tides (MS-Tides)"]
    expect mailed_on_asking(in_ascii).is_empty()

    anonymous().send(Server.reset.set_password(code, "a-password"))
    for email in [accented, in_ascii] {
      expect sign_in(email, "a-password").send(Server.account.my_name()) == "Jo"
    }
  })
}

test "either spelling finds Jo on People and in both fields, and plain letters don't"
    with test_tabs {
  play(() => {
    editor = signed_in("admin")
    _ = editor.send(Server.people.invite("Jo", in_ascii))
    (address, field, found) = each(
      ("/people", css("input[type=search]"), css("td.address")),
      ("/board/new", Text("Authors"), css("[role=option]")),
      ("/manuscripts/{add_paper(editor, "Moths", 1)}", Text("Reviewer"), css("[role=option]")),
    )

    tab = editor.open_tab(address)
    for (typed, matches) in [(accented, 1), ("jo@bucher.example", 0), (in_ascii, 1)] {
      tab.type(field, typed)
      wait(1s)
      expect tab.count(found) == matches and tab.texts(found).all(it => it.starts_with(in_ascii))
    }
  })
}

test "if each spelling already had an account, each signs in to its own" {
  play(() => {
    invite_as_before([accented, in_ascii])
    editor = signed_in("admin")
    for email in [accented, in_ascii] { accept_invitation(editor, email, "password of {email}") }

    for email in [accented, in_ascii] {
      own = editor.send(Server.people.search(email))[0]
      expect own.email == email
      _ = add_paper(editor, "by {email}", 1, [own.id])
      editor.send(Server.reviewers.add(add_paper(editor, "r {email}", 1), own.id, march(25)))
    }

    for email in [accented, in_ascii] {
      jo = sign_in(email, "password of {email}")
      expect jo.send(Server.papers.mine()).papers.map(it => it.title) == ["by {email}"]
      expect jo.send(Server.check_ins.mine()).awaited.map(it => it.title) == ["r {email}"]
    }

    expect anonymous().send(Server.account.sign_in(accented, "password of {in_ascii}")) fails _
  })
}

test "which spaces around an address are ignored depends on the call" {
  play(() => {
    (editor, (_, rae)) = (signed_in("admin"), invited("rae"))
    editor.send(Server.reviewers.add(add_paper(editor, "Moths", 1), rae, march(25)))
    no_break = "\u{a0}rae@example.com"
    expect mailed_on_asking(no_break) == ["Moths (MS-Moths)"]
    expect anonymous().send(Server.account.sign_in(no_break, "a-password")) fails _
    expect mailed_by(() => anonymous().send(Server.reset.send_password_link(no_break))).is_empty()
    expect sign_in(" rae@example.com ", "a-password").send(Server.account.my_name()) == "rae"

    padded = " zed@example.com "
    expect editor.send(Server.people.invite("Zed", padded)) fails e and e.kind is :invalid
    expect anonymous().send(Server.account.join("Zed", padded, "a-password", none)) fails e
      and e.kind is :invalid
    expect editor.send(Server.people.list()).size == 2
  })
}

// ## Any two spellings

// The ASCII is from Python's idna codec.
table Domain | accented: Str             | in_ascii: Str {
  german     | "bücher.example"          | "xn--bcher-kva.example"
  french     | "mail.université.example" | "mail.xn--universit-j4a.example"
  russian    | "пример.испытание"        | "xn--e1afmkfd.xn--80akhbyknj4f"
  japanese   | "例え.テスト"             | "xn--r8jz45g.xn--zckzah"
}

data Spelling { is_ascii: Bool, is_upper: Bool, has_separate_accents: Bool }

data Mailbox { domain: Domain, is_zoe: Bool }

fn Mailbox.spelled(self, spelling: Spelling) -> Text {
  domain = if spelling.is_ascii { @domain.in_ascii } else { @domain.accented }
  plain: Text = "{if @is_zoe { "zoë" } else { "jo" }}@{domain}"
  cased = if spelling.is_upper { unicode.upper(plain) } else { plain }
  if spelling.has_separate_accents { unicode.nfd(cased) } else { cased }
}

type Origin = invited | joined | earlier_release

fn join(asked_as: Str, finished_as: Str) {
  code = code_in(
    mailed_by(() => anonymous().send(Server.account.join("Jo", asked_as, "a-password", none)))
  )
  anonymous().send(Server.account.join("Jo", finished_as, "a-password", code))
}

test "however an account came about, any spelling of its address reaches it and makes no other" (
  mailbox: Mailbox,
  origin: Origin,
  spellings: (Spelling, Spelling),
) {
  set_time_limit(2m)
  play(() => {
    (first, later) = (mailbox.spelled(spellings.0), mailbox.spelled(spellings.1))
    if origin is :earlier_release { invite_as_before([first]) }
    editor = signed_in("admin")
    if origin is :joined {
      join(first, "{first.cut('@').0}@{later.cut('@').1 else panic("it has a domain")}")
    } else {
      accept_invitation(editor, first, "a-password")
    }

    jo = editor.send(Server.people.list())[1].id

    expect editor.send(Server.people.search(later)).first()?.id == jo
    expect editor.send(Server.people.invite("Jo", later)) fails e and e.code == "taken"
    wait(1h)
    expect join(later, later) fails _
    expect editor.send(Server.people.list()).size == 2

    code = code_in(mailed_by(() => anonymous().send(Server.reset.send_password_link(" {later} "))))
    anonymous().send(Server.reset.set_password(code, "another-password"))
    expect sign_in(" {later} ", "another-password").send(Server.account.my_name()) == "Jo"

    editor.send(Server.reviewers.add(add_paper(editor, "Tides", 1), jo, march(25)))
    expect mailed_on_asking(later) == ["Tides (MS-Tides)"]
    expect mailed_on_asking(first).is_empty()
  })
}

test "a reviewer whose invitation was cancelled is known again by any spelling" (
  mailbox: Mailbox,
  is_from_earlier_release: Bool,
  spellings: (Spelling, Spelling),
) {
  set_time_limit(2m)
  play(() => {
    (first, later) = (mailbox.spelled(spellings.0), mailbox.spelled(spellings.1))
    if is_from_earlier_release { invite_as_before([first]) }
    editor = signed_in("admin")
    (moths, gone) = (add_paper(editor, "Moths", 2), editor.send(Server.people.invite("Jo", first)))
    editor.send(Server.reviewers.add(moths, gone, march(25)))
    expect mailed_on_asking(first).size == 1
    editor.send(Server.people.cancel_invitation(gone))

    back = editor.send(Server.people.invite("Jo", later))
    expect editor.send(Server.reviewers.add(moths, back, march(25))) fails e
      and e.message.contains("under a cancelled invitation")
    expect set_authors(editor, editor, moths, [back]) fails e
      and e.message.contains("is reviewing this paper")

    editor.send(Server.reviewers.add(add_paper(editor, "Tides", 1), back, march(25)))
    expect editor.send(Server.people.list())[1].load.owed == 2
    expect mailed_on_asking(later).is_empty()
  })
}

test "if both spellings are invited or join at once, there's one account" {
  play(() => {
    editor = signed_in("admin")
    code = code_in(
      mailed_by(() => anonymous().send(Server.account.join("Jo", accented, "a-password", none)))
    )
    racing = [
      anonymous().new_call(Server.account.join("Jo", accented, "a-password", code)),
      editor.new_call(Server.people.invite("Jo", in_ascii)),
      editor.new_call(Server.people.invite("Jo", accented)),
    ]
    simulate(only: [], () => {
      _ = tasks.map_index(3, i => racing[i].send().status())
      expect editor.send(Server.people.list()).size == 2
    })
  })
}
