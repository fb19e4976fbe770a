import test_tabs { css }
import server/scenarios { anonymous, becomes_true, checkpoint }
import ./board
import ./helpers {
  add_paper, choose, id_of, invite_by_form, invited, invitee, mailed_code, march, signed_in,
}
import ./main { play }
import ./manuscripts
import ./reset
import ./reviewers
import ./roles { Role }

test "an admin invites someone twice, makes them an editor, demotes them, and disables them"
    with scenarios, test_tabs {
  play(() => {
    (office, first) = (signed_in("admin").open_tab("/account"), checkpoint())
    office.click("People")
    invite_by_form(office, "ann", button: "Invite someone")
    (old_code, second) = (mailed_code("ann", first), checkpoint())
    choose(office, "ann", "Make editor")
    choose(office, "ann", "Send a new invitation")
    new_code = mailed_code("ann", second)
    expect anonymous().send(Server.reset.set_password(old_code, "a-password")) fails _
    anonymous().send(Server.reset.set_password(new_code, "a-password"))

    ann = signed_in("ann")
    expect ann.send(Server.people.list()).size == 2
    expect office.texts(css("tbody td:nth-child(3)")) == ["Editor in chief", "Editor"]
    choose(office, "ann", "Make author or reviewer")
    expect ann.send(Server.people.list()) fails e and e.kind is :forbidden
    choose(office, "ann", "Disable")
    expect ann.send(Server.people.list()) fails e and e.kind is :signed_out
  })
}

test "an invited editor keeps their role if they're invited again" with scenarios, test_tabs {
  play(() => {
    chief = signed_in("admin")
    chief.send(Server.people.set_role(invitee(chief, "ann"), :editor))
    tab = chief.open_tab("/board/new")
    invite_by_form(tab, "ann")
    expect chief.send(Server.people.search("ann")).map(it => it.role) == [Role.editor]
  })
}

test "an editor can't give a role, or change their equals or an admin" with scenarios {
  play(() => {
    ((ann, _), _) = (invited("ann", :editor), invited("bo", :editor))
    cy = invitee(ann, "cy")
    expect ann.send(Server.people.set_role(cy, :editor)) fails e and e.kind is :forbidden
    signed_in("admin").send(Server.people.set_role(cy, :editor))
    expect invitee(ann, "cy") fails e and e.kind is :forbidden
    for person in ann.send(Server.people.list()) {
      expect ann.send(Server.people.set_disabled(person.id, true)) fails e and e.kind is :forbidden
    }
  })
}

test "an admin can disable another, even the first, but not themselves" with scenarios {
  play(() => {
    ((ann, ann_id), first) = (invited("ann", :admin), signed_in("admin"))
    ann.send(Server.people.set_disabled(id_of(ann, "admin"), true))
    expect first.send(Server.people.list()) fails e and e.kind is :signed_out
    expect ann.send(Server.people.set_disabled(ann_id, true)) fails e and e.kind is :forbidden
  })
}

test "a search finds people by name or address, and leaves out the disabled" with scenarios {
  play(() => {
    admin = signed_in("admin")
    _ = admin.send(Server.people.invite("Zoë Marsh", "zm@uni.example"))
    _ = admin.send(Server.people.invite("Al Zoeller", "al@lab.example"))
    gone = admin.send(Server.people.invite("Zoe Gone", "gone@uni.example"))
    admin.send(Server.people.set_disabled(gone, true))
    expect admin.send(Server.people.search("zoe")).map(it => it.name) == ["Al Zoeller", "Zoë Marsh"]
    expect admin.send(Server.people.search("@uni")).map(it => it.name) == ["Zoë Marsh"]
  })
}

test "a search finds an address that's part of many, or has a space after it" with scenarios {
  play(() => {
    admin = signed_in("admin")
    for name in ["ali", "bli", "cli", "dli", "eli", "fli", "gli", "hli"] {
      _ = invitee(admin, name)
    }

    li = admin.send(Server.people.invite("Wei Li", "li@example.com"))
    expect admin.send(Server.people.search("li@example.com")).any(it => it.id == li)
    expect admin.send(Server.people.search("Wei Li ")).map(it => it.id) == [li]
    expect admin.send(Server.people.search("ali@example.com ")).map(it => it.name) == ["ali"]
  })
}

type Letters = Int where 1 <= it <= 16
type Crowd = List<(Letters, Letters)> where it.size <= 16

table Padding    | text: Str {
  bare           | ""
  space          | " "
  no_break_space | "\u{a0}"
}

// Each address here is part of all the longer ones, and a name may be someone else's address.
test "anyone's whole address finds them first" (crowd: Crowd, padding: Padding) with scenarios {
  play(() => {
    admin = signed_in("admin")
    for (name, address) in crowd {
      _ = admin.send(Server.people.invite(address_of(name), address_of(address)))
    }

    for person in admin.send(Server.people.list()) {
      typed: Text = "{padding.text}{person.email.upper_ascii()}{padding.text}"
      expect admin.send(Server.people.search(typed)).first()?.id == person.id
    }
  })
}

fn address_of(letters: Letters) -> Text { "{"a".repeat(letters)}@example.com" }

// ## Editors who are authors

test "an author of an open paper gets one refusal, whoever they try to disable, enable or cancel"
    with scenarios {
  play(() => {
    (chief, (eve, eve_id)) = (signed_in("admin"), invited("eve", each(Role.editor, Role.admin)))
    ((_, rae), (_, sam), (_, left)) = (invited("rae"), invited("sam"), invited("left"))
    (new_reviewer, stranger) = (invitee(chief, "tom"), invitee(chief, "uma"))
    paper = add_paper(chief, "Moths", 1, [eve_id])
    for id in [rae, new_reviewer] { chief.send(Server.reviewers.add(paper, id, march(25))) }
    chief.send(Server.people.set_disabled(left, true))

    everyone = chief.send(Server.people.list())
    for id in [rae, sam, left, new_reviewer, stranger, eve_id, id_of(chief, "admin"), "nobody"] {
      expect eve.send(Server.people.set_disabled(id, true)) fails e and is_refused_as_author(e)
      expect eve.send(Server.people.set_disabled(id, false)) fails e and is_refused_as_author(e)
      expect eve.send(Server.people.cancel_invitation(id)) fails e and is_refused_as_author(e)
    }

    expect chief.send(Server.people.list()) == everyone
    zed = invitee(eve, "zed")

    chief.send(Server.manuscripts.set_closed(paper, true))
    eve.send(Server.people.set_disabled(sam, true))
    eve.send(Server.people.cancel_invitation(zed))
    chief.send(Server.manuscripts.set_closed(paper, false))
    expect eve.send(Server.people.set_disabled(sam, false)) fails e and is_refused_as_author(e)
  })
}

fn is_refused_as_author(refusal: calls.CallError) -> Bool {
  refusal.kind is :forbidden
    and refusal.message
      == "While you're an author of an open paper, you can't disable or enable anyone, or cancel an invitation."
}

test "People tells an author of an open paper why they can't disable, until their last is closed"
    with scenarios, test_tabs {
  play(() => {
    (chief, (eve, eve_id), _) = (signed_in("admin"), invited("eve", :editor), invited("sam"))
    _ = invitee(chief, "ann")
    papers = ["Moths", "Tides"].map(title => add_paper(chief, title, 1, [eve_id]))
    chief.send(Server.manuscripts.set_closed(papers[0], true))
    office = eve.open_tab("/people")
    expect office.has_text(css(".alert"), "While you're an author of an open paper")
    expect not office.is_visible("Change sam@example.com")
    office.click("Change ann@example.com")
    expect office.texts(css("[role=menuitem]")) == ["Send a new invitation"]

    chief.send(Server.manuscripts.set_closed(papers[1], true))
    expect becomes_true(15s, () => office.count(css(".alert")) == 0)
    expect office.texts(css("[role=menuitem]"))
      == ["Send a new invitation", "Cancel the invitation", "Disable"]
    expect office.is_visible("Change sam@example.com")
  })
}

test "an editor in chief who is an author still appoints their paper's editor"
    with scenarios, test_tabs {
  play(() => {
    ((eve, eve_id), (ann, _)) = (invited("eve", :admin), invited("ann"))
    _ = add_paper(signed_in("admin"), "Moths", 1, [eve_id])
    office = eve.open_tab("/people")
    office.click("Change ann@example.com")
    expect office.texts(css("[role=menuitem]")) == ["Make editor", "Make editor in chief"]
    office.click("Make editor")
    expect ann.send(Server.board.open()).rows.size == 1
  })
}

// This needs layout, so it runs in Chromium.
test "a badge on People leaves room after the name" with scenarios, test_tabs {
  play(() => {
    admin = signed_in("admin")
    admin.send(Server.people.set_disabled(invitee(admin, "ann"), true))
    _ = invitee(admin, "rolf")
    tab = admin.open_tab("/people")
    for width in [1280, 390, 320] {
      tab.resize(width, 800)
      for (name, label) in [("ann", "Disabled"), ("rolf", "Invited")] {
        words = tab.bounding_box(css(".name", text: name))
        expect tab.bounding_box(css(".badge", text: label)).x >= words.x + words.width + 4.0
      }
    }
  })
}
