import test_tabs { BrowserTab, css }
import server/scenarios { TestClient, anonymous, checkpoint }
import ./account { mailed_code, signed_in }
import ./main { play }
import ./people
import ./reset
import ./roles { Role }

// Returns someone whom the admin has invited, and their account's id.
pub fn invited(name: Str, role: Role = :member) -> (TestClient, Text) {
  (admin, since) = (signed_in("admin"), checkpoint())
  id = admin.send(Server.people.invite(name, "{name}@example.com", role))
  anonymous().send(Server.reset.set_password(mailed_code(name, since), "a-password"))
  (signed_in(name), id)
}

fn id_of(staff: TestClient, name: Str) -> Text {
  everyone = staff.send(Server.people.list())
  copy (everyone.first_where(it => it.email == "{name}@example.com") else panic("not listed")).id
}

test "an admin invites someone twice, makes them an editor, demotes them, and disables them"
    with scenarios, test_tabs {
  play(() => {
    (office, first) = (signed_in("admin").open_tab("/account"), checkpoint())
    office.click("People")
    office.click("Invite someone")
    office.type("Their name", "ann")
    office.type("Their email", "ann@example.com")
    office.click("Invite")
    (old_code, second) = (mailed_code("ann", first), checkpoint())
    change_ann(office, "Make editor")
    change_ann(office, "Send a new invitation")
    new_code = mailed_code("ann", second)
    expect anonymous().send(Server.reset.set_password(old_code, "a-password")) fails _
    anonymous().send(Server.reset.set_password(new_code, "a-password"))

    ann = signed_in("ann")
    expect ann.send(Server.people.list()).size == 2
    expect office.texts(css("tbody td:nth-child(3)")) == ["Editor in chief", "Editor"]
    change_ann(office, "Make author or reviewer")
    expect ann.send(Server.people.list()) fails e and e.kind is :forbidden
    change_ann(office, "Disable")
    expect ann.send(Server.people.list()) fails e and e.kind is :signed_out
  })
}

fn change_ann(office: BrowserTab, choice: Str) {
  office.click("Change ann@example.com")
  office.click(choice)
}

test "an editor can't give a role, or change their equals or an admin" with scenarios {
  play(() => {
    ((ann, _), _) = (invited("ann", :editor), invited("bo", :editor))
    inviting = Server.people.invite("cy", "cy@example.com", :editor)
    expect ann.send(inviting) fails e and e.kind is :forbidden
    for person in ann.send(Server.people.list()) {
      expect ann.send(Server.people.set_disabled(person.id, true)) fails e and e.kind is :forbidden
    }
  })
}

test "an admin can disable another, even the first, but not themselves" with scenarios {
  play(() => {
    ((ann, ann_id), first) = (invited("ann", :admin), signed_in("admin"))
    ann.send(Server.people.set_disabled(id_of(ann, "admin"), true))
    expect first.send(Server.people.list()) fails e and e.kind is :signed_out
    expect ann.send(Server.people.set_disabled(ann_id, true)) fails e and e.kind is :forbidden
  })
}

test "a search finds people by name or address, and leaves out the disabled" with scenarios {
  play(() => {
    admin = signed_in("admin")
    _ = admin.send(Server.people.invite("Zoë Marsh", "zm@uni.example", :member))
    _ = admin.send(Server.people.invite("Al Zoeller", "al@lab.example", :member))
    gone = admin.send(Server.people.invite("Zoe Gone", "gone@uni.example", :member))
    admin.send(Server.people.set_disabled(gone, true))
    expect admin.send(Server.people.search("zoe")).map(it => it.name) == ["Al Zoeller", "Zoë Marsh"]
    expect admin.send(Server.people.search("@uni")).map(it => it.name) == ["Zoë Marsh"]
  })
}
