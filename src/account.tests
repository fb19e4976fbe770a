import test_tabs { css, open_tab }
import server/scenarios { anonymous, checkpoint }
import ./helpers {
  add_paper, invited, joined, mailed_code, march, post_join, sign_in_by_form, signed_in,
}
import ./main { play }
import ./people
import ./reviewers

test "signing in takes the right password, which its owner can change" with scenarios, test_tabs {
  play(() => {
    (_, tab) = (joined("ann"), open_tab("/"))
    sign_in_by_form(tab, "ann", "a-wrong-one")
    expect tab.is_visible("Those details don't match an account.")
    sign_in_by_form(tab, "ann", "a-password")
    tab.visit("/account")
    tab.type("Current password", "a-password")
    tab.type("New password", "another-password")
    tab.click("Change password")
    expect tab.is_visible("Your password has been changed.")
  })
}

test "nobody joins without the code that was mailed to their address" with scenarios {
  play(() => {
    since = checkpoint()
    _ = post_join("ann", none)
    code = if anyone_may_join { mailed_code("ann", since) } else { "" }
    refusal = if anyone_may_join { "That code is wrong" } else { "You need an invitation" }
    expect post_join("bo", code).contains(refusal)
    expect anonymous().send(Server.account.sign_in("bo@example.com", "a-password")) fails _
  })
}

test "the first admin can put their own name in place of Admin" with scenarios, test_tabs {
  play(() => {
    admin = signed_in("admin")
    tab = admin.open_tab("/account")
    tab.type("Your name", "Helen Okafor")
    tab.click("Change name")
    expect admin.send(Server.account.my_name()) == "Helen Okafor"
  })
}

test "the first screen leads an editor to the board, and then a reviewer or an author to their list"
    with scenarios, test_tabs {
  play(() => {
    (chief, (kim, kim_id)) = (signed_in("admin"), invited("kim"))
    tab = kim.open_tab("/")
    expect tab.has_text(css("main"), "There's nothing for you here yet.")

    moths = add_paper(chief, "Moths", 1, [kim_id])
    tab.visit("/")
    expect tab.texts(css("h1")) == ["My papers"]

    chief.send(Server.reviewers.add(add_paper(chief, "Tides", 1), kim_id, march(25)))
    tab.visit("/")
    expect tab.texts(css("h1")) == ["My reviews"]

    chief.send(Server.people.set_role(kim_id, :editor))
    tab.visit("/")
    expect tab.texts(css("h1")) == ["Board"]
    expect tab.texts(css("header nav a")) == ["Board", "People", "My reviews", "My papers"]

    tab.visit("/manuscripts/{moths}")
    expect tab.texts(css("h1"))
      == ["That manuscript isn't on your board. It may be one of your own."]
  })
}
