import server/access_test { Customer }
import server/request_search
import server/scenarios { anonymous, checkpoint }
import server/two_worlds
import ./check_ins
import ./helpers {
  add_paper, add_reviewer, invited, invitee, joined, march, newest_link, promise_by_link, seen_at,
  seen_by, set_authors, signed_in, tick_review, untick_review,
}
import ./links
import ./main { play }
import ./people
import ./reviewers

// This fails if a user can see or change what's another's, or use what's only for staff. It finds
// each export by itself, including any that's added later.
test "each route keeps users apart" with scenarios {
  set_time_limit(5m)
  access_test.run(play, set_up_users, [
    :shared("/_calls/account/join"),
    :shared("/_calls/reset/*"),
  ])
}

// The test above lets a `:shared` route send anything. This one plays a scene twice, changing only
// a secret, and fails if any route then sends an outsider something different. papers.tests does
// the same for reviewers' names and notes.
test "only staff can tell what a member's email address is" with scenarios {
  set_time_limit(5m)
  two_worlds.run(play, worlds => {
    (admin, (bo, _)) = (signed_in("admin"), invited("bo"))
    _ = worlds.secretly_either(
      owner: admin,
      outsiders: [bo, anonymous()],
      () => admin.post_call(Server.people.invite("Ann", "ann@example.com")),
      () => admin.post_call(Server.people.invite("Ann", "amy@example.com")),
    )
  })
}

// This sends generated requests, moves the clock and restarts the server.
test "no request breaks a rule or gets a 500" (seed: request_search.Seed) with scenarios {
  set_time_limit(5m)
  request_search.run(play, seed, set_up_for_search)
}

// The search doesn't find its own way to taking back a tick, or to cancelling or disabling anyone.
fn set_up_for_search(name: Str) -> Customer {
  (customer, admin) = (set_up_users(name), signed_in("admin"))
  paper = add_paper(admin, "ticked for {name}", 1)
  _ = add_reviewer(admin, paper, "late-{name}", 9)
  tick_review(admin, paper, "late-{name}")
  untick_review(admin, paper, "late-{name}")

  gone = invitee(admin, "gone-{name}")
  admin.send(Server.reviewers.add(paper, gone, march(9)))
  admin.send(Server.people.cancel_invitation(gone))
  admin.send(Server.people.set_disabled(invitee(admin, "off-{name}"), true))
  _ = invitee(admin, "gone-{name}")
  customer
}

// List what a lower role may use after `except`, so that a route that's added later is refused too.
const only_for_admins = """
  /_calls/people/* except /_calls/people/list /_calls/people/invite /_calls/people/search
  /_calls/people/names_of /_calls/people/set_disabled /_calls/people/cancel_invitation
  """

// This is called for each of two users, on one server. If the test can't make an export work, it
// prints a line to add here, and a release waits for that.
fn set_up_users(name: Str) -> Customer {
  ((user, user_id), signed_out, admin) = (invited(name), joined("old-{name}"), signed_in("admin"))
  expect signed_out.post("/_calls/sign_out", "").status() == 204
  ((clerk, _), (leaver, leaver_id)) =
    (invited("clerk-{name}", :editor), invited("left-{name}", :editor))

  // The user wrote one paper, and reviews another. So does the editor who leaves.
  own = add_paper(admin, "by {name}", 2, [user_id, leaver_id])
  (reviewed, since) = (add_paper(admin, "for {name}", 2), checkpoint())
  for id in [user_id, leaver_id] { admin.send(Server.reviewers.add(reviewed, id, march(20))) }
  user.send(Server.check_ins.promise(seen_by(user, reviewed), march(21), "A note by {name}"))
  set_authors(admin, admin, own, [leaver_id, user_id])

  // They use one link while signed in, and withdraw from a second paper by another.
  promise_by_link(newest_link(name, "for {name}", since), 22, holder: user)
  admin.send(Server.reviewers.add(add_paper(admin, "left by {name}", 1), user_id, march(20)))
  link = newest_link(name, "left by {name}", since)
  user.send(Server.links.withdraw(link, seen_at(link)))

  Customer {
    people: [user],
    staff: [copy admin, copy clerk],  // They may see every user's data.
    staff_only: [
      "/_calls/people/*", "/_calls/board/*", "/_calls/manuscripts/*", "/_calls/reviewers/*",
      "/_calls/history/*", "/_calls/reminders/*",
    ],
    refused: [(signed_out, "/_calls/account/my_name"), (clerk, only_for_admins)],
    leavers: [(leaver, admin.new_call(Server.people.set_disabled(leaver_id, true)))],
  }
}
