// The helpers that several test files share. main.tests has `play`, which starts a scene, and
// sample.tests has journals to begin from.
//
// `Server.FILE.NAME(…)` makes the call that the page would. A client's `send` sends it and returns
// the result, or fails as it would on the page. `post_call` returns the whole reply.
import calls { Edit, Seen }
import test_tabs { BrowserTab, css }
import time { Date }
import server/scenarios {
  Checkpoint, Reply, TestClient, anonymous, as_user, becomes_true, checkpoint, wait,
}
import ../share/joining { anyone_may_join }
import ./account
import ./check_ins { OwnVersion }
import ./links { LinkVersion }
import ./manuscripts { Details }
import ./new_links
import ./people
import ./reset
import ./review { Review }
import ./reviewers { Reviewer, Version }
import ./roles { Role }

// ## Dates

// Day 1 is March 1, 2027, on which scenes begin. Later ones run on into April.
pub fn march(day: Int) -> Date {
  Date.of(2027, 3, 1)?.plus_days(day - 1) else panic("too far")
}

// A review that was added on March 1, for tests that need no server.
pub fn promise(due: Int, confirmed_on: Int) -> Review {
  Review { due: march(due), agreed_on: march(1), confirmed_on: march(confirmed_on) }
}

// ## People
// Each is known by a login, such as "ann" for ann@example.com. That's their name too, unless
// they're given another.

// The settings in `play` add an admin, who is `signed_in("admin")`.
pub fn signed_in(login: Str) -> TestClient {
  signing_in = Server.account.sign_in("{login}@example.com", "a-password")
  as_user(login).with_login(anonymous().post_call(signing_in))
}

pub fn joined(login: Str) -> TestClient {
  if not anyone_may_join { return invited(login).0 }
  since = checkpoint()
  _ = post_join(login, none)
  as_user(login).with_login(post_join(login, mailed_code(login, since)))
}

pub fn post_join(login: Str, code: Text?) -> Reply {
  anonymous().post_call(Server.account.join(login, "{login}@example.com", "a-password", code))
}

// Returns the id of someone who has yet to accept.
pub fn invitee(editor: TestClient, login: Str, name: Str? = none) -> Text {
  editor.send(Server.people.invite(name else login, "{login}@example.com"))
}

// Returns someone who has accepted the admin's invitation, and their account's id.
pub fn invited(login: Str, role: Role = :member, name: Str? = none) -> (TestClient, Text) {
  (admin, since) = (signed_in("admin"), checkpoint())
  id = invitee(admin, login, name: name)
  if role is not :member { admin.send(Server.people.set_role(id, role)) }
  anonymous().send(Server.reset.set_password(mailed_code(login, since), "a-password"))
  (signed_in(login), id)
}

pub fn id_of(staff: TestClient, login: Str) -> Text {
  everyone = staff.send(Server.people.list())
  copy (everyone.first_where(it => it.email == "{login}@example.com") else panic("not listed")).id
}

pub fn change_name(person: TestClient, name: Str) {
  was = person.send(Server.account.my_name())
  _ = person.send(Server.account.rename(Edit.of(was, name)))
}

// What may become of someone's account.
pub table Account             | has_password: Bool | is_disabled: Bool | is_cancelled: Bool {
  in_use                      | true               | false             | false
  disabled                    | true               | true              | false
  invited                     | false              | false             | false
  invited_and_disabled        | false              | true              | false
  cancelled                   | false              | false             | true
  cancelled_and_invited_again | false              | false             | true
}

// Makes the account as it is before it's disabled or cancelled, and returns its id.
pub fn Account.open(self, login: Str, name: Str? = none) -> Text {
  if @has_password { return invited(login, name: name).1 }
  invitee(signed_in("admin"), login, name: name)
}

// Does the rest, and returns the id that the login had last.
pub fn Account.finish(self, staff: TestClient, login: Str) -> Text {
  id = id_of(staff, login)
  if @is_disabled { staff.send(Server.people.set_disabled(id, true)) }
  if @is_cancelled { staff.send(Server.people.cancel_invitation(id)) }
  if self is :cancelled_and_invited_again { invitee(staff, login, name: "Back") } else { id }
}

// ## Papers and reviews

// Records a paper whose reference is "MS-" and its title, and returns its id.
pub fn add_paper(editor: TestClient, title: Str, needed: Int, author_ids: [Text] = []) -> Text {
  details = Details { reference: "MS-{title}", title, reviews_needed: needed, author_ids }
  editor.send(Server.manuscripts.add(details))
}

// `reader` supplies the details that the edit begins from, which `editor` may not be able to see.
pub fn set_authors(editor: TestClient, reader: TestClient, id: Str, author_ids: [Text]) {
  was = reader.send(Server.manuscripts.one(id)).details
  _ = editor.send(Server.manuscripts.update(id, Edit.of(was, Details { ..was, author_ids })))
}

// Invites someone, and records that they've agreed to review by that day of March.
pub fn add_reviewer(editor: TestClient, paper: Str, name: Str, due: Int) -> TestClient {
  (reviewer, id) = invited(name)
  editor.send(Server.reviewers.add(paper, id, march(due)))
  reviewer
}

pub fn reviewer_named(editor: TestClient, paper: Str, name: Str) -> Reviewer {
  everyone = editor.send(Server.reviewers.panel(paper)).reviewers
  everyone.first_where(it => it.name == name) else panic("not listed")
}

// A review as an up-to-date editor sees it. `seen_by` is the same for its reviewer.
pub fn seen_now(editor: TestClient, paper: Str, name: Str) -> Seen<Version> {
  Seen.of(reviewer_named(editor, paper, name).version)
}

pub fn tick_review(editor: TestClient, paper: Str, name: Str) {
  editor.send(Server.reviewers.tick_off(seen_now(editor, paper, name)))
}

pub fn untick_review(editor: TestClient, paper: Str, name: Str) {
  editor.send(Server.reviewers.undo_tick(seen_now(editor, paper, name)))
}

pub fn release_reviewer(editor: TestClient, paper: Str, name: Str) {
  editor.send(Server.reviewers.release(seen_now(editor, paper, name)))
}

pub fn seen_by(reviewer: TestClient, paper: Str) -> Seen<OwnVersion> {
  workload = reviewer.send(Server.check_ins.mine())
  own = (workload.awaited + workload.finished).first_where(it => it.version.manuscript_id == paper)
  Seen.of((own else panic("not listed")).version)
}

pub fn promise_day(reviewer: TestClient, paper: Str, due: Int) {
  reviewer.send(Server.check_ins.promise(seen_by(reviewer, paper), march(due)))
}

// Adds a reviewer, who confirms their date at once.
pub fn add_promise(editor: TestClient, paper: Str, name: Str, due: Int) -> TestClient {
  reviewer = add_reviewer(editor, paper, name, due)
  promise_day(reviewer, paper, due)
  reviewer
}

// ## Mail

// The lines of each mail since then, from the oldest. With no login, it's the mail to anyone.
fn mails(since: Checkpoint, login: Str? = none) -> List<List<Text>> {
  start: Text = if login is some(it) { "MAIL {it.lower_ascii()}@example.com" } else { "MAIL" }
  since.outgoing_calls(start).map(sent => sent.body.lines().map(line => Text(line)))
}

// The first line of each mail that a step sends, sorted.
pub fn mailed_by(step: fn()) -> List<Text> {
  wait(1m)
  since = checkpoint()
  step()
  wait(1m)
  mails(since).map(lines => lines[0]).sorted()
}

pub fn mailed_on_asking(email: Str) -> List<Text> {
  mailed_by(() => {
    reply = anonymous().post_call(Server.new_links.ask(email))
    expect reply.status() == 200 and reply.body == "null"
  })
}

// A mail starts with its code to join, or with a link that ends in its code.
pub fn code_in(first_lines: [Text]) -> Text {
  expect first_lines.size == 1
  Text(first_lines[0].cut('#').1 else first_lines[0])
}

// The code in the newest mail to them. This waits no longer than it has to.
pub fn mailed_code(login: Str, since: Checkpoint) -> Text {
  expect becomes_true(20s, () => not mails(since, login: login).is_empty())
  code_in((mails(since, login: login).last() else panic("no mail came"))[..1])
}

// The middle paragraph of each mail that someone has been sent about a review.
pub fn requests_to(login: Str, since: Checkpoint) -> List<Text> {
  wait(30s)
  mails(since, login: login).map(lines => lines[2])
}

// The codes of the links that someone has been mailed for a paper, from the oldest.
pub fn links_to(login: Str, title: Str, since: Checkpoint) -> List<Text> {
  wait(30s)
  lines = mails(since, login: login).filter(it => it[0].starts_with(title)).flat_map(it => it)
  lines.filter_map(line => line.strip_prefix("https://app.example/check-in#").map(it => Text(it)))
}

pub fn newest_link(login: Str, title: Str, since: Checkpoint) -> Text {
  copy (links_to(login, title, since).last() else panic("no link was mailed"))
}

// ## Links

const made_up = "0123456789abcdef0123456789abcdef"

pub fn works(code: Str) -> Bool { anonymous().send(Server.links.open(code)) is :review(_) }

pub fn seen_at(code: Str) -> Seen<LinkVersion> {
  :review(shown) = anonymous().send(Server.links.open(code)) else panic("it doesn't work")
  Seen.of(shown.version)
}

pub fn promise_by_link(code: Str, due: Int, holder: TestClient = anonymous()) {
  holder.send(Server.links.promise(code, seen_at(code), march(due)))
}

// Whether the server's reply is the one for a made-up link, byte for byte.
pub fn is_like_made_up(code: Str, holder: TestClient = anonymous()) -> Bool {
  [reply, other] =
    [code, made_up].map(it => holder.post_call(Server.links.open(it))) else return false
  holder.send(Server.links.open(code)) is :not_working
    and (reply.status(), reply.body) == (other.status(), other.body)
}

// ## Forms

pub fn sign_in_by_form(tab: BrowserTab, login: Str, password: Str) {
  tab.type("Email", "{login}@example.com")
  tab.type("Password", password)
  tab.click("Sign in")
}

pub fn invite_by_form(
  tab: BrowserTab,
  login: Str,
  name: Str? = none,
  button: Str = "Invite someone new",
) {
  tab.click(button)
  tab.type("Their name", name else login)
  tab.type("Their email", "{login}@example.com")
  tab.click("Invite")
}

// Presses a choice in someone's menu on People.
pub fn choose(tab: BrowserTab, login: Str, choice: Str) {
  tab.click("Change {login}@example.com")
  tab.click(choice)
}

pub fn pick(tab: BrowserTab, field: Str, name: Str) {
  tab.type(field, name)
  tab.click(css("[role=option]", showing: "{name}@example.com · {name}"))
}
