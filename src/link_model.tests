// Plays generated histories of one review on the server and on a plain model of the rules about
// links. After each action, they have to agree on which of all the links ever mailed still work.
import calls { Seen }
import server/scenarios { TestClient, anonymous, checkpoint, day, kill, start, wait }
import ./helpers { invitee, links_to, march, signed_in, works }
import ./links { LinkVersion }
import ./main { play }
import ./manuscripts
import ./new_links
import ./people
import ./reviewers { Version }
import ./sample { Journal }

type Days = Int where 1 <= it <= 20

type Action =
  | release
  | add
  | tick_off
  | undo_tick
  | set_closed(Bool)
  | set_disabled(Bool)
  | cancel_and_invite_again
  | ask
  | confirm(link: u8)
  | withdraw(link: u8)
  | pass(Days)
  | restart

type Actions = List<Action> where it.size <= 16

// Days are those of March.
data ModelLink { code: Text, mailed_on: Int, has_ended: Bool = false }

data Model {
  rae_id: Text,
  links: List<ModelLink>,
  today: Int = 1,
  is_awaited: Bool = true,
  is_closed: Bool = false,
  is_disabled: Bool = false,
  served_on: Int = 0,
  check_in_days: List<Int> = [],
}

fn Model.lets_in(self, link: ModelLink) -> Bool {
  not link.has_ended and @today <= link.mailed_on + 30 and not @is_disabled
}

fn Model.end_links(edit self) {
  for edit link in @links { link.has_ended = true }
}

fn Model.stop_awaiting(edit self) {
  @is_awaited = false
  @end_links()
}

fn Model.note_mail(edit self, codes: [Text]) {
  for code in codes { @links.push(ModelLink { code, mailed_on: @today }) }
}

// model.tests checks which of an editor's steps are accepted, so this takes the server's word.
fn Model.act(edit self, editor: TestClient, paper: Str, action: Action) {
  listed = editor.send(Server.reviewers.panel(paper)).reviewers.map(it => it.version)
  seen = Seen.of(listed.first_where(it => it.reviewer_id == @rae_id)
    else Version { manuscript_id: paper, reviewer_id: @rae_id, revision: 0 })

  match action {
    :release => if editor.post_call(Server.reviewers.release(seen)).status() == 200 {
      @stop_awaiting()
    }
    :tick_off => if editor.post_call(Server.reviewers.tick_off(seen)).status() == 200 {
      @stop_awaiting()
    }
    :undo_tick => if editor.post_call(Server.reviewers.undo_tick(seen)).status() == 200 {
      @is_awaited = true
    }
    :add => {
      adding = Server.reviewers.add(paper, @rae_id, march(@today + 20))
      if editor.post_call(adding).status() == 200 { @is_awaited = true }
    }
    :set_closed(is_closed) => {
      editor.send(Server.manuscripts.set_closed(paper, is_closed))
      @is_closed = is_closed
      if is_closed { @end_links() }
    }
    :set_disabled(is_disabled) => {
      editor.send(Server.people.set_disabled(@rae_id, is_disabled))
      @is_disabled = is_disabled
    }
    :cancel_and_invite_again => {
      editor.send(Server.people.cancel_invitation(@rae_id))
      @stop_awaiting()
      expect @links.all(it => not works(it.code))

      // Her new account can only be added once the old one's review is out of the way.
      _ = editor.post_call(Server.reviewers.release(seen))
      (@rae_id, @is_disabled, @check_in_days) = (invitee(editor, "rae"), false, [])
    }
    :ask => {
      since = checkpoint()
      anonymous().send(Server.new_links.ask("rae@example.com"))
      is_served = @is_awaited and not @is_closed and not @is_disabled and @served_on != @today
      expect links_to("rae", "Moths", since).size == Int(is_served)
      if is_served { @served_on = @today }
    }
    :confirm(number) | :withdraw(number) => {
      link = copy @links[Int(number) % @links.size]
      own = Seen.of(LinkVersion { revision: seen.value.revision })
      reply = if action is :withdraw(_) {
        anonymous().post_call(Server.links.withdraw(link.code, own))
      } else {
        anonymous().post_call(Server.links.promise(link.code, own, march(@today + 20)))
      }

      is_over_limit = action is :confirm(_) and @check_in_days.count(it => it == @today) == 10
      expect reply.status()
        == if not @lets_in(link) { 404 } else if is_over_limit { 400 } else { 200 }
      if reply.status() != 200 { return }
      if action is :withdraw(_) { @stop_awaiting() } else { @check_in_days.push(@today) }
    }

    // A day at a time, so that a reminder's link is known by its own day.
    :pass(days) => for _ in 0..days {
      since = checkpoint()
      wait(day)
      @today += 1
      @note_mail(links_to("rae", "Moths", since))
    }
    :restart => {
      kill()
      start([])
    }
  }
}

test "the links that work are those that a plain model says" (actions: Actions) with scenarios {
  set_time_limit(3m)
  play(() => {
    Journal { moths, rae_id, first_link, .. } = Journal()
    var model = Model { rae_id, links: [ModelLink { code: first_link, mailed_on: 1 }] }
    for action in actions {
      // Sessions end after 30 days.
      (editor, since) = (signed_in("admin"), checkpoint())
      model.act(editor, moths, action)
      if action is not :pass(_) { model.note_mail(links_to("rae", "Moths", since)) }
      for link in model.links { expect works(link.code) == model.lets_in(link) }
    }
  })
}
