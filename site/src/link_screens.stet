// What a link in a reviewer's mail opens, and the form that asks for new ones. Neither needs a
// password.
import calls
import router
import ../../share/periods { link_days }
import ../../src/check_ins { Note }
import ../../src/links { LinkedReview, LinkVersion }
import ../../src/new_links
import ./layout { Field, Layout }
import ./review_card { ReviewCard }

// The mailed link is /check-in#CODE. Opening a second one in the same tab changes only the code.
view LinkScreen() at "/check-in" in Layout {
  var code: Text? = none
  var has_withdrawn = false

  // The server draws this screen first, and isn't sent the code. It runs no task, so it doesn't
  // take that for a link which doesn't work.
  task read_code {
    restart on router.fragment()

    @code = router.fragment()
  }

  // This ends the link. Its code leaves the address, so that opening it again says so.
  fn withdraw(used: Str, leaving: Leaving) {
    await Server.links.withdraw(used, leaving.seen, leaving.note)
    @has_withdrawn = true
    router.replace("/check-in")
  }

  <title>"Check in"</title>
  <main class="flow narrow">
    if @has_withdrawn and router.fragment().is_empty() {
      <h1>"You've withdrawn"</h1>
      <p role="status">"Thank you for saying so. The editor can now look for someone else."</p>
    } else if @code is some(code) {
      <OpenedLink key={code} code={code} on.withdraw={await withdraw(code, value)}/>
    } else {
      <Opening/>
    }
  </main>
}

view Opening() { <p class="muted">"Opening your link…"</p> }

view OpenedLink(code: Str, on.withdraw: Leaving) {
  live opened = Server.links.open(code)

  match @opened {
    some(:review(shown)) => <LinkedCard
      code={code}
      shown={shown}
      on.withdraw={await on.withdraw(value)}
    />
    some(:sign_out_first) => <SignOutFirst code={code}/>
    some(:not_working) => <NotWorking/>
    none => if @opened.failure is some(failure) {
      <p class="alert danger">{failure.message}</p>
    } else {
      <Opening/>
    }
  }
}

data Leaving { seen: calls.Seen<LinkVersion>, note: Note }

view LinkedCard(code: Str, shown: LinkedReview, on.withdraw: Leaving) {
  live decision = calls.deciding_on(shown.version)

  <hgroup>
    <h1>"Is your review coming?"</h1>
    <p>"The authors never see your name or your notes. Days end at midnight UTC."</p>
  </hgroup>
  <ReviewCard
    title={shown.title}
    reference={shown.reference}
    standing={shown.standing}
    due={shown.due}
    days_left={shown.days_left}
    is_confirmed_today={shown.is_confirmed_today}
    today={shown.today}
    if_unconfirmed="This date counts once you confirm it."
    on.promise={await Server.links.promise(code, @decision.seen, value.due, value.note)}
    on.withdraw={await on.withdraw(Leaving { seen: @decision.seen, note: value.note })}
  />
}

view SignOutFirst(code: Str) {
  <h1>"Sign out first"</h1>
  <p>"This link is for someone other than the person who is signed in here."</p>
  <div class="row">
    <button class="primary" on.click={Server.sign_out("/check-in#{code}")}>"Sign out"</button>
    <a href="/">"Stay signed in"</a>
  </div>
}

view NotWorking() {
  <h1>"This link doesn't work"</h1>
  <p>"A link works for {link_days} days after its mail, and only while its review is awaited."</p>
  <NewLinksForm/>
}

view NewLinksScreen() at "/new-links" in Layout {
  <title>"Get a link to check in"</title>
  <main class="flow narrow">
    <h1>"Get a link to check in"</h1>
    <NewLinksForm/>
  </main>
}

view NewLinksForm() {
  var is_sent = false

  <form
    class="card"
    on.submit={
      @is_sent = false
      await Server.new_links.ask(form)
      @is_sent = true
    }
  >
    <p>
      "We'll mail you a new link for each review that's awaited from you. It needs no password."
    </p>
    <Field label="Email" name="email" type="email" required autocomplete="email"/>
    <button class="primary">"Send new links"</button>
    <p role="status">
      if @is_sent {
        "If a review is awaited from that address, its link is on the way. We send an address new links once a day, so if you've already asked today, look for those."
      }
    </p>
    <a href="/">"Go to the start"</a>
  </form>
}
