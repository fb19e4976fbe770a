// What the screens share.
import avatar { Avatar }
import icons { Icon }
import router
import widgets/dialog
import widgets/toasts
import ../../src/account
import ./sign_in { SignInAgain }

// Goes around every screen.
pub view Layout(children: view()) {
  <title>"Are the Reviews Coming"</title>
  if Server.session_ended { <SignInAgain/> }

  // An invisible screen keeps its typing and its scroll position.
  <div class.signed-out={Server.session_ended}>
    children()
    <dialog.ConfirmDialog/>
    <toasts.ToastList/>
  </div>

  // The last title wins, and the screen's may be private.
  if Server.session_ended { <title>"Sign in again"</title> }
}

// Goes around the screens that need an account.
pub view Shell(children: view()) in Layout {
  live name = await Server.account.my_name()
  live sections = await Server.account.sections()

  task live { await Server.follow_changes() }

  <div class="shell">
    <header>
      <a class="brand" href="/"><Icon name={icons.calendar_check}/>"Are the Reviews Coming"</a>
      <nav>
        if @sections.is_editor {
          <a href="/board" aria-current={current(["board", "manuscripts"])}>
            <Icon name={icons.layout_list}/>
            "Board"
          </a>
          <a href="/people" aria-current={current(["people"])}>
            <Icon name={icons.users}/>
            "People"
          </a>
        }
        if @sections.has_reviews {
          <a href="/reviews" aria-current={current(["reviews"])}>
            <Icon name={icons.pen_line}/>
            "My reviews"
          </a>
        }
        if @sections.has_papers {
          <a href="/papers" aria-current={current(["papers"])}>
            <Icon name={icons.file_text}/>
            "My papers"
          </a>
        }
      </nav>
      <div class="row">
        <a class="account" href="/account" aria-label="Your account">
          <Avatar name={@name}/>
          <span class="wide-only">{@name}</span>
        </a>
        <button class="ghost small" on.click={Server.sign_out("/")}>"Sign out"</button>
      </div>
    </header>
    children()
  </div>
}

// Marks a link as the current one if the address begins with one of these segments.
fn current(sections: [Str]) -> Literal? {
  if router.segments().first() is some(first) and sections.has(first) { "page" } else { none }
}

// An input and its label. If what's typed is refused, Stet puts the reason after the label, inside
// the div.
pub view Field(label: Str, ...input) {<div><label>{label} <input .../></label></div>}
