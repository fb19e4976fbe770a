// One manuscript, as its editors see it.
import icons { Icon }
import locale
import widgets/dialog
import ../../src/manuscripts { Record }
import ./layout { Shell }

view ManuscriptScreen(id: Text) at "/manuscripts/{id}" in Shell {
  live record = await Server.manuscripts.one(id)

  <title>{@record.details.title}</title>
  <main class="flow">
    <Heading record={@record}/>
  </main>
}

view Heading(record: Record) {
  action close() {
    skip if running

    detail = "Do this once it's decided or withdrawn. Its reviewers can no longer check in."
    if await dialog.confirm("Close this manuscript?", detail: detail, accept: "Close manuscript") {
      await Server.manuscripts.set_closed(record.id, true)
    }
  }

  <header>
    <hgroup>
      <h1>{record.details.title}</h1>
      authors = if record.authors.is_empty() {
        "No authors listed"
      } else {
        locale.list(record.authors)
      }
      <p>"{record.details.reference} · {authors}"</p>
    </hgroup>
    <div class="row">
      <a class="button ghost" href="/manuscripts/{record.id}/edit">
        <Icon name={icons.pencil}/>
        "Edit"
      </a>
      if record.is_closed {
        <button on.click={await Server.manuscripts.set_closed(record.id, false)}>"Reopen"</button>
      } else {
        <button class="ghost" on.click={close()}><Icon name={icons.archive}/>"Close"</button>
      }
    </div>
  </header>
}
