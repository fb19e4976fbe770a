// The screens on which an editor records a manuscript, and edits one.
import editing { Draft }
import locale
import router
import unicode
import widgets/combobox { Option }
import ../../src/manuscripts { Details, Record }
import ../../src/people
import ./layout { Field, Shell }
import ./picking_people { author_option, InviteDialog, Picker }

view NewManuscriptScreen() at "/board/new" in Shell {
  <ManuscriptForm heading="New manuscript" saved={none}/>
}

view EditManuscriptScreen(id: Text) at "/manuscripts/{id}/edit" in Shell {
  live record = await Server.manuscripts.one(id)

  <ManuscriptForm heading="Edit {@record.details.reference}" saved={@record}/>
}

// `saved` is none for a new manuscript.
view ManuscriptForm(heading: Str, saved: Record?) {
  var draft = Draft.of(copy saved?.details)

  // The words in Authors aren't an author until someone is picked.
  var words = ""
  var has_refused_words = false
  var authors_key = 0  // A MultiSelect keeps its own text, so it's cleared by giving it a new key.
  var is_inviting = false
  live found = Server.people.search(@words, with_disabled: true)
  live author_ids = @draft.author_ids.value() else []
  live names = Server.people.names_of(@author_ids)

  fn set_words(typed: Str) {
    @words = typed
    @has_refused_words = false
  }

  // Someone who is invited again keeps their id, and may be listed already.
  fn list_invitee(id: Str) {
    if not @author_ids.has(id) { @draft.author_ids.add().set(id) }
    set_words("")
    @authors_key += 1
  }

  <title>{heading}</title>
  <main class="flow narrow">
    <h1>{heading}</h1>
    <form
      class="card"
      edits={edit @draft}
      key={saved?.id else "new"}
      on.submit={
        // The editor may take the words for an author, and one who is left off may see reviewers.
        @has_refused_words = not unicode.trim(@words).is_empty()
        if @has_refused_words {
          Window.focus("authors")
        } else if saved is some(record) {
          await Server.manuscripts.update(record.id, form)
          router.push("/manuscripts/{record.id}")
        } else {
          id = await Server.manuscripts.add(form)
          router.push("/manuscripts/{id}")
        }
      }
    >
      <Field label="Title" value={edit @draft.title} required/>
      <div class="columns">
        <Field label="Reference" value={edit @draft.reference} placeholder="2027-014" required/>
        <Field label="Reviews needed" type="number" value={edit @draft.reviews_needed} required/>
      </div>
      <div class="picker" form-part={edit @draft.author_ids}>
        <label for="authors">"Authors"</label>
        // Below the field, its list would cover this.
        if @has_refused_words {
          <small id="unpicked" class="field-error" role="alert">
            "Pick that person from the list, or clear this field."
          </small>
        }
        <Picker on.invite={@is_inviting = true}>
          <combobox.MultiSelect
            id="authors"
            key={@authors_key}
            aria-describedby={if @has_refused_words { "unpicked" }}
            placeholder="Search by name or email"
            chosen={@author_ids.map(id => Option { value: id, label: @names?.get(id) else "…" })}
            options={@found.map(matches => matches.map(author_option))}
            on.search={set_words(value)}
            on.change={@draft.author_ids.set(value.map(option => option.value))}
          />
        </Picker>
        <small class="muted">"They'll see the outlook, and never who is reviewing."</small>
        if saved is some(record) { <TheirAuthors names={record.authors}/> }
      </div>
      <footer>
        <button class="primary">
          if saved is none { "Record manuscript" } else { "Save" }
        </button>
        <button type="button" on.click={cancel(saved?.id)}>"Cancel"</button>
      </footer>
    </form>
    if @is_inviting {
      <InviteDialog on.invite={list_invitee(value.id)} on.close={@is_inviting = false}/>
    }
  </main>
}

fn cancel(saved_id: Str?) {
  if saved_id is some(id) { router.push("/manuscripts/{id}") } else { router.push("/board") }
}

// The style sheet shows this only while the form asks whose authors to keep.
view TheirAuthors(names: [Text]) {
  <p class="their-authors">
    if names.is_empty() { "Their list is empty." } else { "Their list: {locale.list(names)}" }
  </p>
}
