// The screens on which an editor records a manuscript, and edits one.
import editing { Draft }
import locale
import router
import unicode
import widgets/combobox { Option }
import ../../src/manuscripts { Details }
import ./layout { Field, Shell }
import ./picking_people { InviteDialog, options_for, Picker }
import ../../src/people

// The words in Authors, which aren't an author until someone is picked.
helper unpicked_words() {
  pub var words = ""
  pub var is_refused = false

  // A MultiSelect keeps its own text, so it's cleared by giving it a new key.
  pub var field_key = 0

  pub fn set(typed: Str) {
    @words = typed
    @is_refused = false
  }

  pub fn clear() {
    set("")
    @field_key += 1
  }

  // The editor may take them for an author, and one who is left off may see the reviewers.
  pub fn stop_save() -> Bool {
    @is_refused = not unicode.trim(@words).is_empty()
    if @is_refused { Window.focus("authors") }
    @is_refused
  }
}

view NewManuscriptScreen() at "/board/new" in Shell {
  var draft = Draft<Details>.blank()
  live unpicked = unpicked_words()
  var is_inviting = false

  <title>"New manuscript"</title>
  <main class="flow narrow">
    <h1>"New manuscript"</h1>
    <form
      class="card"
      edits={edit @draft}
      key={1}
      on.submit={
        if @unpicked.stop_save() { return }
        id = await Server.manuscripts.add(form)
        router.push("/manuscripts/{id}")
      }
    >
      <DetailFields details={edit @draft} unpicked={@unpicked} on.invite={@is_inviting = true}/>
      <footer>
        <button class="primary">"Record manuscript"</button>
        <button type="button" on.click={router.push("/board")}>"Cancel"</button>
      </footer>
    </form>
    if @is_inviting {
      <InviteAuthor details={edit @draft} unpicked={@unpicked} on.close={@is_inviting = false}/>
    }
  </main>
}

view EditManuscriptScreen(id: Text) at "/manuscripts/{id}/edit" in Shell {
  live record = await Server.manuscripts.one(id)
  var draft = Draft.of(@record.details)
  live unpicked = unpicked_words()
  var is_inviting = false

  <title>"Edit {@record.details.reference}"</title>
  <main class="flow narrow">
    <h1>"Edit {@record.details.reference}"</h1>
    <form
      class="card"
      edits={edit @draft}
      key={id}
      on.submit={
        if @unpicked.stop_save() { return }
        await Server.manuscripts.update(id, form)
        router.push("/manuscripts/{id}")
      }
    >
      <DetailFields
        details={edit @draft}
        unpicked={@unpicked}
        saved_authors={@record.authors}
        on.invite={@is_inviting = true}
      />
      <footer>
        <button class="primary">"Save"</button>
        <button type="button" on.click={router.push("/manuscripts/{id}")}>"Cancel"</button>
      </footer>
    </form>
    if @is_inviting {
      <InviteAuthor details={edit @draft} unpicked={@unpicked} on.close={@is_inviting = false}/>
    }
  </main>
}

view DetailFields(
  edit details: Draft<Details>,
  unpicked: unpicked_words,
  saved_authors: List<Text>? = none,
  on.invite,
) {
  live found = Server.people.search(unpicked.words, with_disabled: true)
  live author_ids = @details.author_ids.value() else []
  live authors = Server.people.names_of(@author_ids)

  <Field label="Title" value={edit @details.title} required/>
  <div class="columns">
    <Field label="Reference" value={edit @details.reference} placeholder="2027-014" required/>
    <Field label="Reviews needed" type="number" value={edit @details.reviews_needed} required/>
  </div>
  <div class="picker" form-part={edit @details.author_ids}>
    <label for="authors">"Authors"</label>
    // Below the field, its list would cover this.
    if unpicked.is_refused {
      <small id="unpicked" class="field-error" role="alert">
        "Pick that person from the list, or clear this field."
      </small>
    }
    <Picker on.invite={on.invite()}>
      <combobox.MultiSelect
        id="authors"
        key={unpicked.field_key}
        aria-describedby={if unpicked.is_refused { "unpicked" }}
        placeholder="Search by name or email"
        chosen={@author_ids.map(id => Option { value: id, label: @authors?.get(id) else "…" })}
        options={@found.map(people => options_for(people))}
        on.search={unpicked.set(value)}
        on.change={@details.author_ids.set(value.map(option => option.value))}
      />
    </Picker>
    <small class="muted">"They'll see the outlook, and never who is reviewing."</small>
    if saved_authors is some(names) {
      <p class="their-authors">
        if names.is_empty() { "Their list is empty." } else { "Their list: {locale.list(names)}" }
      </p>
    }
  </div>
}

view InviteAuthor(edit details: Draft<Details>, unpicked: unpicked_words, on.close) {
  // Someone who is invited again keeps their id, and may be listed already.
  fn list_once(id: Str) {
    if not (@details.author_ids.value() else []).has(id) { @details.author_ids.add().set(id) }
    unpicked.clear()
  }

  <InviteDialog on.invite={list_once(value.id)} on.close={on.close()}/>
}
