// The editors' list of accounts. For anyone else the query is refused, and they get the error page.
import icons { Icon }
import extra/data_table { column, DataTable, FilterOption, Query }
import widgets/dialog
import widgets/menus { Menu, MenuItem }
import widgets/toasts
import ../../src/account
import ../../src/people { Person }
import ../../src/roles { Role }
import ./layout { Shell }
import ./picking_people { InviteDialog }
import ./wording

table role_label(role: Role) -> Str {
  :member => "Author or reviewer"
  :editor => "Editor"
  :admin  => "Editor in chief"
}

view PeopleScreen() at "/people" in Shell {
  live everyone = await Server.people.list()
  live is_admin = await Server.account.is_admin()
  live has_open_paper = await Server.account.has_open_paper()
  var is_inviting = false
  var query = Query {}

  // Anyone can put someone else's address in their name.
  live seeks_address = @query.search.has('@')

  // The table's search ignores accents, and would take bucher.example for bücher.example.
  live may_be_other_spelling =
    not @query.search.is_ascii() or @query.search.lower_ascii().contains("xn--")
  live columns = [
    column("name", "Name", searchable: not @seeks_address),
    column(
      "email",
      "Email",
      cell_class: "address",
      also_shows: if @may_be_other_spelling { ["other_spelling"] } else { [] },
    ),
    column("role", "Role", options: Role.all.map(it => FilterOption {
      value: it.name,
      label: role_label(it),
    })),
    column("load.owed", "Reviews owed", searchable: false),
    data_table.actions_column("Changes"),
  ]
  live table = data_table.table(
    @everyone,
    person => person.id,
    @columns,
    @query,
    default_sort: "name",
    on.query: @query = value,
  )

  <title>"People"</title>
  <main class="flow">
    <header>
      <hgroup>
        <h1>"People"</h1>
        <p>"Everyone who has an account. Authors and reviewers see only their own manuscripts."</p>
      </hgroup>
      <button class="primary" on.click={@is_inviting = true}>
        <Icon name={icons.user_plus}/>
        "Invite someone"
      </button>
    </header>
    if @has_open_paper {
      <p class="alert">
        "While you're an author of an open paper, you can't disable or enable anyone, or cancel an invitation, since that could tell you who is reviewing it. Ask another editor."
      </p>
    }
    <DataTable table={@table} label="People">
      view cell(person, field) {
        match field {
          "name" => <NameCell person={person}/>
          "email" => "{person.email}"
          "role" => "{role_label(person.role)}"
          "load.owed" => "{wording.load_figure(person.load)}"
          else => if person.may_change {
            <PersonMenu person={person} is_admin={@is_admin} may_shut_out={not @has_open_paper}/>
          }
        }
      }
    </DataTable>
    if @has_open_paper { <p class="muted">{wording.own_papers_left_out}</p> }
    if @is_admin {
      <p class="muted">"An editor in chief can demote or disable any other, including you."</p>
    }
    if @is_inviting {
      <InviteDialog
        on.invite={toasts.show("Invited {value.name} ({value.email}).")}
        on.close={@is_inviting = false}
      />
    }
  </main>
}

view NameCell(person: Person) {
  <span class="name">{person.name}</span>
  " "
  if person.is_disabled {
    <span class="badge danger">"Disabled"</span>
  } else if person.is_invited {
    <span class="badge warning">"Invited"</span>
  }
}

view PersonMenu(person: Person, is_admin: Bool, may_shut_out: Bool) {
  action invite_again() {
    skip if running

    _ = await Server.people.invite(person.name, person.email)
    toasts.show("A new link is on its way to {person.email}.")
  }

  // A reviewer who only uses links stays "Invited", and may be hard at work.
  action cancel_invitation() {
    skip if running

    owes = wording.owes(person.load).lower_ascii()
    if await dialog.confirm(
      "Cancel this invitation?",
      detail: "{person.email} {owes}. Their check-in links will end for good.",
      accept: "Cancel invitation",
      decline: "Keep invitation",
      is_destructive: true,
    ) {
      await Server.people.cancel_invitation(person.id)
    }
  }

  if not (is_admin or person.is_invited or may_shut_out) { return }
  <Menu class="ghost icon small" aria-label="Change {person.email}">
    view label() { <Icon name={icons.ellipsis}/> }
    for role in Role.all.filter(it => is_admin and it != person.role) key role {
      <MenuItem on.click={await Server.people.set_role(person.id, role)}>
        "Make {role_label(role).lower_ascii()}"
      </MenuItem>
    }
    if person.is_invited {
      <MenuItem on.click={invite_again()}>"Send a new invitation"</MenuItem>
    }
    if may_shut_out {
      if person.is_invited {
        <MenuItem on.click={cancel_invitation()}>"Cancel the invitation"</MenuItem>
      }
      <MenuItem on.click={await Server.people.set_disabled(person.id, not person.is_disabled)}>
        if person.is_disabled { "Enable" } else { "Disable" }
      </MenuItem>
    }
  </Menu>
}
