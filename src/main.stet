// Starts the server, which embeds the built page. Its settings are HOST, PORT, HOSTS, DATA,
// STET_BEHIND_PROXY, ADMIN_EMAIL, ADMIN_PASSWORD and those in mail_settings.stet.

import cores
import settings
import system
import server/backend
import server/built_page
import server/compression
import server/config
import server/earlier_pages
import server/http
import server/members
import server/private_rows
import server/saved_state
import ./new_links
import ./people
import ./reminders
import ./reviewer_mail
import ./routes
import ./state { database }

// Only read_entry can give out what's in a review's history, where the notes are. The rules look at
// each entry as it's added, and no query can ask them.
claim never uses private_rows.read_as except [state.State.read_entry, state.is_entry_for]
claim never uses state.is_entry_for except [state.State.rules]

// These see every reviewer, so no query may call them.
claim never uses state.State.open_reviews except [reminders.remind_those_due]
claim never uses state.State.assignment_to_mail except [reviewer_mail.send]
claim never uses state.State.papers_awaiting except [new_links.serve_queued]
claim never uses state.State.take_turn_for_links except [new_links.serve_queued]

// A link's code is made for one mail, so no screen can have it.
claim never uses state.State.add_link except [reviewer_mail.send]

// Papers know people by id, so an address has to keep its id. The one exception is a cancelled
// invitation, which State.cancel_account makes safe.
claim never uses members.withdraw_invitation except [people.cancel_invitation]
claim never uses members.remove_account except [members.withdraw_invitation]
claim never uses members.delete_account
claim never uses members.set_name
claim never uses members.change_name

// Like people.cancel_invitation, this claims that its caller has no open paper.
claim never uses members.disable except [people.set_disabled]
claim never uses members.enable except [people.set_disabled]

// A role only changes when an editor in chief asks for just that.
claim never uses members.set_role except [people.set_role]

fn main() {
  system.private_file_modes()  // so that this machine's other users can't read what it saves
  host = settings.host("HOST") else "127.0.0.1"
  port = settings.port("PORT") else 8080
  routes.config().validate(host)  // so that a bad setting stops it before it upgrades the data
  var page = built_page.load()
  with saved_state.Store = database.open(state.store_options) {
    // After a deploy, a returning visitor then downloads only what has changed in the scripts.
    earlier_pages.remember(edit page, database.upload_folder().path)
    people.add_first_admin()

    // Up to four cores serve requests. They share what's provided above, and each has its own
    // copy of anything that's created inside this call (stet doc SERVICE.cores).
    cores.each(config.core_count(port), _ => {
      http.serve(
        host,
        port,
        routes.config(),
        routes.identify,
        backend.error_response,
        store: database.upkeep(),
        router => {
          routes.add(edit router)

          router.public_page("GET /*", page)
          router.health("/healthz", () => true)
        },
        order: compression.Gzipped(),
      )
    })
  }
}
