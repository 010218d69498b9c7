// Starts the server, which embeds the built page. Its settings are HOST, PORT, HOSTS, DATA,
// STET_BEHIND_PROXY, ADMIN_EMAIL, ADMIN_PASSWORD and those in mail_settings.stet.

import calls
import cores
import settings
import system
import server/backend
import server/built_page
import server/compression
import server/config
import server/earlier_pages
import server/http
import server/members
import server/password_reset
import server/private_rows
import server/saved_state
import ./conflicts
import ./guarantees
import ./no_mark
import ./people
import ./routes
import ./rows
import ./sealed_notes
import ./secrecy
import ./staffing
import ./state { database }

// Only sealed_notes.fetch can look inside a saved note.
claim never uses private_rows.read_as except [sealed_notes.fetch]

// Nobody is assigned without a preview. Only staffing.assign makes an assignment, and the receipt
// that it asks for can only come from the caller.
claim never uses rows.Assignment.new except [staffing.assign]
claim never uses calls.Seen.of

// Only these change an account, and each claims that its profile then agrees with it.
claim never uses password_reset.invite except [people.Invitation.save]
claim never uses members.set_role except [people.set_role, people.Invitation.save]
claim never uses members.disable except [people.set_disabled]
claim never uses members.enable except [people.set_disabled]
claim never uses members.remove_account except [people.withdraw]
claim never uses members.withdraw_invitation except [people.withdraw]

// Someone who could make a second account could read a second side.
claim never uses members.add_account except [people.Invitation.save, people.add_first_admin]
claim never uses members.sign_up
claim never uses backend.sign_up
claim never uses backend.sign_up_with_code

fn main() {
  system.private_file_modes()  // so that this machine's other users can't read what it saves
  host = settings.host("HOST") else "127.0.0.1"
  port = settings.port("PORT") else 8080
  routes.config().validate(host)  // so that a bad setting stops it before it upgrades the data
  var page = built_page.load()
  with saved_state.Store = database.open(state.store_options) {
    // After a deploy, a returning visitor then downloads only what has changed in the scripts.
    earlier_pages.remember(edit page, database.upload_folder().path)
    people.add_first_admin()
    conflicts.withhold_earlier_replies()

    // Up to four cores serve requests. They share what's provided above, and each has its own
    // copy of anything that's created inside this call (stet doc SERVICE.cores).
    cores.each(config.core_count(port), _ => {
      http.serve(
        host,
        port,
        routes.config(),
        routes.identify,
        backend.error_response,
        store: database.upkeep(),
        router => {
          routes.add(edit router)

          // A document has no notes, since nothing could hide them until its script had come.
          router.public_page("GET /*", page, drawn_queries: ["/_calls/account", "/_calls/desk"])
          router.health("/healthz", () => true)
        },
        order: compression.Gzipped(),
      )
    })
  }
}
