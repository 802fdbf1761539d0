// Starts the server, which embeds the built page. Its settings are HOST, PORT, HOSTS, DATA,
// STET_BEHIND_PROXY, ADMIN_EMAIL, ADMIN_PASSWORD and those in mail_settings.stet.

import calls
import cores
import settings
import system
import server/backend
import server/built_page
import server/compression
import server/config
import server/earlier_pages
import server/http
import server/members
import server/private_rows
import server/saved_state
import ./access
import ./decisions
import ./offers
import ./people
import ./routes
import ./secrecy  // so that its claims are proved
import ./state { database }

// Only access.read_deal can look at an offer's goods and price.
claim never uses private_rows.read_as except [access.read_deal]

// The proofs in secrecy.stet give both states the same accounts, so this keeps the list of those,
// which has everyone's address, to staff and to the start.
claim never uses members.Members.list except [people.list, people.add_first_admin]

// Only decisions.accept puts a load on board, and it claims to check the terms that were seen.
claim never uses state.State.accept except [decisions.accept]

// Only these change an offer in any other way. Each claims to check what was seen of that offer,
// and to change no other.
claim never uses state.State.set_status except [
  decisions.decline,
  decisions.take_off,
  offers.withdraw,
]

claim never uses state.State.put_offer except [state.State.set_status, offers.revise]

// What was seen comes from the caller. A mutation can't make it up from the saved offer, and pass
// it to one of those.
claim never uses calls.Seen.of

fn main() {
  system.private_file_modes()  // so that this machine's other users can't read what it saves
  host = settings.host("HOST") else "127.0.0.1"
  port = settings.port("PORT") else 8080
  routes.config().validate(host)  // so that a bad setting stops it before it upgrades the data
  var page = built_page.load()
  with saved_state.Store = database.open(state.store_options) {
    // After a deploy, a returning visitor then downloads only what has changed in the scripts.
    earlier_pages.remember(edit page, database.upload_folder().path)
    people.add_first_admin()

    // Up to four cores serve requests. They share what's provided above, and each has its own
    // copy of anything that's created inside this call (stet doc SERVICE.cores).
    cores.each(config.core_count(port), _ => {
      http.serve(
        host,
        port,
        routes.config(),
        routes.identify,
        backend.error_response,
        store: database.upkeep(),
        router => {
          routes.add(edit router)

          router.public_page("GET /*", page)
          router.health("/healthz", () => true)
        },
        order: compression.Gzipped(),
      )
    })
  }
}
