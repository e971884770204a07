// Starts the server, which embeds the built page. Its settings are HOST, PORT, HOSTS, DATA,
// STET_BEHIND_PROXY, ADMIN_EMAIL, ADMIN_PASSWORD and those in mail_settings.stet.

import cores
import settings
import system
import server/backend
import server/built_page
import server/compression
import server/config
import server/earlier_pages
import server/http
import server/members
import server/password_reset
import server/private_rows
import server/saved_state
import ./access
import ./people
import ./room
import ./routes
import ./secrecy  // so that a release proves it
import ./state { database }
import ./tellers
import ./voting

// Nothing else can look inside an urn, and only the first of these returns what it saw.
claim never uses private_rows.read_as except [
  access.unannounced_count,
  voting.drop_in_urn,
  state.State.rules,
]

// An index's keys are open to any query.
claim never uses private_rows.Private.read_for_index

// Only these two are given a count before it's announced. secrecy.stet proves what they do with it.
claim never uses access.unannounced_count except [tellers.confirm, room.latest]
claim never uses room.latest except [room.add_routes]
claim never uses tellers.confirm except [tellers.add_routes]

// Nothing else can fill an urn, so `cast`'s claims cover every ballot.
claim never uses private_rows.Private.new except [voting.drop_in_urn]
claim never uses voting.drop_in_urn except [voting.cast]

// Only these two can take away an account, and each claims to spare those in the election.
claim never uses members.disable except [people.set_disabled]
claim never uses members.withdraw_invitation except [people.withdraw]
claim never uses members.remove_account
claim never uses members.delete_account

// Any of these would let a secretary sign in as an elector, and vote for him.
claim never uses members.set_password
claim never uses members.set_name
claim never uses password_reset.send_codes
claim never uses password_reset.invite_by_hand

fn main() {
  system.private_file_modes()  // so that this machine's other users can't read what it saves
  host = settings.host("HOST") else "127.0.0.1"
  port = settings.port("PORT") else 8080
  routes.config().validate(host)  // so that a bad setting stops it before it upgrades the data
  var page = built_page.load()
  with saved_state.Store = database.open(state.store_options) {
    // After a deploy, a returning visitor then downloads only what has changed in the scripts.
    earlier_pages.remember(edit page, database.upload_folder().path)
    people.add_first_secretary()

    // Up to four cores serve requests. They share what's provided above, and each has its own
    // copy of anything that's created inside this call (stet doc SERVICE.cores).
    cores.each(config.core_count(port), _ => {
      http.serve(
        host,
        port,
        routes.config(),
        routes.identify,
        backend.error_response,
        store: database.upkeep(),
        router => {
          routes.add(edit router)

          router.public_page("GET /*", page)
          router.health("/healthz", () => true)
        },
        order: compression.Gzipped(),
      )
    })
  }
}
