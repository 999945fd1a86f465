// Starts the server, which embeds the built page. Its settings are HOST, PORT, HOSTS, DATA,
// STET_BEHIND_PROXY, ADMIN_EMAIL, ADMIN_PASSWORD and those in mail_settings.stet.

import cores
import settings
import system
import server/backend
import server/built_page
import server/compression
import server/config
import server/earlier_pages
import server/http
import server/private_rows
import server/saved_state
import ./ballot_box
import ./follow_up
import ./privacy
import ./results
import ./rounds
import ./routes
import ./sign_ins
import ./state { database }
import ./visits
import ./voting

// Only the ballot box and the rules can look inside a saved ballot.
claim never uses private_rows.read_as except [ballot_box.unseal, state.State.rules]

// Nor can other code make one, which it could compare with a saved ballot to learn what's in that.
claim never uses private_rows.Private.new except [ballot_box.seal]

// privacy.stet proves what each of these exports gives away, and no other opens a ballot.
claim never uses ballot_box.unseal except [
  follow_up.one,
  follow_up.open_questions,
  follow_up.open_votes,
  follow_up.start_again,
  follow_up.strike_out,
  results.list,
  results.one,
  rounds.fill,
  rounds.hand_over,
  rounds.list,
  rounds.share_out,
  visits.enter,
  visits.list,
  visits.not_at_home,
  visits.one,
  visits.sheet,
  visits.take_back,
  voting.cast,
  voting.list,
  voting.one,
]

fn main() {
  system.private_file_modes()  // so that this machine's other users can't read what it saves
  host = settings.host("HOST") else "127.0.0.1"
  port = settings.port("PORT") else 8080
  routes.config().validate(host)  // so that a bad setting stops it before it upgrades the data
  var page = built_page.load()
  with saved_state.Store = database.open(state.store_options) {
    // After a deploy, a returning visitor then downloads only what has changed in the scripts.
    earlier_pages.remember(edit page, database.upload_folder().path)
    sign_ins.add_first_secretary()

    // Up to four cores serve requests. They share what's provided above, and each has its own
    // copy of anything that's created inside this call (stet doc SERVICE.cores).
    cores.each(config.core_count(port), _ => {
      http.serve(
        host,
        port,
        routes.config(),
        routes.identify,
        backend.error_response,
        store: database.upkeep(),
        router => {
          routes.add(edit router)

          router.public_page("GET /*", page)
          router.health("/healthz", () => true)
        },
        order: compression.Gzipped(),
      )
    })
  }
}
