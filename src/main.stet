// Starts the server, which embeds the built page. Its settings are HOST, PORT, HOSTS, DATA,
// STET_BEHIND_PROXY, ADMIN_EMAIL, ADMIN_PASSWORD and those in mail_settings.stet.

import calls
import cores
import settings
import system
import server/backend
import server/built_page
import server/compression
import server/config
import server/earlier_pages
import server/http
import server/private_rows
import server/saved_state
import ./access
import ./earlier_draws
import ./knockout_scores
import ./outlook
import ./people
import ./pools_apart
import ./privacy
import ./routes
import ./sample
import ./scores
import ./state { database }
import ./trials

// Only access.own_trial can look inside a saved trial score.
claim never uses private_rows.read_as except [access.own_trial]

// Only these two queries show one. Any that's added here has to be added to privacy.stet too.
claim never uses access.own_trial except [trials.mine, outlook.for_team]

// A score is only saved by way of the revision check, and only by the mutations that have claims
// about it. Any other could pass the latest revision, and overwrite a score that nobody had seen.
claim never uses state.State.add_entry except [scores.record]
claim never uses scores.record except [scores.enter, scores.clear, sample.load]

// Only the page can say what someone saw. A Seen can also be decoded, or passed on for another
// game, so no other file may call those two mutations either.
claim never uses scores.enter except [scores.add_routes]
claim never uses scores.clear except [scores.add_routes]
claim never uses calls.Seen.of

// The same goes for a knockout score.
claim never uses state.State.add_knockout_entry except [knockout_scores.record]

claim never uses knockout_scores.record except [
  knockout_scores.enter,
  knockout_scores.clear,
  sample.load,
]

claim never uses knockout_scores.enter except [knockout_scores.add_routes]
claim never uses knockout_scores.clear except [knockout_scores.add_routes]

// Nothing converts earlier draws but the server's start. routes.stet keeps requests from that too.
claim never uses state.State.convert_draws except [earlier_draws.convert_saved]

fn main() {
  system.private_file_modes()  // so that this machine's other users can't read what it saves
  host = settings.host("HOST") else "127.0.0.1"
  port = settings.port("PORT") else 8080
  routes.config().validate(host)  // so that a bad setting stops it before it upgrades the data
  var page = built_page.load()
  with saved_state.Store = database.open(state.store_options) {
    // After a deploy, a returning visitor then downloads only what has changed in the scripts.
    earlier_pages.remember(edit page, database.upload_folder().path)
    people.add_first_director()
    earlier_draws.convert_saved()

    // Up to four cores serve requests. They share what's provided above, and each has its own
    // copy of anything that's created inside this call (stet doc SERVICE.cores).
    cores.each(config.core_count(port), _ => {
      http.serve(
        host,
        port,
        routes.config(),
        routes.identify,
        backend.error_response,
        store: database.upkeep(),
        router => {
          routes.add(edit router)

          router.public_page("GET /*", page)
          router.health("/healthz", () => true)
        },
        order: compression.Gzipped(),
      )
    })
  }
}
