// Starts the server, which embeds the built page. Its settings are HOST, PORT, HOSTS, DATA,
// STET_BEHIND_PROXY, ADMIN_EMAIL, ADMIN_PASSWORD and those in mail_settings.stet.

import cores
import settings
import system
import server/backend
import server/built_page
import server/compression
import server/config
import server/earlier_pages
import server/http
import server/members
import server/private_rows
import server/saved_state
import ./access
import ./closing
import ./draw
import ./people
import ./privacy
import ./rankings
import ./results
import ./routes
import ./state { database }

// A saved ranking can only be read for its author, by the closing, and by the rule that checks
// that.
claim never uses private_rows.read_as except [access.own_ranking, closing.close, state.State.rules]

// So that a new export can't read a ranking, or try out a closing, without being noticed here.
// privacy.stet proves what those in the first list do with one.
claim never uses access.own_ranking except [
  rankings.mine,
  rankings.change,
  rankings.confirm,
  results.latest,
  results.of,
]

claim never uses closing.close except [closing.Closing.save, closing.close_when_due]

// An export is also a function, so another could call this one on a copy of the data, and show the
// moves while ranking is still open. Keep any other export out of closing.stet, which is let off.
claim never uses closing.close_now except [closing.add_routes]
claim never uses closing.Closing.save except [closing.add_routes]

// Only the closing makes a draw.
claim never uses draw.order except [closing.close]

// Saved rankings can be compared, so code that made one could test a guess at someone's.
claim never uses private_rows.Private.new except [rankings.change, rankings.confirm]

// A desk stops being kept for someone when their account goes, which only a withdrawal may cause.
claim never uses members.remove_account except [members.withdraw_invitation]

fn main() {
  system.private_file_modes()  // so that this machine's other users can't read what it saves
  host = settings.host("HOST") else "127.0.0.1"
  port = settings.port("PORT") else 8080
  routes.config().validate(host)  // so that a bad setting stops it before it upgrades the data
  var page = built_page.load()
  with saved_state.Store = database.open(state.store_options) {
    // After a deploy, a returning visitor then downloads only what has changed in the scripts.
    earlier_pages.remember(edit page, database.upload_folder().path)
    people.add_first_admin()

    // Up to four cores serve requests. They share what's provided above, and each has its own
    // copy of anything that's created inside this call (stet doc SERVICE.cores).
    cores.each(config.core_count(port), _ => {
      http.serve(
        host,
        port,
        routes.config(),
        routes.identify,
        backend.error_response,
        store: database.upkeep(),
        router => {
          routes.add(edit router)

          router.public_page("GET /*", page)
          router.health("/healthz", () => true)
        },
        order: compression.Gzipped(),
      )
    })
  }
}
