// Starts the server, which embeds the built page. Its settings are HOST, PORT, HOSTS, DATA,
// STET_BEHIND_PROXY, ADMIN_EMAIL, ADMIN_PASSWORD and those in mail_settings.stet.

import cores
import settings
import system
import server/backend
import server/built_page
import server/compression
import server/config
import server/earlier_pages
import server/http
import server/private_rows
import server/saved_state
import ./access
import ./advice
import ./bench
import ./board
import ./build_list
import ./guide
import ./jigs
import ./people
import ./posts
import ./privacy
import ./routes
import ./state { database }

claim never uses private_rows.read_as except [access.own_bench]

// No other route or job can tell anything about a bench or a build list, even the caller's own. If
// you add an export here, add it to privacy.stet too, which proves that these give nothing away.
claim never uses state.State.own_bench_row except [
  advice.for_bench,
  bench.is_bare,
  bench.jigs,
  bench.set_tool,
  bench.tools,
  board.lanes,
  build_list.has,
  build_list.set_wanted,
  build_list.show,
  guide.for_post,
  jigs.benefits,
  jigs.mark_built,
  jigs.set_turned_down,
  jigs.take_off,
  jigs.undo_built,
]

// No plan or other route can tell anything about a deleted post, even the caller's own.
claim never uses state.State.own_deleted_post except [posts.bring_back, posts.last_deleted]

// Nothing else ends the offer to bring one back.
claim never uses state.State.keep_deleted_post except [posts.delete]
claim never uses state.State.forget_deleted_post except [posts.bring_back]

fn main() {
  system.private_file_modes()  // so that this machine's other users can't read what it saves
  host = settings.host("HOST") else "127.0.0.1"
  port = settings.port("PORT") else 8080
  routes.config().validate(host)  // so that a bad setting stops it before it upgrades the data
  var page = built_page.load()
  with saved_state.Store = database.open(state.store_options) {
    // After a deploy, a returning visitor then downloads only what has changed in the scripts.
    earlier_pages.remember(edit page, database.upload_folder().path)
    people.add_first_admin()

    // Up to four cores serve requests. They share what's provided above, and each has its own
    // copy of anything that's created inside this call (stet doc SERVICE.cores).
    cores.each(config.core_count(port), _ => {
      http.serve(
        host,
        port,
        routes.config(),
        routes.identify,
        backend.error_response,
        store: database.upkeep(),
        router => {
          routes.add(edit router)

          router.public_page("GET /*", page)
          router.health("/healthz", () => true)
        },
        order: compression.Gzipped(),
      )
    })
  }
}
