// The proofs cover replies and saved rows. This covers everywhere else that a server can send text.
import server/scenarios { checkpoint }
import ./account { joined }
import ./main { play }
import ./scenes/shop { Shop }

test "nothing that's on a bench or a list reaches the log, or leaves the server" (
  mutations: List<Mutation>,
  queries: List<Query>,
) with scenarios {
  play(() => {
    (shop, ann, bo) = (Shop(), joined("ann"), joined("bo"))
    (rip, miter) = (shop.id("rip"), shop.id("miter"))
    sled = shop.jig(ann, "Sled", needs: ["rip"], provides: ["miter"])
    frame = shop.project(ann, "Frame", ["miter"])
    provides: List<Text> = [miter]
    receipt = Receipt { before: none, after: jigs.Entry { title: "Sled", provides } }

    // These matches have each export that reads a bench, so a new one has to be added here too.
    // The drawn ids are replaced by ones that exist.
    since = checkpoint()
    for mutation in mutations {
      match mutation {
        :set_tool(_, is_ticked) => bo.send(Server.bench.set_tool(rip, is_ticked))
        :set_wanted(_, is_wanted) => bo.send(Server.build_list.set_wanted(frame, is_wanted))
        :mark_built(_, _) => _ = bo.send(Server.jigs.mark_built(sled, Seen.of(provides)))
        :undo_built(_, _) => bo.send(Server.jigs.undo_built(sled, receipt))
        :take_off(_) => bo.send(Server.jigs.take_off(sled))
        :set_turned_down(_, is_down) => bo.send(Server.jigs.set_turned_down(sled, is_down))
      }
    }

    for query in queries {
      match query {
        :advice => _ = bo.send(Server.advice.for_bench())
        :tools => _ = bo.send(Server.bench.tools())
        :is_bare => _ = bo.send(Server.bench.is_bare())
        :jigs => _ = bo.send(Server.bench.jigs())
        :lanes(_, pages) => _ = bo.send(Server.board.lanes(Filter {}, pages))
        :build_list => _ = bo.send(Server.build_list.show())
        :is_wanted(_) => _ = bo.send(Server.build_list.has(frame))
        :guide(_) => _ = bo.send(Server.guide.for_post(frame))
        :benefits(_) => _ = bo.send(Server.jigs.benefits(sled))
      }
    }

    telling: List<Text> = [rip, miter, sled, frame, "rip", "miter", "Sled", "Frame"]
    for text in telling { expect since.places_reached(text) == [] }
  })
}
