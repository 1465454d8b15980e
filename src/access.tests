import calls { Seen }
import server/access_test { Customer }
import server/request_search
import server/scenarios { anonymous }
import server/two_worlds
import ./account { joined, signed_in }
import ./bench
import ./build_list
import ./jigs
import ./main { play }
import ./people { invited }
import ./photos { picture }
import ./shop { Shop }

// This fails if a user can see or change what's another's, or use what's only for staff. It finds
// each export by itself, and the list has what members are meant to share.
test "each route keeps users apart" with scenarios {
  set_time_limit(5m)
  access_test.run(play, set_up_users, [
    :shared("/_calls/account/join"),
    :shared("/_calls/reset/*"),
    :shared("/_calls/operations/list"),
    :shared("/_calls/advice/for_bench"),
    :shared("/_calls/board/lanes"),
    :shared("/_calls/posts/show"),
    :shared("/photos/:id"),
    :shared_input("/_calls/build_list/*", "id"),
    :shared("/_calls/jigs/*"),
    :shared("/_calls/guide/for_post"),
    :shared_input("/_calls/bench/set_tool", "operation_id"),
    :shared_input("/_calls/posts/*", "needs"),
    :shared_input("/_calls/posts/*", "provides"),
  ])
}

// The test above lets a `:shared` route send anything. This one plays a scene twice, changing only
// a secret, and fails if any route then sends an outsider something different.
test "only editors can tell what a member's email address is" with scenarios {
  set_time_limit(5m)
  two_worlds.run(play, worlds => {
    (admin, (bo, _)) = (signed_in("admin"), invited("bo"))
    _ = worlds.secretly_either(
      owner: admin,
      outsiders: [bo, anonymous()],
      () => admin.post_call(Server.people.invite("Ann", "ann@example.com", :member)),
      () => admin.post_call(Server.people.invite("Ann", "amy@example.com", :member)),
    )
    bo.send(Server.photos.set(Shop().project(bo, "Shelf", ["rip"]), picture()))
  })
}

test "nobody else can tell what's on a member's bench or list, not even an admin" with scenarios {
  set_time_limit(5m)
  two_worlds.run(play, worlds => {
    (shop, ann, bo, admin) = (Shop(), joined("ann"), joined("bo"), signed_in("admin"))
    sled = shop.jig(ann, "Sled", needs: ["rip"], provides: ["miter"])
    bowl = shop.project(bo, "Bowl", ["turn"])
    _ = worlds.secretly(owner: ann, outsiders: [bo, admin, anonymous()], () => {
      shop.tick(ann, ["turn"])
      ann.send(Server.build_list.set_wanted(bowl, true))
      ann.post_call(Server.bench.set_tool(shop.id("rip"), true))
    })

    for outsider in [bo, admin] {
      outsider.send(Server.photos.set(shop.project(outsider, "Frame", ["miter"]), picture()))
      provides: List<Text> = [shop.id("miter")]
      _ = outsider.send(Server.jigs.mark_built(sled, Seen.of(provides)))
    }
  })
}

test "no request breaks a rule, or panics" (seed: request_search.Seed) with scenarios {
  set_time_limit(10m)
  request_search.run(play, seed, set_up_users)
}

// List what a lower role may use after `except`, so that a route that's added later is refused too.
const only_for_admins = """
  /_calls/people/* except /_calls/people/list /_calls/people/invite /_calls/people/withdraw
  /_calls/people/set_disabled
  """

// This is called for each of two users, on one server. If the test can't make an export work, it
// prints a line to add here, and a release waits for that.
fn set_up_users(name: Str) -> Customer {
  (user, signed_out, admin) = (joined(name), joined("old-{name}"), signed_in("admin"))
  expect signed_out.post("/_calls/sign_out", "").status() == 204
  ((editor, _), (leaver, leaver_id)) =
    (invited("editor-{name}", :editor), invited("left-{name}", :editor))
  shop = Shop.listing(admin, ["rip-{name}", "bore-{name}"])
  sled = shop.jig(user, "Sled by {name}", needs: ["rip-{name}"], provides: ["bore-{name}"])
  user.send(Server.build_list.set_wanted(shop.project(user, "Box by {name}", ["rip-{name}"]), true))
  user.send(Server.photos.set(sled, picture()))
  shop.tick(user, ["rip-{name}"])
  Customer {
    people: [user],
    staff: [copy admin, copy editor],  // They may see every user's data.
    staff_only: [
      "/_calls/people/*", "/_calls/operations/add", "/_calls/operations/reword",
      "/_calls/operations/remove", "/_calls/starter_set/load",
    ],
    refused: [(signed_out, "/_calls/account/my_name"), (editor, only_for_admins)],
    leavers: [(leaver, admin.new_call(Server.people.set_disabled(leaver_id, true)))],
  }
}
