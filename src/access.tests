import calls { Seen }
import server/access_test { Customer }
import server/request_search
import server/scenarios { Reply, TestClient, anonymous, checkpoint }
import server/two_worlds
import ./account { joined, mailed_code, signed_in }
import ./bench
import ./build_list
import ./jigs
import ./main { play }
import ./operations { Wording }
import ./people { id_of, invited }
import ./photos
import ./posts
import ./reset
import ./scenes/requests { build, delete_post, picture }
import ./scenes/shop { Shop }
import ./starter_set

// This fails if a user can see or change what's another's, or use what's only for staff. It finds
// each export by itself, and the list has what members are meant to share.
test "each route keeps users apart" with scenarios {
  set_time_limit(5m)
  access_test.run(play, set_up_users, [
    :shared("/_calls/account/join"),
    :shared("/_calls/reset/*"),
    :shared("/_calls/operations/list"),
    :shared("/_calls/advice/for_bench"),
    :shared("/_calls/board/lanes"),
    :shared("/_calls/posts/show"),
    :shared("/photos/:id"),
    :shared_input("/_calls/build_list/has", "id"),
    :shared_input("/_calls/build_list/set_wanted", "project_id"),
    :shared("/_calls/jigs/*"),
    :shared("/_calls/guide/for_post"),
    :shared_input("/_calls/bench/set_tool", "operation_id"),
    :shared_input("/_calls/posts/*", "needs"),
    :shared_input("/_calls/posts/*", "provides"),
  ])
}

// The test above lets a `:shared` route send anything. This one plays a scene twice, changing only
// a secret, and fails if any route then sends an outsider something different.
test "only editors can tell what a member's email address is" with scenarios {
  set_time_limit(5m)
  two_worlds.run(play, worlds => {
    (admin, (bo, _)) = (signed_in("admin"), invited("bo"))
    _ = worlds.secretly_either(
      owner: admin,
      outsiders: [bo, anonymous()],
      () => admin.post_call(Server.people.invite("Ann", "ann@example.com", :member)),
      () => admin.post_call(Server.people.invite("Ann", "amy@example.com", :member)),
    )
    expect bo.send(Server.starter_set.load(false)) fails e and e.kind is :forbidden
    shop = Shop()
    use_a_jig(shop, bo, shop.jig(bo, "Sled", needs: ["rip"], provides: ["miter"]))
  })
}

test "nobody else can tell what's on a member's bench or list, not even an admin" with scenarios {
  set_time_limit(5m)
  two_worlds.run(play, worlds => {
    (ann, bo, admin) = (joined("ann"), joined("bo"), signed_in("admin"))
    admin.send(Server.starter_set.load(false))
    shop = Shop()
    sled = shop.jig(ann, "Sled", needs: ["rip"], provides: ["miter"])
    bowl = shop.project(bo, "Bowl", ["turn"])
    lathe = shop.jig(bo, "Lathe", needs: ["rip"], provides: ["turn"])
    _ = worlds.secretly(owner: ann, outsiders: [bo, admin, anonymous()], () => {
      shop.tick(ann, ["turn"])
      ann.send(Server.build_list.set_wanted(bowl, true))
      _ = build(ann, lathe)
      ann.send(Server.jigs.set_turned_down(sled, true))
      ann.post_call(Server.bench.set_tool(shop.id("rip"), true))
    })

    for outsider in [bo, admin] { use_a_jig(shop, outsider, sled) }
    _ = invited("cy")
  })
}

test "nobody else can tell what a member could bring back, not even an admin" with scenarios {
  set_time_limit(5m)
  two_worlds.run(play, worlds => {
    (ann, bo, admin) = (joined("ann"), joined("bo"), signed_in("admin"))
    admin.send(Server.starter_set.load(false))
    shop = Shop()
    sled = shop.jig(ann, "Sled", needs: ["rip"], provides: ["miter"])
    lathe = shop.jig(ann, "Lathe", needs: ["bore"], provides: ["turn"])
    fence = shop.jig(bo, "Fence", needs: ["rip"], provides: ["miter"])
    _ = worlds.secretly_either(
      owner: ann,
      outsiders: [bo, admin, anonymous()],
      () => delete_both(ann, sled, lathe),
      () => delete_both(ann, lathe, sled),
    )

    for outsider in [bo, admin] { use_a_jig(shop, outsider, fence) }
    _ = invited("cy")
  })
}

fn delete_both(author: TestClient, first: Text, last: Text) -> Reply {
  delete_post(author, first)
  author.post_call(Server.posts.delete(last, Seen.of(author.send(Server.posts.show(last)).details)))
}

// These calls only work if several arguments agree, so a test can't make them up.
fn use_a_jig(shop: Shop, member: TestClient, miter_jig: Text) {
  member.send(Server.photos.set(shop.project(member, "Frame", ["miter"]), picture()))
  build_and_undo(member, miter_jig)
}

// Takes a jig back in each way, and leaves it built.
fn build_and_undo(member: TestClient, jig: Text) {
  member.send(Server.jigs.take_off(jig))
  member.send(Server.jigs.undo_built(jig, build(member, jig) else panic("it was taken off")))
  _ = build(member, jig)
}

// Between them, these two searches get every mutation to save. Each sends all of them, and `except`
// has those that it leaves the other to get through.
test "no request breaks a rule, or panics" (seed: request_search.Seed) with scenarios {
  set_time_limit(10m)
  for_an_admin: [Str] = ["POST /_calls/people/withdraw", "POST /_calls/starter_set/load"]
  request_search.run(play, seed, set_up_users, except: for_an_admin)
}

// The starter set only loads while there are no operations, so this one begins with no posts.
test "nor does an admin's request, on a new board" (seed: request_search.Seed) with scenarios {
  set_time_limit(10m)
  about_posts: [Str] = [
    "POST /_calls/posts/add", "POST /_calls/posts/update", "POST /_calls/posts/delete",
    "POST /_calls/photos/set", "POST /_calls/photos/remove", "POST /_calls/jigs/mark_built",
    "POST /_calls/jigs/undo_built", "POST /_calls/posts/bring_back",
  ]

  request_search.run(play, seed, set_up_admin, except: about_posts, requests: 200)
}

// List what a lower role may use after `except`, so that a route that's added later is refused too.
const only_for_admins = """
  /_calls/people/* except /_calls/people/list /_calls/people/invite /_calls/people/withdraw
  /_calls/people/set_disabled /_calls/people/set_posts_hidden
  """

// This is called for each of two users, on one server. If the test can't make an export work, it
// prints a line to add here, and a release waits for that.
fn set_up_users(name: Str) -> Customer {
  (user, signed_out, admin) = (joined(name), joined("old-{name}"), signed_in("admin"))
  expect signed_out.post("/_calls/sign_out", "").status() == 204
  ((editor, _), (leaver, leaver_id)) =
    (invited("editor-{name}", :editor), invited("left-{name}", :editor))
  shop = Shop.listing(admin, ["rip-{name}", "bore-{name}", "spare-{name}"])
  spare = Wording { name: "spare-{name}", category: :cutting }
  admin.send(Server.operations.remove(shop.id(spare.name), Seen.of(spare)))
  sled = shop.jig(user, "Sled by {name}", needs: ["rip-{name}"], provides: ["bore-{name}"])
  user.send(Server.build_list.set_wanted(shop.project(user, "Box by {name}", ["rip-{name}"]), true))
  user.send(Server.photos.set(sled, picture()))
  user.send(Server.photos.remove(sled, Seen.of(user.send(Server.posts.show(sled)).photo)))
  user.send(Server.photos.set(sled, picture()))
  delete_post(user, sled)
  user.send(Server.posts.bring_back(sled))
  delete_post(user, shop.project(user, "Crate by {name}", ["rip-{name}"]))
  build_and_undo(user, sled)
  user.send(Server.jigs.set_turned_down(sled, true))
  shop.tick(user, ["rip-{name}"])
  manage_people(admin, name)
  Customer {
    people: [user],
    staff: [copy admin, copy editor],  // They may see every user's data.
    staff_only: [
      "/_calls/people/*", "/_calls/operations/add", "/_calls/operations/reword",
      "/_calls/operations/remove", "/_calls/starter_set/load",
    ],
    refused: [(signed_out, "/_calls/account/my_name"), (editor, only_for_admins)],
    leavers: [(leaver, admin.new_call(Server.people.set_disabled(leaver_id, true)))],
  }
}

fn set_up_admin(name: Str) -> Customer {
  admin = signed_in("admin")
  manage_people(admin, name)
  Customer { people: [admin] }
}

// Gives a role, hides someone's posts and withdraws an invitation. It leaves another open, with a
// code that has been sent but not used up, so that there's one to withdraw or accept.
fn manage_people(admin: TestClient, name: Str) {
  (_, helper_id) = invited("helper-{name}")
  admin.send(Server.people.set_role(helper_id, :editor))
  (_, spoiler_id) = invited("spoiler-{name}")
  admin.send(Server.people.set_disabled(spoiler_id, true))
  admin.send(Server.people.set_posts_hidden(spoiler_id, true))
  since = checkpoint()
  for guest in ["gone", "awaited"] {
    admin.send(Server.people.invite("{guest}-{name}", "{guest}-{name}@example.com", :member))
  }

  admin.send(Server.people.withdraw(id_of(admin, "gone-{name}")))
  code = mailed_code("awaited-{name}", since)
  expect anonymous().send(Server.reset.set_password(code, "short")) fails e and e.kind is :invalid
}
