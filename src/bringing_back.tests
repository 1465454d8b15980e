// Bringing back a deleted post.
import calls { Seen }
import tasks
import test_tabs { BrowserTab, css }
import server/scenarios { TestClient, anonymous, kill, start, wait }
import ./account { joined, signed_in }
import ./bench
import ./board { Filter }
import ./build_list
import ./jigs
import ./main { play }
import ./operations { Wording }
import ./people
import ./photos
import ./posts { Details }
import ./scenes/requests { build, delete_post, lane_totals, picture, replies, rewrite }
import ./scenes/screens { eventually, steps_in }
import ./scenes/shop { Shop, titles }
import ./scenes/workshop { Workshop, bookcase, frame, miter_box, pegboard, track }

with scenarios, test_tabs

const too_late = "Only the last post that you deleted can be brought back."

fn offer_to(member: TestClient) -> Text? { member.send(Server.posts.last_deleted())?.title }

test "only its author can bring a post back, and nobody else learns that there's one" {
  play(() => {
    (shop, ann) = (Shop(), joined("ann"))
    id = shop.project(ann, "Shelf", ["rip"])
    shelf = ann.send(Server.posts.show(id))
    delete_post(ann, id)
    for other in [joined("bo"), signed_in("admin")] {
      expect offer_to(other) is none
      for asked in [copy id, "x"] {
        expect other.send(Server.posts.bring_back(asked)) fails e and e.message == too_late
      }
    }

    expect anonymous().send(Server.posts.bring_back(id)) fails e and e.kind is :signed_out
    expect offer_to(ann) == "Shelf"
    ann.send(Server.posts.bring_back(id))
    expect ann.send(Server.posts.show(id)) == shelf and offer_to(ann) is none
  })
}

test "bringing a post back again undoes no edit, and leaves the next offer alone" {
  play(() => {
    (shop, ann) = (Shop(), joined("ann"))
    (id, stool) = (shop.project(ann, "Shelf", ["rip"]), shop.project(ann, "Stool", ["rip"]))
    delete_post(ann, id)
    ann.send(Server.posts.bring_back(id))
    rewrite(ann, id, shop.details("Oak shelf", ["bore"]))
    delete_post(ann, stool)
    ann.send(Server.posts.bring_back(id))
    expect ann.send(Server.posts.show(id)).details.title == "Oak shelf" and offer_to(ann) == "Stool"
  })
}

test "a deleted post doesn't keep an operation listed, and can't come back without it" {
  play(() => {
    (shop, ann, admin) = (Shop(), joined("ann"), signed_in("admin"))
    id = shop.jig(ann, "Sled", needs: ["rip"], provides: ["miter"])
    delete_post(ann, id)
    name: Text = each("rip", "miter")
    wording = Wording { name, category: :cutting }
    admin.send(Server.operations.remove(shop.id(name), Seen.of(wording)))

    expect ann.send(Server.posts.bring_back(id)) fails e
      and e.message
        == "“Sled” can't be brought back, since one of its operations is no longer on the list."
    expect ann.send(Server.posts.show(id)) fails e and e.kind is :not_found
    expect offer_to(ann) == "Sled"
  })
}

test "nor can a project whose only operation was removed, even once that name is listed again" {
  play(() => {
    (admin, sam) = (signed_in("admin"), joined("sam"))
    shop = Shop.listing(admin, ["Weld"])
    id = shop.project(sam, "Steel stand", ["Weld"])
    delete_post(sam, id)
    wording = Wording { name: "Weld", category: :cutting }
    admin.send(Server.operations.remove(shop.id("Weld"), Seen.of(wording)))
    if each(false, true) { _ = admin.send(Server.operations.add(wording)) }

    expect sam.send(Server.posts.bring_back(id)) fails e
      and e.message.ends_with("since one of its operations is no longer on the list.")
  })
}

fn is_on_board(member: TestClient, id: Text) -> Bool {
  member.post_call(Server.posts.show(id)).status() == 200
}

test "when two pages bring a post back just as a third deletes another, one comes first" {
  play(() => {
    (shop, ann) = (Shop(), joined("ann"))
    (shelf, stool) = (shop.project(ann, "Shelf", ["rip"]), shop.project(ann, "Stool", ["rip"]))
    deleting = Server.posts.delete(stool, Seen.of(shop.details("Stool", ["rip"])))
    delete_post(ann, shelf)
    simulate(only: [], () => {
      statuses = tasks.map_index(3, i => match i {
        0 => ann.post_call(deleting).status()
        else => ann.post_call(Server.posts.bring_back(shelf)).status()
      })

      expect statuses == if is_on_board(ann, shelf) { [200, 200, 200] } else { [200, 404, 404] }
      expect offer_to(ann) == "Stool" and not is_on_board(ann, stool)
    })
  })
}

test "a post is either on the board or offered, even if the server crashes or its disk fails" {
  play(() => {
    (shop, ann) = (Shop(), joined("ann"))
    id = shop.project(ann, "Shelf", ["rip"])
    ann.send(Server.photos.set(id, picture()))
    shelf = ann.send(Server.posts.show(id))
    if each(false, true) {
      _ = simulate(() => ann.post_call(Server.posts.delete(id, Seen.of(shelf.details))))
    } else {
      delete_post(ann, id)
      _ = simulate(() => ann.post_call(Server.posts.bring_back(id)))
    }

    expect is_on_board(ann, id) == (offer_to(ann) is none)
    ann.send(Server.posts.bring_back(id))
    expect ann.send(Server.posts.show(id)) == shelf and ann.get("/photos/{id}").status() == 200
  })
}

// Ann wrote the first two posts, and Bo the others.
type Pick = Int where 0 <= it < 4
type Move = delete(Pick) | bring_back(Pick)
type Moves = List<Move> where 4 <= it.size <= 12

test "after any deleting and bringing back, the board and the offers match a model" (moves: Moves) {
  set_time_limit(2m)
  play(() => {
    (shop, reader, authors) = (Shop(), signed_in("admin"), [joined("ann"), joined("bo")])
    ids: List<Text> = authors.flat_map(author => [
      shop.jig(author, "Sled", needs: ["rip"], provides: ["miter"]),
      shop.project(author, "Frame", ["miter"]),
    ])

    shop.tick(reader, ["rip"])
    for id in [ids[3], ids[1]] { reader.send(Server.build_list.set_wanted(id, true)) }
    reader.send(Server.jigs.set_turned_down(ids[0], true))

    // The reader is sent the same whenever the same posts are on the board.
    var is_there = [true; 4], offers: List<Text?> = [none, none]
    var sent = Map.of([is_there], it => (it, replies(reader, ids)))
    for move in moves {
      match move {
        :delete(pick) => {
          if not is_there[pick] { continue }
          delete_post(authors[pick / 2], ids[pick])
          (is_there[pick], offers[pick / 2]) = (false, ids[pick])
        }
        :bring_back(pick) => {
          if offers[pick / 2] == ids[pick] { (is_there[pick], offers[pick / 2]) = (true, none) }
          status = authors[pick / 2].post_call(Server.posts.bring_back(ids[pick])).status()
          expect status == if is_there[pick] { 200 } else { 404 }
        }
      }

      expect ids.map(id => is_on_board(reader, id)) == is_there
      expect authors.map(author => author.send(Server.posts.last_deleted())?.id) == offers
      now = replies(reader, ids)
      expect sent.get_or_insert(is_there, now) == now
    }
  })
}

// ## On the board of scenes/workshop.tests

// Gives Pegboard template a summary, instructions and a photo, and returns its id.
fn Workshop.fill_in_pegboard(self) -> Text {
  id = @id(pegboard)
  bare = @sam.send(Server.posts.show(id)).details
  rewrite(@sam, id, Details { ..bare, summary: "Even holes.", instructions: "Clamp it on." })
  @sam.send(Server.photos.set(id, picture()))
  wait(1h)
  id
}

fn Workshop.jigs_found(self, search: Text) -> Int {
  lane_totals(@maya, filter: Filter { kind: :jig, search }).sum()
}

fn Workshop.uses_of(self, name: Str) -> Int? {
  @ed.send(Server.operations.list()).first_where(it => it.wording.name == name)?.uses
}

fn delete_in(tab: BrowserTab, id: Str) {
  tab.visit("/posts/{id}")
  tab.click("Delete")
  tab.click("Delete it")
}

fn offers_in(tab: BrowserTab) -> List<Text> { tab.texts(css("#bring-back button")) }

test "Undo brings a jig back as it was, and an open plan follows" {
  play(() => {
    board = Workshop()
    Workshop { maya, sam, .. } = board
    id = board.fill_in_pegboard()
    (post, photo) = (maya.send(Server.posts.show(id)), maya.get("/photos/{id}"))
    (plan, tab) = (board.open(bookcase), sam.open_tab("/"))
    short_way = steps_in(plan)
    expect short_way.sorted() == [bookcase, track, miter_box, pegboard]

    delete_in(tab, id)
    long_way: List<Text> = [track, miter_box, "Drill guide block", "Shelf pin template", bookcase]
    expect eventually(() => steps_in(plan) == long_way) and board.jigs_found("Pegboard") == 0
    for reader in [maya, sam] {
      expect reader.send(Server.posts.show(id)) fails e and e.kind is :not_found
      expect reader.get("/photos/{id}").status() == 404
    }

    tab.click("Undo")
    expect tab.is_visible("Your jig is back.") and eventually(() => steps_in(plan) == short_way)
    expect maya.send(Server.posts.show(id)) == post
    expect photo.status() == 200 and maya.get("/photos/{id}").bytes() == photo.bytes()
  })
}

test "Only my posts offers the last one over a restart, and it comes back in its place" {
  play(() => {
    board = Workshop()
    Workshop { maya, sam, .. } = board
    (id, _) = (board.fill_in_pegboard(), board.post_bench_hook())
    photo = maya.get("/photos/{id}")
    expect board.uses_of("Drill evenly spaced holes") == 3
    delete_post(sam, id)
    expect board.uses_of("Drill evenly spaced holes") == 2
    kill()
    start([])
    wait(48h)

    (his, hers) = (sam.open_tab(each("/", "/?kind=jig")), maya.open_tab("/?only_mine=true"))
    expect offers_in(his) == [] and hers.is_checked("Only my posts") and offers_in(hers) == []
    his.click("Only my posts")
    his.click("Bring back “{pegboard}”")
    expect offers_in(his) == [] and board.uses_of("Drill evenly spaced holes") == 3
    expect photo.status() == 200 and maya.get("/photos/{id}").bytes() == photo.bytes()
    hers.visit("/?kind=jig")
    expect hers.texts(css(".standing-ready .post-card h3")) == ["Bench hook", pegboard, track]
  })
}

test "each member is offered just their last, and an Undo for an earlier one is refused" {
  play(() => {
    board = Workshop()
    Workshop { admin, sam, .. } = board
    (id, hook) = (board.id(pegboard), board.post_bench_hook())
    (laptop, phone) = (sam.open_tab("/"), sam.open_tab("/?only_mine=true", browser: "phone"))
    delete_in(laptop, id)
    delete_post(sam, hook)
    delete_post(admin, board.id("Wren house"))
    expect offer_to(sam) == "Bench hook" and offer_to(admin) == "Wren house"
    laptop.click("Undo")
    expect laptop.has_text(css("body"), too_late) and board.jigs_found("Pegboard") == 0

    // The phone hasn't heard that the laptop got there first.
    laptop.click("Only my posts")
    expect eventually(() => offers_in(phone) == ["Bring back “Bench hook”"])
    phone.set_network(:offline)
    for tab in [laptop, phone] { tab.click("Bring back “Bench hook”") }
    phone.set_network(:ok)
    expect eventually(() => phone.is_visible("Your post is back."))
    expect board.jigs_found("Bench hook") == 1 and offers_in(laptop) + offers_in(phone) == []

    delete_post(sam, hook)
    expect eventually(() => offers_in(laptop) == ["Bring back “Bench hook”"])
    laptop.click("Bring back “Bench hook”")
    expect board.jigs_found("Bench hook") == 1 and offer_to(sam) is none
  })
}

test "a project comes back in its place on a list that has changed meanwhile" {
  play(() => {
    board = Workshop()
    tray = board.shop.project(board.sam, "Tool tray", titles([:crosscut, :glue]))
    for title in [bookcase, "Tool tray", frame] { board.set_wanted(board.id(title)) }
    (tab, entries) = (board.maya.open_tab("/list"), css(".entry a"))
    delete_post(board.sam, tray)
    expect eventually(() => tab.texts(entries) == [bookcase, frame])
    board.set_wanted(board.id("Wren house"))
    board.sam.send(Server.posts.bring_back(tray))
    expect eventually(() => tab.texts(entries) == [bookcase, "Tool tray", frame, "Wren house"])
  })
}

test "it stays off a list whose owner took it off, from a page that still showed it" {
  play(() => {
    board = Workshop()
    house = board.id("Wren house")
    board.set_wanted(house)
    delete_post(board.admin, house)
    board.set_wanted(house, is_wanted: false)
    board.admin.send(Server.posts.bring_back(house))
    expect board.maya.send(Server.build_list.show()).entries.is_empty()
  })
}

test "a jig that comes back is still turned down, and a built one links to it again" {
  play(() => {
    board = Workshop()
    Workshop { maya, sam, ed, .. } = board
    id = board.id(pegboard)
    maya.send(Server.jigs.set_turned_down(id, true))
    _ = build(ed, id)
    (hers, his) = (maya.open_tab("/bench"), ed.open_tab("/bench"))
    (turned_down, link) = (css("#turned-down a"), css("#my-jigs a"))
    expect hers.texts(turned_down) == [pegboard] and his.texts(link) == [pegboard]

    delete_post(sam, id)
    expect eventually(() => hers.count(turned_down) == 0 and his.count(link) == 0)
    expect his.texts(css("#my-jigs strong")) == [pegboard]

    sam.send(Server.posts.bring_back(id))
    expect eventually(() => hers.texts(turned_down) == [pegboard] and his.texts(link) == [pegboard])
    expect his.attribute(link, "href") == "/posts/{id}" and board.steps(bookcase).size == 4
  })
}

test "a member who was disabled and hidden keeps their bench, their list and their offer" {
  play(() => {
    board = Workshop()
    Workshop { admin, sam, sam_id, .. } = board
    id = board.id(pegboard)
    sam.send(Server.build_list.set_wanted(board.id("Wren house"), true))
    delete_post(sam, id)
    admin.send(Server.people.set_disabled(sam_id, true))
    admin.send(Server.people.set_posts_hidden(sam_id, true))
    admin.send(Server.people.set_disabled(sam_id, false))
    expect board.steps(bookcase).size == 4

    sam_again = signed_in("sam")
    expect sam_again.send(Server.bench.tools()).size == 6 and offer_to(sam_again) == pegboard
    expect sam_again.send(Server.build_list.show()).entries.map(it => it.title) == ["Wren house"]
    sam_again.send(Server.posts.bring_back(id))
    expect board.steps(bookcase).size == 3
  })
}
