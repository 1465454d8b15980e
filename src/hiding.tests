// Hiding a disabled member's posts, on a board that one of their jigs has taken over.
import calls { Seen }
import tasks
import test_tabs { BrowserTab, css }
import server/scenarios { anonymous, kill, start, wait }
import ./account { joined, signed_in }
import ./bench
import ./board { Filter }
import ./build_list
import ./guide
import ./jigs
import ./main { play }
import ./operations
import ./people { id_of, invited }
import ./photos
import ./posts
import ./scenes/requests { build, delete_post, lane_totals, picture, replies }
import ./scenes/screens { eventually, steps_in, verdict_in }
import ./scenes/shop { Shop, titles }
import ./scenes/workshop { Workshop, bookcase, frame, miter_box, stool, track }

with scenarios

const glued_block = "Glued block"

// Sam has posted Miracle jig, and a project with a photo that's first on Maya's list.
fn Workshop.spoiled() -> Workshop {
  board = Workshop.bare()
  _ = board.post_miracle()
  block = board.shop.project(board.sam, glued_block, titles([:glue]))
  board.sam.send(Server.photos.set(block, picture()))
  for id in [block, board.id("Wren house")] { board.set_wanted(id) }
  expect lane_totals(board.maya) == [3, 5, 0]
  board
}

fn card_counts(tab: BrowserTab) -> List<Int> {
  [1, 2, 3].map(n => Int(tab.count(css(".lane:nth-of-type({n}) h3"))))
}

const not_found = "That post has been deleted, or never existed."

test "hidden posts leave an open board and every plan, and stay out after a restart"
    with test_tabs {
  play(() => {
    board = Workshop.spoiled()
    Workshop { admin, maya, ed, sam_id, .. } = board
    block = board.id(glued_block)
    tab = maya.open_tab("/")
    ed.send(Server.people.set_disabled(sam_id, true))
    expect lane_totals(maya) == [3, 5, 0] and card_counts(tab) == [3, 5, 0]
    ed.send(Server.people.set_posts_hidden(sam_id, true))
    expect eventually(() => card_counts(tab) == [2, 3, 2])
    if each(false, true) {
      kill()
      start([])
    }

    expect lane_totals(maya) == [2, 3, 2]
    tab.visit("/posts/{board.id(frame)}")
    expect steps_in(tab) == [track, miter_box, "Spline cradle", frame]

    stool_id = board.id(stool)
    tab.visit("/posts/{stool_id}")
    expect tab.texts(css(".gap strong")) == ["Cut a true circle", "Turn on a lathe"]
    expect maya.send(Server.guide.for_post(stool_id)).gaps.all(gap => gap.detours.is_empty())
    expect lane_totals(maya, filter: Filter { kind: :jig }).sum() == 7
    expect lane_totals(maya, filter: Filter { kind: :jig, search: "Miracle" }).sum() == 0

    for reader in [maya, admin] {
      expect reader.open_tab("/posts/{block}").is_visible(not_found)
      expect reader.get("/photos/{block}").status() == 404
    }
  })
}

test "a post that's shown again has its photo, its date and its place on a list" with test_tabs {
  play(() => {
    board = Workshop.spoiled()
    Workshop { maya, ed, sam_id, .. } = board
    block = board.id(glued_block)
    (post, photo) = (maya.send(Server.posts.show(block)), maya.get("/photos/{block}"))
    board.set_sams_hidden(true)
    tab = maya.open_tab("/list")
    expect tab.texts(css(".entry a")) == ["Wren house"]
    tab.visit("/posts/{board.id(bookcase)}")
    tab.click("Add to my list")
    tab.click("My list")
    expect verdict_in(tab) == "You can build the whole list after 4 jigs"

    wait(1m)
    ed.send(Server.people.set_posts_hidden(sam_id, false))
    expect eventually(() => steps_in(tab) == ["Miracle jig", "Your projects"])
    expect tab.texts(css(".entry a")) == [glued_block, "Wren house", bookcase]
    expect maya.send(Server.posts.show(block)) == post
    expect photo.status() == 200 and maya.get("/photos/{block}").bytes() == photo.bytes()
    expect anonymous().post_call(Server.account.sign_in("sam@example.com", "a-password")).status()
      == 403
  })
}

test "posts are only hidden while their author is disabled, and not by a member or a visitor" {
  play(() => {
    Workshop { maya, ed, sam_id, .. } = Workshop.spoiled()
    hiding = Server.people.set_posts_hidden(sam_id, true)
    expect ed.send(hiding) fails e and e.message == "Only a disabled person's posts can be hidden."
    expect ed.send(Server.people.set_posts_hidden("nobody", true)) fails e and e.kind is :not_found
    ed.send(Server.people.set_disabled(sam_id, true))
    expect maya.send(hiding) fails e and e.kind is :forbidden
    expect anonymous().send(hiding) fails e and e.kind is :signed_out
    expect lane_totals(maya) == [3, 5, 0]

    for _ in 0..2 { ed.send(hiding) }
    ed.send(Server.people.set_disabled(sam_id, true))
    expect lane_totals(maya) == [2, 3, 2]
    for is_disabled in [false, true] {
      ed.send(Server.people.set_disabled(sam_id, is_disabled))
      expect lane_totals(maya) == [3, 5, 0]
    }
  })
}

test "only an admin hides or shows the posts of an editor or another admin" {
  play(() => {
    Workshop { admin, maya, ed, sam_id, .. } = Workshop.spoiled()
    admin.send(Server.people.set_role(sam_id, each(:editor, :admin)))
    admin.send(Server.people.set_disabled(sam_id, true))
    for are_hidden in [true, false] {
      call = Server.people.set_posts_hidden(sam_id, are_hidden)
      expect ed.send(call) fails e and e.kind is :forbidden
      admin.send(call)
      expect ed.send(Server.people.set_disabled(sam_id, false)) fails e and e.kind is :forbidden
      expect lane_totals(maya) == if are_hidden { [2, 3, 2] } else { [3, 5, 0] }
    }
  })
}

test "a hidden post can't be built or listed, but a jig built from it and its operations stay" {
  play(() => {
    board = Workshop.spoiled()
    Workshop { maya, sam, ed, .. } = board
    (miracle, block) = (board.id("Miracle jig"), board.id(glued_block))
    _ = Shop.listing(ed, ["Weld"]).project(sam, "Gate", ["Weld"])
    provides: List<Text> = maya.send(Server.posts.show(miracle)).details.provides
    building = Server.jigs.mark_built(miracle, Seen.of(provides))
    _ = maya.send(building)
    board.set_sams_hidden(true)
    expect maya.send(Server.bench.tools()).size == 6 and lane_totals(maya) == [7, 0, 0]

    expect ed.send(building) fails e and e.message == not_found
    expect ed.send(Server.build_list.set_wanted(block, true)) fails e and e.message == not_found
    listed = ed.send(Server.operations.list())
    weld = listed.first_where(it => it.wording.name == "Weld") else panic("it was added")
    expect ed.send(Server.operations.remove(weld.id, Seen.of(weld.wording))) fails e
      and e.message == "“Weld” can't be removed while a post names it."
    expect weld.uses == 1
  })
}

test "a hidden project stays off a list if its owner takes it off" {
  play(() => {
    board = Workshop.spoiled()
    block = board.id(glued_block)
    board.set_sams_hidden(true)
    board.set_wanted(block, is_wanted: false)
    board.ed.send(Server.people.set_posts_hidden(board.sam_id, false))
    expect board.maya.send(Server.build_list.show()).entries.map(it => it.title) == ["Wren house"]
  })
}

test "an invitation can be deleted, though not sent again, while its posts are hidden" {
  play(() => {
    (admin, inviting) =
      (signed_in("admin"), Server.people.invite("Pat", "pat@example.com", :member))
    admin.send(inviting)
    id = id_of(admin, "pat")
    admin.send(Server.people.set_disabled(id, true))
    admin.send(Server.people.set_posts_hidden(id, true))
    expect admin.send(inviting) fails e and e.code == "taken"
    admin.send(Server.people.withdraw(id))
    admin.send(inviting)
    expect admin.send(Server.people.list()).map(it => it.are_posts_hidden) == [false, false]
  })
}

test "when someone is enabled just as their posts are hidden, the posts end up shown" {
  play(() => {
    (admin, (ed, _), (sam, sam_id)) = (signed_in("admin"), invited("ed", :editor), invited("sam"))
    _ = Shop().project(sam, "Shelf", ["rip"])
    ed.send(Server.people.set_disabled(sam_id, true))
    simulate(only: [], () => {
      statuses = tasks.map_index(2, i => match i {
        0 => admin.post_call(Server.people.set_disabled(sam_id, false)).status()
        else => ed.post_call(Server.people.set_posts_hidden(sam_id, true)).status()
      })

      expect statuses == [200, 200] or statuses == [200, 400]
      expect lane_totals(ed) == [0, 0, 1]
    })
  })
}

// ## On drawn boards

type Skill = bore | crosscut | miter | rip

// It's a jig if it provides something. A project goes on the reader's list.
data Drawn { is_sams: Bool, need: Skill, gift: Skill?, choice: Choice }
type Choice = leave | build | turn_down
type DrawnBoard = List<Drawn> where 4 <= it.size <= 10

test "a hidden post is just as if it were deleted, and once shown, as if it never was" (
  board: DrawnBoard,
  tool: Skill,
) {
  set_time_limit(2m)
  play(() => {
    (shop, admin, ann, (sam, sam_id)) = (Shop(), signed_in("admin"), joined("ann"), invited("sam"))
    shop.tick(admin, [Text(tool.name)])
    var ids = List<Text>()
    for i, post in board {
      (author, needs) = (if post.is_sams { sam } else { ann }, [Text(post.need.name)])
      if post.gift is some(gift) {
        ids.push(shop.jig(author, "Jig {i}", needs, [Text(gift.name)]))
        if post.choice is :build { _ = build(admin, ids[i]) }
        if post.choice is :turn_down { admin.send(Server.jigs.set_turned_down(ids[i], true)) }
      } else {
        ids.push(shop.project(author, "Project {i}", needs))
        admin.send(Server.build_list.set_wanted(ids[i], true))
      }
    }

    at_first = replies(admin, ids)
    admin.send(Server.people.set_disabled(sam_id, true))
    admin.send(Server.people.set_posts_hidden(sam_id, true))
    while_hidden = replies(admin, ids)
    admin.send(Server.people.set_posts_hidden(sam_id, false))
    expect replies(admin, ids) == at_first

    admin.send(Server.people.set_disabled(sam_id, false))
    sam_again = signed_in("sam")
    for i, id in ids {
      if board[i].is_sams { delete_post(sam_again, id) }
    }

    expect replies(admin, ids) == while_hidden
  })
}

// ## Through the page

fn row_of(tab: BrowserTab, number: Int) -> List<Text> {
  tab.texts(css(".list li:nth-child({number}) small, .list li:nth-child({number}) button"))
}

test "a disabled person's row hides and shows their posts, and says when they're hidden"
    with test_tabs {
  play(() => {
    Workshop { admin, maya, ed, .. } = Workshop.spoiled()
    tab = ed.open_tab("/people")
    expect row_of(tab, 3) == ["member", "Disable"]
    tab.click("Disable sam@example.com")
    expect row_of(tab, 3) == ["member", "Hide their posts", "Enable"]
    tab.click("Hide their posts: sam@example.com")
    expect row_of(tab, 3) == ["member, posts hidden", "Show their posts", "Enable"]
    expect row_of(tab, 2) == ["member", "Disable"] and lane_totals(maya) == [2, 3, 2]
    tab.click("Show their posts: sam@example.com")
    expect row_of(tab, 3) == ["member", "Hide their posts", "Enable"]
      and lane_totals(maya) == [3, 5, 0]

    office = admin.open_tab("/people")
    office.click("Make sam@example.com editor")
    office.click("Hide their posts: sam@example.com")
    expect eventually(() => row_of(tab, 3) == ["editor, posts hidden"])
    office.click("Enable sam@example.com")
    expect eventually(() => row_of(tab, 3) == ["editor"])
  })
}

test "a post's open page goes when it's hidden, and comes back when it's shown" with test_tabs {
  play(() => {
    board = Workshop.spoiled()
    tab = board.open(glued_block)
    board.set_sams_hidden(true)
    expect eventually(() => tab.is_visible(not_found))
    expect not tab.screen().contains(glued_block)
    board.ed.send(Server.people.set_posts_hidden(board.sam_id, false))
    expect eventually(() => tab.texts(css("h1")) == [glued_block])
  })
}
