// Turning jigs down, on the board of scenes/workshop.tests.
import calls { Seen }
import test_tabs { BrowserTab, css }
import server/scenarios { anonymous, kill, start }
import ./account { joined, signed_in }
import ./advice
import ./build_list
import ./guide
import ./jigs
import ./main { play }
import ./posts
import ./scenes/requests { build, rewrite }
import ./scenes/screens { eventually, my_jigs_in, source_in, steps_in, verdict_in }
import ./scenes/shop { Shop, titles }
import ./scenes/workshop { Workshop, bookcase, frame, miter_box, pegboard, stool, track }

with scenarios, test_tabs

fn Workshop.turn_down(self, title: Str) {
  @maya.send(Server.jigs.set_turned_down(@id(title), true))
}

fn Workshop.list_size(self) -> Int { @maya.send(Server.build_list.show()).guide.steps.size }
fn turned_down_in(tab: BrowserTab) -> List<Text> { tab.texts(css("#turned-down a")) }

test "a jig that's turned down leaves one member's plans, until they use it after all" {
  play(() => {
    board = Workshop()
    Workshop { maya, sam, .. } = board
    for title in [bookcase, frame] { board.set_wanted(board.id(title)) }
    expect board.list_size() == 4
    tab = board.open(bookcase)
    tab.click("Not this one: {pegboard}")
    if each(false, true) {
      kill()
      start([])
      tab.reload()
    }

    long_way: List<Text> = [track, miter_box, "Drill guide block", "Shelf pin template"]
    expect steps_in(tab) == long_way + [bookcase] and board.list_size() == 5
    tab.visit("/?search=bookcase")
    expect tab.texts(css(".post-card ol li")) == long_way
    expect sam.send(Server.guide.for_post(board.id(bookcase))).steps.size == 3

    tab.visit("/?kind=jig")
    expect tab.texts(css(".standing-ready .post-card :is(h3, .badge)"))
      == [pegboard, "Turned down", track]
    tab.click("My bench")
    expect turned_down_in(tab) == [pegboard]
      and tab.texts(css(".tallies strong")) == ["2", "3", "2"]
    tab.click("Use it after all: {pegboard}")
    expect turned_down_in(tab) == [] and board.steps(bookcase).size == 3 and board.list_size() == 4
  })
}

test "a step of a list's plan can be turned down, and Undo puts it in the plan again" {
  play(() => {
    board = Workshop()
    board.set_wanted(board.id(bookcase))
    tab = board.maya.open_tab("/list")
    tab.click("Not this one: {pegboard}")
    expect tab.is_visible("Your plans won't use “{pegboard}”.")
    expect verdict_in(tab) == "You can build the whole list after 4 jigs"
    tab.click("Undo")
    expect verdict_in(tab) == "You can build the whole list after 3 jigs"
  })
}

test "a jig keeps its own page and plan when it's turned down, and stays so when it's changed" {
  play(() => {
    board = Workshop()
    tab = board.open(pegboard)
    tab.click("Not this one")
    details = board.shop.details("Peg strip", titles([:rip]), titles([:drill_rows, :turn]))
    rewrite(board.sam, board.id(pegboard), details)
    expect eventually(() => steps_in(tab) == [track, "Peg strip"]) and tab.is_visible("Turned down")
    expect tab.texts(css(".gifts li")) == ["Drill evenly spaced holes", "Turn on a lathe"]
    expect board.steps(bookcase).size == 4
    tab.click("Use it after all")
    expect not tab.is_visible("Turned down") and board.steps(bookcase).has("Peg strip")
  })
}

test "a jig that's turned down is neither suggested, nor given as a use for another" {
  play(() => {
    board = Workshop()
    _ = board.shop.jig(board.sam, "Lathe", titles([:mortise, :drill_rows]), titles([:turn]))
    (plan, page) = (board.open(stool), board.open(pegboard))
    expect plan.texts(css(".detour a")) == ["Lathe"]
    expect page.texts(css(".needed-by a")) == ["Lathe", bookcase]
    board.turn_down("Lathe")
    expect eventually(() => plan.count(css(".gap a")) == 0)
    expect eventually(() => page.texts(css(".needed-by a")) == [bookcase])
  })
}

test "a bench lists them in the order that they were first turned down" {
  play(() => {
    board = Workshop()
    for title in [miter_box, pegboard, track, "Spline cradle", pegboard] { board.turn_down(title) }
    tab = board.maya.open_tab("/bench")
    tab.click("Use it after all: {miter_box}")
    expect turned_down_in(tab) == [pegboard, track, "Spline cradle"]
  })
}

test "nobody builds or turns down a project or a deleted post, and a visitor does neither at all" {
  play(() => {
    board = Workshop()
    Workshop { maya, sam, .. } = board
    (house, id) = (board.id("Wren house"), board.id(pegboard))
    refusal = "That's a project, and not a jig."
    expect build(maya, house) fails e and e.message == refusal
    expect board.turn_down("Wren house") fails e and e.message == refusal

    details = sam.send(Server.posts.show(id)).details
    provides: List<Text> = details.provides
    building = Server.jigs.mark_built(id, Seen.of(provides))
    turning_down = Server.jigs.set_turned_down(id, true)
    expect anonymous().send(building) fails e and e.kind is :signed_out
    expect anonymous().send(turning_down) fails e and e.kind is :signed_out

    maya.send(turning_down)
    sam.send(Server.posts.delete(id, Seen.of(details)))
    expect maya.send(building) fails e and e.kind is :not_found
    expect maya.send(turning_down) fails e and e.kind is :not_found
    expect turned_down_in(maya.open_tab("/bench")) == []
  })
}

// ## What's lacking only because of them

const way_back = "You could get this with jigs that you turned down:"

// Each operation that's lacking, and after it any jigs that are named as turned down.
fn gaps_in(tab: BrowserTab) -> List<Text> { tab.texts(css(".gap strong, .way-back a")) }

fn Workshop.tips(self) -> List<Text> {
  @maya.send(Server.advice.for_bench()).tips.map(tip => "{tip.name}: {tip.projects}")
}

test "of two jigs that would each do, a plan names one" {
  play(() => {
    board = Workshop()
    for title in [pegboard, "Shelf pin template"] { board.turn_down(title) }
    tab = board.open(bookcase)
    expect board.lanes() == [2, 2, 3] and steps_in(tab) == [track, miter_box, bookcase]
    expect gaps_in(tab) == ["Drill evenly spaced holes", "Shelf pin template"]
    expect tab.texts(css(".way-back, .detour")) == ["{way_back} Shelf pin template"]
    expect board.tips() == ["Drill evenly spaced holes: 1"]
  })
}

test "each lacking operation names just the jigs that it would take" {
  play(() => {
    board = Workshop()
    for title in [track, "Router dado guide"] { board.turn_down(title) }
    expect board.lanes() == [2, 0, 5] and board.tips() == ["Rip a straight edge: 3"]
    tab = board.open("Box-jointed tool tote")
    expect verdict_in(tab) == "You lack 4 operations"
    expect gaps_in(tab) == [
      "Crosscut square", track,
      "Cut box joints",
      "Cut dadoes and grooves", track, "Router dado guide",
      "Saw a curve",
    ]

    expect tab.texts(css(".way-back"))
      == ["{way_back} {track}", "{way_back} {track}, Router dado guide"]
  })
}

test "a built jig counts until it's taken off, even if it's turned down" {
  play(() => {
    board = Workshop()
    (plan, page) = (board.open(frame), board.open(track))
    for title in [track, miter_box] { plan.click("I've built this: {title}") }
    bench = board.maya.open_tab("/bench")
    expect bench.texts(css("#ticked")) == ["6 of 22 ticked"]
    expect bench.texts(css("#my-jigs a")) == [track, miter_box]
    expect steps_in(plan) == ["Spline cradle", frame]
    expect source_in(plan, "Rip a straight edge") == "your {track}"

    with_track = board.maya.send(Server.guide.for_post(board.id(frame)))
    page.click("Not this one")
    expect page.texts(css(".marks .badge")) == ["Built", "Turned down"]
    expect board.maya.send(Server.guide.for_post(board.id(frame))) == with_track

    bench.click("Take it off my bench: {track}")
    expect bench.texts(css("#my-jigs a")) == [miter_box]
    expect eventually(() => gaps_in(plan) == ["Rip a straight edge", track])
    expect steps_in(plan) == ["Spline cradle", frame]
    bench.click("Use it after all: {track}")
    expect eventually(() => steps_in(plan).sorted() == [track, "Spline cradle", frame])
  })
}

test "a plan that stops says so for each operation that it skips, and links to My bench" {
  set_time_limit(2m)
  play(() => {
    // The stool takes one jig, each chest takes a chain of 150, and no jig would help with the
    // bowl.
    links: List<Text> = List.filled_by(150, i => "link {i}")
    ends: List<Text> = List.filled_by(120, i => "end {i}")
    (shop, ann) = (Shop.listing(signed_in("admin"), links + ends + ["turn"]), joined("ann"))
    shop.tick(ann, ["link 0"])
    var jigs = List.filled_by(149, i => shop.jig(ann, "Jig {i}", [links[i]], [links[i + 1]]))
    var projects: List<Text> = [shop.project(ann, "Stool", ["link 1"])]
    for some_ends in ends.chunks(30) {
      jigs.push(shop.jig(ann, "Last jig", ["link 149"], some_ends))
      projects.push(shop.project(ann, "Chest", some_ends))
    }

    projects.push(shop.project(ann, "Bowl", ["turn"]))
    for id in jigs { ann.send(Server.jigs.set_turned_down(id, true)) }
    for id in projects { ann.send(Server.build_list.set_wanted(id, true)) }
    gaps = ann.send(Server.build_list.show()).guide.gaps
    skipped = gaps.count(gap => gap.is_skipped)
    expect gaps.size == 122 and skipped > 0 and not gaps[121].is_skipped
    expect gaps[1..121].all(gap => gap.turned_down.size == if gap.is_skipped { 0 } else { 150 })

    tab = ann.open_tab("/list")
    lines = tab.texts(css(".way-back"))
    stopped = "You could get this with jigs that you turned down, "
      + "but this plan stopped naming them. See them on My bench"
    expect lines.size == 121 and lines[0] == "{way_back} Jig 0"
    expect lines.count(line => line == stopped) == skipped
    tab.click(css(".gap:nth-last-child(2) a"))
    expect tab.address() == "/bench#turned-down" and turned_down_in(tab).size == 153
  })
}

// ## Hidden posts

test "a hidden jig is neither listed nor named, and is still turned down once it's shown" {
  play(() => {
    board = Workshop()
    miracle = board.post_miracle()
    board.turn_down("Miracle jig")
    (plan, bench) = (board.open(stool), board.maya.open_tab("/bench"))
    named: List<Text> = ["Cut a true circle", "Miracle jig", "Turn on a lathe", "Miracle jig"]
    expect board.lanes() == [2, 3, 2] and gaps_in(plan) == named

    provides: List<Text> = board.ed.send(Server.posts.show(miracle)).details.provides
    board.set_sams_hidden(true)
    expect eventually(() => not (plan.screen() + bench.screen()).contains("Miracle jig"))
    expect board.ed.send(Server.jigs.set_turned_down(miracle, true)) fails e
      and e.kind is :not_found
    expect board.ed.send(Server.jigs.mark_built(miracle, Seen.of(provides))) fails e
      and e.kind is :not_found

    board.set_sams_hidden(false)
    expect eventually(() => gaps_in(plan) == named and turned_down_in(bench) == ["Miracle jig"])
    expect board.lanes() == [2, 3, 2]
  })
}

test "a jig that was built before it was hidden counts, with no link, until it's taken off" {
  play(() => {
    board = Workshop()
    _ = build(board.maya, board.post_miracle())
    board.set_sams_hidden(true)
    tab = board.maya.open_tab("/bench")
    expect board.lanes() == [7, 0, 0]
    expect my_jigs_in(tab)[0] == "Miracle jig" and tab.count(css("#my-jigs a")) == 0
    tab.click("Take it off my bench: Miracle jig")
    expect board.lanes() == [2, 3, 2]
  })
}
