// Turning jigs down, on the board of my_jigs.tests.
import calls { Seen }
import test_tabs { BrowserTab, css }
import server/scenarios { anonymous, kill, start }
import ./build_list
import ./club { titles }
import ./guide { steps_in, verdict_in }
import ./jigs { build, rewrite }
import ./main { play }
import ./my_jigs { Workshop, bookcase, eventually, frame, miter_box, pegboard, track }
import ./posts

with scenarios, test_tabs

fn Workshop.turn_down(self, title: Str) {
  @maya.send(Server.jigs.set_turned_down(@id(title), true))
}

fn Workshop.list_size(self) -> Int { @maya.send(Server.build_list.show()).guide.steps.size }
fn turned_down_in(tab: BrowserTab) -> List<Text> { tab.texts(css("#turned-down a")) }

test "a jig that's turned down leaves one member's plans, until they use it after all" {
  play(() => {
    board = Workshop()
    Workshop { maya, sam, .. } = board
    for title in [bookcase, frame] {
      maya.send(Server.build_list.set_wanted(board.id(title), true))
    }

    expect board.list_size() == 4
    tab = board.open(bookcase)
    tab.click("Not this one: {pegboard}")
    if each(false, true) {
      kill()
      start([])
      tab.reload()
    }

    long_way: List<Text> = [track, miter_box, "Drill guide block", "Shelf pin template"]
    expect steps_in(tab) == long_way + [bookcase] and board.list_size() == 5
    tab.visit("/?search=bookcase")
    expect tab.texts(css(".post-card ol li")) == long_way
    expect sam.send(Server.guide.for_post(board.id(bookcase))).steps.size == 3

    tab.visit("/?kind=jig")
    expect tab.texts(css(".standing-ready .post-card :is(h3, .badge)"))
      == [pegboard, "Turned down", track]
    tab.click("My bench")
    expect turned_down_in(tab) == [pegboard]
      and tab.texts(css(".tallies strong")) == ["2", "3", "2"]
    tab.click("Use it after all: {pegboard}")
    expect turned_down_in(tab) == [] and board.steps(bookcase).size == 3 and board.list_size() == 4
  })
}

test "a step of a list's plan can be turned down, and Undo brings it back" {
  play(() => {
    board = Workshop()
    board.maya.send(Server.build_list.set_wanted(board.id(bookcase), true))
    tab = board.maya.open_tab("/list")
    tab.click("Not this one: {pegboard}")
    expect tab.is_visible("Your plans won't use “{pegboard}”.")
    expect verdict_in(tab) == "You can build the whole list after 4 jigs"
    tab.click("Undo")
    expect verdict_in(tab) == "You can build the whole list after 3 jigs"
  })
}

test "a jig keeps its own page and plan when it's turned down, and stays so when it's changed" {
  play(() => {
    board = Workshop()
    tab = board.open(pegboard)
    tab.click("Not this one")
    details = board.shop.details("Peg strip", titles([:rip]), titles([:drill_rows, :turn]))
    rewrite(board.sam, board.id(pegboard), details)
    expect eventually(() => steps_in(tab) == [track, "Peg strip"]) and tab.is_visible("Turned down")
    expect tab.texts(css(".gifts li")) == ["Drill evenly spaced holes", "Turn on a lathe"]
    expect board.steps(bookcase).size == 4
    tab.click("Use it after all")
    expect not tab.is_visible("Turned down") and board.steps(bookcase).has("Peg strip")
  })
}

test "a jig that's turned down is neither suggested, nor given as a use for another" {
  play(() => {
    board = Workshop()
    _ = board.shop.jig(board.sam, "Lathe", titles([:mortise, :drill_rows]), titles([:turn]))
    (plan, page) = (board.open("Turned three-legged stool"), board.open(pegboard))
    expect plan.texts(css(".detour a")) == ["Lathe"]
    expect page.texts(css(".needed-by a")) == ["Lathe", bookcase]
    board.turn_down("Lathe")
    expect eventually(() => plan.count(css(".gap a")) == 0)
    expect eventually(() => page.texts(css(".needed-by a")) == [bookcase])
  })
}

test "a bench lists them in the order that they were first turned down" {
  play(() => {
    board = Workshop()
    for title in [miter_box, pegboard, track, "Spline cradle", pegboard] { board.turn_down(title) }
    tab = board.maya.open_tab("/bench")
    tab.click("Use it after all: {miter_box}")
    expect turned_down_in(tab) == [pegboard, track, "Spline cradle"]
  })
}

test "nobody builds or turns down a project or a deleted post, and a visitor does neither at all" {
  play(() => {
    board = Workshop()
    Workshop { maya, sam, .. } = board
    (house, id) = (board.id("Wren house"), board.id(pegboard))
    refusal = "That's a project, and not a jig."
    expect build(maya, house) fails e and e.message == refusal
    expect board.turn_down("Wren house") fails e and e.message == refusal

    details = sam.send(Server.posts.show(id)).details
    provides: List<Text> = details.provides
    building = Server.jigs.mark_built(id, Seen.of(provides))
    turning_down = Server.jigs.set_turned_down(id, true)
    expect anonymous().send(building) fails e and e.kind is :signed_out
    expect anonymous().send(turning_down) fails e and e.kind is :signed_out

    maya.send(turning_down)
    sam.send(Server.posts.delete(id, Seen.of(details)))
    expect maya.send(building) fails e and e.kind is :not_found
    expect maya.send(turning_down) fails e and e.kind is :not_found
    expect turned_down_in(maya.open_tab("/bench")) == []
  })
}
