// Building jigs, on the board of scenes/workshop.tests.
import calls { Edit, Seen }
import test_tabs { css }
import server/scenarios { checkpoint }
import ./jigs
import ./main { play }
import ./operations { Wording }
import ./posts
import ./scenes/requests { build, replies, rewrite }
import ./scenes/screens { eventually, my_jigs_in, source_in, steps_in, verdict_in }
import ./scenes/shop { Shop, titles }
import ./scenes/workshop { Workshop, bookcase, miter_box, pegboard, stool, track }

with scenarios, test_tabs

test "an operation comes from a tick, or else from the earliest jig that gives it" {
  play(() => {
    board = Workshop()
    _ = board.post_bench_hook()
    for title in ["Bench hook", miter_box] {
      page = board.open(title)
      expect not page.is_visible("Built")
      page.click("I've built this")
      expect page.is_visible("Built")
    }

    (plan, bench) = (board.open(bookcase), board.maya.open_tab("/bench"))
    expect verdict_in(plan) == "You can build this after 2 jigs"
    expect source_in(plan, "Crosscut square") == "your Bench hook"

    bench.click("Crosscut square")
    expect eventually(() => source_in(plan, "Crosscut square") == "your tools")
    bench.click("Take it off my bench: Bench hook")
    expect bench.is_checked("Crosscut square")
    bench.click("Crosscut square")
    expect eventually(() => source_in(plan, "Crosscut square") == "your {miter_box}")
    bench.click("Take it off my bench: {miter_box}")
    expect eventually(() => verdict_in(plan) == "You can build this after 3 jigs")
  })
}

test "only a built jig's card says Built, and only to its builder" {
  play(() => {
    board = Workshop()
    _ = build(board.maya, board.id(track))
    marked = css(".post-card:has(.marks) :is(h3, .badge)")
    expect board.maya.open_tab("/?kind=jig").texts(marked) == [track, "Built"]
    expect board.sam.open_tab("/?kind=jig").count(marked) == 0
  })
}

test "a built jig stays as it was built, until it's built again, and outlasts its post" {
  play(() => {
    board = Workshop()
    Workshop { shop, maya, sam, .. } = board
    id = board.id(pegboard)
    for jig in [id, board.id("Spline cradle")] { _ = build(maya, jig) }
    cradle: List<Text> = ["Spline cradle", "Gives you: Slot corners for splines"]
    at_first: List<Text> = [pegboard, "Gives you: Drill evenly spaced holes"]
    with_both: List<Text> = ["Peg strip", "Gives you: Drill evenly spaced holes, Drill dead square"]

    strip = shop.details("Peg strip", titles([:rough_cut, :drill]), titles([:drill_square]))
    rewrite(sam, id, strip)
    (bench, plan) = (maya.open_tab("/bench"), board.open(stool))
    expect my_jigs_in(bench) == at_first + cradle and board.steps(bookcase).size == 2
    expect steps_in(plan) == ["Peg strip", stool]

    plan.click("I've built this: Peg strip")
    expect steps_in(plan) == [stool] and eventually(() => my_jigs_in(bench) == with_both + cradle)
    plan.click("Undo")
    expect eventually(() => my_jigs_in(bench) == at_first + cradle)

    plan.click("I've built this: Peg strip")
    sam.send(Server.posts.delete(id, Seen.of(strip)))
    expect eventually(() => bench.texts(css("#my-jigs a")) == ["Spline cradle"])
    expect my_jigs_in(bench) == with_both + cradle and board.steps(bookcase).size == 2
    bench.click("Take it off my bench: Peg strip")
    expect my_jigs_in(bench) == cradle
  })
}

test "a built jig follows an operation's new name, and doesn't stop one being removed" {
  play(() => {
    Workshop { maya, sam, ed, .. } = Workshop()
    _ = Shop.listing(ed, ["Weld"])
    shop = Shop.as_listed(ed)
    details = shop.details("Torch", titles([:glue]), ["Weld", "Saw a curve"])
    torch = sam.send(Server.posts.add(:jig, details))
    _ = build(maya, torch)
    sam.send(Server.posts.delete(torch, Seen.of(details)))

    wordings = Map.of(ed.send(Server.operations.list()), it => (it.id, it.wording))
    (curve, weld) = (shop.id("Saw a curve"), shop.id("Weld"))
    renamed = Wording { ..wordings[curve], name: "Cut curves" }
    _ = ed.send(Server.operations.reword(curve, Edit.of(wordings[curve], renamed)))
    ed.send(Server.operations.remove(weld, Seen.of(wordings[weld])))
    expect my_jigs_in(maya.open_tab("/bench")) == ["Torch", "Gives you: Cut curves"]
  })
}

test "nothing that a member builds, turns down or takes back reaches anyone else, or the log" {
  play(() => {
    board = Workshop()
    Workshop { admin, maya, sam, ed, .. } = board
    ids = [pegboard, track, bookcase].map(title => board.id(title))
    (jig, others) = (ids[0], [sam, ed, admin])
    (at_first, since) = (others.map(other => replies(other, ids)), checkpoint())

    for step in 0..5 {
      match step {
        0 => maya.send(Server.jigs.undo_built(jig, build(maya, jig) else panic("it's new")))
        1 => _ = build(maya, jig)
        2 => maya.send(Server.jigs.set_turned_down(jig, true))
        3 => maya.send(Server.jigs.take_off(jig))
        else => maya.send(Server.jigs.set_turned_down(jig, false))
      }

      expect others.map(other => replies(other, ids)) == at_first
    }

    expect not since.was_logged(jig) and not since.was_logged(pegboard)
  })
}
