import calls { Edit }
import test_tabs { css }
import server/scenarios { TestClient, checkpoint }
import ./account { joined }
import ./bench
import ./guide { Source }
import ./main { play }
import ./posts
import ./scenes/requests { build, rewrite }
import ./scenes/screens { verdict_in }
import ./scenes/shop { Shop }

with scenarios

test "a jig that's been built adds to the bench, and Undo takes back only that" with test_tabs {
  play(() => {
    (shop, ann) = (Shop(), joined("ann"))
    sled = shop.jig(ann, "Sled", needs: ["rip"], provides: ["crosscut", "miter"])
    _ = shop.project(ann, "Box", ["crosscut"])
    frame = shop.project(ann, "Frame", ["miter"])
    shop.tick(ann, ["rip", "crosscut"])

    tab = ann.open_tab("/posts/{sled}")
    expect tab.texts(css(".gifts li")) == ["crosscut on your bench", "miter"]
    expect tab.texts(css(".needed-by")) == ["You'd use that for Frame."]
    tab.click("I've built this")
    expect tab.is_visible("“Sled” is on your bench.") and ann.send(Server.bench.tools()).size == 2
    expect tab.texts(css(".gifts li")) == ["crosscut on your bench", "miter on your bench"]
    expect not tab.is_visible("I've built this")
    expect verdict_in(ann.open_tab("/posts/{frame}", browser: "phone")) == "You can build this now"

    tab.click("Undo")
    expect tab.texts(css(".gifts li")) == ["crosscut on your bench", "miter"]
  })
}

test "a jig lists six posts that it's needed for, and counts the rest" with test_tabs {
  play(() => {
    (shop, ann) = (Shop(), joined("ann"))
    for number in 1..=8 { _ = shop.project(ann, "P{number}", ["miter"]) }
    tab = ann.open_tab("/posts/{shop.jig(ann, "Sled", needs: ["miter"], provides: ["miter"])}")
    expect tab.texts(css(".needed-by")) == ["You'd use that for P8, P7, P6, P5, P4, P3 and 2 more."]
  })
}

test "a builder gets only the operations that they saw, and keeps them if the post goes" {
  play(() => {
    (shop, ann, bo) = (Shop(), joined("ann"), joined("bo"))
    sled = shop.jig(ann, "Sled", needs: ["rip"], provides: ["miter"])
    changed = shop.details("Sled", ["rip"], ["turn"])
    _ = ann.send(
      Server.posts.update(sled, Edit.of(shop.details("Sled", ["rip"], ["miter"]), changed))
    )

    (stale, fresh): (List<Text>, List<Text>) = ([shop.id("miter")], [shop.id("turn")])
    expect bo.send(Server.jigs.mark_built(sled, Seen.of(stale))) fails e
      and e.code == "changed_elsewhere"
    _ = bo.send(Server.jigs.mark_built(sled, Seen.of(fresh)))
    ann.send(Server.posts.delete(sled, Seen.of(changed)))
    stool = shop.project(ann, "Stool", ["miter", "turn"])
    expect sources(bo, stool) == [:lacking, :built("Sled")]
    expect sources(ann, stool) == [:lacking, :lacking]
  })
}

fn sources(reader: TestClient, id: Text) -> List<Source> {
  reader.send(Server.guide.for_post(id)).needs.map(need => need.source)
}

test "a built jig counts as a tool, even for building it again, and a new title isn't enough" {
  play(() => {
    (shop, ann) = (Shop(), joined("ann"))
    chuck = shop.jig(ann, "Chuck", needs: ["turn"], provides: ["turn"])
    expect sources(ann, chuck) == [:lacking] and build(ann, chuck) is not none
    expect ann.send(Server.guide.for_post(chuck)).standing is :ready
    rewrite(ann, chuck, shop.details("Better chuck", ["turn"], ["turn"]))
    expect build(ann, chuck) is none and sources(ann, chuck) == [:built("Chuck")]
  })
}

test "a late Undo neither takes back a newer build, nor restores a jig that was taken off" {
  play(() => {
    (shop, ann) = (Shop(), joined("ann"))
    sled = shop.jig(ann, "Sled", needs: ["rip"], provides: ["miter"])
    stool = shop.project(ann, "Stool", ["miter", "turn"])
    first = build(ann, sled) else panic("it's new")
    rewrite(ann, sled, shop.details("Lathe", ["rip"], ["turn"]))
    second = build(ann, sled) else panic("it provides more")
    expect ann.send(Server.jigs.undo_built(sled, first)) fails e
      and e.message == "That can't be undone, since your jig has changed again."
    expect sources(ann, stool) == [:built("Lathe"), :built("Lathe")]

    ann.send(Server.jigs.take_off(sled))
    ann.send(Server.jigs.undo_built(sled, second))
    expect sources(ann, stool) == [:lacking, :lacking]
  })
}

test "the first Undo takes off a jig that was taken off and built again unchanged" {
  play(() => {
    (shop, ann) = (Shop(), joined("ann"))
    sled = shop.jig(ann, "Sled", needs: ["rip"], provides: ["miter"])
    first = build(ann, sled) else panic("it's new")
    ann.send(Server.jigs.take_off(sled))
    expect build(ann, sled) == first
    ann.send(Server.jigs.undo_built(sled, first))
    expect ann.send(Server.bench.jigs()).built.is_empty()
  })
}

test "the server's log doesn't say which jig a member has built" {
  play(() => {
    (shop, ann, bo) = (Shop(), joined("ann"), joined("bo"))
    (sled, since) = (shop.jig(ann, "Sled", needs: ["rip"], provides: ["miter"]), checkpoint())
    provides: List<Text> = [shop.id("miter")]
    _ = bo.send(Server.jigs.mark_built(sled, Seen.of(provides)))
    expect not since.was_logged(sled)
  })
}
