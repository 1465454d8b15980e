import calls { Edit }
import test_tabs { css }
import server/scenarios { checkpoint }
import ./account { joined }
import ./bench
import ./guide { verdict_in }
import ./main { play }
import ./posts
import ./shop { Shop }

with scenarios

test "a jig that's been built adds to the bench, and Undo takes back only that" with test_tabs {
  play(() => {
    (shop, ann) = (Shop(), joined("ann"))
    sled = shop.jig(ann, "Sled", needs: ["rip"], provides: ["crosscut", "miter"])
    _ = shop.project(ann, "Box", ["crosscut"])
    frame = shop.project(ann, "Frame", ["miter"])
    shop.tick(ann, ["rip", "crosscut"])

    tab = ann.open_tab("/posts/{sled}")
    expect tab.texts(css(".gifts li")) == ["crosscut on your bench", "miter"]
    expect tab.texts(css(".needed-by")) == ["You'd use that for Frame."]
    tab.click("I've built this")
    expect tab.is_visible("1 operation added to your bench.")
    expect not tab.is_visible("I've built this")
    expect verdict_in(ann.open_tab("/posts/{frame}", browser: "phone")) == "You can build this now"

    tab.click("Undo")
    expect tab.texts(css(".gifts li")) == ["crosscut on your bench", "miter"]
  })
}

test "a jig lists six posts that it's needed for, and counts the rest" with test_tabs {
  play(() => {
    (shop, ann) = (Shop(), joined("ann"))
    for number in 1..=8 { _ = shop.project(ann, "P{number}", ["miter"]) }
    tab = ann.open_tab("/posts/{shop.jig(ann, "Sled", needs: ["miter"], provides: ["miter"])}")
    expect tab.texts(css(".needed-by")) == ["You'd use that for P8, P7, P6, P5, P4, P3 and 2 more."]
  })
}

test "a builder gets only the operations that they saw, and keeps them if the post goes" {
  play(() => {
    (shop, ann, bo) = (Shop(), joined("ann"), joined("bo"))
    sled = shop.jig(ann, "Sled", needs: ["rip"], provides: ["miter"])
    changed = shop.details("Sled", ["rip"], ["turn"])
    _ = ann.send(
      Server.posts.update(sled, Edit.of(shop.details("Sled", ["rip"], ["miter"]), changed))
    )

    (stale, fresh): (List<Text>, List<Text>) = ([shop.id("miter")], [shop.id("turn")])
    expect bo.send(Server.jigs.mark_built(sled, Seen.of(stale))) fails e
      and e.code == "changed_elsewhere"
    _ = bo.send(Server.jigs.mark_built(sled, Seen.of(fresh)))
    ann.send(Server.posts.delete(sled, Seen.of(changed)))
    expect bo.send(Server.bench.tools()) == fresh and ann.send(Server.bench.tools()).is_empty()
  })
}

test "the server's log doesn't say which jig a member has built" {
  play(() => {
    (shop, ann, bo) = (Shop(), joined("ann"), joined("bo"))
    (sled, since) = (shop.jig(ann, "Sled", needs: ["rip"], provides: ["miter"]), checkpoint())
    provides: List<Text> = [shop.id("miter")]
    _ = bo.send(Server.jigs.mark_built(sled, Seen.of(provides)))
    expect not since.was_logged(sled)
  })
}
