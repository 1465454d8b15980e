import calls { Edit, Seen }
import test_tabs { css }
import server/scenarios
import ./account { joined, signed_in }
import ./main { play }
import ./posts
import ./scenes/screens { eventually, has_doubt, steps_in, verdict_in }
import ./scenes/shop { Shop }

with scenarios, test_tabs

test "a plan lists a shared jig once, and says where each operation comes from" {
  play(() => {
    (shop, ann, bo) = (Shop(), joined("ann"), joined("bo"))
    _ = shop.jig(ann, "Cradle", needs: ["miter", "crosscut"], provides: ["spline"])
    _ = shop.jig(ann, "Miter sled", needs: ["crosscut"], provides: ["miter"])
    _ = shop.jig(ann, "Sled", needs: ["rip"], provides: ["crosscut"])
    frame = shop.project(ann, "Frame", ["rip", "miter", "spline"])
    shop.tick(bo, ["rip"])

    tab = bo.open_tab("/posts/{frame}")
    expect verdict_in(tab) == "You can build this after 3 jigs"
    expect steps_in(tab) == ["Sled", "Miter sled", "Cradle", "Frame"]
    expect tab.texts(css(".steps .marker:not(.last)")) == ["1", "2", "3"]
    expect tab.is_visible("A jig by ann, which gives you: crosscut")
    expect tab.texts(css(".needs li")) == [
      "rip your tools",
      "crosscut step 1",
      "miter step 2",
      "crosscut step 1",
      "rip your tools",
      "miter step 2",
      "spline step 3",
    ]

    // Ann wrote them all, but has ticked nothing.
    expect verdict_in(ann.open_tab("/posts/{frame}")) == "You lack 3 operations"
  })
}

test "a plan says what's lacking, and the three nearest jigs that would help" {
  play(() => {
    (shop, ann) = (Shop(), joined("ann"))
    _ = shop.jig(ann, "Huge lathe", needs: ["bore", "miter", "spline"], provides: ["turn"])
    _ = shop.jig(ann, "Big lathe", needs: ["bore", "miter"], provides: ["turn"])
    _ = shop.jig(ann, "Drill lathe", needs: ["bore", "crosscut"], provides: ["turn"])
    _ = shop.jig(ann, "Sled", needs: ["rip"], provides: ["crosscut"])
    _ = shop.jig(ann, "Pole lathe", needs: ["spline"], provides: ["turn"])
    chuck = shop.jig(ann, "Chuck", needs: ["turn"], provides: ["turn"])
    stool = shop.project(ann, "Stool", ["crosscut", "turn"])
    shop.tick(ann, ["rip"])

    tab = ann.open_tab("/posts/{stool}")
    expect verdict_in(tab) == "You lack 1 operation" and tab.texts(css(".gap strong")) == ["turn"]
    expect tab.texts(css(".needs li")) == ["rip your tools", "crosscut step 1", "turn lacking"]
    expect tab.texts(css(".detour")) == [
      "Drill lathe would give you this, but for that you lack: bore",
      "Pole lathe would give you this, but for that you lack: spline",
      "Big lathe would give you this, but for that you lack: bore, miter",
    ]

    tab.visit("/posts/{chuck}")
    expect verdict_in(tab) == "You lack 1 operation" and steps_in(tab) == ["Chuck"]
  })
}

test "an open plan follows as a jig's author changes it and deletes it" {
  play(() => {
    (shop, ann, bo) = (Shop(), joined("ann"), joined("bo"))
    sled = shop.jig(ann, "Sled", needs: ["rip"], provides: ["miter"])
    shop.tick(bo, ["rip"])
    tab = bo.open_tab("/posts/{shop.project(bo, "Frame", ["miter"])}")
    expect verdict_in(tab) == "You can build this after 1 jig"

    harder = shop.details("Better sled", ["rip", "bore"], ["miter"])
    _ = ann.send(
      Server.posts.update(sled, Edit.of(shop.details("Sled", ["rip"], ["miter"]), harder))
    )
    expect eventually(() => verdict_in(tab) == "You lack 1 operation")
    shop.tick(bo, ["bore"])
    expect eventually(() => steps_in(tab) == ["Better sled", "Frame"])
    ann.send(Server.posts.delete(sled, Seen.of(harder)))
    expect eventually(() => steps_in(tab) == ["Frame"])
    expect verdict_in(tab) == "You lack 1 operation"
    shop.tick(bo, ["miter"])
    expect eventually(() => verdict_in(tab) == "You can build this now")
  })
}

test "a plan that may not be the shortest says so, on its post, its card and a list" {
  play(() => {
    // Any two operations in a group of 15 come from one jig. So a group takes eight, but it takes
    // a long search to be sure of that.
    names: List<Text> = List.filled_by(30, i => "cut {i}")
    (shop, ann) = (Shop.listing(signed_in("admin"), names + ["rip"]), joined("ann"))
    for group in names.chunks(15) {
      for i, first in group {
        for second in group[..i] { _ = shop.jig(ann, "Sled", ["rip"], [first, second]) }
      }
    }

    (chest, shelf) = (shop.project(ann, "Chest", names), shop.project(ann, "Shelf", names[..3]))
    shop.tick(ann, ["rip"])

    tab = ann.open_tab("/posts/{shelf}")
    expect verdict_in(tab) == "You can build this after 2 jigs" and not has_doubt(tab)
    tab.click("Add to my list")
    tab.click("My list")
    expect verdict_in(tab) == "You can build the whole list after 2 jigs" and not has_doubt(tab)

    tab.visit("/posts/{chest}")
    expect verdict_in(tab) == "You can build this after 16 jigs" and has_doubt(tab)
    tab.click("Add to my list")
    tab.click("My list")
    expect verdict_in(tab) == "You can build the whole list after 16 jigs" and has_doubt(tab)

    tab.click("Board")
    expect tab.texts(css(".post-card h3, .post-card .doubt"))
      == ["Shelf", "Chest", "There may be a shorter way."]
  })
}
