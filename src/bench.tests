import calls { Seen }
import tasks
import test_tabs { css }
import server/scenarios { becomes_true, wait }
import ./account { joined, signed_in }
import ./jigs { build }
import ./main { play }
import ./operations { Wording }
import ./shop { Shop }
import ./posts

with scenarios

test "a member's ticks are saved, counted and their own" with test_tabs {
  play(() => {
    (_, tab) = (Shop(), joined("ann").open_tab("/bench"))
    for name in ["rip", "turn", "bore", "turn"] { tab.click(name) }
    tab.reload()
    expect tab.is_checked("rip") and tab.is_checked("bore") and not tab.is_checked("turn")
    expect tab.texts(css("#ticked")) == ["2 of 6 ticked"]
    expect joined("bo").open_tab("/bench").texts(css("#ticked")) == ["0 of 6 ticked"]
  })
}

test "a tick shows at once, and goes back if it can't be saved" with test_tabs {
  play(() => {
    (_, tab) = (Shop(), joined("ann").open_tab("/bench"))
    tab.set_network(:offline)
    tab.click("rip")
    expect tab.is_checked("rip")
    wait(1m)
    expect not tab.is_checked("rip")
  })
}

test "an operation that's removed leaves every bench, and can't be ticked again" {
  play(() => {
    (shop, ann) = (Shop(), joined("ann"))
    shop.tick(ann, ["rip", "turn"])
    seen = Seen.of(Wording { name: "turn", category: :cutting })
    signed_in("admin").send(Server.operations.remove(shop.id("turn"), seen))
    expect ann.send(Server.bench.tools()) == [shop.id("rip")]
    expect shop.tick(ann, ["turn"]) fails e and e.message == "That operation has been removed."
  })
}

test "ticks that are sent at the same time are all kept" {
  play(() => {
    (shop, ann) = (Shop(), joined("ann"))
    ids = ["bore", "miter", "rip", "turn"].map(name => shop.id(name))
    _ = tasks.map_index(ids.size, i => ann.post_call(Server.bench.set_tool(ids[i], true)))
    expect ann.send(Server.bench.tools()).sorted() == ids.sorted()
  })
}

test "a bench lists its jigs, and names the earliest beside each operation" with test_tabs {
  play(() => {
    (shop, ann) = (Shop(), joined("ann"))
    box = shop.jig(ann, "Box", needs: ["rip"], provides: ["crosscut", "miter"])
    hook = shop.jig(ann, "Hook", needs: ["rip"], provides: ["crosscut"])
    sled = shop.jig(ann, "Sled", needs: ["rip"], provides: ["miter"])
    tab = ann.open_tab("/bench")
    expect tab.count(css("#my-jigs li")) == 0
    for id in [hook, box, sled] { _ = build(ann, id) }
    expect becomes_true(15s, () => tab.texts(css("#my-jigs a")) == ["Hook", "Box", "Sled"])
    expect tab.texts(css("#my-jigs small"))[1] == "Gives you: crosscut, miter"

    tab.click("miter")
    expect tab.texts(css(".tick:has(.badge) :is(.name, .badge)"))
      == ["crosscut", "your Hook", "miter", "your Box"]
    expect tab.texts(css("#ticked")) == ["1 of 6 ticked"]

    tab.click("Take it off my bench: Hook")
    expect tab.texts(css("#my-jigs a")) == ["Box", "Sled"]
    expect tab.texts(css(".tick .badge")) == ["your Box", "your Box"]
  })
}

test "a jig whose operations have all been removed stays, and leaves the bench bare"
    with test_tabs {
  play(() => {
    (shop, ann) = (Shop(), joined("ann"))
    lathe = shop.jig(ann, "Lathe", needs: ["rip"], provides: ["turn"])
    _ = build(ann, lathe)
    ann.send(Server.posts.delete(lathe, Seen.of(shop.details("Lathe", ["rip"], ["turn"]))))
    tab = ann.open_tab("/")
    expect not tab.is_visible("Start with your tools")

    seen = Seen.of(Wording { name: "turn", category: :cutting })
    signed_in("admin").send(Server.operations.remove(shop.id("turn"), seen))
    expect becomes_true(15s, () => tab.is_visible("Start with your tools"))
    tab.click("My bench")
    expect tab.texts(css("#my-jigs :is(strong, a, small)"))
      == ["Lathe", "What it gave you is no longer listed."]
  })
}
