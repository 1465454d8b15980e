import calls { Seen }
import tasks
import test_tabs { css }
import server/scenarios { wait }
import ./account { joined, signed_in }
import ./main { play }
import ./operations { Wording }
import ./shop { Shop }

with scenarios

test "a member's ticks are saved, counted and their own" with test_tabs {
  play(() => {
    (_, tab) = (Shop(), joined("ann").open_tab("/bench"))
    for name in ["rip", "turn", "bore", "turn"] { tab.click(name) }
    tab.reload()
    expect tab.is_checked("rip") and tab.is_checked("bore") and not tab.is_checked("turn")
    expect tab.texts(css("#ticked")) == ["2 of 6 ticked"]
    expect joined("bo").open_tab("/bench").texts(css("#ticked")) == ["0 of 6 ticked"]
  })
}

test "a tick shows at once, and goes back if it can't be saved" with test_tabs {
  play(() => {
    (_, tab) = (Shop(), joined("ann").open_tab("/bench"))
    tab.set_network(:offline)
    tab.click("rip")
    expect tab.is_checked("rip")
    wait(1m)
    expect not tab.is_checked("rip")
  })
}

test "an operation that's removed leaves every bench, and can't be ticked again" {
  play(() => {
    (shop, ann) = (Shop(), joined("ann"))
    shop.tick(ann, ["rip", "turn"])
    seen = Seen.of(Wording { name: "turn", category: :cutting })
    signed_in("admin").send(Server.operations.remove(shop.id("turn"), seen))
    expect ann.send(Server.bench.tools()) == [shop.id("rip")]
    expect shop.tick(ann, ["turn"]) fails e and e.message == "That operation has been removed."
  })
}

test "ticks that are sent at the same time are all kept" {
  play(() => {
    (shop, ann) = (Shop(), joined("ann"))
    ids = ["bore", "miter", "rip", "turn"].map(name => shop.id(name))
    _ = tasks.map_index(ids.size, i => ann.post_call(Server.bench.set_tool(ids[i], true)))
    expect ann.send(Server.bench.tools()).sorted() == ids.sorted()
  })
}
