import test_tabs { css }
import server/scenarios
import ./account { joined }
import ./main { play }
import ./scenes/shop { Shop }
import ./scenes/workshop { Workshop }

test "the bench counts projects as they're ticked, and says what to get next"
    with scenarios, test_tabs {
  play(() => {
    (shop, ann) = (Shop(), joined("ann"))
    _ = shop.jig(ann, "Sled", needs: ["rip"], provides: ["crosscut"])
    _ = shop.jig(ann, "Cradle", needs: ["miter"], provides: ["spline"])
    _ = shop.project(ann, "Shelf", ["rip"])
    _ = shop.project(ann, "Box", ["crosscut"])
    _ = shop.project(ann, "Crate", ["crosscut", "rip"])
    _ = shop.project(ann, "Peg", ["bore"])
    _ = shop.project(ann, "Top", ["turn"])
    _ = shop.project(ann, "Stool", ["bore", "turn"])

    tab = ann.open_tab("/bench")
    expect tab.texts(css(".tallies strong")) == ["0", "0", "6"]
    expect tab.texts(css(".tips strong")) == ["rip", "bore", "crosscut"]
    expect tab.texts(css(".tips span"))[..2]
      == ["Brings 3 projects within reach", "Brings 1 project within reach"]

    tab.click("rip")
    expect tab.texts(css(".tallies strong")) == ["1", "2", "3"]
    expect tab.texts(css(".tips strong")) == ["bore", "turn"]
    expect tab.texts(css(".tick:has(.badge) .name")) == ["crosscut"]
  })
}

test "nothing is worth getting until one operation would bring a project within reach"
    with scenarios, test_tabs {
  play(() => {
    workshop = Workshop()
    tab = workshop.maya.open_tab("/bench")
    expect not tab.is_visible("Worth getting next") and tab.count(css(".tips li")) == 0

    for name in ["Turn on a lathe", "Saw a curve"] { tab.click(name) }
    expect tab.texts(css(".tips :is(strong, span)")) == [
      "Cut a true circle", "Brings 1 project within reach",
      "Cut box joints", "Brings 1 project within reach",
    ]

    expect workshop.lanes() == [2, 3, 2]
  })
}
