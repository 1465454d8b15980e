// The bar with Board, My bench and My list stays in view, whatever messages are showing.
import test_tabs { BrowserTab, css }
import server/scenarios
import ./account { joined }
import ./bench
import ./main { play }
import ./scenes/screens { eventually }
import ./scenes/shop { Shop }
import ./scenes/workshop { Workshop, pegboard }

with scenarios, test_tabs

const bar = css(".shell > header nav")

test "on a phone, two messages leave the bar and both Undo buttons in view" {
  play(() => {
    board = Workshop()
    tab = board.open(pegboard)
    tab.resize(390, 800)
    tab.click("I've built this")
    tab.click("Not this one")

    (undos, top) = (tab.bounding_boxes(css(".toast button", text: "Undo")), tab.bounding_box(bar).y)
    expect tab.bounding_boxes(css(".toast")).all(it => it.y >= 0.0 and it.y + it.height <= top)
    expect undos.size == 2 and not undos[0].overlaps(undos[1])

    tab.tap(css("nav a[href='/list'] svg"))
    jigs = board.maya.send(Server.bench.jigs())
    expect tab.address() == "/list" and jigs.built.size == 1 and jigs.turned_down.size == 1
  })
}

// The bar is at the bottom up to a width of 768, and at the top beyond that.
const windows = [(320, 480), (390, 800), (667, 320), (768, 1024), (769, 390), (1280, 800)]

// Pointing at a link fails the test if anything else is at that point.
fn expect_usable_bar(tab: BrowserTab) {
  for (width, height) in windows {
    tab.resize(width, height)
    for href in ["/", "/bench", "/list"] {
      link = css("nav a[href='{href}']")
      box = tab.bounding_box(link)
      expect box.y >= 0.0 and box.y + box.height <= F64(height)
      for y in [2.0, box.height / 2.0, box.height - 2.0] { tab.point_at(link, box.width / 2.0, y) }
    }
  }
}

test "the bar is usable in any window, with any number of messages, and Stet's own too" {
  set_time_limit(2m)
  play(() => {
    (shop, ann) = (Shop(), joined("ann"))
    id = shop.jig(ann, "Long title ".repeat(7), needs: ["rip"], provides: ["miter"])
    tab = ann.open_tab("/posts/{id}")
    match each("one", "many", "delete", "offline") {
      "one" => tab.click("I've built this")
      "many" => for _ in 0..12 {
        tab.click("Not this one")
        tab.click("Use it after all")
      }
      "delete" => {
        tab.click("Delete")
        tab.click("Delete it")
      }
      else => {
        tab.set_network(:offline)
        tab.click("Not this one")
      }
    }

    expect eventually(() => tab.count(css(".toast, #notices p")) > 0)
    expect_usable_bar(tab)
  })
}
