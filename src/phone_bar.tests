// The bar with Board, My bench and My list stays in view, whatever messages are showing.
import test_tabs { css }
import server/scenarios
import ./main { play }
import ./my_jigs { Workshop, pegboard }
import ./bench

with scenarios, test_tabs

const bar = css(".shell > header nav")

test "on a phone, two messages leave the bar and both Undo buttons in view" {
  play(() => {
    board = Workshop()
    tab = board.open(pegboard)
    tab.resize(390, 800)
    tab.click("I've built this")
    tab.click("Not this one")

    (undos, top) = (tab.bounding_boxes(css(".toast button", text: "Undo")), tab.bounding_box(bar).y)
    expect tab.bounding_boxes(css(".toast")).all(it => it.y >= 0.0 and it.y + it.height <= top)
    expect undos.size == 2 and not undos[0].overlaps(undos[1])

    tab.tap(css("nav a[href='/list'] svg"))
    jigs = board.maya.send(Server.bench.jigs())
    expect tab.address() == "/list" and jigs.built.size == 1 and jigs.turned_down.size == 1
  })
}
