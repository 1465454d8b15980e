import test_tabs { BrowserTab }
import server/scenarios
import ./account { joined, signed_in }
import ./main { play }
import ./operations
import ./scenes/screens { lanes_in }

with scenarios, test_tabs

// Loads the examples, and returns the board of a member who has only the most basic tools.
fn beginners_board() -> BrowserTab {
  signed_in("admin").send(Server.starter_set.load(true))
  tab = joined("Maya").open_tab("/bench")
  for usual in [Usual.rough_cut, :drill, :sand, :glue, :finish] { tab.click(usual.title) }
  tab.click("Board")
  tab
}

test "the examples give a beginner something in each lane" {
  play(() => {
    expect lanes_in(beginners_board()) == [
      "Serving paddle, Wren house",
      "Splined picture frame, Bookcase with movable shelves",
      // 1, 2, 3 lacking
      "End-grain cutting board, Turned three-legged stool, Box-jointed tool tote",
    ]
  })
}

test "only an editor loads the starter set, only once, and the examples are their choice" {
  play(() => {
    (ann, admin) = (joined("ann"), signed_in("admin"))
    expect not ann.open_tab(each("/", "/operations")).is_visible("Load the starter set")
    expect ann.send(Server.starter_set.load(true)) fails e and e.kind is :forbidden

    tab = admin.open_tab("/")
    tab.click("Also post some example jigs and projects in my name")
    tab.click("Load the starter set")
    expect not tab.is_visible("Load the starter set")
    expect tab.is_visible("Nobody has posted a project yet.")
    expect admin.send(Server.starter_set.load(true)) fails e and e.message.contains("no operations")
    expect ann.send(Server.operations.list()).size == 22
  })
}
