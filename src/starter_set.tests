import test_tabs { BrowserTab, css, open_tab }
import server/scenarios
import ./account { joined, sign_in_by_form, signed_in }
import ./main { play }
import ./operations
import ./scenes/screens { lanes_in, steps_in, verdict_in }
import ./scenes/workshop { frame, miter_box, track }

with scenarios, test_tabs

// Loads the examples, and returns the board of a member who has only the most basic tools.
fn beginners_board() -> BrowserTab {
  signed_in("admin").send(Server.starter_set.load(true))
  tab = joined("Maya").open_tab("/bench")
  for usual in [Usual.rough_cut, :drill, :sand, :glue, :finish] { tab.click(usual.title) }
  tab.click("Board")
  tab
}

test "the examples give a beginner something in each lane" {
  play(() => {
    expect lanes_in(beginners_board()) == [
      "Serving paddle, Wren house",
      "Splined picture frame, Bookcase with movable shelves",
      // 1, 2, 3 lacking
      "End-grain cutting board, Turned three-legged stool, Box-jointed tool tote",
    ]
  })
}

test "README.md's example runs as it's shown" {
  play(() => {
    tab = open_tab("/")
    sign_in_by_form(tab, "admin", "a-password")
    tab.click("Load the starter set")
    tab.click("My bench")
    for usual in [Usual.rough_cut, :sand, :drill, :glue, :finish] { tab.click(usual.title) }
    tab.click("Board")
    expect tab.texts(css(".total")) == ["2", "2", "3"]

    tab.click(frame)
    expect verdict_in(tab) == "You can build this after 3 jigs"
    expect steps_in(tab) == [track, miter_box, "Spline cradle", frame]
    expect tab.texts(css(".needs li")) == [
      "Cut to rough size your tools", "Glue and clamp your tools",
      "Rip a straight edge step 1", "Glue and clamp your tools",
      "Cut true miters step 2", "Glue and clamp your tools",
      "Rip a straight edge step 1", "Cut true miters step 2", "Slot corners for splines step 3",
      "Glue and clamp your tools", "Sand smooth your tools",
    ]
  })
}

test "only an editor loads the starter set, only once, and the examples are their choice" {
  play(() => {
    (ann, admin) = (joined("ann"), signed_in("admin"))
    expect not ann.open_tab(each("/", "/operations")).is_visible("Load the starter set")
    expect ann.send(Server.starter_set.load(true)) fails e and e.kind is :forbidden

    tab = admin.open_tab("/")
    tab.click("Also post some example jigs and projects in my name")
    tab.click("Load the starter set")
    expect not tab.is_visible("Load the starter set")
    expect tab.is_visible("Nobody has posted a project yet.")
    expect admin.send(Server.starter_set.load(true)) fails e and e.message.contains("no operations")
    expect ann.send(Server.operations.list()).size == 22
  })
}
