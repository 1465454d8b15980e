// Plans on an ordinary club's board: the starter set with its examples, and 28 more jigs.
import test_tabs { BrowserTab, css }
import server/scenarios
import ./main { play }
import ./scenes/requests { delete_post }
import ./scenes/screens { has_doubt, steps_in, verdict_in }
import ./scenes/shop { Shop, titles }
import ./scenes/workshop { Workshop }
import ./starter/usual { Usual }

with scenarios, test_tabs

// Each has its title, what it needs and what it provides.
const club_jigs: List<(Text, List<Usual>, List<Usual>)> = [
  ("Shooting board", [:rip, :crosscut, :glue], [:plane]),
  ("Router table", [:rip, :crosscut, :dado, :drill_square], [:profile]),
  ("Circle trammel", [:rip, :drill_square, :rout], [:circle]),
  ("Mortising jig", [:rip, :crosscut, :dado, :rout], [:mortise]),
  ("Box joint sled", [:dado, :crosscut, :profile], [:box_joint]),
  ("Kerfing saw", [:plane, :mortise, :drill_square], [:resaw]),
  ("Drill lathe", [:drill_square, :dado, :crosscut], [:turn]),
  ("Bow saw", [:mortise, :drill, :sand], [:curve]),
  ("Bench hook", [:rough_cut, :glue], [:crosscut]),
  ("Miter shooting board", [:plane, :miter], [:miter, :plane]),
  ("Doweling jig", [:drill_square, :crosscut], [:drill_rows]),
  ("Router jointing fence", [:rip, :rout], [:plane]),
  ("Clamp-on router plate", [:rough_cut, :drill, :rout], [:profile]),
  ("Edge guide", [:rip, :drill, :rout], [:dado]),
  ("Box joint template", [:drill_rows, :rout], [:box_joint]),
  ("Pivot stick", [:rough_cut, :drill, :rout], [:circle]),
  ("Drill stand", [:dado, :plane, :drill], [:drill_square]),
  ("Router mortise base", [:circle, :drill, :rout], [:mortise]),
  ("Router spline jig", [:miter, :profile], [:spline]),
  ("Planing sled", [:plane, :dado], [:flatten]),
  ("Pegboard template", [:rough_cut, :drill], [:drill_rows]),
  ("Corner block", [:rough_cut, :glue], [:drill_square]),
  ("Router lathe", [:circle, :drill_square, :rout], [:turn]),
  ("Saw guide square", [:rough_cut, :drill, :glue], [:crosscut, :miter]),
  ("Tall fence", [:plane, :rip, :glue], [:resaw]),
  ("Curve template", [:sand, :rough_cut, :rout], [:curve]),
  ("Slot fence", [:profile, :rip], [:dado, :spline]),
  ("Finger jig", [:mortise, :crosscut], [:box_joint]),
]

const keepsake_needs: List<Text> = titles([:flatten, :resaw, :box_joint])

// These are sorted, since a plan may give its jigs in any order that works.
const keepsake_jigs: List<Text> = [
  "Box joint template",
  "Circular saw track",
  "Pegboard template",
  "Router flattening sled",
  "Router jointing fence",
  "Tall fence",
]

// Sam has posted the club's jigs.
fn Workshop.club() -> Workshop {
  club = Workshop.bare()
  for (title, needs, provides) in club_jigs {
    _ = club.shop.jig(club.sam, title, titles(needs), titles(provides))
  }

  club
}

// Sam posts a project, and Maya opens its page.
fn Workshop.open_project(self, title: Str, needs: [Text]) -> BrowserTab {
  @maya.open_tab("/posts/{@shop.project(@sam, title, needs)}")
}

// Returns a plan's jigs, sorted, and expects it to have no doubt that they're the fewest.
fn fewest_in(tab: BrowserTab) -> List<Text> {
  expect not has_doubt(tab)
  steps = steps_in(tab)
  steps[..steps.size - 1].sorted()
}

test "a keepsake box takes six jigs, on its page and on its card" {
  play(() => {
    tab = Workshop.club().open_project("Keepsake box", keepsake_needs)
    expect verdict_in(tab) == "You can build this after 6 jigs"
    expect fewest_in(tab) == keepsake_jigs

    tab.visit("/?search=keepsake")
    expect tab.texts(css(".post-card ol li")).sorted() == keepsake_jigs
  })
}

test "projects that take two jigs and four take just those six on a list" {
  play(() => {
    club = Workshop.club()
    rack = club.open_project("Peg rack", titles([:drill_rows, :box_joint]))
    rack_jigs: List<Text> = ["Box joint template", "Pegboard template"]
    expect fewest_in(rack) == rack_jigs
    rack.click("Add to my list")

    tab = club.open_project("Coasters", titles([:resaw, :profile]))
    coaster_jigs: List<Text> = [
      "Circular saw track",
      "Clamp-on router plate",
      "Router jointing fence",
      "Tall fence",
    ]
    expect fewest_in(tab) == coaster_jigs
    tab.click("Add to my list")

    tab.click("My list")
    expect verdict_in(tab) == "You can build the whole list after 6 jigs"
    expect fewest_in(tab) == (rack_jigs + coaster_jigs).sorted()
  })
}

test "a project that needs all 22 operations takes 14 jigs" {
  play(() => {
    tab = Workshop.club().open_project("Masterpiece", titles(Usual.all))
    expect verdict_in(tab) == "You can build this after 14 jigs" and fewest_in(tab).size == 14
  })
}

test "the keepsake box takes nine jigs once the tall fence is deleted" {
  play(() => {
    club = Workshop.club()
    tab = club.open_project("Keepsake box", keepsake_needs)
    delete_post(club.sam, club.id("Tall fence"))

    tab.reload()
    expect verdict_in(tab) == "You can build this after 9 jigs"
    expect not fewest_in(tab).has("Tall fence")
  })
}

test "a jig that provides what the keepsake box needs, and needs the same, takes its six jigs" {
  play(() => {
    club = Workshop.club()
    id = club.shop.jig(club.sam, "Box maker", keepsake_needs, keepsake_needs)
    expect fewest_in(club.maya.open_tab("/posts/{id}")) == keepsake_jigs
  })
}

test "a project that's out of reach has the fewest jigs for the rest of what it needs" {
  play(() => {
    club = Workshop.club()
    _ = Shop.listing(club.ed, ["Weld"])
    id = Shop.as_listed(club.ed).project(club.sam, "Strongbox", keepsake_needs + ["Weld"])

    tab = club.maya.open_tab("/posts/{id}")
    expect verdict_in(tab) == "You lack 1 operation" and tab.texts(css(".gap strong")) == ["Weld"]
    expect fewest_in(tab) == keepsake_jigs
  })
}
