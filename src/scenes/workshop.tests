// The starter set's board, with its examples and the people who use it.
import test_tabs { BrowserTab }
import server/scenarios { TestClient }
import ../../share/kind { Kind }
import ../account { joined, signed_in }
import ../board { Filter, Pages }
import ../build_list
import ../guide
import ../people { id_of }
import ../starter/usual { Usual }
import ../starter_set
import ./requests { lane_totals }
import ./shop { Shop, titles }

// Maya is the reader, Sam is an author, and Ed is an editor.
pub data Workshop {
  shop: Shop,
  admin: TestClient,
  maya: TestClient,
  sam: TestClient,
  ed: TestClient,
  sam_id: Text,
}

pub const bookcase = "Bookcase with movable shelves"
pub const frame = "Splined picture frame"
pub const stool = "Turned three-legged stool"
pub const track = "Circular saw track"
pub const miter_box = "Crosscut and miter box"
pub const pegboard = "Pegboard template"

const basic_tools: List<Text> = titles([:rough_cut, :drill, :sand, :glue, :finish, :rout])

// It has only the examples, and only Maya has ticked the basic tools.
pub fn Workshop.bare() -> Workshop {
  admin = signed_in("admin")
  admin.send(Server.starter_set.load(true))
  (shop, maya, sam, ed) = (Shop.as_listed(admin), joined("maya"), joined("sam"), joined("ed"))
  admin.send(Server.people.set_role(id_of(admin, "ed"), :editor))
  shop.tick(maya, basic_tools)
  Workshop { sam_id: id_of(admin, "sam"), shop, admin, maya, sam, ed }
}

// Here Sam has the basic tools too, and has posted Pegboard template.
pub fn Workshop.new() -> Workshop {
  workshop = Workshop.bare()
  Workshop { shop, sam, .. } = workshop
  shop.tick(sam, basic_tools)
  _ = shop.jig(sam, pegboard, needs: titles([:rough_cut, :drill]), provides: titles([:drill_rows]))
  expect workshop.lanes() == [2, 3, 2] and workshop.steps(bookcase) == [track, miter_box, pegboard]
  workshop
}

pub fn Workshop.id(self, title: Str) -> Text {
  cards = Kind.all
    .flat_map(kind => @ed.send(Server.board.lanes(Filter { kind, search: title }, Pages {})))
    .flat_map(lane => lane.cards)

  cards.first_where(card => card.title == title)?.id else panic("that isn't on the board")
}

// How many projects are in each of Maya's lanes.
pub fn Workshop.lanes(self) -> List<Int> { lane_totals(@maya) }

// The jigs in Maya's plan for a post. They're sorted, since any order that works will do.
pub fn Workshop.steps(self, title: Str) -> List<Text> {
  @maya.send(Server.guide.for_post(@id(title))).steps.map(step => step.title).sorted()
}

// Each gets its own browser, since the simulated one can't have several tabs follow changes.
pub fn Workshop.open(self, title: Str) -> BrowserTab {
  @maya.open_tab("/posts/{@id(title)}", browser: title)
}

// Changes Maya's build list.
pub fn Workshop.set_wanted(self, id: Text, is_wanted: Bool = true) {
  @maya.send(Server.build_list.set_wanted(id, is_wanted))
}

// Sam posts a jig that crosscuts, and that the basic tools can build. Returns its id.
pub fn Workshop.post_bench_hook(self) -> Text {
  @shop.jig(@sam, "Bench hook", titles([:rough_cut, :glue]), titles([:crosscut]))
}

// Sam posts a jig that provides every operation. Returns its id.
pub fn Workshop.post_miracle(self) -> Text {
  id = @shop.jig(@sam, "Miracle jig", needs: titles([:glue]), provides: titles(Usual.all))
  expect @lanes() == [2, 5, 0]
  id
}

// Ed disables Sam, and then hides or shows his posts.
pub fn Workshop.set_sams_hidden(self, are_hidden: Bool) {
  @ed.send(Server.people.set_disabled(@sam_id, true))
  @ed.send(Server.people.set_posts_hidden(@sam_id, are_hidden))
}
