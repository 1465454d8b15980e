import test_tabs { css }
import server/scenarios { TestClient, becomes_true }
import ./account { joined }
import ./main { play }
import ./posts { Details }
import ./scenes/screens { eventually, lanes_in }
import ./scenes/shop { Shop }
import ./scenes/workshop { Workshop }

with scenarios, test_tabs

// Bo can only rip, and wrote the stool.
fn bo_at_a_full_board(shop: Shop) -> TestClient {
  (ann, bo) = (joined("ann"), joined("bo"))
  _ = shop.jig(ann, "Miter sled", needs: ["crosscut"], provides: ["miter"])
  _ = shop.jig(ann, "Sled", needs: ["rip"], provides: ["crosscut"])
  _ = shop.jig(ann, "Chuck", needs: ["turn"], provides: ["turn"])
  _ = shop.project(ann, "Shelf", ["rip"])
  _ = shop.project(ann, "Frame", ["miter", "crosscut"])
  _ = shop.project(ann, "Bowl", ["turn", "crosscut"])
  _ = shop.project(bo, "Stool", ["turn", "bore", "rip"])
  _ = shop.project(ann, "Batten", ["rip"])
  shop.tick(bo, ["rip"])
  bo
}

test "the board sorts projects and jigs by what the reader's bench can do" {
  play(() => {
    shop = Shop()
    bo = bo_at_a_full_board(shop)
    tab = bo.open_tab("/")
    expect lanes_in(tab) == ["Batten, Shelf", "Frame", "Bowl, Stool"]
    expect tab.texts(css(".total")) == ["2", "1", "2"]
    expect tab.texts(css(".post-card ol li")) == ["Sled", "Miter sled"]
    expect tab.texts(css(".lacking li")) == ["turn", "turn", "bore"]
    expect tab.texts(css(".post-card > small")) == ["by ann", "by ann", "by ann", "by ann", "by bo"]
    expect not tab.is_visible("Set up my bench")

    tab.click("Jigs")
    expect lanes_in(tab) == ["Sled", "Miter sled", "Chuck"]
    expect tab.texts(css(".provides li")) == ["crosscut", "miter", "turn"]

    tab.click("Projects")
    shop.tick(bo, ["turn"])
    expect eventually(() => lanes_in(tab) == ["Batten, Shelf", "Bowl, Frame", "Stool"])
  })
}

test "the board can be searched, and narrowed to the reader's own posts" {
  play(() => {
    tab = bo_at_a_full_board(Shop()).open_tab("/")
    tab.type("Search", "CROSS ann")
    expect becomes_true(5s, () => lanes_in(tab) == ["", "Frame", "Bowl"])
    tab.click("Only my posts")
    expect tab.is_visible("No projects match.")
    tab.type("Search", "")
    expect becomes_true(5s, () => lanes_in(tab) == ["", "", "Stool"])
  })
}

test "a search needs every word, from the title, summary, author or operations" {
  play(() => {
    Workshop { shop, maya, sam, .. } = Workshop()
    tray = shop.details("Café tray", ["Glue and clamp"])
    details = Details { ..tray, summary: "In walnut", instructions: "Use epoxy." }
    _ = sam.send(Server.posts.add(:project, details))
    for search in ["CAFE walnut", "sam clamp"] { expect found_by(maya, search) == ["Café tray"] }
    for search in ["epoxy", "cafe wren"] { expect found_by(maya, search) == [] }
  })
}

fn found_by(reader: TestClient, search: Text) -> List<Text> {
  shown = reader.send(Server.board.lanes(Filter { search }, Pages {}))
  shown.flat_map(lane => lane.cards).map(card => card.title)
}

test "an empty board says so, and sends a newcomer to their bench" {
  play(() => {
    tab = joined("ann").open_tab("/")
    expect tab.is_visible("Nobody has posted a project yet.")
    tab.click("Set up my bench")
    expect tab.is_visible("There's nothing to tick until an editor lists some operations.")
  })
}

test "a long lane is in pages, and a page that isn't there gives the nearest" {
  play(() => {
    (shop, ann) = (Shop(), joined("ann"))
    for number in 1..=10 { _ = shop.project(ann, "P{number}", ["rip"]) }
    tab = ann.open_tab("/")
    expect lanes_in(tab)[2] == "P10, P9, P8, P7, P6, P5, P4, P3"
    tab.click(css(".lane button", text: "2"))
    expect lanes_in(tab)[2] == "P2, P1" and tab.texts(css(".total")) == ["0", "0", "10"]

    pages = Pages { ready: Int.min_value(), after_jigs: 0, out_of_reach: Int.max_value() }
    expect ann.send(Server.board.lanes(Filter {}, pages)).map(lane => lane.page) == [1, 1, 2]
  })
}
