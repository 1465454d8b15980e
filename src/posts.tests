import tasks
import test_tabs { BrowserTab, css }
import server/scenarios { anonymous, kill, start, wait }
import ./account { joined, signed_in }
import ./build_list
import ./main { play }
import ./operations { Wording }
import ./scenes/requests { lane_totals, rewrite }
import ./scenes/screens { lanes_in }
import ./scenes/shop { Shop }
import ./scenes/workshop { Workshop, pegboard, track }

with scenarios

test "any member can read a post, but only its author can change or delete it" {
  play(() => {
    (shop, ann) = (Shop(), joined("ann"))
    id = shop.project(ann, "Shelf", ["rip"])
    (shelf, stool) = (shop.details("Shelf", ["rip"]), shop.details("Stool", ["bore"]))
    (updating, deleting) =
      (Server.posts.update(id, Edit.of(shelf, stool)), Server.posts.delete(id, Seen.of(shelf)))

    for other in [joined("bo"), signed_in("admin")] {
      shown = other.send(Server.posts.show(id))
      expect shown.details == shelf and shown.author == "ann" and not shown.may_change
      expect other.send(updating) fails e and e.message == "Only its author can change a post."
      expect other.send(deleting) fails e and e.message == "Only its author can change a post."
    }

    expect anonymous().send(Server.posts.show(id)) fails e and e.kind is :signed_out
    expect ann.send(Server.posts.show(id)).may_change
    _ = ann.send(updating)
    expect ann.send(Server.posts.show(id)).details == stool

    // She last saw it as a shelf, on another device.
    expect ann.send(deleting) fails e and e.code == "changed_elsewhere"
    ann.send(Server.posts.delete(id, Seen.of(stool)))
    expect ann.send(Server.posts.show(id)) fails e and e.kind is :not_found
  })
}

test "a post is refused, new or edited, if its operations make no sense" {
  play(() => {
    (shop, ann) = (Shop(), joined("ann"))
    (shelf, sled) = (shop.details("Shelf", ["rip"]), shop.details("Sled", ["rip"], ["bore"]))
    mistakes: List<(Kind, Details, Text)> = [
      (:project, shop.details("Air", []), "Choose at least one operation that it needs."),
      (:project, sled, "Only a jig can provide an operation."),
      (:project, shop.details("Twice", ["rip", "rip"]), "Name each operation only once."),
      (:project, Details { ..shelf, needs: ["x"] }, "One of these operations is no longer"),
      (:jig, Details { ..sled, provides: ["x"] }, "One of these operations is no longer"),
      (:jig, shelf, "Choose at least one operation that it provides."),
    ]

    for (kind, wrong, message) in mistakes {
      right = if kind is :jig { sled } else { shelf }
      updating = Server.posts.update(ann.send(Server.posts.add(kind, right)), Edit.of(right, wrong))
      expect ann.send(updating) fails e and e.message.starts_with(message)
      expect ann.send(Server.posts.add(kind, wrong)) fails e and e.message.starts_with(message)
    }
  })
}

// This writes the request by hand, since Details can't hold a text that's too long.
fn Workshop.status_for_project(self, title: Str, summary: Str, instructions: Str) -> Int {
  body = """
    \{"kind": "project", "details": \{"needs": ["{@shop.id("Glue and clamp")}"],
    "title": "{title}", "summary": "{summary}", "instructions": "{instructions}"}}
    """
  @sam.post("/_calls/posts/add", body).status()
}

test "the limits on a post's texts count characters, and its title can't be blank" {
  play(() => {
    workshop = Workshop()
    (title, summary, instructions) = ("é".repeat(80), "é".repeat(200), "é".repeat(10_000))
    expect workshop.status_for_project(title, summary, instructions) == 200
    expect workshop.status_for_project(title + "é", summary, instructions) == 400
    expect workshop.status_for_project(title, summary + "é", instructions) == 400
    expect workshop.status_for_project(title, summary, instructions + "é") == 400
    expect workshop.status_for_project("   ", summary, instructions) == 400
    expect workshop.lanes() == [3, 3, 2]
  })
}

test "an edited post keeps the time that it was posted, and its place in its lane" with test_tabs {
  play(() => {
    workshop = Workshop()
    Workshop { maya, sam, .. } = workshop
    id = workshop.id(pegboard)
    at_first = sam.send(Server.posts.show(id))
    _ = workshop.post_bench_hook()
    wait(1h)
    rewrite(sam, id, Details { ..at_first.details, title: "Peg strip", summary: "Even holes." })
    expect maya.send(Server.posts.show(id)).posted == at_first.posted
    expect lanes_in(maya.open_tab("/?kind=jig"))[0] == "Bench hook, Peg strip, {track}"
  })
}

test "a post is saved once, even if the server crashes or its disk fails" {
  play(() => {
    (shop, ann) = (Shop(), joined("ann"))
    same_call = ann.with_header("idempotency-key", "first-post")
    adding = Server.posts.add(:project, shop.details("Shelf", ["rip"]))
    _ = simulate(() => same_call.post_call(adding))
    _ = same_call.send(adding)
    expect lane_totals(ann).sum() == 1
  })
}

test "posts, ticks and plans are the same after a restart" {
  play(() => {
    (shop, ann) = (Shop(), joined("ann"))
    sled = shop.jig(ann, "Sled", needs: ["rip"], provides: ["miter"])
    ann.send(Server.build_list.set_wanted(shop.project(ann, "Frame", ["miter"]), true))
    shop.tick(ann, ["rip"])
    kill()
    start([])
    expect ann.send(Server.build_list.show()).guide.steps.map(step => step.id) == [sled]
  })
}

test "when a post names an operation just as an editor removes it, exactly one succeeds" {
  play(() => {
    (shop, ann, admin) = (Shop(), joined("ann"), signed_in("admin"))
    simulate(only: [], () => {
      seen = Seen.of(Wording { name: "turn", category: :cutting })
      statuses = tasks.map_index(2, i => match i {
        0 => ann.post_call(Server.posts.add(:project, shop.details("Bowl", ["turn"]))).status()
        else => admin.post_call(Server.operations.remove(shop.id("turn"), seen)).status()
      })

      expect statuses.sorted() == [200, 400]
      expect ann.send(Server.operations.list()).size == 5 + lane_totals(ann).sum()
    })
  })
}

// ## Through the page

fn pick(tab: BrowserTab, field: Str, name: Str) {
  tab.type(field, name)
  tab.click(css("[role=option]", text: name))
}

fn id_in(tab: BrowserTab) -> Text { tab.address().strip_prefix("/posts/") else panic("no post") }

test "a member posts a jig, is told what's missing, edits it and deletes it" with test_tabs {
  play(() => {
    (shop, ann) = (Shop(), joined("ann"))
    tab = ann.open_tab("/")
    tab.click("Post a jig")
    tab.type("Title", "Sled")
    pick(tab, "Operations it needs", "rip")
    pick(tab, "Operations it needs", "bore")
    tab.click("Post it")
    expect tab.has_text(css(".field-error"), "Choose at least one operation that it provides.")
    pick(tab, "Operations it provides", "miter")
    tab.click("Post it")
    id = id_in(tab)
    expect ann.send(Server.posts.show(id)).details
      == shop.details("Sled", ["rip", "bore"], ["miter"])

    tab.click("Edit")
    tab.type("Instructions", "Square the fence.")
    tab.press_in("Operations it needs", "backspace")
    tab.click("Save")
    expect tab.is_visible("Square the fence.")
    expect ann.send(Server.posts.show(id)).details.needs == [shop.id("rip")]

    tab.click("Delete")
    tab.click("Delete it")
    expect tab.address() == "/" and tab.is_visible("Your jig has been deleted.")
    expect ann.send(Server.posts.show(id)) fails e and e.kind is :not_found
  })
}

test "someone else's post has no buttons to change it, and no editor" with test_tabs {
  play(() => {
    id = Shop().project(joined("ann"), "Shelf", ["rip"])
    tab = joined("bo").open_tab("/posts/{id}")
    expect tab.has_text(css("hgroup"), "Project by ann")
    expect not tab.is_visible("Edit") and not tab.is_visible("Delete")
    tab.visit("/posts/{id}/edit")
    expect tab.is_visible("Only its author can change a post.")
  })
}

test "an edit doesn't overwrite one from another device unasked" with test_tabs {
  play(() => {
    ann = joined("ann")
    id = Shop().project(ann, "Shelf", ["rip"])
    editor = "/posts/{id}/edit"
    (laptop, phone) = (ann.open_tab(editor), ann.open_tab(editor, browser: "phone"))
    laptop.type("Title", "Oak shelf")
    phone.type("Title", "Pine shelf")
    laptop.click("Save")
    phone.click("Save")
    expect phone.has_text(css("body"), "This changed to “Oak shelf” while you were editing")
    expect ann.send(Server.posts.show(id)).details.title == "Oak shelf"
  })
}

test "a post may name 30 operations, and the form explains that 31 is too many" with test_tabs {
  play(() => {
    names: List<Text> = List.filled_by(31, i => "cut {i + 10}")
    _ = Shop.listing(signed_in("admin"), names)
    tab = joined("ann").open_tab("/new/project")
    tab.type("Title", "Harpsichord")
    for name in names { pick(tab, "Operations it needs", name) }
    tab.click("Post it")
    expect tab.is_visible("Choose no more than 30 operations.")
    tab.press_in("Operations it needs", "backspace")
    tab.click("Post it")
    expect tab.texts(css("h1")) == ["Harpsichord"]
  })
}

test "a project is posted once, whatever the network does" with test_tabs {
  play(() => {
    (_, ann) = (Shop(), joined("ann"))
    tab = ann.open_tab("/new/project")
    tab.type("Title", "Shelf")
    pick(tab, "Operations it needs", "rip")
    tab.set_network(each(:lost_request(1), :lost_reply(1), :repeat(5s)))
    tab.click("Post it")
    wait(45s)
    expect lane_totals(ann).sum() == 1 and tab.texts(css("h1")) == ["Shelf"]
  })
}
