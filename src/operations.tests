import random { Rng }
import tasks
import test_tabs { css }
import server/scenarios { Reply, TestClient, anonymous, becomes_true }
import ./account { joined, signed_in }
import ./main { play }
import ./people { invited }
import ./scenes/shop { Shop }
import ./scenes/workshop { Workshop }
import ./starter_set

test "an editor adds operations, and they're listed by category and name"
    with scenarios, test_tabs {
  play(() => {
    tab = invited("ed", :editor).0.open_tab("/operations")
    for (name, category) in [("Bore", "drilling"), ("rip", "cutting"), ("Saw", "cutting")] {
      tab.click("Add an operation")
      tab.type("Name", name)
      tab.type("Category", category)
      tab.click("Add")
    }

    expect tab.texts(css("td strong")) == ["rip", "Saw", "Bore"]
  })
}

test "no two operations have the same name, whatever their capitals" with scenarios {
  play(() => {
    admin = signed_in("admin")
    _ = admin.send(Server.operations.add(Wording { name: "Rip", category: :cutting }))
    again = Server.operations.add(Wording { name: each("Rip", " RIP "), category: :other })
    expect admin.send(again) fails e and e.message == "“Rip” is already on the list."
  })
}

// Returns false if the name is refused, and fails the test on any other refusal.
fn is_saved(reply: Reply) -> Bool {
  expect reply.status() == 200 or reply.text_at("message").ends_with("” is already on the list.")
  reply.status() == 200
}

fn adds(editor: TestClient, name: OperationName) -> Bool {
  is_saved(editor.post_call(Server.operations.add(Wording { name, category: :other })))
}

fn renames(editor: TestClient, from: Str, name: OperationName) -> Bool {
  found = editor.send(Server.operations.list()).first_where(it => it.wording.name == from)
  Operation { id, wording, .. } = found else panic("that isn't listed")
  change = Edit.of(wording, Wording { ..wording, name })
  is_saved(editor.post_call(Server.operations.reword(id, change)))
}

test "other white space between its words doesn't make a name new" with scenarios {
  play(() => {
    admin = signed_in("admin")
    admin.send(Server.starter_set.load(true))
    expect not adds(admin, "Rip a  straight edge")
    expect not adds(admin, "Rip a\nstraight edge")
    expect not adds(admin, "Rip a\u{a0}straight edge")
    expect not renames(admin, "Sand smooth", "RIP  A STRAIGHT EDGE")
    expect adds(admin, "Rip a straightedge") and renames(admin, "Sand smooth", "Sand  Smooth")
  })
}

// Each row has ways to write one part of a name. Some make it the same name, and some another.
const spellings: List<List<Text>> = [
  ["", " ", "\n", "\u{3000}"],
  ["Straße", "STRASSE", "strasse", "Strase"],
  [" ", "  ", "\t", "\u{a0}", "\r\n", "\u{2003}", "\u{85}", "", " \u{200b}"],
  ["café", "CAFE\u{301}", "Café ", "cafe"],
]

fn spelled(edit rng: Rng) -> OperationName {
  var name = ""
  for ways in spellings { name.add(ways[rng.below(ways.size)]) }
  OperationName.of(name) else never
}

test "an operation can be given a name just when a person could" (seed: Int) with scenarios {
  play(() => {
    var rng = random.new(seed)
    admin = signed_in("admin")
    for i in 0..8 {
      name = spelled(edit rng)
      inviting = Server.people.invite(name, "{i}@example.com", :member)
      is_new = admin.post_call(inviting).status() == 200
      if rng.chance(0.5) {
        expect adds(admin, name) == is_new
      } else {
        expect adds(admin, "Spare {i}") and renames(admin, "Spare {i}", name) == is_new
      }
    }
  })
}

test "when one editor adds a name just as another renames to its twin, just one gets it"
    with scenarios {
  play(() => {
    (admin, (ed, _)) = (signed_in("admin"), invited("ed", :editor))
    expect adds(admin, "Saw")
    simulate(only: [], () => {
      got_it = tasks.map_index(2, i => match i {
        0 => adds(admin, "Rip cut")
        else => renames(ed, "Saw", "Rip  cut")
      })

      expect got_it.sorted() == [false, true]
    })
  })
}

test "a member can only read the list, and a visitor can't do that" with scenarios {
  play(() => {
    adding = Server.operations.add(Wording { name: "Rip", category: :cutting })
    ann = joined("ann")
    expect ann.send(adding) fails e and e.kind is :forbidden
    expect ann.send(Server.operations.list()).is_empty()
    expect anonymous().send(Server.operations.list()) fails e and e.kind is :signed_out
  })
}

test "an editor renames an operation, and removes one that no post names"
    with scenarios, test_tabs {
  play(() => {
    (shop, ann) = (Shop(), joined("ann"))
    _ = shop.project(ann, "Shelf", ["rip", "bore"])
    _ = shop.jig(ann, "Fence", needs: ["rip"], provides: ["rip", "miter"])
    tab = signed_in("admin").open_tab("/operations")
    expect tab.texts(css("td:nth-child(4)")) == ["1", "0", "1", "2", "0", "0"]
    expect not tab.is_visible("Remove rip") and not tab.is_visible("Remove miter")

    tab.click("Edit rip")
    tab.type("Name", "Bore")
    tab.click("Save")
    expect tab.is_visible("“bore” is already on the list.")
    tab.type("Name", "Rip")
    tab.click("Save")
    tab.click("Remove turn")
    tab.click("Remove")
    expect tab.texts(css("td strong")) == ["bore", "crosscut", "miter", "Rip", "spline"]
  })
}

test "a member is offered no buttons, and the server refuses them too" with scenarios, test_tabs {
  play(() => {
    (shop, ann, rip) = (Shop(), joined("ann"), Wording { name: "rip", category: :cutting })
    tab = ann.open_tab("/operations")
    expect tab.count(css("td button")) == 0 and not tab.is_visible("Add an operation")

    change = Edit.of(rip, Wording { ..rip, name: "Tear" })
    expect ann.send(Server.operations.reword(shop.id("rip"), change)) fails e
      and e.kind is :forbidden
    expect ann.send(Server.operations.remove(shop.id("rip"), Seen.of(rip))) fails e
      and e.kind is :forbidden
  })
}

test "an operation isn't removed if a post names it while the editor decides"
    with scenarios, test_tabs {
  play(() => {
    (shop, ann, tab) = (Shop(), joined("ann"), signed_in("admin").open_tab("/operations"))
    tab.click("Remove turn")
    tab.set_network(:late_request(2s))
    tab.click("Remove")
    _ = shop.project(ann, "Bowl", ["turn"])
    expect becomes_true(10s, () => tab.is_visible("“turn” can't be removed while a post names it."))
    expect ann.send(Server.operations.list()).size == 6
  })
}

test "an operation that's removed and added again is on nobody's bench" with scenarios, test_tabs {
  play(() => {
    Workshop { admin, maya, sam, .. } = Workshop()
    first = Shop.listing(admin, ["Weld"])
    first.tick(maya, ["Weld"])
    seen = Seen.of(Wording { name: "Weld", category: :cutting })
    admin.send(Server.operations.remove(first.id("Weld"), seen))
    stand = Shop.listing(admin, ["Weld"]).project(sam, "Steel stand", ["Weld"])

    tab = maya.open_tab("/bench")
    expect tab.texts(css("#ticked")) == ["6 of 23 ticked"]
    tab.visit("/posts/{stand}")
    expect tab.texts(css(".gap strong")) == ["Weld"]
  })
}
