import test_tabs { css }
import server/scenarios { anonymous }
import ./account { joined, signed_in }
import ./main { play }
import ./people { invited }

test "an editor adds operations, and they're listed by category and name"
    with scenarios, test_tabs {
  play(() => {
    tab = invited("ed", :editor).0.open_tab("/operations")
    for (name, category) in [("Bore", "drilling"), ("rip", "cutting"), ("Saw", "cutting")] {
      tab.click("Add an operation")
      tab.type("Name", name)
      tab.type("Category", category)
      tab.click("Add")
    }

    expect tab.texts(css("td strong")) == ["rip", "Saw", "Bore"]
  })
}

test "no two operations have the same name, whatever their capitals" with scenarios {
  play(() => {
    admin = signed_in("admin")
    _ = admin.send(Server.operations.add(Wording { name: "Rip", category: :cutting }))
    again = Server.operations.add(Wording { name: each("Rip", " RIP "), category: :other })
    expect admin.send(again) fails e and e.message == "“Rip” is already on the list."
  })
}

test "a member can only read the list, and a visitor can't do that" with scenarios {
  play(() => {
    adding = Server.operations.add(Wording { name: "Rip", category: :cutting })
    ann = joined("ann")
    expect ann.send(adding) fails e and e.kind is :forbidden
    expect ann.send(Server.operations.list()).is_empty()
    expect anonymous().send(Server.operations.list()) fails e and e.kind is :signed_out
  })
}
