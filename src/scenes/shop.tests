// Sets up a board for a scene, in which operations go by their names.
import server/scenarios { TestClient }
import ../account { signed_in }
import ../bench
import ../operations { Wording }
import ../posts { Details }
import ../starter/usual { Usual }
import ../state { OperationName, Title }

pub type Shop { ids: Map<Text, Text> }

// Has the admin list six operations.
pub fn Shop.new() -> Shop {
  Shop.listing(signed_in("admin"), ["bore", "crosscut", "miter", "rip", "spline", "turn"])
}

pub fn Shop.listing(editor: TestClient, names: [Text]) -> Shop {
  var ids = Map<Text, Text>()
  for name in names {
    wording = Wording { name: OperationName.of(name) else never, category: :cutting }
    ids[name] = editor.send(Server.operations.add(wording))
  }

  Shop { ids }
}

// Takes the operations that are on the list already.
pub fn Shop.as_listed(member: TestClient) -> Shop {
  Shop { ids: Map.of(member.send(Server.operations.list()), it => (Text(it.wording.name), it.id)) }
}

pub fn Shop.id(self, name: Str) -> Text { @ids.get(name) else panic("that isn't listed") }

pub fn Shop.details(self, title: Str, needs: [Text], provides: [Text] = []) -> Details {
  Details {
    title: Title.of(title) else never,
    needs: needs.map(name => @id(name)),
    provides: provides.map(name => @id(name)),
  }
}

// These two return the new post's id.
pub fn Shop.project(self, author: TestClient, title: Str, needs: [Text]) -> Text {
  author.send(Server.posts.add(:project, @details(title, needs)))
}

pub fn Shop.jig(self, author: TestClient, title: Str, needs: [Text], provides: [Text]) -> Text {
  author.send(Server.posts.add(:jig, @details(title, needs, provides)))
}

pub fn Shop.tick(self, member: TestClient, names: [Text]) {
  for name in names { member.send(Server.bench.set_tool(@id(name), true)) }
}

// What the starter set calls these operations.
pub fn titles(operations: [Usual]) -> List<Text> { operations.map(it => Text(it.title)) }
