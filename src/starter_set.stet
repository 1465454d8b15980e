// Lets an editor fill a new board in one step.
import calls
import server/backend { Staff, Tx, User }
import ../share/kind { Kind }
import ./access
import ./operations { Wording }
import ./posts { Details }
import ./starter/examples { Example }
import ./starter/usual { Usual }
import ./state { State, name_key }

export query is_offered(user: User, db: State) -> Bool {
  access.is_editor(user) and db.operations.size() == 0
}

// The examples are posted in the editor's own name, so they can change or delete them.
export mutation load(_: Staff, edit db: State, edit tx: Tx, with_examples: Bool) {
  if db.operations.size() > 0 {
    fail calls.invalid("The starter set is only for a board that has no operations yet.")
  }

  var ids = List<Text>()
  for usual in Usual.all {
    // The rule against twins compares the start of this change with its end, so its proof needs to
    // know that no save undoes what an earlier one checked.
    invariant has_no_twins(db)

    id = tx.new_id()
    wording = Wording { name: usual.title, category: usual.category, usual_tools: usual.tools }
    operations.save(edit db, id, wording)
    ids.push(id)
  }

  if not with_examples { return }
  for example in examples.jigs + examples.projects {
    // No example takes the place of a post that was there already.
    invariant every id: Text {
      if (old db).posts.has(id) { identical(db.posts.row(id), (old db).posts.row(id)) }
    }

    kind: Kind = if example.provides.is_empty() { :project } else { :jig }
    _ = posts.publish(edit db, edit tx, kind, details_of(example, ids))
  }
}

// This isn't true of every board, since twins from earlier releases stay. It's true while the
// starter set loads, because that begins with no operations.
spec fn has_no_twins(db: State) -> Bool {
  every a: Text, b: Text {
    if db.operations.row(a) is some(first) and db.operations.row(b) is some(second) {
      a == b or name_key(first.name) != name_key(second.name)
    }
  }
}

// `ids` has the id of each of the usual operations, in their order.
fn details_of(example: Example, ids: [Text]) -> Details {
  Details {
    title: example.title,
    summary: example.summary,
    instructions: example.steps.join("\n\n"),
    needs: example.needs.map(usual => ids[Int(usual)]),
    provides: example.provides.map(usual => ids[Int(usual)]),
  }
}
