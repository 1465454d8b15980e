// The list of workshop operations, which the editors keep.
import calls
import unicode
import extra/text_order
import server/backend { Staff, Tx, User }
import ../share/category { Category }
import ./access
import ./state { Hint, OperationName, State }

// What an editor says about an operation.
pub data Wording { name: OperationName, category: Category, usual_tools: Hint = "" }

pub data Operation { key id: Text, wording: Wording }

fn Wording.new(saved: state.Operation) -> Wording {
  Wording { name: saved.name, category: saved.category, usual_tools: saved.usual_tools }
}

// They're in order of category, and then of name.
export query list(user: User, db: State) -> List<Operation> {
  access.operations(db, user)
    .map((id, saved) => Operation { id, wording: Wording(saved) })
    .sorted_by(it => (Int(it.wording.category), text_order.sort_key(it.wording.name)))
}

export mutation add(_: Staff, edit db: State, edit tx: Tx, wording: Wording) -> Text {
  id = tx.new_id()
  save(edit db, id, wording)
  id
}

fn save(edit db: State, id: Str, wording: Wording) {
  Wording { name, category, usual_tools } = wording
  if db.operations.find(it => it.name, unicode.name_key(name)) is some((other_id, other))
      and other_id != id {
    fail calls.invalid("“{other.name}” is already on the list.", field: "name")
  }

  db.operations.put(id, state.Operation { name, category, usual_tools })
}
