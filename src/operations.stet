// The list of workshop operations, which the editors keep.
import calls { Edit, Seen }
import extra/text_order
import server/backend { Staff, Tx, User }
import ../share/category { Category }
import ../share/direction { isolated }
import ./access
import ./state { Hint, OperationName, State }

// What an editor says about an operation.
pub data Wording { name: OperationName, category: Category, usual_tools: Hint = "" }

// `uses` is how many posts name it.
pub data Operation { key id: Text, wording: Wording, uses: Int }

fn Wording.new(saved: state.Operation) -> Wording {
  Wording { name: saved.name, category: saved.category, usual_tools: saved.usual_tools }
}

// They're in order of category, and then of name.
export query list(user: User, db: State) -> List<Operation> {
  access.operations(db, user)
    .map((id, saved) => Operation { id, wording: Wording(saved), uses: db.uses_of(id) })
    .sorted_by(it => (Int(it.wording.category), text_order.sort_key(it.wording.name)))
}

export mutation add(_: Staff, edit db: State, edit tx: Tx, wording: Wording) -> Text {
  id = tx.new_id()
  save(edit db, id, wording)
  id
}

// Posts and benches refer to an operation by its id, so they all follow a new name.
export mutation reword(_: Staff, edit db: State, id: Text, change: Edit<Wording>) -> Wording {
  wording = change.over(wording_of(db, id))
  save(edit db, id, wording)
  wording
}

// Taking an operation out of a post would change that post, which only its author may do.
export mutation remove(_: Staff, edit db: State, id: Text, seen: Seen<Wording>) {
  wording = wording_of(db, id)
  seen.check_unchanged(wording)
  if db.uses_of(id) > 0 {
    fail calls.invalid("“{isolated(wording.name)}” can't be removed while a post names it.")
  }

  db.operations.remove(id)
}

fn wording_of(db: State, id: Str) -> Wording {
  Wording(db.operations.get(id) else fail calls.not_found("That operation has been removed."))
}

// An operation that has a twin from an earlier release can keep its name, just as it's written.
pub fn save(edit db: State, id: Str, wording: Wording) {
  Wording { name, category, usual_tools } = wording
  if db.operations.get(id)?.name != name
      and db.operations_called(name).first_where(other => other != id) is some(other) {
    taken = isolated(wording_of(db, other).name)
    fail calls.invalid("“{taken}” is already on the list.", field: "name")
  }

  db.operations.put(id, state.Operation { name, category, usual_tools })
}
