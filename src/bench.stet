// A member's own bench: the operations that their tools can do.
import calls
import server/backend { User }
import ./access
import ./state { Bench, State }

export query tools(user: User, db: State) -> List<Text> {
  access.own_bench(db, user).tools.keys().filter(id => db.operations.has(id))
}

// This takes the new value and isn't a toggle, since the member's screen may be out of date.
export mutation set_tool(user: User, edit db: State, operation_id: Text, is_ticked: Bool) {
  spec before = (old db).bench_of(user.id)
  claim succeeds == (not is_ticked or db.operations.row(operation_id) is not none)
  claim if succeeds {
    after = db.bench_of(user.id)
    identical(after, Bench { ..before, tools: after.tools }) and every id: Text {
      after.tools.has(id) == if id == operation_id { is_ticked } else { before.tools.has(id) }
    }
  }

  if is_ticked and not db.operations.has(operation_id) {
    fail calls.not_found("That operation has been removed.")
  }

  access.change_own_bench(edit db, user, bench => {
    if is_ticked { bench.tools.add(operation_id) } else { bench.tools.swap_remove(operation_id) }
  })
}
