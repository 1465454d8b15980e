// A member's own bench: the operations that their tools can do, and the jigs that they've built or
// turned down.
import calls
import server/backend { User }
import ./access { Visible }
import ./outlook { Link }
import ./state { Bench, State }

export query tools(user: User, db: State) -> List<Text> {
  access.own_bench(db, user).tools.keys().filter(id => db.operations.has(id))
}

// Whether no tick and no built jig gives it anything.
export query is_bare(user: User, db: State) -> Bool {
  not access.own_bench(db, user).operations().any(id => db.operations.has(id))
}

// `provides` has the names of operations, and `has_post` is false if that's hidden or deleted.
pub data MyJig { key id: Text, title: Text, provides: List<Text>, has_post: Bool }

// The earliest built jig that provides an operation.
pub data Giver { key operation_id: Text, title: Text }

pub data Jigs { built: List<MyJig>, givers: List<Giver>, turned_down: List<Link> }

export query jigs(user: User, db: State) -> Jigs {
  spec own = db.bench_of(user.id)
  claim succeeds and result.built.map(jig => jig.id) == own.built.keys()
  claim succeeds and every jig in result.built {
    own.built.get(jig.id)?.title == jig.title
      and jig.has_post == (db.posts.has(jig.id) and not db.is_hidden(jig.id))
  }

  claim succeeds and every id: Text {
    (any link in result.turned_down { link.id == id })
      == (own.turned_down.has(id) and db.posts.has(id) and not db.is_hidden(id))
  }

  jigs_of(access.visible(db, user))
}

fn jigs_of(visible: Visible) -> Jigs {
  built = visible.bench.built.keys().map(id => {
    jig = visible.bench.built[id]
    provides = jig.provides.filter_map(it => visible.operations.read(it, found => Text(found.name)))
    MyJig { id, title: jig.title, provides, has_post: visible.posts.has(id) }
  })

  givers = visible.operations.all().keys().filter_map(operation_id => {
    Giver { operation_id, title: try visible.bench.jig_for(operation_id) }
  })

  turned_down = visible.bench.turned_down.keys()
    .filter_map(id => { Link { id, title: try visible.posts.title(id) } })

  Jigs { built, givers, turned_down }
}

// This takes the new value and isn't a toggle, since the member's screen may be out of date.
export mutation set_tool(user: User, edit db: State, operation_id: Text, is_ticked: Bool) {
  spec before = (old db).bench_of(user.id)
  claim succeeds == (not is_ticked or db.operations.row(operation_id) is not none)
  claim if succeeds {
    after = db.bench_of(user.id)
    identical(after, Bench { ..before, tools: after.tools }) and every id: Text {
      after.tools.has(id) == if id == operation_id { is_ticked } else { before.tools.has(id) }
    }
  }

  if is_ticked and not db.operations.has(operation_id) {
    fail calls.not_found("That operation has been removed.")
  }

  access.change_own_bench(edit db, user, bench => {
    if is_ticked { bench.tools.add(operation_id) } else { bench.tools.swap_remove(operation_id) }
  })
}
