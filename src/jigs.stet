// What a jig would do for the reader, and their saying that they've built it or that they won't.
import calls { Seen }
import server/backend { User }
import ../share/kind { Kind }
import ./access
import ./outlook { Link, Outlook }
import ./state { Bench, BuiltJig, State, Title }

pub data Gift { key id: Text, name: Text, is_on_bench: Bool }

// `needed_by` has the newest posts that need something which the jig would add to this bench.
pub data Benefits {
  gifts: List<Gift>,
  needed_by: List<Link>,
  needed_by_count: Size,
  is_built: Bool,
  can_mark_built: Bool,
  is_turned_down: Bool,
}

const max_links = 6

export query benefits(user: User, db: State, id: Text) -> Benefits {
  claim if succeeds {
    not db.is_hidden(id) and every link in result.needed_by { not db.is_hidden(link.id) }
  }

  benefits_of(Outlook(db, user), id)
}

fn benefits_of(outlook: Outlook, id: Text) -> Benefits {
  provides = outlook.post(id).provides
  gifts = provides.map(it => {
    Gift { id: it, name: outlook.operation(it).name, is_on_bench: outlook.reach.tools.has(it) }
  })

  ids = outlook.reach.recipes.keys().reversed().filter(other => {
    needs = outlook.reach.recipes[other].needs
    other != id
      and not outlook.is_turned_down(other)
      and gifts.any(gift => not gift.is_on_bench and needs.has(gift.id))
  })

  newest = ids[..min(ids.size, max_links)]
  needed_by = newest.map(it => outlook.link(it))
  bench = outlook.visible.bench
  Benefits {
    gifts,
    needed_by,
    needed_by_count: ids.size,
    is_built: bench.built.has(id),
    can_mark_built: not bench.has_built(id, provides),
    is_turned_down: outlook.is_turned_down(id),
  }
}

// What "I've built this" did to a jig's entry. The page sends it back for an Undo.
pub data Receipt { before: Entry?, after: Entry }
pub data Entry { title: Title, provides: List<Text> }

fn Entry.new(jig: BuiltJig) -> Entry { Entry { title: jig.title, provides: jig.provides.keys() } }

// Whether two benches differ in nothing but one built jig, and have the others in the same order.
spec fn differ_only_in(a: Bench, b: Bench, jig_id: Text) -> Bool {
  identical(a, Bench { ..b, built: a.built })
    and every id: Text { id == jig_id or identical(a.built.get(id), b.built.get(id)) }
    and a.built.keys().filter(id => id != jig_id) == b.built.keys().filter(id => id != jig_id)
}

// Returns none if the member's jig already has all that the post provides.
export mutation mark_built(
  user: User,
  edit db: State,
  jig_id: Text,  // A parameter called `id` would be logged (see routes.stet).
  seen: Seen<List<Text>>,
) -> Receipt? {
  spec before = (old db).bench_of(user.id)
  claim succeeds
    == (db.shown_post(jig_id) is some(it) and it.kind is :jig and it.provides == seen.value)
  claim if succeeds {
    after = db.bench_of(user.id)
    differ_only_in(after, before, jig_id)
      and after.built.keys()
        == if before.built.has(jig_id) {
          before.built.keys()
        } else {
          before.built.keys() + [jig_id]
        }
      and after.built.get(jig_id) is some(built)
      and every it: Text {
        built.provides.has(it)
          == (seen.value.has(it) or before.built.get(jig_id)?.provides.has(it) == true)
      }
  }

  claim if before.has_built(jig_id, seen.value) {
    identical(db, old db)
  } else if succeeds {
    db.bench_of(user.id).built.get(jig_id)?.title == db.shown_post(jig_id)?.title
  }

  // Building never takes anything away.
  claim every it: Text {
    if before.can_do(it) { db.bench_of(user.id).can_do(it) }
  }

  post = access.jig(db, user, jig_id)
  seen.check_unchanged(post.provides)
  own = access.own_bench(db, user)
  if own.has_built(jig_id, post.provides) { return none }

  earlier = own.built.get(jig_id)
  var jig = BuiltJig { title: post.title, provides: earlier?.provides else Set() }
  jig.provides.extend(post.provides)
  access.change_own_bench(edit db, user, bench => { bench.built[jig_id] = jig })
  Receipt { before: earlier.map(it => Entry(it)), after: Entry(jig) }
}

export mutation undo_built(user: User, edit db: State, jig_id: Text, receipt: Receipt) {
  spec before = (old db).bench_of(user.id)
  claim differ_only_in(db.bench_of(user.id), before, jig_id)

  // A receipt comes from the browser, so it mustn't add anything.
  claim every it: Text {
    if db.bench_of(user.id).can_do(it) { before.can_do(it) }
  }

  own = access.own_bench(db, user)
  jig = own.built.get(jig_id) else return
  if Entry(jig) != receipt.after {
    fail calls.invalid("That can't be undone, since your jig has changed again.")
  }

  earlier = receipt.before else return take_off(user, edit db, jig_id)
  provides = jig.provides.filter(id => earlier.provides.has(id))
  access.change_own_bench(edit db, user, bench => {
    bench.built[jig_id] = BuiltJig { title: earlier.title, provides }
  })
}

export mutation take_off(user: User, edit db: State, jig_id: Text) {
  spec before = (old db).bench_of(user.id)
  claim succeeds and not db.bench_of(user.id).built.has(jig_id)
  claim differ_only_in(db.bench_of(user.id), before, jig_id)

  // Nothing is lost that a tick or another jig gives.
  claim every it: Text {
    if before.tools.has(it)
        or any id, jig in before.built { id != jig_id and jig.provides.has(it) } {
      db.bench_of(user.id).can_do(it)
    }
  }

  access.change_own_bench(edit db, user, bench => bench.built.retain((id, _) => id != jig_id))
}

// A jig can be brought back even if it's hidden or deleted, since the screen may be out of date.
export mutation set_turned_down(user: User, edit db: State, jig_id: Text, is_turned_down: Bool) {
  spec before = (old db).bench_of(user.id)
  claim succeeds == (not is_turned_down or db.shown_post(jig_id)?.kind == Kind.jig)
  claim if succeeds {
    after = db.bench_of(user.id)
    identical(after, Bench { ..before, turned_down: after.turned_down }) and every id: Text {
      after.turned_down.has(id)
        == if id == jig_id { is_turned_down } else { before.turned_down.has(id) }
    }
  }

  if is_turned_down { _ = access.jig(db, user, jig_id) }
  access.change_own_bench(edit db, user, bench => {
    if is_turned_down {
      bench.turned_down.add(jig_id)
    } else {
      bench.turned_down.retain(id => id != jig_id)
    }
  })
}
