// What a jig would do for the reader, and their saying that they've built it or that they won't.
import calls { Seen }
import server/backend { User }
import ../share/kind { Kind }
import ./access
import ./outlook { Link, Outlook }
import ./state { Bench, BuiltJig, Post, State, Title }

pub data Gift { key id: Text, name: Text, is_on_bench: Bool }

// `needed_by` has the newest posts that need something which the jig would add to this bench.
pub data Benefits {
  gifts: List<Gift>,
  needed_by: List<Link>,
  needed_by_count: Size,
  is_built: Bool,
  can_mark_built: Bool,
  is_turned_down: Bool,
}

const max_links = 6

export query benefits(user: User, db: State, id: Text) -> Benefits {
  claim if succeeds {
    not db.is_hidden(id) and every link in result.needed_by { not db.is_hidden(link.id) }
  }

  benefits_of(Outlook(db, user), id)
}

fn benefits_of(outlook: Outlook, id: Text) -> Benefits {
  provides = outlook.post(id).provides
  gifts = provides.map(it => {
    Gift { id: it, name: outlook.operation(it).name, is_on_bench: outlook.reach.tools.has(it) }
  })

  ids = outlook.reach.recipes.keys().reversed().filter(other => {
    needs = outlook.reach.recipes[other].needs
    other != id
      and not outlook.is_turned_down(other)
      and gifts.any(gift => not gift.is_on_bench and needs.has(gift.id))
  })

  newest = ids[..min(ids.size, max_links)]
  needed_by = newest.map(it => outlook.link(it))
  bench = outlook.visible.bench
  Benefits {
    gifts,
    needed_by,
    needed_by_count: ids.size,
    is_built: bench.built.has(id),
    can_mark_built: not bench.has_built(id, provides),
    is_turned_down: outlook.is_turned_down(id),
  }
}

// What "I've built this" did to a jig's entry. The page sends it back for an Undo.
pub data Receipt { before: Entry?, after: Entry }
pub data Entry { title: Title, provides: List<Text> }

fn Entry.new(jig: BuiltJig) -> Entry { Entry { title: jig.title, provides: jig.provides.keys() } }

// The jig as this entry has it, but with no operation that the saved one lacks.
fn Entry.cut_from(self, saved: BuiltJig) -> BuiltJig {
  claim result.title == @title
  claim every id: Text {
    result.provides.has(id) == (saved.provides.has(id) and @provides.has(id))
  }

  BuiltJig { title: @title, provides: saved.provides.filter(id => @provides.has(id)) }
}

// Whether two benches differ in nothing but one built jig, and have the others in the same order.
spec fn differ_only_in(a: Bench, b: Bench, jig_id: Text) -> Bool {
  identical(a, Bench { ..b, built: a.built })
    and every id: Text { id == jig_id or identical(a.built.get(id), b.built.get(id)) }
    and a.built.keys().filter(id => id != jig_id) == b.built.keys().filter(id => id != jig_id)
}

fn put_jig(edit bench: Bench, jig_id: Text, jig: BuiltJig) {
  claim differ_only_in(bench, old bench, jig_id) and identical(bench.built.get(jig_id), some(jig))
  claim bench.built.keys()
    == if (old bench).built.has(jig_id) {
      (old bench).built.keys()
    } else {
      (old bench).built.keys() + [jig_id]
    }

  bench.built[jig_id] = jig
}

fn remove_jig(edit bench: Bench, jig_id: Text) {
  claim differ_only_in(bench, old bench, jig_id) and not bench.built.has(jig_id)

  bench.built.retain((id, _) => id != jig_id)
  prove bench.built.keys() == (old bench).built.keys().filter(id => id != jig_id)
}

// Returns none if the member's jig already has all that the post provides.
export mutation mark_built(
  user: User,
  edit db: State,
  jig_id: Text,  // A parameter called `id` would be logged (see routes.stet).
  seen: Seen<List<Text>>,
) -> Receipt? {
  spec before = (old db).bench_of(user.id)
  claim succeeds
    == (db.shown_post(jig_id) is some(it) and it.kind is :jig and it.provides == seen.value)
  claim if succeeds {
    after = db.bench_of(user.id)
    differ_only_in(after, before, jig_id)
      and after.built.keys()
        == if before.built.has(jig_id) {
          before.built.keys()
        } else {
          before.built.keys() + [jig_id]
        }
      and after.built.get(jig_id) is some(built)
      and every it: Text {
        built.provides.has(it)
          == (seen.value.has(it) or before.built.get(jig_id)?.provides.has(it) == true)
      }
  }

  claim if before.has_built(jig_id, seen.value) {
    identical(db, old db)
  } else if succeeds {
    db.bench_of(user.id).built.get(jig_id)?.title == db.shown_post(jig_id)?.title
  }

  // Building never takes anything away.
  claim every it: Text {
    if before.can_do(it) { db.bench_of(user.id).can_do(it) }
  }

  post = access.jig(db, user, jig_id)
  seen.check_unchanged(post.provides)
  own = access.own_bench(db, user)
  if own.has_built(jig_id, post.provides) { return none }

  (jig, receipt) = as_built(post, own.built.get(jig_id))
  access.change_own_bench(edit db, user, bench => put_jig(edit bench, jig_id, jig))
  receipt
}

// What a member has after building a post, if they already had `earlier` from it.
fn as_built(post: Post, earlier: BuiltJig?) -> (BuiltJig, Receipt) {
  claim result.0.title == post.title and every id: Text {
    result.0.provides.has(id) == (post.provides.has(id) or earlier?.provides.has(id) == true)
  }

  var jig = BuiltJig { title: post.title, provides: earlier?.provides else Set() }
  jig.provides.extend(post.provides)
  (jig, Receipt { before: earlier.map(it => Entry(it)), after: Entry(jig) })
}

export mutation undo_built(user: User, edit db: State, jig_id: Text, receipt: Receipt) {
  spec before = (old db).bench_of(user.id)
  claim differ_only_in(db.bench_of(user.id), before, jig_id)

  // A receipt comes from the browser, so it mustn't add anything.
  claim every it: Text {
    if db.bench_of(user.id).can_do(it) { before.can_do(it) }
  }

  own = access.own_bench(db, user)
  jig = own.built.get(jig_id) else return
  if Entry(jig) != receipt.after {
    fail calls.invalid("That can't be undone, since your jig has changed again.")
  }

  earlier = receipt.before else return take_off(user, edit db, jig_id)
  access.change_own_bench(
    edit db,
    user,
    bench => put_jig(edit bench, jig_id, earlier.cut_from(jig)),
  )
}

export mutation take_off(user: User, edit db: State, jig_id: Text) {
  spec before = (old db).bench_of(user.id)
  claim succeeds and not db.bench_of(user.id).built.has(jig_id)
  claim differ_only_in(db.bench_of(user.id), before, jig_id)

  // Nothing is lost that a tick or another jig gives.
  claim every it: Text {
    if before.tools.has(it)
        or any id, jig in before.built { id != jig_id and jig.provides.has(it) } {
      db.bench_of(user.id).can_do(it)
    }
  }

  access.change_own_bench(edit db, user, bench => remove_jig(edit bench, jig_id))
}

// "Use it after all" works even on a hidden or deleted jig, since the screen may be out of date.
export mutation set_turned_down(user: User, edit db: State, jig_id: Text, is_turned_down: Bool) {
  spec before = (old db).bench_of(user.id)
  claim succeeds == (not is_turned_down or db.shown_post(jig_id)?.kind == Kind.jig)
  claim if succeeds {
    after = db.bench_of(user.id)
    identical(after, Bench { ..before, turned_down: after.turned_down }) and every id: Text {
      after.turned_down.has(id)
        == if id == jig_id { is_turned_down } else { before.turned_down.has(id) }
    }
  }

  if is_turned_down { _ = access.jig(db, user, jig_id) }
  access.change_own_bench(edit db, user, bench => {
    if is_turned_down {
      bench.turned_down.add(jig_id)
    } else {
      bench.turned_down.retain(id => id != jig_id)
    }
  })
}
