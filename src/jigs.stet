// What a jig would do for the reader, and putting it on their bench once they've built it.
import calls { Seen }
import server/backend { User }
import ./access
import ./outlook { Outlook }
import ./state { State }

pub data Gift { key id: Text, name: Text, is_ticked: Bool }
pub data Link { key id: Text, title: Text }

// `needed_by` has the newest posts that need something which the jig would add to this bench.
pub data Benefits { gifts: List<Gift>, needed_by: List<Link>, needed_by_count: Size }

const max_links = 6

export query benefits(user: User, db: State, id: Text) -> Benefits {
  claim if succeeds {
    not db.is_hidden(id) and every link in result.needed_by { not db.is_hidden(link.id) }
  }

  benefits_of(Outlook(db, user), id)
}

fn benefits_of(outlook: Outlook, id: Text) -> Benefits {
  gifts = outlook.post(id).provides.map(it => {
    Gift { id: it, name: outlook.operation(it).name, is_ticked: outlook.reach.tools.has(it) }
  })

  ids = outlook.reach.recipes.keys().reversed().filter(other => {
    needs = outlook.reach.recipes[other].needs
    other != id and gifts.any(gift => not gift.is_ticked and needs.has(gift.id))
  })

  newest = ids[..min(ids.size, max_links)]
  needed_by = newest.map(it => Link { id: it, title: outlook.post(it).title })
  Benefits { gifts, needed_by, needed_by_count: ids.size }
}

// Ticks what the jig provides, and returns the ticks that are new, for an Undo. They stay if the
// post later changes or goes, since the jig that was built doesn't.
export mutation mark_built(
  user: User,
  edit db: State,
  jig_id: Text,  // A parameter called `id` would be logged (see routes.stet).
  seen: Seen<List<Text>>,
) -> List<Text> {
  spec before = (old db).bench_of(user.id)
  claim if succeeds {
    after = db.bench_of(user.id)
    db.shown_post(jig_id) is some(jig) and after.wanted == before.wanted and every it: Text {
      after.tools.has(it) == (before.tools.has(it) or jig.provides.has(it))
        and result.has(it) == (after.tools.has(it) and not before.tools.has(it))
    }
  }

  provides: List<Text> = access.post(db, user, jig_id).provides
  seen.check_unchanged(provides)
  tools = access.own_bench(db, user).tools
  access.change_own_bench(edit db, user, bench => bench.tools.extend(provides))
  provides.filter(operation => not tools.has(operation))
}
