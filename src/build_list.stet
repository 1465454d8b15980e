// The projects that a member means to build, with one plan for them all.
import calls
import server/backend { User }
import ../share/kind { Kind }
import ../share/standing { Standing }
import ./access { Visible }
import ./guide { Guide }
import ./outlook { Outlook }
import ./planner/plan
import ./state { Bench, State }

pub data Entry { key id: Text, title: Text, summary: Text, standing: Standing }
pub data BuildList { entries: List<Entry>, guide: Guide }

// Whether it has these projects, each with its own standing, and says what their one plan does.
spec fn BuildList.is_true(self, ids: [Text], outlook: Outlook) -> Bool {
  @entries.size == ids.size
    and every i, entry in @entries {
      entry.id == ids[i]
        and outlook.visible.posts.row(entry.id)?.title == entry.title
        and outlook.stands(entry.id, entry.standing)
    }
    and @guide.shows(
      plan.for_projects(outlook.reach, ids),
      plan.needs_of(outlook.reach, ids),
      outlook,
    )
}

export query show(user: User, db: State) -> BuildList {
  spec ids = db.bench_of(user.id).wanted.filter(id => db.shown_post(id) is not none)
  claim succeeds and result.is_true(ids, Outlook(db, user)) and result.guide.can_be_followed()
  claim if succeeds {
    result.guide.has_nothing_hidden(db)
      and every entry in result.entries { not db.is_hidden(entry.id) }
  }

  claim if succeeds { result.guide.uses_nothing_turned_down(db.bench_of(user.id)) }

  list_of(Outlook(db, user), wanted(access.visible(db, user)))
}

fn list_of(outlook: Outlook, ids: [Text]) -> BuildList {
  proved require every id in ids { outlook.reach.recipes.has(id) }
  claim succeeds and result.is_true(ids, outlook) and result.guide.can_be_followed()

  entries = ids.map(id => {
    post = outlook.post(id)
    standing = plan.standing(outlook.reach, post.needs)
    Entry { id, title: post.title, summary: post.summary, standing }
  })

  (planned, needs) = (plan.for_projects(outlook.reach, ids), plan.needs_of(outlook.reach, ids))
  BuildList { entries, guide: guide.describe(outlook, planned, needs) }
}

export query has(user: User, db: State, id: Text) -> Bool {
  wanted(access.visible(db, user)).has(id)
}

// A parameter called `id` would be logged (see routes.stet).
export mutation set_wanted(user: User, edit db: State, project_id: Text, is_wanted: Bool) {
  spec before = (old db).bench_of(user.id)
  claim succeeds == (not is_wanted or db.shown_post(project_id)?.kind == Kind.project)
  claim if succeeds {
    after = db.bench_of(user.id)
    identical(after, Bench { ..before, wanted: after.wanted }) and every other: Text {
      after.wanted.has(other)
        == if other == project_id { is_wanted } else { before.wanted.has(other) }
    }
  }

  // The other projects keep their order, even those that are hidden or deleted.
  spec kept = before.wanted
  claim if succeeds and is_wanted != kept.has(project_id) {
    db.bench_of(user.id).wanted
      == if is_wanted { kept + [project_id] } else { kept.filter(id => id != project_id) }
  } else {
    db.bench_of(user.id).wanted == before.wanted
  }

  if is_wanted and access.post(db, user, project_id).kind is :jig {
    fail calls.invalid("Only a project goes on your list. Its plan has the jigs that it needs.")
  }

  // A hidden or deleted project keeps its place, for when it comes back.
  var ids = access.own_bench(db, user).wanted
  if is_wanted == ids.has(project_id) { return }
  if is_wanted { ids.push(project_id) } else { ids.retain(other => other != project_id) }
  access.change_own_bench(edit db, user, bench => { bench.wanted = ids })
}

// This leaves out the projects that are hidden, or that their authors have deleted.
fn wanted(visible: Visible) -> List<Text> {
  visible.bench.wanted.filter(id => visible.posts.has(id))
}
