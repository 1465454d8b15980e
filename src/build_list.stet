// The projects that a member means to build, with one plan for them all.
import calls
import server/backend { User }
import ../share/standing { Standing }
import ./access
import ./guide { Guide }
import ./outlook { Outlook }
import ./planner/plan
import ./state { State }

pub data Entry { key id: Text, title: Text, summary: Text, standing: Standing }
pub data BuildList { entries: List<Entry>, guide: Guide }

export query show(user: User, db: State) -> BuildList {
  (outlook, ids) = (Outlook(db, user), wanted(db, user))
  entries = ids.map(id => {
    post = access.post(db, user, id)
    standing = plan.standing(outlook.reach, post.needs)
    Entry { id, title: post.title, summary: post.summary, standing }
  })

  (planned, needs) = (plan.for_projects(outlook.reach, ids), plan.needs_of(outlook.reach, ids))
  BuildList { entries, guide: guide.describe(db, user, outlook, planned, needs) }
}

export query has(user: User, db: State, id: Text) -> Bool { wanted(db, user).has(id) }

export mutation set_wanted(user: User, edit db: State, id: Text, is_wanted: Bool) {
  if is_wanted and access.post(db, user, id).kind is :jig {
    fail calls.invalid("Only a project goes on your list. Its plan has the jigs that it needs.")
  }

  var ids = wanted(db, user)
  if is_wanted == ids.has(id) { return }
  if is_wanted { ids.push(id) } else { ids.retain(other => other != id) }
  access.change_own_bench(edit db, user, bench => { bench.wanted = ids })
}

// This leaves out the projects that their authors have deleted.
fn wanted(db: State, user: User) -> List<Text> {
  access.own_bench(db, user).wanted.filter(id => db.posts.has(id))
}
