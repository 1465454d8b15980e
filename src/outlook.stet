// What the board looks like from one member's bench. No plan is ever saved: each query works this
// out afresh, which is how everyone's plans follow a change to a post.
import server/backend { User }
import ../share/standing { Standing }
import ./access
import ./planner/plan
import ./planner/reach { Reach }
import ./planner/series { Recipe }
import ./state { Operation, State }

pub type Outlook { pub readonly reach: Reach, operations: Map<Text, Operation> }

// Whether it has this member's own ticks, and every post and operation as it's saved now.
pub spec fn Outlook.is_of(self, db: State, member_id: Text) -> Bool {
  identical(@reach.tools, access.bench_of(db, member_id).tools)
    and every id: Text {
      @reach.recipes.get(id)
        == db.posts.row(id).map(post => Recipe { needs: post.needs, provides: post.provides })
    }
    and every id: Text { @operations.get(id) == db.operations.row(id) }
}

pub fn Outlook.new(db: State, user: User) -> Outlook {
  claim result.is_of(db, user.id)

  var recipes = Map<Text, Recipe>()
  for row in access.posts(db, user) {
    post = row.value()
    recipes[row.key()] = Recipe { needs: post.needs, provides: post.provides }
  }

  reach = Reach(access.own_bench(db, user).tools, recipes)
  Outlook { reach, operations: access.operations(db, user) }
}

pub fn Outlook.operation(self, id: Str) -> Operation {
  @operations.get(id) else panic("a post only names operations that are listed")
}

pub fn Outlook.names(self, ids: [Text]) -> List<Text> { ids.map(id => @operation(id).name) }

pub fn Outlook.is_project(self, id: Str) -> Bool { @reach.recipes[id].provides.is_empty() }

// Picks out the posts that have a standing. Those that lack the fewest operations come first.
pub fn Outlook.with_standing(self, ids: [Text], standing: Standing) -> List<Text> {
  ids
    .filter(id => plan.standing(@reach, @reach.recipes[id].needs) == standing)
    .sorted_by(id => plan.lacking(@reach, @reach.recipes[id].needs).size)
}
