// What the board looks like from one member's bench. No plan is ever saved: each query works this
// out afresh, which is how everyone's plans follow a change to a post.
import server/backend { User }
import ../share/standing { Standing }
import ./access { Visible }
import ./planner/plan
import ./planner/reach { Reach }
import ./planner/series { Recipe, Recipes }
import ./shown_posts { ShownPosts }
import ./state { Operation, Post, State }

// A post that the reader can open.
pub data Link { key id: Text, title: Text }

pub type Outlook { pub readonly visible: Visible, pub readonly reach: Reach }
  // The planner's tools are the reader's ticks and built jigs.
  claim every id: Text { @reach.tools.has(id) == @visible.bench.can_do(id) }
  // It has the recipe of every post that isn't hidden.
  claim every id: Text {
    @reach.recipes.get(id)
      == @visible.posts.row(id).map(post => recipe_of(post, @visible.bench.turned_down.has(id)))
  }

// A jig that's turned down provides nothing, so it has a plan of its own but is in no other.
fn recipe_of(post: Post, is_turned_down: Bool) -> Recipe {
  claim result.needs == post.needs
  claim if is_turned_down { result.provides.is_empty() } else { result.provides == post.provides }

  Recipe { needs: post.needs, provides: if is_turned_down { [] } else { post.provides } }
}

pub fn Outlook.new(db: State, user: User) -> Outlook {
  from db
  claim result.is_of(db, user.id)

  visible = access.visible(db, user)
  Outlook {
    reach: Reach(visible.bench.operations(), recipes_of(visible.posts, visible.bench.turned_down)),
    visible,
  }
}

// Whether it has this member's own bench, and everything else as it's saved now.
pub spec fn Outlook.is_of(self, db: State, member_id: Text) -> Bool {
  @visible.reader_id == member_id
    and identical(@visible.bench, db.bench_of(member_id))
    and identical(@visible.names, db.names)
    and identical(@visible.operations, db.operations)
    and @visible.posts.is_of(db)
}

// These come oldest first.
fn recipes_of(posts: ShownPosts, turned_down: Set<Text>) -> Recipes {
  claim every id: Text {
    result.get(id) == posts.row(id).map(post => recipe_of(post, turned_down.has(id)))
  }

  posts.filter_map((id, post) => some(recipe_of(post, turned_down.has(id))))
}

pub fn Outlook.post(self, id: Str) -> Post { access.post_in(@visible.posts, id) }
pub fn Outlook.author(self, post: Post) -> Text { @visible.names.get(post.author_id) else "" }

pub fn Outlook.operation(self, id: Str) -> Operation {
  @visible.operations.get(id) else panic("a post only names operations that are listed")
}

pub fn Outlook.names(self, ids: [Text]) -> List<Text> {
  claim @are_names(result, ids)

  ids.map(id => @operation(id).name)
}

// Whether these are what the operations are called now.
pub spec fn Outlook.are_names(self, names: [Text], ids: [Text]) -> Bool {
  names.size == ids.size and every i, id in ids { @visible.operations.row(id)?.name == names[i] }
}

pub fn Outlook.is_turned_down(self, id: Str) -> Bool { @visible.bench.turned_down.has(id) }

// Whether a post is on the board, and the reader hasn't turned it down.
pub spec fn Outlook.is_shown_and_allowed(self, id: Text) -> Bool {
  @reach.recipes.has(id) and not @is_turned_down(id)
}

// A jig stays turned down while it's hidden or deleted, but only one that's on the board is named.
pub spec fn Outlook.is_shown_and_turned_down(self, id: Text) -> Bool {
  @reach.recipes.has(id) and @is_turned_down(id)
}

// The jigs that the reader has turned down, as they were posted.
pub fn Outlook.turned_down_jigs(self) -> Recipes {
  claim every id, _ in result { @is_shown_and_turned_down(id) }

  @visible.posts.filter_map((id, post) => if @is_turned_down(id) {
    some(recipe_of(post, false))
  } else {
    none
  })
}

pub fn Outlook.link(self, id: Text) -> Link {
  proved require @reach.recipes.has(id)
  claim result.id == id and @visible.posts.row(id)?.title == result.title

  Link { id, title: @visible.posts.title(id) else panic("only a post that's shown is linked to") }
}

pub fn Outlook.is_project(self, id: Str) -> Bool {
  @reach.recipes[id].provides.is_empty() and not @is_turned_down(id)
}

pub fn Outlook.stands(self, id: Text, standing: Standing) -> Bool {
  @reach.recipes.get(id) is some(recipe) and plan.standing(@reach, recipe.needs) == standing
}

// Picks out the posts that have a standing. Those that lack the fewest operations come first.
pub fn Outlook.with_standing(self, ids: [Text], standing: Standing) -> List<Text> {
  claim is_permutation(result, ids.filter(id => @stands(id, standing)))

  ids
    .filter(id => @stands(id, standing))
    .sorted_by(id => plan.lacking(@reach, @reach.recipes[id].needs).size)
}
