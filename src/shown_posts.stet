// The posts that aren't hidden. The fields are private, so code that's given this and not the State
// has no way to reach a hidden post.
import server/store
import ./state { Post, PostIndexes, State }

pub type ShownPosts {
  saved: read store.Table<Text, Post, store.InMemory, PostIndexes>,
  hidden_authors: read store.Table<Text, ()>,
}

pub fn ShownPosts.new(db: State) -> ShownPosts {
  from db
  claim result.is_of(db)

  ShownPosts { saved: db.posts, hidden_authors: db.hidden_authors }
}

// A claim's version of `get`.
pub spec fn ShownPosts.row(self, id: Text) -> Post? {
  post = try @saved.row(id)
  if @shows(post) { post } else { none }
}

pub spec fn ShownPosts.is_of(self, db: State) -> Bool {
  every id: Text { identical(@row(id), db.shown_post(id)) }
}

fn ShownPosts.shows(self, post: Post) -> Bool { not @hidden_authors.has(post.author_id) }

pub fn ShownPosts.get(self, id: Str) -> Post? {
  post = try @saved.get(id)
  if @shows(post) { post } else { none }
}

pub fn ShownPosts.has(self, id: Str) -> Bool { @saved.read(id, post => @shows(post)) == true }

pub fn ShownPosts.title(self, id: Str) -> Text? {
  claim result == @row(id)?.title

  try @saved.read(id, post => if @shows(post) { some(Text(post.title)) } else { none })
}

// What `pick` makes of each post that it doesn't leave out, by the post's id and oldest first.
pub fn ShownPosts.filter_map<T: Copy + Owned>(
  self,
  pick: pure fn(Text, Post) -> T?,
) -> Map<Text, T> {
  claim every id: Text {
    identical(result.get(id), if @row(id) is some(post) { pick(id, post) } else { none })
  }

  var picked = Map<Text, T>()
  for row in @saved.all() {
    post = row.value()
    if @shows(post) and pick(row.key(), post) is some(value) { picked[row.key()] = value }
  }

  picked
}
