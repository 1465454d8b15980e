// Who may see and do what. Queries and mutations get their rows from these functions, and don't
// test the user themselves.
import calls
import server/backend { User }
import ./state { Operation, Post, State }

// Every member may read the list of operations. The exports that change it take `Staff`.
pub fn operations(db: State, _user: User) -> Map<Text, Operation> { db.operations.all().to_map() }

// Every member may read every post.
pub fn post(db: State, _user: User, id: Str) -> Post {
  db.posts.get(id) else fail calls.not_found("That post has been deleted, or never existed.")
}

// The page asks this too, so it offers only what the server would allow.
pub fn may_change(user: User, saved: Post) -> Bool { saved.author_id == user.id }

pub fn post_to_change(db: State, user: User, id: Str) -> Post {
  claim succeeds == (db.posts.row(id)?.author_id == user.id)

  saved = post(db, user, id)
  if not may_change(user, saved) { fail calls.forbidden("Only its author can change a post.") }
  saved
}
