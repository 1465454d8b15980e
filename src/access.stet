// Who may see and do what. Queries and mutations get their rows from these functions, and don't
// test the user themselves.
import calls
import server/backend { Staff, User }
import server/members { Member }
import server/private_rows
import server/store
import ./roles { Role }
import ./shown_posts { ShownPosts }
import ./state { Bench, Names, Operation, OperationIndexes, Post, State }

pub fn is_editor(user: User) -> Bool { user.role >= Role.editor.rank() }

// Whether they may disable a person, and so hide or show that person's posts.
pub fn may_manage(staff: Staff, member: Member) -> Bool {
  member.role < staff.role
    or (member.role == staff.role and staff.role >= Role.admin.rank() and member.id != staff.id)
}

// Every member may read the list of operations. The exports that change it take `Staff`.
pub fn operations(db: State, _user: User) -> Map<Text, Operation> { db.operations.all().to_map() }

// Every member may read every post that isn't hidden.
pub fn post(db: State, _user: User, id: Str) -> Post {
  claim succeeds == (db.posts.has(id) and not db.is_hidden(id))

  post_in(ShownPosts(db), id)
}

// The post that a member says they've built, or turns down.
pub fn jig(db: State, user: User, id: Str) -> Post {
  saved = post(db, user, id)
  if saved.kind is :project { fail calls.invalid("That's a project, and not a jig.") }
  saved
}

pub fn post_in(posts: ShownPosts, id: Str) -> Post {
  posts.get(id) else fail calls.not_found("That post has been deleted, or never existed.")
}

// All that one member may see. Code that's given this and not the State can't show another's bench.
pub type Visible {
  pub readonly reader_id: Text,
  pub readonly bench: Bench,
  pub readonly names: read Names,
  pub readonly operations: read store.Table<Text, Operation, store.InMemory, OperationIndexes>,
  pub readonly posts: ShownPosts,
}

pub fn visible(db: State, user: User) -> Visible {
  from db

  Visible {
    reader_id: user.id,
    bench: own_bench(db, user),
    names: db.names,
    operations: db.operations,
    posts: ShownPosts(db),
  }
}

// The page asks this too, so it offers only what the server would allow.
pub fn may_change(user: User, saved: Post) -> Bool { saved.author_id == user.id }

pub fn post_to_change(db: State, user: User, id: Str) -> Post {
  claim succeeds == (db.shown_post(id)?.author_id == user.id)

  saved = post(db, user, id)
  if not may_change(user, saved) { fail calls.forbidden("Only its author can change a post.") }
  saved
}

// The refusal is the same for someone else's post as for one that never existed.
pub fn post_to_bring_back(db: State, user: User, id: Str) -> Post {
  if db.own_deleted_post(user) is some(kept) and kept.id == id and may_change(user, kept.post) {
    return kept.post
  }

  fail calls.not_found("Only the last post that you deleted can be brought back.")
}

// This is the only way to look inside a bench (see main.stet). A new member's is empty.
pub fn own_bench(db: State, user: User) -> Bench {
  claim identical(result, db.bench_of(user.id))

  stored = db.own_bench_row(user) else return Bench {}
  stored.read(private_rows.read_as(user.id)) else Bench {}
}

pub fn change_own_bench(edit db: State, user: User, change: fn(edit Bench)) {
  var bench = own_bench(db, user)
  change(edit bench)
  db.save_own_bench(user, bench)
}
