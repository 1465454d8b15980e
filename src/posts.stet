// Writing and reading one project or jig.
import calls { Edit, Seen }
import server/backend { Tx, User }
import ../share/direction { isolated }
import ../share/kind { Kind }
import ./access
import ./account
import ./outlook { Link }
import ./state { DeletedPost, Instructions, OperationIds, State, Summary, Title }

// What an author writes. Whether it's a project or a jig is settled when it's first posted.
pub data Details {
  title: Title,
  summary: Summary = "",
  instructions: Instructions = "",
  needs: OperationIds = [],
  provides: OperationIds = [],
}

pub data Post {
  id: Text,
  kind: Kind,
  details: Details,
  author: Text,
  posted: Moment,
  photo: Text?,  // its version
  may_change: Bool,
}

fn Details.new(saved: state.Post) -> Details {
  state.Post { title, summary, instructions, needs, provides, .. } = saved
  Details { title, summary, instructions, needs, provides }
}

export query show(user: User, db: State, id: Text) -> Post {
  claim succeeds == (db.posts.has(id) and not db.is_hidden(id))

  shown(db, user, id, access.post(db, user, id))
}

// This spares someone else from typing an edit that would be refused.
export query to_edit(user: User, db: State, id: Text) -> Post {
  shown(db, user, id, access.post_to_change(db, user, id))
}

fn shown(db: State, user: User, id: Text, saved: state.Post) -> Post {
  Post {
    id,
    kind: saved.kind,
    details: Details(saved),
    author: account.name_of(db, saved.author_id),
    posted: saved.posted,
    photo: saved.photo?.version,
    may_change: access.may_change(user, saved),
  }
}

export mutation add(edit db: State, edit tx: Tx, kind: Kind, details: Details) -> Text {
  publish(edit db, edit tx, kind, details)
}

// Saves a new post in the caller's name, and returns its id.
pub fn publish(edit db: State, edit tx: Tx, kind: Kind, details: Details) -> Text {
  check_operations(db, kind, details)
  Details { title, summary, instructions, needs, provides } = details
  (id, author_id, posted) = (tx.new_id(), tx.user_id, tx.now)
  post = state.Post { author_id, kind, title, summary, instructions, needs, provides, posted }
  db.posts.insert(id, post)
  id
}

export mutation update(user: User, edit db: State, id: Text, change: Edit<Details>) -> Details {
  saved = access.post_to_change(db, user, id)
  details = change.over(Details(saved))
  check_operations(db, saved.kind, details)
  Details { title, summary, instructions, needs, provides } = details
  db.posts.put(id, state.Post { ..saved, title, summary, instructions, needs, provides })
  details
}

export mutation delete(user: User, edit db: State, id: Text, seen: Seen<Details>) {
  claim db.differs_only_in_post(old db, id, user.id)
  claim if succeeds {
    not db.posts.has(id)
      and db.last_deleted_by(user.id) is some(kept)
      and kept.id == id
      and identical(some(kept.post), (old db).posts.row(id))
  }

  post = access.post_to_change(db, user, id)
  seen.check_unchanged(Details(post))
  db.posts.remove(id)
  db.keep_deleted_post(user, DeletedPost { id, post })
}

// The post that the caller can bring back.
export query last_deleted(user: User, db: State) -> Link? {
  spec kept = db.last_deleted_by(user.id)
  claim succeeds and result?.id == kept?.id and result?.title == kept?.post.title

  deleted = try db.own_deleted_post(user)
  Link { id: deleted.id, title: deleted.post.title }
}

// The post gets its old id, which is its address and its place on the board, and is how build lists
// and benches refer to it.
export mutation bring_back(user: User, edit db: State, id: Text) {
  spec kept = (old db).last_deleted_by(user.id)
  spec is_back = (old db).posts.row(id)?.author_id == user.id
  claim succeeds
    == (is_back
      or (kept is some(it)
        and it.id == id
        and it.post.author_id == user.id
        and every operation: Text {
          if it.post.names(operation) { db.operations.has(operation) }
        }))

  claim db.differs_only_in_post(old db, id, user.id)
  claim if succeeds and not is_back {
    identical(db.posts.row(id), kept?.post) and db.last_deleted_by(user.id) is none
  }

  // It never overwrites a post, and doing it twice changes nothing more.
  claim if fails or (old db).posts.has(id) { identical(db, old db) }

  // It may be back already, from another page.
  if db.posts.get(id) is some(saved) and access.may_change(user, saved) { return }
  post = access.post_to_bring_back(db, user, id)
  if not (post.needs + post.provides).all(it => db.operations.has(it)) {
    title = isolated(post.title)
    fail calls.invalid(
      "“{title}” can't be brought back, since one of its operations is no longer on the list."
    )
  }

  db.posts.insert(id, post)
  db.forget_deleted_post(user)
}

fn check_operations(db: State, kind: Kind, details: Details) {
  if details.needs.is_empty() {
    fail calls.invalid("Choose at least one operation that it needs.", field: "needs")
  }

  if kind is :jig and details.provides.is_empty() {
    fail calls.invalid("Choose at least one operation that it provides.", field: "provides")
  }

  if kind is :project and not details.provides.is_empty() {
    fail calls.invalid("Only a jig can provide an operation.")
  }

  check_listed(db, details.needs, "needs")
  check_listed(db, details.provides, "provides")
}

fn check_listed(db: State, ids: [Text], field: Str) {
  if not ids.all(id => db.operations.has(id)) {
    fail calls.invalid("One of these operations is no longer on the list.", field: field)
  }

  if Set.of(ids).size < ids.size {
    fail calls.invalid("Name each operation only once.", field: field)
  }
}
