// What the server saves, and the rules that it follows. Rows are held in memory, and each change is
// synced to a log on disk before the reply is sent.
import unicode
import server/attachments
import server/backend { User }
import server/backend_uploads { SavedFile }
import server/members
import server/private_rows { Private }
import server/saved_state
import server/store
import ../share/category { Category }
import ../share/kind { Kind }
import ./roles { Role }

// A form shows the message that follows each `where`.
pub type UserName = Text
  where not it.is_blank() and it.char_count() <= 100, "Enter a name of up to 100 characters."

// Two people's names, or two operations', are the same if they have the same key. It leaves out
// capitals, how an accented letter was typed, and all that white space does but separate words.
pub fn name_key(name: Str) -> Text { unicode.words(unicode.name_key(name)).join(" ") }

pub data NameIndexes { name: store.Index<Text> }

pub NameIndexes is store.Indexes<Text, UserName> {
  // This isn't unique, since members who shared a name before that was refused still do.
  fn add_keys(edit self, _member_id: Text, name: UserName) { @name.add(name_key(name)) }
}

pub type Names = store.Table<Text, UserName, store.InMemory, NameIndexes>

pub type OperationName = Text
  where not it.is_blank() and it.char_count() <= 60, "Enter a name of up to 60 characters."

pub type Hint = Text where it.char_count() <= 120, "Keep this to 120 characters."

// Something that's done to a workpiece. `usual_tools` helps a member tell whether they can do it.
pub data Operation { name: OperationName, category: Category, usual_tools: Hint }

pub data OperationIndexes { name: store.Index<Text> }

pub OperationIndexes is store.Indexes<Text, Operation> {
  // This isn't unique, since twins that were listed before they were refused still are.
  fn add_keys(edit self, _id: Text, operation: Operation) { @name.add(name_key(operation.name)) }
}

pub type Title = Text
  where not it.is_blank() and it.char_count() <= 80, "Enter a title of up to 80 characters."

pub type Summary = Text where it.char_count() <= 200, "Keep the summary to 200 characters."

pub type Instructions = Text
  where it.char_count() <= 10_000, "Keep the instructions to 10,000 characters."

pub type OperationIds = List<Text> where it.size <= 30, "Choose no more than 30 operations."

// `version` is new for each upload.
pub data Photo { version: Text, file: SavedFile }

pub data Post {
  author_id: Text,
  kind: Kind,
  title: Title,
  summary: Summary,
  instructions: Instructions,
  needs: OperationIds,
  provides: OperationIds,
  posted: Moment,
  photo: Photo? = none,
} where not needs.is_empty() and provides.is_empty() == (kind is :project)

pub spec fn Post.names(self, operation_id: Text) -> Bool {
  @needs.has(operation_id) or @provides.has(operation_id)
}

pub data PostIndexes { operation: store.Index<Text> }

pub PostIndexes is store.Indexes<Text, Post> {
  fn add_keys(edit self, _id: Text, post: Post) {
    claim every id: Text {
      if post.names(id) { @operation.has(id) }
    }

    ids = Set.of(post.needs + post.provides).keys()
    for done, id in ids {
      invariant every earlier in ids[..done] { @operation.has(earlier) }

      @operation.add(id)
    }
  }
}

// Its photo stays on disk, and counts toward its author's quota, for as long as this is saved.
pub data DeletedPost { id: Text, post: Post }

// A jig as a member built it, which doesn't follow its post.
pub data BuiltJig { title: Title, provides: Set<Text> }

// Only its owner can change a bench, so it may still have the id of an operation or a post that has
// since been removed.
pub data Bench {
  tools: Set<Text> = Set(),            // the operations that are ticked
  wanted: List<Text> = [],             // the projects on the build list
  built: Map<Text, BuiltJig> = Map(),  // by the post's id, earliest first
  turned_down: Set<Text> = Set(),      // the jigs that no plan may use, earliest first
}

pub spec fn Bench.can_do(self, operation_id: Text) -> Bool {
  @tools.has(operation_id) or any _, jig in @built { jig.provides.has(operation_id) }
}

// All that it can do with no more jigs.
pub fn Bench.operations(self) -> Set<Text> {
  claim every id: Text { result.has(id) == @can_do(id) }

  var all = copy @tools
  for _, jig in @built { all.add_all(jig.provides) }
  all
}

// The title of the earliest built jig that provides an operation.
pub fn Bench.jig_for(self, operation_id: Text) -> Text? {
  claim (result is none) == every _, jig in @built { not jig.provides.has(operation_id) }
  claim if result is some(title) { @is_earliest_for(operation_id, title) }

  for _, jig in @built {
    if jig.provides.has(operation_id) { return jig.title }
  }

  none
}

pub spec fn Bench.is_earliest_for(self, operation_id: Text, title: Text) -> Bool {
  any i in 0..@built.size {
    @built.value_at(i).title == title
      and @built.value_at(i).provides.has(operation_id)
      and every earlier in 0..i { not @built.value_at(earlier).provides.has(operation_id) }
  }
}

// Whether it has this jig already, with all of these operations.
pub fn Bench.has_built(self, jig_id: Text, provides: [Text]) -> Bool {
  @built.get(jig_id) is some(jig) and provides.all(id => jig.provides.has(id))
}

pub type State {
  // By user id. Show these to others, and not email addresses.
  pub names: Names = store.Table(),
  pub operations: store.Table<Text, Operation, store.InMemory, OperationIndexes> = store.Table(),
  pub posts: store.Table<Text, Post, store.InMemory, PostIndexes> = store.Table(),

  // By user id, the last post that each deleted, until they bring it back. It's out of `posts`, so
  // no plan or reader can come upon it. Other modules can only get at the caller's own row.
  deleted_posts: store.Table<Text, DeletedPost> = store.Table(),

  // The ids of the disabled members whose posts are hidden. The posts themselves stay as they are.
  pub hidden_authors: store.Table<Text, ()> = store.Table(),

  // By user id. These are private, since a list of someone's tools would interest a thief. Other
  // modules can only get at the caller's own row.
  benches: store.Table<Text, Private<Bench>> = store.Table(),
}

pub State is store.Tables

// How many people have a name, including those who are disabled or only invited.
pub fn State.people_called(self, name: Str) -> Int {
  @names.count_by(it => it.name, name_key(name))
}

pub fn State.is_called(self, member_id: Str, name: Str) -> Bool {
  @names.get(member_id) is some(theirs) and name_key(theirs) == name_key(name)
}

// The ids of the operations that have a name.
pub fn State.operations_called(self, name: Str) -> List<Text> {
  claim every id: Text {
    result.has(id) == (@operations.row(id) is some(it) and name_key(it.name) == name_key(name))
  }

  @operations.all_with_key(it => it.name, name_key(name)).keys()
}

pub spec fn State.has_no_twins(self) -> Bool {
  every a: Text, b: Text {
    if @operations.row(a) is some(first) and @operations.row(b) is some(second) {
      a == b or name_key(first.name) != name_key(second.name)
    }
  }
}

// A post as readers find it. One that's hidden is as if it were deleted.
pub spec fn State.shown_post(self, id: Text) -> Post? {
  post = try @posts.row(id)
  if @hidden_authors.row(post.author_id) is none { post } else { none }
}

// Claims about what must never be shown use this, so that they don't rest on `shown_post`.
pub spec fn State.is_hidden(self, post_id: Text) -> Bool {
  @posts.row(post_id) is some(post) and @hidden_authors.has(post.author_id)
}

// Whether two states differ in nothing but whether one member's posts are hidden.
pub spec fn State.differs_only_in_hiding(self, other: State, member_id: Text) -> Bool {
  identical(State { ..self, hidden_authors: other.hidden_authors }, other)
    and @hidden_authors.differs_only_at(other.hidden_authors, member_id)
}

// How many posts need or provide an operation, including those that are hidden.
pub fn State.uses_of(self, operation_id: Str) -> Int {
  // The rule that keeps an operation in use on the list relies on this.
  claim if result == 0 {
    every id: Text {
      if @posts.row(id) is some(post) { not post.names(operation_id) }
    }
  }

  @posts.count_by(it => it.operation, operation_id)
}

pub fn State.own_deleted_post(self, user: User) -> DeletedPost? { @deleted_posts.get(user.id) }

// This takes the place of the one that they deleted before.
pub fn State.keep_deleted_post(edit self, user: User, take deleted: DeletedPost) {
  @deleted_posts.put(user.id, deleted)
}

pub fn State.forget_deleted_post(edit self, user: User) { @deleted_posts.remove(user.id) }

pub spec fn State.last_deleted_by(self, member_id: Text) -> DeletedPost? {
  @deleted_posts.row(member_id)
}

// Whether two states differ in nothing but one post, and in what one member could bring back.
pub spec fn State.differs_only_in_post(self, other: State, id: Text, member_id: Text) -> Bool {
  identical(State { ..self, posts: other.posts, deleted_posts: other.deleted_posts }, other)
    and @posts.differs_only_at(other.posts, id)
    and @deleted_posts.differs_only_at(other.deleted_posts, member_id)
}

pub fn State.own_bench_row(self, user: User) -> Private<Bench>? { @benches.get(user.id) }

pub fn State.save_own_bench(edit self, user: User, take bench: Bench) {
  @benches.put(user.id, Private(user.id, bench))
}

// What a member has saved. A new member's bench is empty.
pub spec fn State.bench_of(self, member_id: Text) -> Bench {
  stored = @benches.row(member_id) else return Bench {}
  stored.read(private_rows.read_as(member_id)) else Bench {}
}

// Whether two states differ in nothing but benches and build lists.
pub spec fn State.has_same_board(self, other: State) -> Bool {
  identical(State { ..self, benches: other.benches }, other)
}

pub spec fn State.has_same_bench(self, other: State, member_id: Text) -> Bool {
  identical(@benches.row(member_id), other.benches.row(member_id))
}

pub const database = saved_state.Database<State>.new()

// Users sign in with an email address that they've shown is theirs. Their session is in a cookie.
pub const store_options: saved_state.Options = saved_state.Options {
  members: members.Options {
    token_transport: :cookie,
    names: :confirmed_emails,
    // So that an admin who leaves can be removed by another.
    top_role: Role.admin.rank(),
  },
  // Anyone can join, so no one member may fill the disk with photos.
  files: attachments.Options { max_bytes_per_owner: 200_000_000 },
}

pub State is saved_state.Stored {
  keeps_members = true
  keeps_jobs = true
  keeps_files = true
  staff_role = Role.editor.rank()  // The lowest rank for an export that takes `Staff`.

  // This runs after every change, and nothing is saved if a rule is broken. Each `proved require`
  // has the prover show that no mutation could break that rule.
  fn rules(before: State, after: State, edit tx: saved_state.Tx) {
    State { names, operations, posts, deleted_posts, hidden_authors, benches } = after
    is_editor = tx.role >= Role.editor.rank()

    only_own_name = names.all_changes(before.names, (member_id, _, _) => member_id == tx.user_id)
    tx.guard_rule("only an editor can set someone else's name", only_own_name or is_editor)

    are_unshared = names.all_changes(before.names, (member_id, _, given) => {
      name = given else return true
      before.is_called(member_id, name) or after.people_called(name) == 1
    })

    kept_names = tx.keeps_rule("nobody is given a name that someone else has", are_unshared)
    proved require kept_names

    only_editors = operations.all_changes(before.operations, (_, _, _) => is_editor)
    kept_list = tx.keeps_rule("only an editor changes the list of operations", only_editors)
    proved require kept_list

    are_distinct = operations.all_changes(before.operations, (id, was, now) => {
      name = now?.name else return true
      was?.name == name or after.operations_called(name).all(other => other == id)
    })

    kept_distinct = tx.keeps_rule("no operation is given a name that another has", are_distinct)
    proved require kept_distinct

    only_authors = posts.all_old_rows(before.posts, post => post.author_id == tx.user_id)
    kept_posts = tx.keeps_rule("only its author can change or delete a post", only_authors)
    proved require kept_posts

    is_author = posts.all_new_values(before.posts, post => post.author_id, id => id == tx.user_id)
    kept_authors = tx.keeps_rule("nobody can post in someone else's name", is_author)
    proved require kept_authors

    same_kind = posts.all_changes(before.posts, (_, old_post, new_post) => {
      old_post is none or new_post is none or old_post?.kind == new_post?.kind
    })

    kept_kinds = tx.keeps_rule("a post stays a project or a jig", same_kind)
    proved require kept_kinds

    only_own_deleted = deleted_posts.all_changes(before.deleted_posts, (member_id, _, deleted) => {
      member_id == tx.user_id and (deleted is none or deleted?.post.author_id == member_id)
    })

    kept_deleted = tx.keeps_rule("a deleted post is only kept for its author", only_own_deleted)
    proved require kept_deleted

    are_as_deleted = deleted_posts.all_changes(before.deleted_posts, (_, _, kept) => {
      DeletedPost { id, post } = kept else return true
      before.posts.get(id) == post and not posts.has(id)
    })

    kept_whole = tx.keeps_rule("a deleted post is kept as it was, off the board", are_as_deleted)
    proved require kept_whole

    // This tests every row and not just the changed ones, since enabling someone could break it.
    are_disabled = hidden_authors.all().keys().all(id => tx.members.get(id)?.disabled == true)
    tx.guard_rule("only a disabled member's posts are hidden", are_disabled)

    only_own_bench = benches.all_changes(before.benches, (member_id, _, bench) => {
      member_id == tx.user_id and (bench is none or bench?.owner == member_id)
    })

    kept_benches = tx.keeps_rule("only its owner can change a bench", only_own_bench)
    proved require kept_benches
  }

  fn invariants(before: State, after: State, edit checks: saved_state.Checks) {
    State { operations, posts, .. } = after

    are_listed = posts.all_new_values(
      before.posts,
      post => (post.needs, post.provides),
      ((needs, provides)) => needs.all(id => operations.has(id))
        and provides.all(id => operations.has(id)),
    )

    kept_listed = checks.keeps_rule("a post only names operations that are listed", are_listed)
    proved require kept_listed

    none_in_use = operations.all_changes(before.operations, (id, _, _) => {
      operations.has(id) or after.uses_of(id) == 0
    })

    kept_in_use = checks.keeps_rule("an operation that a post names isn't removed", none_in_use)
    proved require kept_in_use
  }
}
