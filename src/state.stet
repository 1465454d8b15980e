// What the server saves. Rows are held in memory, and each change is synced to a log on disk before
// the reply is sent. state/rules.stet says which changes are allowed.
import unicode
import server/attachments
import server/backend { User }
import server/backend_uploads { SavedFile }
import server/members
import server/private_rows { Private }
import server/saved_state
import server/store
import ../share/category { Category }
import ../share/kind { Kind }
import ./roles { Role }

part state/rules, state/lookups, state/bench, state/for_claims

// A form shows the message that follows each `where`.
pub type UserName = Text
  where not it.is_blank() and it.char_count() <= 100, "Enter a name of up to 100 characters."

// Two people's names, or two operations', are the same if they have the same key. It leaves out
// capitals, how an accented letter was typed, and all that white space does but separate words.
pub fn name_key(name: Str) -> Text { unicode.words(unicode.name_key(name)).join(" ") }

pub data NameIndexes { name: store.Index<Text> }

pub NameIndexes is store.Indexes<Text, UserName> {
  // This isn't unique, since members who shared a name before that was refused still do.
  fn add_keys(edit self, _member_id: Text, name: UserName) { @name.add(name_key(name)) }
}

pub type Names = store.Table<Text, UserName, store.InMemory, NameIndexes>

pub type OperationName = Text
  where not it.is_blank() and it.char_count() <= 60, "Enter a name of up to 60 characters."

pub type Hint = Text where it.char_count() <= 120, "Keep this to 120 characters."

// Something that's done to a workpiece. `usual_tools` helps a member tell whether they can do it.
pub data Operation { name: OperationName, category: Category, usual_tools: Hint }

pub data OperationIndexes { name: store.Index<Text> }

pub OperationIndexes is store.Indexes<Text, Operation> {
  // This isn't unique, since twins that were listed before they were refused still are.
  fn add_keys(edit self, _id: Text, operation: Operation) { @name.add(name_key(operation.name)) }
}

pub type Title = Text
  where not it.is_blank() and it.char_count() <= 80, "Enter a title of up to 80 characters."

pub type Summary = Text where it.char_count() <= 200, "Keep the summary to 200 characters."

pub type Instructions = Text
  where it.char_count() <= 10_000, "Keep the instructions to 10,000 characters."

pub type OperationIds = List<Text> where it.size <= 30, "Choose no more than 30 operations."

// `version` is new for each upload.
pub data Photo { version: Text, file: SavedFile }

pub data Post {
  author_id: Text,
  kind: Kind,
  title: Title,
  summary: Summary,
  instructions: Instructions,
  needs: OperationIds,
  provides: OperationIds,
  posted: Moment,
  photo: Photo? = none,
} where not needs.is_empty() and provides.is_empty() == (kind is :project)

pub data PostIndexes { operation: store.Index<Text> }

pub PostIndexes is store.Indexes<Text, Post> {
  fn add_keys(edit self, _id: Text, post: Post) {
    claim every id: Text {
      if post.names(id) { @operation.has(id) }
    }

    ids = Set.of(post.needs + post.provides).keys()
    for done, id in ids {
      invariant every earlier in ids[..done] { @operation.has(earlier) }

      @operation.add(id)
    }
  }
}

// Its photo stays on disk, and counts toward its author's quota, for as long as this is saved.
pub data DeletedPost { id: Text, post: Post }

// A jig as a member built it, which doesn't follow its post.
pub data BuiltJig { title: Title, provides: Set<Text> }

// Only its owner can change a bench, so it may still have the id of an operation or a post that has
// since been removed.
pub data Bench {
  tools: Set<Text> = Set(),            // the operations that are ticked
  wanted: List<Text> = [],             // the projects on the build list
  built: Map<Text, BuiltJig> = Map(),  // by the post's id, earliest first
  turned_down: Set<Text> = Set(),      // the jigs that no plan may use, earliest first
}

pub type State {
  // By user id. Show these to others, and not email addresses.
  pub names: Names = store.Table(),
  pub operations: store.Table<Text, Operation, store.InMemory, OperationIndexes> = store.Table(),
  pub posts: store.Table<Text, Post, store.InMemory, PostIndexes> = store.Table(),

  // By user id, the last post that each deleted, until they bring it back. It's out of `posts`, so
  // no plan or reader can come upon it. Other modules can only get at the caller's own row.
  deleted_posts: store.Table<Text, DeletedPost> = store.Table(),

  // The ids of the disabled members whose posts are hidden. The posts themselves stay as they are.
  pub hidden_authors: store.Table<Text, ()> = store.Table(),

  // By user id. These are private, since a list of someone's tools would interest a thief. Other
  // modules can only get at the caller's own row.
  benches: store.Table<Text, Private<Bench>> = store.Table(),
}

pub State is store.Tables

pub const database = saved_state.Database<State>.new()

// Users sign in with an email address that they've shown is theirs. Their session is in a cookie.
pub const store_options: saved_state.Options = saved_state.Options {
  members: members.Options {
    token_transport: :cookie,
    names: :confirmed_emails,
    // So that an admin who leaves can be removed by another.
    top_role: Role.admin.rank(),
  },
  // Anyone can join, so no one member may fill the disk with photos.
  files: attachments.Options { max_bytes_per_owner: 200_000_000 },
}
