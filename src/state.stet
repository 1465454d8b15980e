// What the server saves, and the rules that it follows. Rows are held in memory, and each change is
// synced to a log on disk before the reply is sent.
import unicode
import server/members
import server/saved_state
import server/store
import ../share/category { Category }
import ./roles { Role }

// A form shows the message that follows each `where`.
pub type UserName = Text
  where not it.is_blank() and it.char_count() <= 100, "Enter a name of up to 100 characters."

pub type OperationName = Text
  where not it.is_blank() and it.char_count() <= 60, "Enter a name of up to 60 characters."

pub type Hint = Text where it.char_count() <= 120, "Keep this to 120 characters."

// Something that's done to a workpiece. `usual_tools` helps a member tell whether they can do it.
pub data Operation { name: OperationName, category: Category, usual_tools: Hint }

pub data OperationIndexes { name: store.Index<Text> }

pub OperationIndexes is store.Indexes<Text, Operation> {
  fn add_keys(edit self, _id: Text, operation: Operation) {
    @name.add_unique(unicode.name_key(operation.name))
  }
}

pub type State {
  // By user id. Show these to others, and not email addresses.
  pub names: store.Table<Text, UserName> = store.Table(),
  pub operations: store.Table<Text, Operation, store.InMemory, OperationIndexes> = store.Table(),
}

pub State is store.Tables

pub const database = saved_state.Database<State>.new()

// Users sign in with an email address that they've shown is theirs. Their session is in a cookie.
pub const store_options: saved_state.Options = saved_state.Options {
  members: members.Options {
    token_transport: :cookie,
    names: :confirmed_emails,
    // So that an admin who leaves can be removed by another.
    top_role: Role.admin.rank(),
  },
}

pub State is saved_state.Stored {
  keeps_members = true
  keeps_jobs = true
  staff_role = Role.editor.rank()  // The lowest rank for an export that takes `Staff`.

  // This runs after every change, and nothing is saved if a rule is broken. Each `proved require`
  // has the prover show that no mutation could break that rule.
  fn rules(before: State, after: State, edit tx: saved_state.Tx) {
    State { names, operations } = after
    is_editor = tx.role >= Role.editor.rank()

    only_own_name = names.all_changes(before.names, (member_id, _, _) => member_id == tx.user_id)
    tx.guard_rule("only an editor can set someone else's name", only_own_name or is_editor)

    only_editors = operations.all_changes(before.operations, (_, _, _) => is_editor)
    kept_list = tx.keeps_rule("only an editor changes the list of operations", only_editors)
    proved require kept_list
  }
}
