// The rules that every change to the saved data has to pass.
part of state

pub State is saved_state.Stored {
  keeps_members = true
  keeps_jobs = true
  keeps_files = true
  staff_role = Role.editor.rank()  // The lowest rank for an export that takes `Staff`.

  // This runs after every change, and nothing is saved if a rule is broken. Each `proved require`
  // has the prover show that no mutation could break the rule above it.
  fn rules(before: State, after: State, edit tx: saved_state.Tx) {
    // A new table won't compile until it's listed here.
    State { names: _, operations: _, posts: _, deleted_posts: _, hidden_authors: _, benches: _ } =
      after

    change = Change { before, after, user_id: tx.user_id, is_editor: tx.role >= Role.editor.rank() }

    // People's names
    tx.guard_rule("only an editor can set someone else's name", change.may_set_names())
    var kept =
      tx.keeps_rule("nobody is given a name that someone else has", change.shares_no_name())
    proved require kept

    // Operations
    kept = tx.keeps_rule("only an editor changes the list of operations", change.may_edit_list())
    proved require kept
    kept = tx.keeps_rule("no operation is given a name that another has", change.makes_no_twins())
    proved require kept

    // Posts
    kept = tx.keeps_rule("only its author can change or delete a post", change.edits_own_posts())
    proved require kept
    kept = tx.keeps_rule("nobody can post in someone else's name", change.posts_in_own_name())
    proved require kept
    kept = tx.keeps_rule("a post stays a project or a jig", change.keeps_kinds())
    proved require kept

    // Posts that are off the board
    kept = tx.keeps_rule("a deleted post is only kept for its author", change.edits_own_deleted())
    proved require kept
    kept = tx.keeps_rule("a deleted post is kept as it was, off the board", change.deletes_whole())
    proved require kept
    tx.guard_rule("only a disabled member's posts are hidden", hides_only_disabled(after, tx))

    // Benches
    kept = tx.keeps_rule("only its owner can change a bench", change.edits_own_bench())
    proved require kept
  }

  // This runs after every change too, and at a start on any rows that another release saved.
  fn invariants(before: State, after: State, edit checks: saved_state.Checks) {
    State { operations, posts, .. } = after

    are_listed = posts.all_new_values(
      before.posts,
      post => (post.needs, post.provides),
      ((needs, provides)) => needs.all(id => operations.has(id))
        and provides.all(id => operations.has(id)),
    )

    kept_listed = checks.keeps_rule("a post only names operations that are listed", are_listed)
    proved require kept_listed

    none_in_use = operations.all_changes(before.operations, (id, _, _) => {
      operations.has(id) or after.uses_of(id) == 0
    })

    kept_in_use = checks.keeps_rule("an operation that a post names isn't removed", none_in_use)
    proved require kept_in_use
  }
}

// One change to the saved data, and who is making it.
data Change { before: read State, after: read State, user_id: Text, is_editor: Bool }

// ## People's names

fn Change.may_set_names(self) -> Bool {
  @after.names.all_changes(@before.names, (member_id, _, _) => member_id == @user_id) or @is_editor
}

// Those who share a name from an earlier release may keep it.
fn Change.shares_no_name(self) -> Bool {
  @after.names.all_changes(@before.names, (member_id, _, given) => {
    name = given else return true
    @before.is_called(member_id, name) or @after.people_called(name) == 1
  })
}

// ## Operations

fn Change.may_edit_list(self) -> Bool {
  @after.operations.all_changes(@before.operations, (_, _, _) => @is_editor)
}

// A twin from an earlier release may keep its name, just as it's written.
fn Change.makes_no_twins(self) -> Bool {
  @after.operations.all_changes(@before.operations, (id, was, now) => {
    name = now?.name else return true
    was?.name == name or @after.operations_called(name).all(other => other == id)
  })
}

// ## Posts

fn Change.edits_own_posts(self) -> Bool {
  @after.posts.all_old_rows(@before.posts, post => post.author_id == @user_id)
}

fn Change.posts_in_own_name(self) -> Bool {
  @after.posts.all_new_values(@before.posts, post => post.author_id, id => id == @user_id)
}

fn Change.keeps_kinds(self) -> Bool {
  @after.posts.all_changes(@before.posts, (_, old_post, new_post) => {
    old_post is none or new_post is none or old_post?.kind == new_post?.kind
  })
}

// ## Posts that are off the board

fn Change.edits_own_deleted(self) -> Bool {
  @after.deleted_posts.all_changes(@before.deleted_posts, (member_id, _, deleted) => {
    member_id == @user_id and (deleted is none or deleted?.post.author_id == member_id)
  })
}

fn Change.deletes_whole(self) -> Bool {
  @after.deleted_posts.all_changes(@before.deleted_posts, (_, _, deleted) => {
    DeletedPost { id, post } = deleted else return true
    @before.posts.get(id) == post and not @after.posts.has(id)
  })
}

// This tests every row and not just the changed ones, since enabling someone could break it.
fn hides_only_disabled(after: State, tx: saved_state.Tx) -> Bool {
  after.hidden_authors.all().keys().all(id => tx.members.get(id)?.disabled == true)
}

// ## Benches

fn Change.edits_own_bench(self) -> Bool {
  @after.benches.all_changes(@before.benches, (member_id, _, bench) => {
    member_id == @user_id and (bench is none or bench?.owner == member_id)
  })
}
