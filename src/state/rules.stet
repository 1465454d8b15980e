// The rules that every change to the saved data has to pass.
part of state

pub State is saved_state.Stored {
  keeps_members = true
  keeps_jobs = true
  keeps_files = true
  staff_role = Role.editor.rank()  // The lowest rank for an export that takes `Staff`.

  // This runs after every change, and nothing is saved if a rule is broken. Each `proved require`
  // has the prover show that no mutation could break that rule.
  fn rules(before: State, after: State, edit tx: saved_state.Tx) {
    State { names, operations, posts, deleted_posts, hidden_authors, benches } = after
    is_editor = tx.role >= Role.editor.rank()

    only_own_name = names.all_changes(before.names, (member_id, _, _) => member_id == tx.user_id)
    tx.guard_rule("only an editor can set someone else's name", only_own_name or is_editor)

    are_unshared = names.all_changes(before.names, (member_id, _, given) => {
      name = given else return true
      before.is_called(member_id, name) or after.people_called(name) == 1
    })

    kept_names = tx.keeps_rule("nobody is given a name that someone else has", are_unshared)
    proved require kept_names

    only_editors = operations.all_changes(before.operations, (_, _, _) => is_editor)
    kept_list = tx.keeps_rule("only an editor changes the list of operations", only_editors)
    proved require kept_list

    are_distinct = operations.all_changes(before.operations, (id, was, now) => {
      name = now?.name else return true
      was?.name == name or after.operations_called(name).all(other => other == id)
    })

    kept_distinct = tx.keeps_rule("no operation is given a name that another has", are_distinct)
    proved require kept_distinct

    only_authors = posts.all_old_rows(before.posts, post => post.author_id == tx.user_id)
    kept_posts = tx.keeps_rule("only its author can change or delete a post", only_authors)
    proved require kept_posts

    is_author = posts.all_new_values(before.posts, post => post.author_id, id => id == tx.user_id)
    kept_authors = tx.keeps_rule("nobody can post in someone else's name", is_author)
    proved require kept_authors

    same_kind = posts.all_changes(before.posts, (_, old_post, new_post) => {
      old_post is none or new_post is none or old_post?.kind == new_post?.kind
    })

    kept_kinds = tx.keeps_rule("a post stays a project or a jig", same_kind)
    proved require kept_kinds

    only_own_deleted = deleted_posts.all_changes(before.deleted_posts, (member_id, _, deleted) => {
      member_id == tx.user_id and (deleted is none or deleted?.post.author_id == member_id)
    })

    kept_deleted = tx.keeps_rule("a deleted post is only kept for its author", only_own_deleted)
    proved require kept_deleted

    are_as_deleted = deleted_posts.all_changes(before.deleted_posts, (_, _, kept) => {
      DeletedPost { id, post } = kept else return true
      before.posts.get(id) == post and not posts.has(id)
    })

    kept_whole = tx.keeps_rule("a deleted post is kept as it was, off the board", are_as_deleted)
    proved require kept_whole

    // This tests every row and not just the changed ones, since enabling someone could break it.
    are_disabled = hidden_authors.all().keys().all(id => tx.members.get(id)?.disabled == true)
    tx.guard_rule("only a disabled member's posts are hidden", are_disabled)

    only_own_bench = benches.all_changes(before.benches, (member_id, _, bench) => {
      member_id == tx.user_id and (bench is none or bench?.owner == member_id)
    })

    kept_benches = tx.keeps_rule("only its owner can change a bench", only_own_bench)
    proved require kept_benches
  }

  fn invariants(before: State, after: State, edit checks: saved_state.Checks) {
    State { operations, posts, .. } = after

    are_listed = posts.all_new_values(
      before.posts,
      post => (post.needs, post.provides),
      ((needs, provides)) => needs.all(id => operations.has(id))
        and provides.all(id => operations.has(id)),
    )

    kept_listed = checks.keeps_rule("a post only names operations that are listed", are_listed)
    proved require kept_listed

    none_in_use = operations.all_changes(before.operations, (id, _, _) => {
      operations.has(id) or after.uses_of(id) == 0
    })

    kept_in_use = checks.keeps_rule("an operation that a post names isn't removed", none_in_use)
    proved require kept_in_use
  }
}
