// These tests break each rule on purpose. The mutations never do, so nothing else would notice if a
// rule were weakened or removed.

const editor = Role.editor.rank()

fn operation(name: OperationName) -> Operation {
  Operation { name, category: :cutting, usual_tools: "" }
}

fn sample_state() -> State {
  var sample = State {}
  sample.names.insert("cy", "Cy")
  for id in ["maya", "other maya"] { sample.names.insert(id, "Maya") }
  for name in ["rip", "bore", "carve"] { sample.operations.insert(name, operation(name)) }
  for id in ["sand", "twin"] { sample.operations.insert(id, operation("Sand smooth")) }
  sample.posts.insert("sled", jig_by("ann"))
  sample.deleted_posts.insert("cy", DeletedPost { id: "fence", post: jig_by("cy") })
  sample.benches.insert("ann", Private("ann", Bench { tools: Set.of([Text("rip")]) }))
  sample
}

fn jig_by(author_id: Str, title: Title = "Sled", need: Str = "rip", gift: Str = "bore") -> Post {
  Post {
    author_id,
    kind: :jig,
    title,
    summary: "",
    instructions: "",
    needs: [Text(need)],
    provides: [Text(gift)],
    posted: Moment.epoch(),
  }
}

// Returns whether the rules let `user_id` make this edit to the sample.
fn is_allowed(user_id: Str, role: Int = 0, make_edit: fn(edit State)) -> Bool {
  before = sample_state()
  var after = copy before, tx = saved_state.fake_tx(user_id, Moment.epoch(), role)
  make_edit(edit after)
  saved_state.run_rules(before, after, edit tx)
  tx.broken_rule is none
}

test "only an editor can set someone else's name" {
  expect is_allowed("ann", current => current.names.put("ann", "Ann"))
  expect not is_allowed("bo", current => current.names.put("ann", "Ann"))
  expect is_allowed("bo", editor, current => current.names.put("ann", "Ann"))
}

test "nobody is given a name that someone else has, but those who share one keep it" {
  expect not is_allowed("bo", editor, it => it.names.put(each("bo", "cy"), each("Maya", " MAYA")))
  expect not is_allowed("bo", editor, it => for id in ["ann", "bo"] { it.names.put(id, "Lee") })
  expect is_allowed("maya", it => it.names.put("maya", each("MAYA", "Maya K")))
}

test "only an editor changes the list of operations" {
  (role, id) = (each(0, editor), each("rip", "new"))
  expect is_allowed("bo", role, it => it.operations.put(id, operation("Saw"))) == (role == editor)
  expect is_allowed("bo", role, it => it.operations.remove("carve")) == (role == editor)
}

test "no operation is given a name that another has, but twins keep theirs" {
  twin = operation(each("rip", " RIP", "Sand  smooth"))
  expect not is_allowed("bo", editor, it => it.operations.put(each("new", "bore", "twin"), twin))
  expect not is_allowed("bo", editor, it => {
    for id in ["new", "bore"] { it.operations.put(id, operation("Saw")) }
  })

  expect is_allowed("bo", editor, it => it.operations.put("rip", operation("RIP")))
  reworded = Operation { ..operation("Sand smooth"), usual_tools: "Block" }
  expect is_allowed("bo", editor, it => it.operations.put("twin", reworded))
}

test "only its author can change or delete a post, even if the other is an admin" {
  expect is_allowed("ann", it => it.posts.put("sled", jig_by("ann", title: "Fence")))
  expect is_allowed("ann", it => it.posts.remove("sled"))

  (role, edited) = (each(0, Role.admin.rank()), jig_by(each("ann", "bo"), title: "Fence"))
  expect not is_allowed("bo", role, it => it.posts.put("sled", edited))
  expect not is_allowed("bo", role, it => it.posts.remove("sled"))
}

test "nobody can post in someone else's name" {
  expect is_allowed("bo", it => it.posts.put("new", jig_by("bo")))
  expect not is_allowed("bo", it => it.posts.put("new", jig_by("ann")))
  expect not is_allowed("ann", it => it.posts.put("sled", jig_by("bo")))
}

test "a post stays a project or a jig" {
  project = Post { ..jig_by("ann"), kind: :project, provides: [] }
  expect is_allowed("ann", it => it.posts.put("new", project))
  expect not is_allowed("ann", it => it.posts.put("sled", project))
}

fn delete_sled(edit current: State, keeper_id: Str, kept: Post) {
  current.posts.remove("sled")
  current.deleted_posts.put(keeper_id, DeletedPost { id: "sled", post: kept })
}

test "a deleted post is only kept for its author, as it was, and off the board" {
  expect is_allowed("ann", it => delete_sled(edit it, "ann", jig_by("ann")))
  expect not is_allowed("ann", it => delete_sled(edit it, "bo", jig_by("ann")))
  expect not is_allowed("ann", it => delete_sled(edit it, "ann", jig_by("ann", title: "Fence")))
  expect not is_allowed("ann", it => {
    it.deleted_posts.put("ann", DeletedPost { id: "sled", post: jig_by("ann") })
  })

  expect not is_allowed("bo", Role.admin.rank(), it => it.deleted_posts.remove("cy"))
}

test "a post only names operations that are listed" {
  expect not is_allowed("bo", it => it.posts.put("new", jig_by("bo", need: "weld")))
  expect not is_allowed("bo", it => it.posts.put("new", jig_by("bo", gift: "weld")))
  expect not is_allowed("bo", editor, it => it.operations.remove(each("rip", "bore")))
}

test "posts can't be hidden unless their author is a disabled member" {
  expect not is_allowed("bo", Role.admin.rank(), it => it.hidden_authors.put("ann", ()))
}

test "only its owner can change a bench, even if the other is an admin" {
  expect is_allowed("ann", it => it.benches.put("ann", Private("ann", Bench {})))
  expect not is_allowed("ann", it => it.benches.put("ann", Private("bo", Bench {})))

  (role, planted) = (Role.admin.rank(), Private(each("ann", "bo"), Bench {}))
  expect not is_allowed("bo", role, it => it.benches.put("ann", planted))
  expect not is_allowed("bo", role, it => it.benches.remove("ann"))
}
