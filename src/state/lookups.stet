// How other modules find rows by an index, and get at their caller's row of a private table.
part of state

// ## By an index

// How many people have a name, including those who are disabled or only invited.
pub fn State.people_called(self, name: Str) -> Int {
  @names.count_by(it => it.name, name_key(name))
}

pub fn State.is_called(self, member_id: Str, name: Str) -> Bool {
  @names.get(member_id) is some(theirs) and name_key(theirs) == name_key(name)
}

// The ids of the operations that have a name.
pub fn State.operations_called(self, name: Str) -> List<Text> {
  claim every id: Text {
    result.has(id) == (@operations.row(id) is some(it) and name_key(it.name) == name_key(name))
  }

  @operations.all_with_key(it => it.name, name_key(name)).keys()
}

// How many posts need or provide an operation, including those that are hidden.
pub fn State.uses_of(self, operation_id: Str) -> Int {
  // The rule that keeps an operation in use on the list relies on this.
  claim if result == 0 {
    every id: Text {
      if @posts.row(id) is some(post) { not post.names(operation_id) }
    }
  }

  @posts.count_by(it => it.operation, operation_id)
}

// ## The caller's own rows
// main.stet lists the calls that may read these rows, so a new way to read one needs a claim there.

pub fn State.own_deleted_post(self, user: User) -> DeletedPost? { @deleted_posts.get(user.id) }

// This takes the place of the one that they deleted before.
pub fn State.keep_deleted_post(edit self, user: User, take deleted: DeletedPost) {
  @deleted_posts.put(user.id, deleted)
}

pub fn State.forget_deleted_post(edit self, user: User) { @deleted_posts.remove(user.id) }

pub fn State.own_bench_row(self, user: User) -> Private<Bench>? { @benches.get(user.id) }

pub fn State.save_own_bench(edit self, user: User, take bench: Bench) {
  @benches.put(user.id, Private(user.id, bench))
}
