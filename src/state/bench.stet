// What a bench can do, and which of its jigs gives it each operation.
part of state

pub spec fn Bench.can_do(self, operation_id: Text) -> Bool {
  @tools.has(operation_id) or any _, jig in @built { jig.provides.has(operation_id) }
}

// All that it can do with no more jigs.
pub fn Bench.operations(self) -> Set<Text> {
  claim every id: Text { result.has(id) == @can_do(id) }

  var all = copy @tools
  for _, jig in @built { all.add_all(jig.provides) }
  all
}

// The title of the earliest built jig that provides an operation.
pub fn Bench.jig_for(self, operation_id: Text) -> Text? {
  claim (result is none) == every _, jig in @built { not jig.provides.has(operation_id) }
  claim if result is some(title) { @is_earliest_for(operation_id, title) }

  for _, jig in @built {
    if jig.provides.has(operation_id) { return jig.title }
  }

  none
}

pub spec fn Bench.is_earliest_for(self, operation_id: Text, title: Text) -> Bool {
  any i in 0..@built.size {
    @built.value_at(i).title == title
      and @built.value_at(i).provides.has(operation_id)
      and every earlier in 0..i { not @built.value_at(earlier).provides.has(operation_id) }
  }
}

// Whether it has this jig already, with all of these operations.
pub fn Bench.has_built(self, jig_id: Text, provides: [Text]) -> Bool {
  @built.get(jig_id) is some(jig) and provides.all(id => jig.provides.has(id))
}
