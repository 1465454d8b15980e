import random
import ./letters { letters, recipes_of }
import ./series { Recipe }

// Returns the jigs that are named for each operation that a post needs and the reader lacks.
fn named_for(
  tools: [Text],
  posts: Recipes,
  is_turned_down: fn(Text) -> Bool,
  work: Int = work_per_plan,
) -> Map<Text, WayBack> {
  turned_down = posts.filter((id, _) => is_turned_down(id))
  var allowed = copy posts
  for id, recipe in turned_down { allowed[id] = Recipe { needs: recipe.needs } }
  reach = Reach(Set.of(tools), allowed)
  needs = Set.of(posts.values().flat_map(recipe => recipe.needs)).keys()
  jigs_by_operation(
    reach,
    turned_down,
    needs.filter(it => not reach.operations.has(it)),
    work: work,
  )
}

// The bench has "a", the jigs with small letters are turned down, and "z" is lacking.
fn named(jigs: [(Str, Str, Str)]) -> Text? {
  var posts = recipes_of(jigs)
  posts["P"] = Recipe { needs: ["z"] }
  named_for(letters("a"), posts, id => id == id.lower_ascii())
    .get("z")
    .map(way => way.ids().join(""))
}

test "one of two ways is named, and all of a chain, in order" {
  expect named([("x", "a", "z"), ("y", "a", "z")]) == "x"
  expect named([("y", "c", "z"), ("M", "b", "c"), ("w", "a", "e"), ("x", "a", "b")]) == "xy"
}

test "a jig isn't named if allowed ones could stand in for it, however many that takes" {
  expect named([
    ("x", "a", "c"), ("y", "a", "b"), ("M", "b", "d"), ("N", "d", "c"), ("O", "bc", "z"),
  ]) == "y"
}

test "none is named if they wouldn't be enough" {
  expect named([("x", "b", "z"), ("y", "z", "b"), ("w", "a", "c")]) is none
}

// The model builds whatever it can until nothing changes.
fn covered_by(tools: [Text], posts: Recipes, may_use: fn(Text) -> Bool) -> Set<Text> {
  var covered = Set.of(tools)
  loop {
    before = covered.size
    for id, jig in posts {
      if may_use(id) and jig.needs.all(it => covered.has(it)) { covered.extend(jig.provides) }
    }

    if covered.size == before { return covered }
  }
}

// Draws a board, and checks each operation against the model. Returns how many were skipped.
fn skipped_on_drawn_board(
  edit rng: random.Rng,
  operation_count: Size,
  jig_count: Size,
  work: Int,
) -> Size {
  var posts = Recipes(), turned_down = Set<Text>()
  operations: List<Text> = List.filled_by(operation_count, i => "{i}")
  (tools, share) = (operations[..2], rng.float())
  for i in 0..jig_count {
    needs = rng.sample(operations[..min(i + 3, operations.size)], rng.between(1, 3))
    posts["jig {i}"] = Recipe { needs, provides: rng.sample(operations, rng.between(1, 2)) }
    if rng.chance(share) { turned_down.add("jig {i}") }
  }

  posts["project"] = Recipe { needs: operations }
  found = named_for(tools, posts, id => turned_down.has(id), work: work)
  with_none = covered_by(tools, posts, id => not turned_down.has(id))
  with_all = covered_by(tools, posts, _ => true)
  for operation in operations {
    expect found.has(operation) == (with_all.has(operation) and not with_none.has(operation))
    some(:named(ids)) = found.get(operation) else continue
    expect ids.all(id => turned_down.has(id)) and Set.of(ids).size == ids.size
    expect covered_by(tools, posts, id => ids.has(id) or not turned_down.has(id)).has(operation)
    for spare in ids {
      without =
        covered_by(tools, posts, id => id != spare and (ids.has(id) or not turned_down.has(id)))
      expect not without.has(operation)
    }
  }

  found.count((_, way) => way is :skipped)
}

test "on any board, jigs are named just if they're enough, and none is spare" (seed: Int) {
  var rng = random.new(seed)
  (operations, jigs) = (rng.between(4, 30), rng.between(1, 60))

  // Within the limit on naming, it goes on even with no work to spend.
  expect skipped_on_drawn_board(edit rng, operations, jigs, 0) == 0
  expect skipped_on_drawn_board(edit rng, operations + 30, jigs + 60, work_per_plan) == 0
}

test "wherever it stops, what it has named is right, and it says what it skipped" (seed: Int) {
  var rng = random.new(seed)
  work = rng.below(60 * work_per_name)
  _ = skipped_on_drawn_board(edit rng, 50, 100, work)
}

// Each jig needs the one before it, and they're all turned down. The farthest is asked for first.
fn chain_of(length: Size, work: Int) -> Map<Text, WayBack> {
  var posts = Recipes()
  posts["project"] = Recipe { needs: List.filled_by(length, i => "{length - i}") }
  for i in 1..=length {
    posts["jig {i}"] = Recipe { needs: ["{i - 1}"], provides: ["{i}"] }
  }

  named_for(["0"], posts, id => id != "project", work: work)
}

test "it only stops over the limit, and then the nearest operations are the ones that are named" {
  expect chain_of(30, 0).all((operation, way) => way.ids().size == operation.to_int())

  found = chain_of(31, 8 * work_per_name)
  expect found.size == 31 and found.count((_, way) => way is :skipped) == 28
  expect found["3"] == :named(["jig 1", "jig 2", "jig 3"])
}
