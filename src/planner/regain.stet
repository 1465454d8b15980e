// Which of the jigs that a member turned down would give them an operation that they lack.
import ./estimate { Effort, GaveUp }
import ./network { Network }
import ./reach { Reach }
import ./series { Recipes }

// The turned-down jigs that would give one operation. It's `skipped` if there are some, but naming
// them would have taken too long.
pub type WayBack = named(List<Text>) | skipped

pub fn WayBack.ids(self) -> List<Text> {
  if self is :named(ids) { ids } else { [] }
}

// A step of work is one look at one jig or operation, and this many take up to 0.3 seconds.
const work_per_plan = 15_000_000

// A browser takes about this long to draw a name, even one that took no work to find.
const work_per_name = 3000

// The limit on naming turned-down jigs, within which nothing is skipped. It's written in terms of
// the posts, and apart from `can_name_all`, the test that the code makes.
pub spec fn is_within_naming_limit(
  allowed: Recipes,
  turned_down: Recipes,
  operations: [Text],
  jig_ids: [Text],
) -> Bool {
  operations.size <= 30
    and jig_ids.size <= 60
    and are_among(allowed, operations, jig_ids)
    and are_among(turned_down, operations, jig_ids)
}

spec fn are_among(posts: Recipes, operations: [Text], jig_ids: [Text]) -> Bool {
  every id, post in posts {
    every need in post.needs { operations.has(need) }
      and (post.provides.is_empty() or jig_ids.has(id))
  }
}

// `turned_down` has those jigs as they were posted. For each lacking operation that they would lead
// to, this names some of them that are enough, if any other jig may be used too. None of those
// could be left out, though they may not be the fewest. Beyond the limit on naming them, it
// skips the operations that are left once it has done `work`.
pub fn jigs_by_operation(
  reach: Reach,
  turned_down: Recipes,
  lacking: [Text],
  work: Int = work_per_plan,
) -> Map<Text, WayBack> {
  claim every _, way in result {
    every id in way.ids() { turned_down.has(id) }
  }

  claim every operations: List<Text>, jig_ids: List<Text> {
    if is_within_naming_limit(reach.recipes, turned_down, operations, jig_ids) {
      every _, way in result { way is not :skipped }
    }
  }

  var recipes = copy reach.recipes
  for id, recipe in turned_down {
    invariant every it, post in recipes {
      reach.recipes.get(it) == post or turned_down.get(it) == post
    }

    recipes[id] = recipe
  }

  needed = Set.of(recipes.values().flat_map(recipe => recipe.needs))

  // A jig that needs all that it provides can't help, and would slow every try.
  recipes.retain((_, recipe) => recipe.provides.any(it => not recipe.needs.has(it)))
  network = Network(reach.operations, recipes, needed)
  ladder = Ladder(network, network.jigs.map(jig => not turned_down.has(jig.id)))

  can_name_all = network.operation_count() <= 30 and network.jigs.size <= 60
  prove every operations: List<Text>, jig_ids: List<Text> {
    if is_within_naming_limit(reach.recipes, turned_down, operations, jig_ids) { can_name_all }
  } by {
    if is_within_naming_limit(reach.recipes, turned_down, operations, jig_ids) {
      prove every it in needed { operations.has(it) }
      prove are_among(recipes, operations, jig_ids)
      prove every jig in network.jigs { jig_ids.has(jig.id) }
      network.is_no_larger(reach.operations, recipes, needed, operations, jig_ids)
    }
  }

  var effort: Effort = if can_name_all { :unlimited } else { :left(work) }
  var answers = Map<Size, List<Size>>()
  ladder.answer(
    network.operations_of(lacking),
    network,
    edit answers,
    edit effort,
  ) catch GaveUp(_) {}

  var found = Map<Text, WayBack>()
  for operation in lacking {
    invariant if can_name_all {
      every _, way in found { way is not :skipped }
    }

    [goal] = network.operations_of([operation]) else panic("a post needs it, and it's beyond reach")
    if ladder.rung_for(goal) is none { continue }
    found[operation] = if answers.get(goal) is some(jigs) {
      :named(network.ids_of(jigs))
    } else {
      :skipped
    }
  }

  found
}

// What's gained by using one turned-down jig after another, and building all the allowed ones that
// each leads to. `rungs[n]` has what's covered with the first n of `jigs`. Every operation shares
// this, since a long build list can lack hundreds.
type Ladder { is_allowed: List<Bool>, jigs: List<Size>, rungs: List<List<Bool>> }

fn Ladder.new(network: Network, take is_allowed: List<Bool>) -> Ladder {
  claim every jig in result.jigs { jig < is_allowed.size and not is_allowed[jig] }

  // Starting from those that are within reach puts the nearest jigs first, so fewer are named.
  nearest = List
    .filled_by(network.jigs.size, it => Size(it))
    .filter(it => network.jigs[it].needs.is_empty())
  var everything = network.no_operations()
  order = network.build(edit everything, nearest, _ => true)

  var covered = network.no_operations(), jigs = List<Size>(), rungs: List<List<Bool>> = [covered]
  for jig in order {
    if is_allowed[jig] or not network.jigs[jig].adds_to(covered) { continue }
    _ = network.build(edit covered, [jig], it => it == jig or is_allowed[it])
    jigs.push(jig)
    rungs.push(covered)
  }

  Ladder { is_allowed, jigs, rungs }
}

// The lowest rung that has an operation, or none if all the jigs together aren't enough.
fn Ladder.rung_for(self, operation: Size) -> Size? {
  rung = @rungs.partition_point(covered => not covered[operation])
  if rung < @rungs.size { rung } else { none }
}

// Finds the jigs for each goal that's on the ladder. It starts with the nearest, which take the
// least work and are of the most use, in case it gives up.
fn Ladder.answer(
  self,
  goals: [Size],
  network: Network,
  edit answers: Map<Size, List<Size>>,
  edit effort: Effort,
) {
  claim if old effort is :unlimited { succeeds }
  claim if succeeds {
    every goal in goals { @rung_for(goal) is none or answers.has(goal) }
  }

  claim every goal, jigs in answers {
    (old answers).has(goal) or every jig in jigs { @jigs.has(jig) }
  }

  var by_rung = List.filled(@rungs.size, List<Size>())
  for done, goal in goals {
    invariant by_rung.size == @rungs.size
    invariant every it in goals[..done] {
      if @rung_for(it) is some(rung) { by_rung[rung].has(it) }
    }

    if @rung_for(goal) is some(rung) { by_rung[rung].push(goal) }
  }

  for rung, neighbors in by_rung {
    invariant if old effort is :unlimited { effort is :unlimited }
    invariant every lower in 0..rung {
      every it in by_rung[lower] { answers.has(it) }
    }

    for done, goal in neighbors {
      invariant if old effort is :unlimited { effort is :unlimited }
      invariant every lower in 0..rung {
        every it in by_rung[lower] { answers.has(it) }
      }

      invariant every it in neighbors[..done] { answers.has(it) }

      if answers.has(goal) { continue }
      var alike = copy neighbors
      jigs = @enough_for(goal, rung, edit alike, network, edit effort)
      spec before = answers
      for at, other in alike {
        invariant if old effort is :unlimited { effort is :unlimited }
        invariant every it: Size {
          if before.has(it) or alike[..at].has(it) { answers.has(it) }
        }

        effort.spend(jigs.size * work_per_name)
        answers[other] = jigs
      }
    }
  }
}

// Returns the jigs for a goal that's first covered at the rung `top`, in the order to build them.
// It narrows `alike` to the operations that fare just as the goal does, and so have the same
// answer.
fn Ladder.enough_for(
  self,
  goal: Size,
  top: Size,
  edit alike: List<Size>,
  network: Network,
  edit effort: Effort,
) -> List<Size> {
  claim if old effort is :unlimited { succeeds and effort is :unlimited }
  claim if succeeds {
    every jig in result { @jigs.has(jig) } and alike.has(goal) == (old alike).has(goal)
  }

  // The chosen jigs reach the goal from this rung, and from none below it. So the jig that leads up
  // to it is needed, even with all of those before it.
  var rung = top, chosen = List<Size>(), is_usable = copy @is_allowed
  effort.spend(is_usable.size + alike.size)
  while rung > 0 {
    rung -= 1
    chosen.push(@jigs[rung])
    is_usable[@jigs[rung]] = true

    // This is a binary search, after two guesses that settle a chain: that the lowest rung from
    // which this jig can be built will do, and that the one below it won't.
    newest = network.jigs[@jigs[rung]]
    var low = 0, tries = 0
    while low < rung {
      start = match tries {
        0 => @rungs[..rung - 1].partition_point(covered => not newest.can_be_built(covered))
        1 => rung - 1
        else => (low + rung) / 2
      }

      var reached = copy @rungs[start]
      _ = network.build(edit reached, chosen, jig => is_usable[jig])
      effort.spend(chosen.size + alike.size + work_between(@rungs[start], reached, network))
      alike.retain(it => reached[it] == reached[goal])
      if reached[goal] { rung = start } else { low = start + 1 }
      tries += 1
    }
  }

  chosen.reversed()
}

// Building looks at each jig that needs an operation which it has just covered.
fn work_between(before: [Bool], after: [Bool], network: Network) -> Size {
  var work = after.size
  for operation, users in network.users {
    if after[operation] and not before[operation] { work += users.size }
  }

  work
}
