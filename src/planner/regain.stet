// Which of the jigs that a member turned down would give them an operation that they lack.
import ./network { Network }
import ./reach { Reach }
import ./series { Recipes }

// `turned_down` has those jigs as they were posted. For each lacking operation that they would lead
// to, this returns some of them that are enough, if any other jig may be used too. None of those
// could be left out, though they may not be the fewest.
pub fn jigs_by_operation(
  reach: Reach,
  turned_down: Recipes,
  lacking: [Text],
) -> Map<Text, List<Text>> {
  claim every _, ids in result {
    every id in ids { turned_down.has(id) }
  }

  var recipes = copy reach.recipes
  for id, recipe in turned_down { recipes[id] = recipe }
  needed = Set.of(recipes.values().flat_map(recipe => recipe.needs))

  // A jig that needs all that it provides can't help, and would slow every try.
  recipes.retain((_, recipe) => recipe.provides.any(it => not recipe.needs.has(it)))
  network = Network(reach.operations, recipes, needed)
  ladder = Ladder(network, network.jigs.map(jig => not turned_down.has(jig.id)))

  goals = network.operations_of(lacking)
  var answers = Map<Size, List<Size>>()
  for goal in goals {
    invariant every _, jigs in answers {
      every jig in jigs { ladder.jigs.has(jig) }
    }

    if answers.has(goal) { continue }
    var alike = copy goals
    jigs = ladder.enough_for(goal, edit alike, network) else continue
    for other in alike {
      invariant every _, answer in answers {
        every jig in answer { ladder.jigs.has(jig) }
      }

      answers[other] = jigs
    }
  }

  var found = Map<Text, List<Text>>()
  for operation in lacking {
    invariant every _, ids in found {
      every id in ids { turned_down.has(id) }
    }

    [goal] = network.operations_of([operation]) else panic("a post needs it, and it's beyond reach")
    if answers.get(goal) is some(jigs) { found[operation] = network.ids_of(jigs) }
  }

  found
}

// What's gained by bringing back one jig after another, and building all the allowed ones that each
// leads to. `rungs[n]` has what's covered with the first n of `jigs`. Every operation shares this,
// since a long build list can lack hundreds.
type Ladder { is_allowed: List<Bool>, jigs: List<Size>, rungs: List<List<Bool>> }

fn Ladder.new(network: Network, take is_allowed: List<Bool>) -> Ladder {
  claim every jig in result.jigs { jig < is_allowed.size and not is_allowed[jig] }

  // Starting from those that are within reach puts the nearest jigs first, so fewer are named.
  nearest = List
    .filled_by(network.jigs.size, it => Size(it))
    .filter(it => network.jigs[it].needs.is_empty())
  var everything = network.no_operations()
  order = network.build(edit everything, nearest, _ => true)

  var covered = network.no_operations(), jigs = List<Size>(), rungs: List<List<Bool>> = [covered]
  for jig in order {
    if is_allowed[jig] or not network.jigs[jig].adds_to(covered) { continue }
    _ = network.build(edit covered, [jig], it => it == jig or is_allowed[it])
    jigs.push(jig)
    rungs.push(covered)
  }

  Ladder { is_allowed, jigs, rungs }
}

// Returns the jigs in the order to build them, or none if all of them together aren't enough. It
// narrows `alike` to the operations that fare just as the goal does, and so have the same answer.
fn Ladder.enough_for(self, goal: Size, edit alike: List<Size>, network: Network) -> List<Size>? {
  claim if result is some(jigs) {
    every jig in jigs { @jigs.has(jig) }
  }

  // The chosen jigs reach the goal from this rung, and from none below it. So the jig that leads up
  // to it is needed, even with all of those before it.
  var rung = try @rungs.find_where(covered => covered[goal])
  alike.retain(it => @rungs[rung][it] and not @rungs[rung - 1][it])
  var chosen = List<Size>(), is_usable = copy @is_allowed
  while rung > 0 {
    rung -= 1
    chosen.push(@jigs[rung])
    is_usable[@jigs[rung]] = true

    // This is a binary search, after two guesses that settle a chain: that the lowest rung from
    // which this jig can be built will do, and that the one below it won't.
    newest = network.jigs[@jigs[rung]]
    var low = 0, tries = 0
    while low < rung {
      start = match tries {
        0 => @rungs[..rung - 1].partition_point(covered => not newest.can_be_built(covered))
        1 => rung - 1
        else => (low + rung) / 2
      }

      var reached = copy @rungs[start]
      _ = network.build(edit reached, chosen, jig => is_usable[jig])
      alike.retain(it => reached[it] == reached[goal])
      if reached[goal] { rung = start } else { low = start + 1 }
      tries += 1
    }
  }

  chosen.reversed()
}
