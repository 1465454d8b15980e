// What one more operation would do for a bench.
import ./network { Network }
import ./reach { Reach }

// Returns the posts that each operation would bring within reach, counting the jigs that it would
// lead to. An operation that would bring none is left out.
pub fn posts_by_operation(reach: Reach) -> Map<Text, List<Text>> {
  // Only what's beyond reach can change. One network of that serves every operation, and lets each
  // look at just the jigs that it leads to.
  needed = Set.of(reach.recipes.values().flat_map(recipe => recipe.needs))
  network = Network(reach.operations, reach.recipes, needed)
  blocked = reach.recipes
    .map((id, recipe) => (Text(id), network.operations_of(recipe.needs)))
    .filter(((_, lacking)) => not lacking.is_empty())

  var unlocked = Map<Text, List<Text>>()
  for operation in needed {
    [number] = network.operations_of([operation]) else continue  // It's already within reach.
    var gained = network.no_operations()
    gained[number] = true
    _ = network.build(edit gained, network.users[number], _ => true)
    for (id, lacking) in blocked {
      if lacking.all(need => gained[need]) { unlocked.get_or_insert(operation, []).push(id) }
    }
  }

  unlocked
}
