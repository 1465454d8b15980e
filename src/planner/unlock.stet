// What one more operation would do for a bench.
import ./reach { Reach }
import ./series { Recipe, Recipes }

// Returns the posts that each operation would bring within reach, counting the jigs that it would
// lead to. An operation that would bring none is left out.
pub fn posts_by_operation(reach: Reach) -> Map<Text, List<Text>> {
  // Only what's beyond reach can change, so the rest needn't be worked out again each time.
  var blocked = Recipes()
  for id, recipe in reach.recipes {
    needs = recipe.needs.filter(need => not reach.operations.has(need))
    if not needs.is_empty() { blocked[id] = Recipe { needs, provides: recipe.provides } }
  }

  var jigs = copy blocked
  jigs.retain((_, recipe) => not recipe.provides.is_empty())

  var unlocked = Map<Text, List<Text>>()
  for operation in Set.of(blocked.values().flat_map(recipe => recipe.needs)) {
    gained = Reach(Set.of([operation]), copy jigs).operations
    for id, recipe in blocked {
      if recipe.needs.all(need => gained.has(need)) {
        unlocked.get_or_insert(operation, []).push(id)
      }
    }
  }

  unlocked
}
