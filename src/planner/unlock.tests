import ./plan
import ./series { Recipe, Recipes }

type Few = Int where 0 <= it < 6

test "an operation unlocks just what ticking it would bring within reach" (
  tool: Few,
  extra: Few,
  posts: List<(Few, Few, Few)>,
) {
  var recipes = Recipes()
  for i, (first, second, gift) in posts {
    recipes["post {i}"] = Recipe { needs: ["{first}", "{second}"], provides: ["{gift}"] }
  }

  (tools, more_tools): (List<Text>, List<Text>) = (["{tool}"], ["{tool}", "{extra}"])
  (before, after) = (Reach(Set.of(tools), recipes), Reach(Set.of(more_tools), recipes))
  expected = recipes.keys().filter(id => {
    plan.standing(before, recipes[id].needs) is :out_of_reach
      and plan.standing(after, recipes[id].needs) is not :out_of_reach
  })

  expect (posts_by_operation(before).get("{extra}") else []) == expected
}
