// What it means for a series of jigs to work. The planner's claims are written in these terms.

// A post as the planner sees it. A project provides nothing, and nor does a jig that's turned down.
pub data Recipe { needs: List<Text>, provides: List<Text> = [] }

// Every post's recipe, by its id. A series is a list of those ids.
pub type Recipes = Map<Text, Recipe>

// Whether the tools can do an operation, or one of the first `count` steps provides it.
pub spec fn is_covered(
  operation: Text,
  tools: Set<Text>,
  recipes: Recipes,
  steps: [Text],
  count: Int,
) -> Bool {
  tools.has(operation) or any i in 0..min(count, steps.size) {
    recipes.get(steps[i]) is some(jig) and jig.provides.has(operation)
  }
}

// Whether all that each step needs is covered by the tools or an earlier step.
pub spec fn is_in_order(tools: Set<Text>, recipes: Recipes, steps: [Text]) -> Bool {
  every i in 0..steps.size {
    recipes.get(steps[i]) is some(jig)
      and every need in jig.needs { is_covered(need, tools, recipes, steps, i) }
  }
}

pub spec fn has_no_repeats(steps: [Text]) -> Bool {
  every j in 0..steps.size {
    every i in 0..j { steps[i] != steps[j] }
  }
}

// Whether the steps can be built as they're listed, once each, and then cover all the goals.
pub spec fn achieves(tools: Set<Text>, recipes: Recipes, steps: [Text], goals: [Text]) -> Bool {
  is_in_order(tools, recipes, steps)
    and has_no_repeats(steps)
    and every goal in goals { is_covered(goal, tools, recipes, steps, steps.size) }
}
