// Everything that one member's tools can lead to, by building every jig that would help.
import ./network { Network }
import ./series { has_no_repeats, is_covered, is_in_order, Recipe, Recipes }

pub type Reach {
  pub readonly tools: Set<Text>,
  pub readonly recipes: Recipes,
  pub readonly order: List<Text>,  // the jigs that were built
  pub readonly operations: Set<Text>,
  pub readonly network: Network,
}
  claim is_in_order(@tools, @recipes, @order) and has_no_repeats(@order)
  claim every operation: Text {
    @operations.has(operation) == is_covered(operation, @tools, @recipes, @order, @order.size)
  }
  // No jig that could be built would add anything.
  claim every _, jig in @recipes { not is_worth_building(jig, @operations) }
  claim @network.mirrors(@tools, @recipes, @operations)
  claim @network.adds_nothing(@tools, @recipes, @operations)

fn is_worth_building(jig: Recipe, operations: Set<Text>) -> Bool {
  jig.provides.any(it => not operations.has(it)) and jig.needs.all(it => operations.has(it))
}

pub fn Reach.new(take tools: Set<Text>, take recipes: Recipes) -> Reach {
  claim identical(result.tools, tools) and identical(result.recipes, recipes)

  var order = List<Text>(), operations = copy tools
  loop {
    invariant is_in_order(tools, recipes, order) and has_no_repeats(order)
    invariant every operation: Text {
      operations.has(operation) == is_covered(operation, tools, recipes, order, order.size)
    }

    (id, jig) = next_jig(recipes, operations) else break
    operations.extend(jig.provides)
    order.push(id)
  }

  network = Network(tools, recipes, operations)
  Reach { tools, recipes, order, operations, network }
}

fn next_jig(recipes: Recipes, operations: Set<Text>) -> (Text, Recipe)? {
  for id, jig in recipes {
    if is_worth_building(jig, operations) { return (id, jig) }
  }

  none
}

// No series of jigs, however long, covers an operation that isn't within reach.
pub proof fn Reach.misses_nothing(self, steps: [Text], count: Size) {
  require is_in_order(@tools, @recipes, steps) and count <= steps.size
  claim every operation: Text {
    if is_covered(operation, @tools, @recipes, steps, count) { @operations.has(operation) }
  }

  if count > 0 { @misses_nothing(steps, count - 1) }
}
