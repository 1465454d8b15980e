// Why a search of the numbered jigs speaks for every series of posts.
part of network

// Any series that covers the goals is a way to them, so a search that finds no way has missed none.
pub proof fn Network.has_way(
  self,
  tools: Set<Text>,
  recipes: Recipes,
  within_reach: Set<Text>,
  steps: [Text],
  goals: [Text],
  most: Size,
) {
  require @mirrors(tools, recipes, within_reach)
  require is_in_order(tools, recipes, steps) and steps.size <= most
  require every goal in goals { is_covered(goal, tools, recipes, steps, steps.size) }
  require every operation: Text {
    if is_covered(operation, tools, recipes, steps, steps.size) { within_reach.has(operation) }
  }

  claim is_way(Kit { jigs: @jigs_of(steps) }, self, @operations_of(goals), @no_operations(), most)

  prove every zone: List<Size> {
    if is_zone(zone, @operations_of(goals), @no_operations()) {
      any jig in @jigs_of(steps) { enters(self, jig, zone) }
    }
  } by {
    @stays_outside(tools, recipes, within_reach, steps, zone, steps.size)
  }
}

// Until one of its jigs enters a zone, a series covers nothing in it.
proof fn Network.stays_outside(
  self,
  tools: Set<Text>,
  recipes: Recipes,
  within_reach: Set<Text>,
  steps: [Text],
  zone: [Size],
  count: Size,
) {
  require @mirrors(tools, recipes, within_reach)
  require is_in_order(tools, recipes, steps) and count <= steps.size
  require every operation: Text {
    if is_covered(operation, tools, recipes, steps, steps.size) { within_reach.has(operation) }
  }

  claim any jig in @jigs_of(steps) { enters(self, jig, zone) }
    or every operation, number in @operation_numbers {
      if is_covered(operation, tools, recipes, steps, count) { not zone.has(number) }
    }

  if count > 0 {
    @stays_outside(tools, recipes, within_reach, steps, zone, count - 1)
    id = steps[count - 1]
    prove every need in recipes[id].needs { within_reach.has(need) }
    prove is_listed(id, recipes[id], within_reach, @operation_numbers, @jigs, @jig_numbers)
    prove if @jig_numbers.get(id) is some(jig) { @jigs_of(steps).has(jig) }
  }
}

// A series that works with numbers works with the posts that they stand for.
pub proof fn Network.works_as_posted(
  self,
  tools: Set<Text>,
  recipes: Recipes,
  within_reach: Set<Text>,
  jigs: [Size],
  steps: [Text],
  goals: [Text],
) {
  require @adds_nothing(tools, recipes, within_reach)
  require every goal in goals { within_reach.has(goal) }
  require @achieves(jigs, @operations_of(goals))
  require steps.size == jigs.size and every i, jig in jigs { steps[i] == @jigs[jig].id }
  claim series.achieves(tools, recipes, steps, goals)

  prove every count in 0..=jigs.size {
    every operation, number in @operation_numbers {
      if @gives(jigs, count, number) { is_covered(operation, tools, recipes, steps, count) }
    }
  }

  prove has_no_repeats(steps)
  prove is_in_order(tools, recipes, steps)
}

// A series that has only some jigs' posts has just the numbers of those that it has.
pub proof fn Network.numbers_agree(
  self,
  tools: Set<Text>,
  recipes: Recipes,
  within_reach: Set<Text>,
  jigs: [Size],
  steps: [Text],
  other: [Text],
) {
  require @adds_nothing(tools, recipes, within_reach)
  require steps.size == jigs.size
    and every i, jig in jigs { jig < @jigs.size and steps[i] == @jigs[jig].id }
  require every step in other { steps.has(step) }
  claim every jig in @jigs_of(other) { jigs.has(jig) and other.has(@jigs[jig].id) }
}

// It has no more operations than jigs could add, and no more jigs than there are posts for.
pub proof fn Network.is_no_larger(
  self,
  tools: Set<Text>,
  recipes: Recipes,
  within_reach: Set<Text>,
  operations: [Text],
  ids: [Text],
) {
  require @adds_nothing(tools, recipes, within_reach)
  require every it in within_reach { tools.has(it) or operations.has(it) }
  require every jig in @jigs { ids.has(jig.id) }
  claim @operation_count() <= operations.size and @jigs.size <= ids.size

  pigeonhole(@operation_numbers.keys(), it => it, operations)
  pigeonhole(@jigs, jig => jig.id, ids)
}

// A jig's needs and gifts are its post's, without those that the tools cover.
pub proof fn Network.is_no_wider(
  self,
  tools: Set<Text>,
  recipes: Recipes,
  within_reach: Set<Text>,
  jig: Jig,
  counts: fn(Text) -> Bool,
) {
  require @adds_nothing(tools, recipes, within_reach) and @jigs.has(jig)
  require every it: Text { counts(it) == (within_reach.has(it) and not tools.has(it)) }
  claim recipes.get(jig.id) is some(recipe)
    and recipe.needs.all(it => within_reach.has(it))
    and recipe.provides.any(counts)
    and jig.needs.size == recipe.needs.count(counts)
    and jig.provides.size == recipe.provides.count(counts)

  count_same(recipes[jig.id].needs, counts, it => @operation_numbers.has(it))
  count_same(recipes[jig.id].provides, counts, it => @operation_numbers.has(it))
}
