// Why what the search promises about numbered jigs holds for a plan.
part of plan

proof fn search_misses_nothing(count: Size, reach: Reach, goals: [Text]) {
  require every goal in goals { reach.operations.has(goal) }
  require shortest.is_least(count, reach.network, reach.network.operations_of(goals))
  claim takes_at_least(count, reach, goals)

  prove every steps: List<Text> {
    if is_in_order(reach.tools, reach.recipes, steps) and covers(steps, reach, goals) {
      count <= steps.size
    }
  } by {
    if steps.size < count {
      reach.misses_nothing(steps, steps.size)
      reach.network.has_way(reach.tools, reach.recipes, reach.operations, steps, goals, count - 1)
    }
  }
}

proof fn search_spares_nothing(jigs: [Size], planned: [Text], reach: Reach, goals: [Text]) {
  require every goal in goals { reach.operations.has(goal) }
  require is_trim(jigs, reach.network, reach.network.operations_of(goals))
  require planned.size == jigs.size
    and every i, jig in jigs { planned[i] == reach.network.jigs[jig].id }
  claim has_none_to_spare(planned, reach, goals)

  prove every steps: List<Text> {
    if is_in_order(reach.tools, reach.recipes, steps)
        and covers(steps, reach, goals)
        and every step in steps { planned.has(step) } {
      every step in planned { steps.has(step) }
    }
  } by {
    reach.misses_nothing(steps, steps.size)
    reach.network.has_way(reach.tools, reach.recipes, reach.operations, steps, goals, steps.size)
    reach.network.numbers_agree(reach.tools, reach.recipes, reach.operations, jigs, planned, steps)
  }
}

// If a jig were in its own plan, the steps before it would be enough.
proof fn would_be_spare(id: Text, planned: List<Text>, reach: Reach) {
  require is_in_order(reach.tools, reach.recipes, planned) and reach.recipes.has(id)
  require has_none_to_spare(planned, reach, reach.recipes[id].needs)
  claim not planned.has(id)

  if planned.find(id) is some(at) {
    prove is_in_order(reach.tools, reach.recipes, planned[..at])
    prove covers(planned[..at], reach, reach.recipes[id].needs)
  }
}
