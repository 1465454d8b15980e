// Which jigs a member should build for a post, and which operations they'd still lack.
import ../../share/standing { Standing }
import ./fewest_limit { is_within_fewest_limit }
import ./reach { Reach }
import ./series { achieves, has_no_repeats, is_covered, is_in_order }
import ./shortest
import ./trim { is_trim }

part proofs/plan

// `steps` has the ids of the jigs, in the order to build them. They cover all that's needed, apart
// from the operations in `lacking`. Unless `is_fewest`, there may be a shorter series that does.
pub data Plan { steps: List<Text>, lacking: List<Text>, is_fewest: Bool }

// The promises that every plan keeps.
pub spec fn is_sound(plan: Plan, reach: Reach, needs: [Text]) -> Bool {
  is_in_order(reach.tools, reach.recipes, plan.steps)
    and has_no_repeats(plan.steps)
    and are_jigs(plan.steps, reach)
    and every need in needs {
      plan.lacking.has(need)
        or is_covered(need, reach.tools, reach.recipes, plan.steps, plan.steps.size)
    }
    and every operation in plan.lacking { needs.has(operation) and is_beyond(reach, operation) }
}

// A post that provides nothing is never a step.
spec fn are_jigs(steps: [Text], reach: Reach) -> Bool {
  every step in steps {
    reach.recipes.get(step) is some(jig) and not jig.provides.is_empty()
  }
}

// If a plan says that it has the fewest jigs, no shorter series would cover what's within reach.
spec fn is_honest(plan: Plan, reach: Reach, needs: [Text]) -> Bool {
  if plan.is_fewest { takes_at_least(plan.steps.size, reach, needs) }
}

// No jig of a plan could be left out, even if the others were built in another order.
spec fn has_none_to_spare(planned: [Text], reach: Reach, needs: [Text]) -> Bool {
  every steps: List<Text> {
    if is_in_order(reach.tools, reach.recipes, steps)
        and covers(steps, reach, needs)
        and every step in steps { planned.has(step) } {
      every step in planned { steps.has(step) }
    }
  }
}

spec fn takes_at_least(count: Size, reach: Reach, needs: [Text]) -> Bool {
  every steps: List<Text> {
    if is_in_order(reach.tools, reach.recipes, steps) and covers(steps, reach, needs) {
      count <= steps.size
    }
  }
}

// Whether a series covers all the needs that any series could.
spec fn covers(steps: [Text], reach: Reach, needs: [Text]) -> Bool {
  every need in needs {
    if reach.operations.has(need) {
      is_covered(need, reach.tools, reach.recipes, steps, steps.size)
    }
  }
}

// Whether no series of jigs at all would cover this operation.
spec fn is_beyond(reach: Reach, operation: Text) -> Bool {
  every steps: List<Text> {
    not (is_in_order(reach.tools, reach.recipes, steps)
      and is_covered(operation, reach.tools, reach.recipes, steps, steps.size))
  }
}

pub spec fn agrees_with(plan: Plan, expected: Standing) -> Bool {
  match expected {
    :ready => plan.lacking.is_empty() and plan.steps.is_empty()
    :after_jigs => plan.lacking.is_empty() and not plan.steps.is_empty()
    :out_of_reach => not plan.lacking.is_empty()
  }
}

// This is quicker than making a plan, and each plan is proved to agree with it.
pub fn standing(reach: Reach, needs: [Text]) -> Standing {
  claim (result is :ready) == every need in needs { reach.tools.has(need) }

  if needs.all(need => reach.tools.has(need)) { return :ready }
  if needs.all(need => reach.operations.has(need)) { :after_jigs } else { :out_of_reach }
}

pub fn for_post(reach: Reach, id: Text) -> Plan {
  require reach.recipes.has(id)
  spec wanted = reach.recipes[id].needs
  claim is_sound(result, reach, wanted) and agrees_with(result, standing(reach, wanted))
  claim is_honest(result, reach, wanted) and has_none_to_spare(result.steps, reach, wanted)
  claim if is_within_fewest_limit(reach) { result.is_fewest }

  // No jig helps build itself.
  claim not result.steps.has(id)

  earlier_jigs = reach.order[..reach.order.find(id) else reach.order.size]
  planned = improving_on(earlier_jigs, reach, reach.recipes[id].needs)
  proof would_be_spare(id, planned.steps, reach)
  planned
}

// All that several projects need.
pub fn needs_of(reach: Reach, ids: [Text]) -> List<Text> {
  require ids.all(id => reach.recipes.has(id))
  claim every need: Text {
    result.has(need) == any id in ids { reach.recipes[id].needs.has(need) }
  }

  Set.of(ids.flat_map(id => reach.recipes[id].needs)).keys()
}

// Makes one plan for several projects.
pub fn for_projects(reach: Reach, ids: [Text]) -> Plan {
  require ids.all(id => reach.recipes.has(id))
  spec wanted = needs_of(reach, ids)
  claim is_sound(result, reach, wanted) and agrees_with(result, standing(reach, wanted))
  claim is_honest(result, reach, wanted) and has_none_to_spare(result.steps, reach, wanted)
  claim if is_within_fewest_limit(reach) { result.is_fewest }

  // It has no more jigs than the projects' own plans have between them.
  claim every jigs: List<Text> {
    if has_own_plans(jigs, reach, ids) { result.steps.size <= jigs.size }
  }

  own = following_own_plans(reach, ids)
  prove every jigs: List<Text> {
    if has_own_plans(jigs, reach, ids) { own.size <= jigs.size }
  } by {
    if has_own_plans(jigs, reach, ids) { pigeonhole(own, step => step, jigs) }
  }

  improving_on(own, reach, needs_of(reach, ids))
}

spec fn has_own_plans(jigs: [Text], reach: Reach, ids: [Text]) -> Bool {
  every id in ids {
    reach.recipes.has(id) and every step in for_post(reach, id).steps { jigs.has(step) }
  }
}

// What a member would build by following each project's own plan, and skipping whatever they no
// longer need. However long the list is, this makes at most one plan for each operation.
fn following_own_plans(reach: Reach, ids: [Text]) -> List<Text> {
  require ids.all(id => reach.recipes.has(id))
  claim is_in_order(reach.tools, reach.recipes, result) and has_no_repeats(result)
  claim every id in ids { covers(result, reach, reach.recipes[id].needs) }
  claim every jigs: List<Text> {
    if has_own_plans(jigs, reach, ids) {
      every step in result { jigs.has(step) }
    }
  }

  var steps = List<Text>(), covered = copy reach.tools
  for done, id in ids {
    invariant leads_to(reach, steps, covered)
    invariant every earlier in ids[..done] {
      every need in reach.recipes[earlier].needs {
        covered.has(need) or not reach.operations.has(need)
      }
    }

    invariant every jigs: List<Text> {
      if has_own_plans(jigs, reach, ids) {
        every step in steps { jigs.has(step) }
      }
    }

    needs = reach.recipes[id].needs
    if needs.all(need => covered.has(need) or not reach.operations.has(need)) { continue }
    follow(reach, for_post(reach, id).steps, edit steps, edit covered)
  }

  steps
}

// Adds to `steps` those of another series that provide something new.
fn follow(reach: Reach, other: [Text], edit steps: List<Text>, edit covered: Set<Text>) {
  proved require is_in_order(reach.tools, reach.recipes, other)
  proved require leads_to(reach, steps, covered)
  claim leads_to(reach, steps, covered)
  claim every step in steps { (old steps).has(step) or other.has(step) }
  claim every operation: Text {
    if (old covered).has(operation)
        or is_covered(operation, reach.tools, reach.recipes, other, other.size) {
      covered.has(operation)
    }
  }

  for done, step in other {
    invariant leads_to(reach, steps, covered)
    invariant every operation: Text {
      if (old covered).has(operation)
          or is_covered(operation, reach.tools, reach.recipes, other, done) {
        covered.has(operation)
      }
    }

    provides = reach.recipes[step].provides
    if provides.all(operation => covered.has(operation)) { continue }
    steps.push(step)
    covered.extend(provides)
  }
}

// Whether the steps work, and `covered` has just what the bench can do after them.
spec fn leads_to(reach: Reach, steps: [Text], covered: Set<Text>) -> Bool {
  is_in_order(reach.tools, reach.recipes, steps)
    and has_no_repeats(steps)
    and every operation: Text {
      covered.has(operation) == is_covered(operation, reach.tools, reach.recipes, steps, steps.size)
    }
}

// Makes a plan that's no longer than `known`, a series that covers all the needs within reach.
fn improving_on(known: [Text], reach: Reach, needs: [Text]) -> Plan {
  proved require is_in_order(reach.tools, reach.recipes, known) and has_no_repeats(known)
  proved require covers(known, reach, needs)
  claim is_sound(result, reach, needs) and agrees_with(result, standing(reach, needs))
  claim is_honest(result, reach, needs) and has_none_to_spare(result.steps, reach, needs)
  claim if is_within_fewest_limit(reach) { result.is_fewest }
  claim result.steps.size <= known.size

  goals = needs.filter(need => reach.operations.has(need))
  (steps, is_fewest) = steps_for(reach, goals, known)
  Plan { steps, lacking: lacking(reach, needs), is_fewest }
}

// Returns what the search finds, and whether that's known to be the fewest.
fn steps_for(reach: Reach, goals: [Text], known: [Text]) -> (List<Text>, Bool) {
  proved require achieves(reach.tools, reach.recipes, known, goals)
  proved require every goal in goals { reach.operations.has(goal) }
  claim achieves(reach.tools, reach.recipes, result.0, goals) and result.0.size <= known.size
  claim has_none_to_spare(result.0, reach, goals) and are_jigs(result.0, reach)
  claim result.0.is_empty() == every goal in goals { reach.tools.has(goal) }
  claim if is_within_fewest_limit(reach) { result.1 }
  claim if result.1 { takes_at_least(result.0.size, reach, goals) }

  if goals.all(goal => reach.tools.has(goal)) { return ([], true) }
  prove if is_within_fewest_limit(reach) { shortest.can_search_fully(reach.network) } by {
    fewest_limit.search_is_unlimited(reach)
  }

  network = reach.network
  found = shortest.search(network, network.operations_of(goals), network.jigs_of(known))
  steps = network.ids_of(found.jigs)
  proof network.works_as_posted(
    reach.tools, reach.recipes, reach.operations, found.jigs, steps, goals,
  )
  proof search_spares_nothing(found.jigs, steps, reach, goals)
  if found.is_fewest {
    proof search_misses_nothing(steps.size, reach, goals)
  }

  (steps, found.is_fewest)
}

// Picks out the needs that no series of jigs could cover.
pub fn lacking(reach: Reach, needs: [Text]) -> List<Text> {
  claim every operation in result { is_beyond(reach, operation) }

  prove every steps: List<Text> {
    if is_in_order(reach.tools, reach.recipes, steps) {
      every operation: Text {
        if is_covered(operation, reach.tools, reach.recipes, steps, steps.size) {
          reach.operations.has(operation)
        }
      }
    }
  } by {
    if is_in_order(reach.tools, reach.recipes, steps) { reach.misses_nothing(steps, steps.size) }
  }

  needs.filter(need => not reach.operations.has(need))
}
