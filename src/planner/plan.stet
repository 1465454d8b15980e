// Which jigs a member should build for a post, and which operations they'd still lack.
import ../../share/standing { Standing }
import ./reach { Reach }
import ./series { achieves, has_no_repeats, is_covered, is_in_order, works }
import ./shortest { Found }

// `steps` has the ids of the jigs, in the order to build them. They cover all that's needed, apart
// from the operations in `lacking`. Unless `is_fewest`, there may be a shorter series that does.
pub data Plan { steps: List<Text>, lacking: List<Text>, is_fewest: Bool }

// The promises that every plan keeps.
spec fn is_sound(plan: Plan, reach: Reach, needs: [Text]) -> Bool {
  is_in_order(reach.tools, reach.recipes, plan.steps)
    and has_no_repeats(plan.steps)
    and every need in needs {
      plan.lacking.has(need)
        or is_covered(need, reach.tools, reach.recipes, plan.steps, plan.steps.size)
    }
    and every operation in plan.lacking { needs.has(operation) and is_beyond(reach, operation) }
}

// Whether no series of jigs at all would cover this operation.
spec fn is_beyond(reach: Reach, operation: Text) -> Bool {
  every steps: List<Text> {
    not (is_in_order(reach.tools, reach.recipes, steps)
      and is_covered(operation, reach.tools, reach.recipes, steps, steps.size))
  }
}

spec fn agrees_with(plan: Plan, expected: Standing) -> Bool {
  match expected {
    :ready => plan.lacking.is_empty() and plan.steps.is_empty()
    :after_jigs => plan.lacking.is_empty() and not plan.steps.is_empty()
    :out_of_reach => not plan.lacking.is_empty()
  }
}

// This is quicker than making a plan, and each plan is proved to agree with it.
pub fn standing(reach: Reach, needs: [Text]) -> Standing {
  claim (result is :ready) == every need in needs { reach.tools.has(need) }

  if needs.all(need => reach.tools.has(need)) { return :ready }
  if needs.all(need => reach.operations.has(need)) { :after_jigs } else { :out_of_reach }
}

pub fn for_post(reach: Reach, id: Text) -> Plan {
  require reach.recipes.has(id)
  spec wanted = reach.recipes[id].needs
  claim is_sound(result, reach, wanted) and agrees_with(result, standing(reach, wanted))

  // No jig helps build itself.
  claim not result.steps.has(id)

  earlier_jigs = reach.order[..reach.order.find(id) else reach.order.size]
  needs = reach.recipes[id].needs
  goals = needs.filter(need => reach.operations.has(need))
  Found { steps, is_fewest } = steps_for(reach, goals, earlier_jigs, [id])
  Plan { steps, lacking: lacking(reach, needs), is_fewest }
}

// All that several projects need.
pub fn needs_of(reach: Reach, ids: [Text]) -> List<Text> {
  Set.of(ids.flat_map(id => reach.recipes[id].needs)).keys()
}

// Makes one plan for several projects.
pub fn for_projects(reach: Reach, ids: [Text]) -> Plan {
  require ids.all(id => reach.recipes.has(id))
  spec wanted = needs_of(reach, ids)
  claim is_sound(result, reach, wanted) and agrees_with(result, standing(reach, wanted))

  needs = needs_of(reach, ids)
  goals = needs.filter(need => reach.operations.has(need))
  Found { steps, is_fewest } = steps_for(reach, goals, following_own_plans(reach, ids), [])
  Plan { steps, lacking: lacking(reach, needs), is_fewest }
}

// What a member would build by following each project's own plan, and skipping whatever they no
// longer need. Each plan that's made adds an operation, so a long list takes no more of them.
fn following_own_plans(reach: Reach, ids: [Text]) -> List<Text> {
  var steps = List<Text>(), covered = copy reach.tools
  for id in ids {
    needs = reach.recipes[id].needs
    if needs.all(need => covered.has(need) or not reach.operations.has(need)) { continue }
    for step in for_post(reach, id).steps {
      provides = reach.recipes[step].provides
      if provides.all(operation => covered.has(operation)) { continue }
      steps.push(step)
      covered.extend(provides)
    }
  }

  steps
}

// Looks for the shortest series, and never returns a longer one than `known`.
fn steps_for(reach: Reach, goals: [Text], known: [Text], banned: [Text]) -> Found {
  proved require achieves(reach.tools, reach.recipes, known, goals)

  if goals.all(goal => reach.tools.has(goal)) { return Found { steps: [], is_fewest: true } }
  found = shortest.search(reach.network, goals, known)
  if found.steps.size <= known.size
      and not found.steps.any(id => banned.has(id))
      and works(reach.tools, reach.recipes, found.steps, goals) {
    return found
  }

  Found { steps: known, is_fewest: false }
}

// Picks out the needs that no series of jigs could cover.
pub fn lacking(reach: Reach, needs: [Text]) -> List<Text> {
  claim every operation in result { is_beyond(reach, operation) }

  prove every steps: List<Text> {
    if is_in_order(reach.tools, reach.recipes, steps) {
      every operation: Text {
        if is_covered(operation, reach.tools, reach.recipes, steps, steps.size) {
          reach.operations.has(operation)
        }
      }
    }
  } by {
    if is_in_order(reach.tools, reach.recipes, steps) { reach.misses_nothing(steps, steps.size) }
  }

  needs.filter(need => not reach.operations.has(need))
}
