// Why a guide that shows a sound plan can be followed.
part of guide

proof fn follows_from_plan(guide: Guide, planned: Plan, needs: [Text], outlook: Outlook) {
  require plan.is_sound(planned, outlook.reach, needs) and guide.shows(planned, needs, outlook)
  require guide.standing == plan.standing(outlook.reach, needs)
  claim guide.can_be_followed()

  reach = outlook.reach
  prove every i, step in guide.steps {
    every need in step.needs { need.source is not :lacking }
  } by {
    prove step.shows(planned.steps[i], planned.steps[..i], outlook)
    lacks_if_uncovered(step.needs, reach.recipes[step.id].needs, planned.steps, i, outlook)
  }

  lacks_if_uncovered(guide.needs, needs, planned.steps, planned.steps.size, outlook)
  prove every need in guide.needs { (need.source is :lacking) == planned.lacking.has(need.id) }
  prove every id in planned.lacking {
    any need in guide.needs { need.id == id }
  }

  prove (guide.standing is :out_of_reach) == (any need in guide.needs { need.source is :lacking })
  prove (guide.standing is :ready) == (every need in guide.needs { need.source is :tools })
}

proof fn lacks_if_uncovered(
  shown: [Need],
  needs: [Text],
  steps: [Text],
  count: Size,
  outlook: Outlook,
) {
  require count <= steps.size and are_traced(shown, needs, steps[..count], outlook)
  claim every need in shown {
    (need.source is :lacking)
      != is_covered(need.id, outlook.reach.tools, outlook.reach.recipes, steps, count)
  }
}
