// Why a guide that shows a sound plan can be followed.
part of guide

proof fn follows_from_plan(guide: Guide, planned: Plan, needs: [Text], outlook: Outlook) {
  require plan.is_sound(planned, outlook.reach, needs) and guide.shows(planned, needs, outlook)
  require guide.standing == plan.standing(outlook.reach, needs)
  claim guide.can_be_followed()

  prove every i, step in guide.steps {
    every need in step.needs { need.source is not :lacking }
  } by {
    prove step.shows(planned.steps[i], planned.steps[..i], outlook)
  }

  prove every need in guide.needs { (need.source is :lacking) == planned.lacking.has(need.id) }
  prove every id in planned.lacking {
    any need in guide.needs { need.id == id }
  }

  prove (guide.standing is :out_of_reach) == (any need in guide.needs { need.source is :lacking })
}
