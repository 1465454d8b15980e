// A plan in the words that a reader sees: each step, and where each operation comes from.
import server/backend { User }
import ../share/standing { Standing }
import ./access
import ./outlook { Outlook }
import ./planner/plan { Plan }
import ./state { State }

// Steps are numbered from 1.
pub type Source = tools | step(Int) | lacking

pub data Need { key id: Text, name: Text, source: Source }
pub data Step { key id: Text, title: Text, author: Text, needs: List<Need>, provides: List<Text> }

// A jig that would provide a lacking operation, if the reader didn't lack something for it too.
pub data Detour { key id: Text, title: Text, lacking: List<Text> }

pub data Gap { key id: Text, name: Text, usual_tools: Text, detours: List<Detour> }

// Unless `is_fewest`, there may be a series with fewer steps.
pub data Guide {
  standing: Standing,
  steps: List<Step>,
  is_fewest: Bool,
  needs: List<Need>,
  gaps: List<Gap>,
}

const max_detours = 3

export query for_post(user: User, db: State, id: Text) -> Guide {
  needs = access.post(db, user, id).needs
  outlook = Outlook(db, user)
  describe(outlook, plan.for_post(outlook.reach, id), needs)
}

pub fn describe(outlook: Outlook, planned: Plan, needs: [Text]) -> Guide {
  var steps = List<Step>()
  for done, id in planned.steps {
    jig = outlook.post(id)
    steps.push(Step {
      id,
      title: jig.title,
      author: outlook.author(jig),
      needs: trace_needs(outlook, jig.needs, planned.steps[..done]),
      provides: outlook.names(jig.provides),
    })
  }

  Guide {
    standing: plan.standing(outlook.reach, needs),
    steps,
    is_fewest: planned.is_fewest,
    needs: trace_needs(outlook, needs, planned.steps),
    gaps: planned.lacking.map(id => gap(outlook, id)),
  }
}

fn trace_needs(outlook: Outlook, needs: [Text], earlier: [Text]) -> List<Need> {
  needs.map(id => Need {
    id,
    name: outlook.operation(id).name,
    source: source(outlook, id, earlier),
  })
}

fn source(outlook: Outlook, operation: Text, earlier: [Text]) -> Source {
  if outlook.reach.tools.has(operation) { return :tools }
  position = earlier.find_where(id => outlook.reach.recipes[id].provides.has(operation))
  :step((position else return :lacking) + 1)
}

fn gap(outlook: Outlook, operation_id: Text) -> Gap {
  var detours = List<Detour>()
  for id, jig in outlook.reach.recipes {
    // A jig that needs this very operation is no way around it.
    if not jig.provides.has(operation_id) or jig.needs.has(operation_id) { continue }
    lacking = outlook.names(plan.lacking(outlook.reach, jig.needs))
    detours.push(Detour { id, title: outlook.post(id).title, lacking })
  }

  detours.sort_by(detour => detour.lacking.size)
  detours.truncate(max_detours)
  operation = outlook.operation(operation_id)
  Gap { id: operation_id, name: operation.name, usual_tools: operation.usual_tools, detours }
}
