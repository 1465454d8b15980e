// A plan in the words that a reader sees: each step, and where each operation comes from. This
// file has the types that the page is sent, and puts them together from the parts in guide/.
import server/backend { User }
import ../share/standing { Standing }
import ./outlook { Link, Outlook }
import ./planner/plan { Plan, agrees_with }
import ./planner/regain { WayBack }
import ./state { Bench, State }

part guide/promises, guide/tracing, guide/gaps, proofs/guide

// Steps are numbered from 1.
pub type Source = tools | built(title: Text) | step(Int) | lacking

pub data Need { key id: Text, name: Text, source: Source }

pub data Step {
  key id: Text,
  title: Text,
  author: Text,
  needs: List<Need>,
  provides: List<Text>,  // the operations' names
  provided_ids: List<Text>,
}

// A jig that would provide a lacking operation, if the reader didn't lack something for it too.
pub data Detour { key id: Text, title: Text, lacking: List<Text> }

// `turned_down` has jigs that the reader turned down, and that would together give the operation.
// If `is_skipped`, there are such jigs, but the plan stopped before naming them.
pub data Gap {
  key id: Text,
  name: Text,
  usual_tools: Text,
  detours: List<Detour>,
  turned_down: List<Link>,
  is_skipped: Bool,
}

// Unless `is_fewest`, there may be a series with fewer steps.
pub data Guide {
  standing: Standing,
  steps: List<Step>,
  is_fewest: Bool,
  needs: List<Need>,
  gaps: List<Gap>,
}

export query for_post(user: User, db: State, id: Text) -> Guide {
  spec seen = Outlook(db, user)
  claim succeeds == (db.shown_post(id) is not none)
  claim if succeeds and db.shown_post(id) is some(post) {
    result.shows(plan.for_post(seen.reach, id), post.needs, seen)
  }

  claim if succeeds {
    result.can_be_followed() and every step in result.steps { step.id != id }
  }

  claim if succeeds { result.has_nothing_hidden(db) }
  claim if succeeds { result.uses_nothing_turned_down(db.bench_of(user.id)) }

  outlook = Outlook(db, user)
  needs = outlook.post(id).needs
  describe(outlook, plan.for_post(outlook.reach, id), needs)
}

pub fn describe(outlook: Outlook, planned: Plan, needs: [Text]) -> Guide {
  proved require plan.is_sound(planned, outlook.reach, needs)
  proved require agrees_with(planned, plan.standing(outlook.reach, needs))
  claim succeeds and result.shows(planned, needs, outlook)
  claim succeeds and result.standing == plan.standing(outlook.reach, needs)
  claim if succeeds { result.can_be_followed() } by {
    if succeeds { follows_from_plan(result, planned, needs, outlook) }
  }

  var steps = List<Step>()
  for done, id in planned.steps {
    invariant steps.size == done
      and every i, step in steps { step.shows(planned.steps[i], planned.steps[..i], outlook) }

    jig = outlook.post(id)
    steps.push(Step {
      id,
      title: jig.title,
      author: outlook.author(jig),
      needs: trace_needs(outlook, jig.needs, planned.steps[..done]),
      provides: outlook.names(jig.provides),
      provided_ids: jig.provides,
    })
  }

  Guide {
    standing: plan.standing(outlook.reach, needs),
    steps,
    is_fewest: planned.is_fewest,
    needs: trace_needs(outlook, needs, planned.steps),
    gaps: gaps_for(outlook, planned.lacking),
  }
}
