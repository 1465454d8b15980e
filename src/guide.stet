// A plan in the words that a reader sees: each step, and where each operation comes from.
import server/backend { User }
import ../share/standing { Standing }
import ./outlook { Link, Outlook }
import ./planner/plan { Plan, agrees_with }
import ./planner/regain { WayBack }
import ./state { Bench, State }

part proofs/guide

// Steps are numbered from 1.
pub type Source = tools | built(title: Text) | step(Int) | lacking

pub data Need { key id: Text, name: Text, source: Source }

pub data Step {
  key id: Text,
  title: Text,
  author: Text,
  needs: List<Need>,
  provides: List<Text>,  // the operations' names
  provided_ids: List<Text>,
}

// A jig that would provide a lacking operation, if the reader didn't lack something for it too.
pub data Detour { key id: Text, title: Text, lacking: List<Text> }

// `turned_down` has jigs that the reader turned down, and that would together give the operation.
// If `is_skipped`, there are such jigs, but the plan stopped before naming them.
pub data Gap {
  key id: Text,
  name: Text,
  usual_tools: Text,
  detours: List<Detour>,
  turned_down: List<Link>,
  is_skipped: Bool,
}

// Unless `is_fewest`, there may be a series with fewer steps.
pub data Guide {
  standing: Standing,
  steps: List<Step>,
  is_fewest: Bool,
  needs: List<Need>,
  gaps: List<Gap>,
}

const max_detours = 3

// Whether a guide says just what a plan does, in the words of the posts and operations as they are.
pub spec fn Guide.shows(self, planned: Plan, needs: [Text], outlook: Outlook) -> Bool {
  @is_fewest == planned.is_fewest
    and agrees_with(planned, @standing)
    and @steps.size == planned.steps.size
    and every i, step in @steps { step.shows(planned.steps[i], planned.steps[..i], outlook) }
    and are_traced(@needs, needs, planned.steps, outlook)
    and @gaps.map(gap => gap.id) == planned.lacking
    and outlook.are_names(@gaps.map(gap => gap.name), planned.lacking)
    and every gap in @gaps {
      gap.has_true_detours(outlook) and gap.has_true_links(outlook)
    }
    and if is_small_board(outlook) {
      every gap in @gaps { not gap.is_skipped }
    }
}

// Whether the posts need no more than 30 operations between them, and at most 60 are jigs.
spec fn is_small_board(outlook: Outlook) -> Bool {
  any operations: List<Text>, jig_ids: List<Text> {
    operations.size <= 30 and jig_ids.size <= 60 and every id: Text {
      if outlook.visible.posts.row(id) is some(post) {
        every need in post.needs { operations.has(need) }
          and (post.provides.is_empty() or jig_ids.has(id))
      }
    }
  }
}

spec fn Gap.has_true_detours(self, outlook: Outlook) -> Bool {
  every detour in @detours {
    outlook.visible.posts.row(detour.id)?.title == detour.title
      and not outlook.is_turned_down(detour.id)
  }
}

spec fn Gap.has_true_links(self, outlook: Outlook) -> Bool {
  every link in @turned_down {
    outlook.visible.posts.row(link.id)?.title == link.title and outlook.is_turned_down(link.id)
  }
}

spec fn Step.shows(self, id: Text, earlier: [Text], outlook: Outlook) -> Bool {
  @id == id
    and not outlook.is_turned_down(id)
    and outlook.visible.posts.row(id) is some(jig)
    and @title == jig.title
    and outlook.are_names(@provides, jig.provides)
    and @provided_ids == jig.provides
    and are_traced(@needs, jig.needs, earlier, outlook)
}

// Whether each need is listed, with where it really comes from.
spec fn are_traced(shown: [Need], needs: [Text], earlier: [Text], outlook: Outlook) -> Bool {
  shown.size == needs.size and every i, need in shown {
    need.id == needs[i]
      and outlook.visible.operations.row(need.id)?.name == need.name
      and comes_from(need.id, need.source, earlier, outlook)
  }
}

spec fn comes_from(operation: Text, source: Source, earlier: [Text], outlook: Outlook) -> Bool {
  bench = outlook.visible.bench
  match source {
    :tools => bench.tools.has(operation)
    :built(title) => not bench.tools.has(operation) and bench.is_earliest_for(operation, title)
    :step(number) => not bench.can_do(operation)
      and 1 <= number <= earlier.size
      and gives(earlier[number - 1], operation, outlook)
    :lacking => not bench.can_do(operation)
      and every id in earlier { not gives(id, operation, outlook) }
  }
}

spec fn gives(id: Text, operation: Text, outlook: Outlook) -> Bool {
  outlook.visible.posts.row(id) is some(jig) and jig.provides.has(operation)
}

// Whoever follows a guide never gets stuck unwarned, and never builds a jig twice. Unlike `shows`,
// this doesn't take the planner's word for anything.
pub spec fn Guide.can_be_followed(self) -> Bool {
  every step in @steps {
    every need in step.needs { need.source is not :lacking }
  }
    and every need in @needs {
      (need.source is :lacking) == any gap in @gaps { gap.id == need.id }
    }
    and (@standing is :out_of_reach) == (any need in @needs { need.source is :lacking })
    and (@standing is :ready) == (every need in @needs { need.source is :tools | :built(_) })
    and @steps.all_distinct(step => step.id)
}

pub spec fn Guide.has_nothing_hidden(self, db: State) -> Bool {
  every step in @steps { not db.is_hidden(step.id) } and every gap in @gaps {
    every detour in gap.detours { not db.is_hidden(detour.id) }
      and every link in gap.turned_down { not db.is_hidden(link.id) }
  }
}

pub spec fn Guide.uses_nothing_turned_down(self, bench: Bench) -> Bool {
  every step in @steps { not bench.turned_down.has(step.id) } and every gap in @gaps {
    every detour in gap.detours { not bench.turned_down.has(detour.id) }
  }
}

export query for_post(user: User, db: State, id: Text) -> Guide {
  spec seen = Outlook(db, user)
  claim succeeds == (db.shown_post(id) is not none)
  claim if succeeds and db.shown_post(id) is some(post) {
    result.shows(plan.for_post(seen.reach, id), post.needs, seen)
  }

  claim if succeeds {
    result.can_be_followed() and every step in result.steps { step.id != id }
  }

  claim if succeeds { result.has_nothing_hidden(db) }
  claim if succeeds { result.uses_nothing_turned_down(db.bench_of(user.id)) }

  outlook = Outlook(db, user)
  needs = outlook.post(id).needs
  describe(outlook, plan.for_post(outlook.reach, id), needs)
}

pub fn describe(outlook: Outlook, planned: Plan, needs: [Text]) -> Guide {
  proved require plan.is_sound(planned, outlook.reach, needs)
  proved require agrees_with(planned, plan.standing(outlook.reach, needs))
  claim succeeds and result.shows(planned, needs, outlook)
  claim succeeds and result.standing == plan.standing(outlook.reach, needs)
  claim if succeeds { result.can_be_followed() } by {
    if succeeds { follows_from_plan(result, planned, needs, outlook) }
  }

  var steps = List<Step>()
  for done, id in planned.steps {
    invariant steps.size == done
      and every i, step in steps { step.shows(planned.steps[i], planned.steps[..i], outlook) }

    jig = outlook.post(id)
    steps.push(Step {
      id,
      title: jig.title,
      author: outlook.author(jig),
      needs: trace_needs(outlook, jig.needs, planned.steps[..done]),
      provides: outlook.names(jig.provides),
      provided_ids: jig.provides,
    })
  }

  providers = providers_of(outlook, planned.lacking)
  ways_back = turned_down_for(outlook, planned.lacking)
  Guide {
    standing: plan.standing(outlook.reach, needs),
    steps,
    is_fewest: planned.is_fewest,
    needs: trace_needs(outlook, needs, planned.steps),
    gaps: planned.lacking.map(id => {
      gap(outlook, id, providers.get(id) else [], ways_back.get(id) else :named([]))
    }),
  }
}

fn trace_needs(outlook: Outlook, needs: [Text], earlier: [Text]) -> List<Need> {
  proved require every id in earlier { not outlook.is_turned_down(id) }
  claim are_traced(result, needs, earlier, outlook)

  needs.map(id => Need {
    id,
    name: outlook.operation(id).name,
    source: source(outlook, id, earlier),
  })
}

fn source(outlook: Outlook, operation: Text, earlier: [Text]) -> Source {
  proved require every id in earlier { not outlook.is_turned_down(id) }
  claim comes_from(operation, result, earlier, outlook)

  if outlook.visible.bench.tools.has(operation) { return :tools }
  if outlook.visible.bench.jig_for(operation) is some(title) { return :built(title) }
  position = earlier.find_where(id => outlook.reach.recipes[id].provides.has(operation))
  :step((position else return :lacking) + 1)
}

fn turned_down_for(outlook: Outlook, lacking: [Text]) -> Map<Text, WayBack> {
  claim every _, way in result {
    every id in way.ids() { outlook.is_turned_down(id) and outlook.reach.recipes.has(id) }
  }

  claim if is_small_board(outlook) {
    every _, way in result { way is not :skipped }
  }

  if lacking.is_empty() or outlook.visible.bench.turned_down.is_empty() { return Map() }
  regain.jigs_by_operation(outlook.reach, outlook.turned_down_jigs(), lacking)
}

// The jigs that provide each of these operations, oldest first. This reads the posts just once,
// since turning one jig down can leave a list lacking thousands.
fn providers_of(outlook: Outlook, lacking: [Text]) -> Map<Text, List<Text>> {
  claim are_usable(result, outlook)

  wanted = Set.of(lacking)
  var providers = Map<Text, List<Text>>()
  for id, jig in outlook.reach.recipes {
    invariant are_usable(providers, outlook)

    for operation in jig.provides {
      invariant are_usable(providers, outlook)

      if wanted.has(operation) { providers.get_or_insert(operation, []).push(id) }
    }
  }

  providers
}

spec fn are_usable(providers: Map<Text, List<Text>>, outlook: Outlook) -> Bool {
  every _, ids in providers {
    every id in ids {
      outlook.reach.recipes.has(id) and not outlook.is_turned_down(id)
    }
  }
}

fn gap(outlook: Outlook, operation_id: Text, providers: [Text], way_back: WayBack) -> Gap {
  proved require every id in providers {
    outlook.reach.recipes.has(id) and not outlook.is_turned_down(id)
  }

  proved require every id in way_back.ids() {
    outlook.is_turned_down(id) and outlook.reach.recipes.has(id)
  }

  claim succeeds
    and result.id == operation_id
    and outlook.visible.operations.row(operation_id)?.name == result.name
    and result.has_true_detours(outlook)
    and result.has_true_links(outlook)
    and result.is_skipped == (way_back is :skipped)

  // Each has a jig's id, and how many operations the reader lacks for it.
  var ways = List<(Text, Size)>()
  for id in providers {
    invariant every way in ways {
      outlook.reach.recipes.has(way.0) and not outlook.is_turned_down(way.0)
    }

    // A jig that needs this very operation is no way around it.
    jig = outlook.reach.recipes[id]
    if jig.needs.has(operation_id) { continue }
    ways.push((id, jig.needs.count(need => not outlook.reach.operations.has(need))))
  }

  ways.sort_by(((_, lacking_count)) => lacking_count)
  ways.truncate(max_detours)
  detours = ways.map(((id, _)) => {
    jig = outlook.post(id)
    Detour { id, title: jig.title, lacking: outlook.names(plan.lacking(outlook.reach, jig.needs)) }
  })

  operation = outlook.operation(operation_id)
  Gap {
    id: operation_id,
    name: operation.name,
    usual_tools: operation.usual_tools,
    detours,
    turned_down: way_back.ids().map(id => outlook.link(id)),
    is_skipped: way_back is :skipped,
  }
}
