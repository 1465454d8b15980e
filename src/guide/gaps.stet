// Advice on each operation that's lacking: the jigs that would provide it, and those that the
// reader turned down.
part of guide

const max_detours = 3

fn gaps_for(outlook: Outlook, lacking: [Text]) -> List<Gap> {
  providers = providers_of(outlook, lacking)
  ways_back = turned_down_for(outlook, lacking)
  lacking.map(id => gap(outlook, id, providers.get(id) else [], ways_back.get(id) else :named([])))
}

fn turned_down_for(outlook: Outlook, lacking: [Text]) -> Map<Text, WayBack> {
  claim every _, way in result {
    every id in way.ids() { outlook.is_shown_and_turned_down(id) }
  }

  claim if is_board_within_naming_limit(outlook) {
    every _, way in result { way is not :skipped }
  }

  if lacking.is_empty() or outlook.visible.bench.turned_down.is_empty() { return Map() }
  regain.jigs_by_operation(outlook.reach, outlook.turned_down_jigs(), lacking)
}

// The jigs that provide each of these operations, oldest first. This reads the posts just once,
// since turning one jig down can leave a list lacking thousands.
fn providers_of(outlook: Outlook, lacking: [Text]) -> Map<Text, List<Text>> {
  claim are_allowed(result, outlook)

  wanted = Set.of(lacking)
  var providers = Map<Text, List<Text>>()
  for id, jig in outlook.reach.recipes {
    invariant are_allowed(providers, outlook)

    for operation in jig.provides {
      invariant are_allowed(providers, outlook)

      if wanted.has(operation) { providers.get_or_insert(operation, []).push(id) }
    }
  }

  providers
}

spec fn are_allowed(providers: Map<Text, List<Text>>, outlook: Outlook) -> Bool {
  every _, ids in providers {
    every id in ids { outlook.is_shown_and_allowed(id) }
  }
}

fn gap(outlook: Outlook, operation_id: Text, providers: [Text], way_back: WayBack) -> Gap {
  proved require every id in providers { outlook.is_shown_and_allowed(id) }
  proved require every id in way_back.ids() { outlook.is_shown_and_turned_down(id) }
  claim succeeds
    and result.id == operation_id
    and outlook.visible.operations.row(operation_id)?.name == result.name
    and result.has_true_detours(outlook)
    and result.has_true_links(outlook)
    and result.is_skipped == (way_back is :skipped)

  operation = outlook.operation(operation_id)
  Gap {
    id: operation_id,
    name: operation.name,
    usual_tools: operation.usual_tools,
    detours: nearest_jigs(outlook, operation_id, providers).map(jig => detour(outlook, jig.id)),
    turned_down: way_back.ids().map(id => outlook.link(id)),
    is_skipped: way_back is :skipped,
  }
}

// A jig that could be suggested, and how many operations the reader lacks for it.
data Candidate { id: Text, lacking_count: Size }

// Picks the few providers of an operation that the reader lacks least for. Ties keep their order.
fn nearest_jigs(outlook: Outlook, operation_id: Text, providers: [Text]) -> List<Candidate> {
  proved require every id in providers { outlook.is_shown_and_allowed(id) }
  claim every jig in result { outlook.is_shown_and_allowed(jig.id) }

  var candidates = List<Candidate>()
  for id in providers {
    invariant every jig in candidates { outlook.is_shown_and_allowed(jig.id) }

    // A jig that needs this very operation is no way around it.
    needs = outlook.reach.recipes[id].needs
    if needs.has(operation_id) { continue }
    lacking_count = needs.count(need => not outlook.reach.operations.has(need))
    candidates.push(Candidate { id, lacking_count })
  }

  candidates.sort_by(jig => jig.lacking_count)
  candidates.truncate(max_detours)
  candidates
}

fn detour(outlook: Outlook, id: Text) -> Detour {
  jig = outlook.post(id)
  Detour { id, title: jig.title, lacking: outlook.names(plan.lacking(outlook.reach, jig.needs)) }
}
