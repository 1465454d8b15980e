// Advice on each operation that's lacking: the jigs that would provide it, and those that the
// reader turned down.
part of guide

const max_detours = 3

fn turned_down_for(outlook: Outlook, lacking: [Text]) -> Map<Text, WayBack> {
  claim every _, way in result {
    every id in way.ids() { outlook.is_turned_down(id) and outlook.reach.recipes.has(id) }
  }

  claim if is_small_board(outlook) {
    every _, way in result { way is not :skipped }
  }

  if lacking.is_empty() or outlook.visible.bench.turned_down.is_empty() { return Map() }
  regain.jigs_by_operation(outlook.reach, outlook.turned_down_jigs(), lacking)
}

// The jigs that provide each of these operations, oldest first. This reads the posts just once,
// since turning one jig down can leave a list lacking thousands.
fn providers_of(outlook: Outlook, lacking: [Text]) -> Map<Text, List<Text>> {
  claim are_usable(result, outlook)

  wanted = Set.of(lacking)
  var providers = Map<Text, List<Text>>()
  for id, jig in outlook.reach.recipes {
    invariant are_usable(providers, outlook)

    for operation in jig.provides {
      invariant are_usable(providers, outlook)

      if wanted.has(operation) { providers.get_or_insert(operation, []).push(id) }
    }
  }

  providers
}

spec fn are_usable(providers: Map<Text, List<Text>>, outlook: Outlook) -> Bool {
  every _, ids in providers {
    every id in ids {
      outlook.reach.recipes.has(id) and not outlook.is_turned_down(id)
    }
  }
}

fn gap(outlook: Outlook, operation_id: Text, providers: [Text], way_back: WayBack) -> Gap {
  proved require every id in providers {
    outlook.reach.recipes.has(id) and not outlook.is_turned_down(id)
  }

  proved require every id in way_back.ids() {
    outlook.is_turned_down(id) and outlook.reach.recipes.has(id)
  }

  claim succeeds
    and result.id == operation_id
    and outlook.visible.operations.row(operation_id)?.name == result.name
    and result.has_true_detours(outlook)
    and result.has_true_links(outlook)
    and result.is_skipped == (way_back is :skipped)

  // Each has a jig's id, and how many operations the reader lacks for it.
  var ways = List<(Text, Size)>()
  for id in providers {
    invariant every way in ways {
      outlook.reach.recipes.has(way.0) and not outlook.is_turned_down(way.0)
    }

    // A jig that needs this very operation is no way around it.
    jig = outlook.reach.recipes[id]
    if jig.needs.has(operation_id) { continue }
    ways.push((id, jig.needs.count(need => not outlook.reach.operations.has(need))))
  }

  ways.sort_by(((_, lacking_count)) => lacking_count)
  ways.truncate(max_detours)
  detours = ways.map(((id, _)) => {
    jig = outlook.post(id)
    Detour { id, title: jig.title, lacking: outlook.names(plan.lacking(outlook.reach, jig.needs)) }
  })

  operation = outlook.operation(operation_id)
  Gap {
    id: operation_id,
    name: operation.name,
    usual_tools: operation.usual_tools,
    detours,
    turned_down: way_back.ids().map(id => outlook.link(id)),
    is_skipped: way_back is :skipped,
  }
}
