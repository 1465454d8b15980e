// The limit on finding the fewest jigs, within which every plan is known to have them. It's written
// here in terms of the posts, and apart from `shortest.can_search_fully`, so that neither can
// drift.
import ./reach { Reach }
import ./series { Recipe }
import ./shortest

pub spec fn is_within_fewest_limit(reach: Reach) -> Bool {
  gains(reach).size <= 30 and helpers(reach).size <= 60 and every _, jig in reach.recipes {
    if could_help(jig, reach) {
      jig.needs.count(it => is_gained(it, reach)) <= 4
        and jig.provides.count(it => is_gained(it, reach)) <= 2
    }
  }
}

spec fn gains(reach: Reach) -> List<Text> {
  reach.operations.keys().filter(it => is_gained(it, reach))
}

spec fn helpers(reach: Reach) -> List<Text> {
  reach.recipes.keys().filter(id => reach.recipes.get(id) is some(jig) and could_help(jig, reach))
}

// Operations that are ticked or can't be reached don't count.
spec fn is_gained(operation: Text, reach: Reach) -> Bool {
  reach.operations.has(operation) and not reach.tools.has(operation)
}

// Nor do jigs that couldn't be built, or that would give nothing.
spec fn could_help(jig: Recipe, reach: Reach) -> Bool {
  jig.needs.all(it => reach.operations.has(it)) and jig.provides.any(it => is_gained(it, reach))
}

// So a board of up to 30 operations and 60 such jigs is within the limit, whatever is on the bench.
pub proof fn holds_for_any_bench(reach: Reach, listed: [Text], jig_ids: [Text]) {
  require listed.size <= 30 and jig_ids.size <= 60
  require every id, post in reach.recipes {
    if not post.provides.is_empty() {
      jig_ids.has(id)
        and post.needs.size <= 4
        and post.provides.size <= 2
        and post.provides.all(it => listed.has(it))
    }
  }

  claim is_within_fewest_limit(reach)

  pigeonhole(gains(reach), it => it, listed)
  pigeonhole(helpers(reach), id => id, jig_ids)
}

pub proof fn search_is_unlimited(reach: Reach) {
  require is_within_fewest_limit(reach)
  claim shortest.can_search_fully(reach.network)

  Reach { tools, recipes, operations, network, .. } = reach
  prove every jig in network.jigs {
    helpers(reach).has(jig.id) and jig.needs.size <= 4 and jig.provides.size <= 2
  } by {
    network.is_no_wider(tools, recipes, operations, jig, it => is_gained(it, reach))
  }

  network.is_no_larger(tools, recipes, operations, gains(reach), helpers(reach))
}
