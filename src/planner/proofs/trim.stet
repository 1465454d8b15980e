// Why each jig that's kept has to stay.
part of trim

// Whether a kit is a way to the goals that has only jigs which are kept.
spec fn is_way_among(kit: Kit, network: Network, goals: [Size], is_kept: [Bool]) -> Bool {
  enters_each_zone(kit, network, goals, network.no_operations())
    and every jig in kit.jigs { is_on(is_kept, jig) }
}

spec fn is_hopeless(network: Network, goals: [Size], is_kept: [Bool]) -> Bool {
  every kit: Kit { not is_way_among(kit, network, goals, is_kept) }
}

// Whether each of those ways has this jig.
spec fn takes_jig(jig: Size, network: Network, goals: [Size], is_kept: [Bool]) -> Bool {
  every kit: Kit {
    if is_way_among(kit, network, goals, is_kept) { kit.jigs.has(jig) }
  }
}

// Whether each has a jig that provides this operation.
spec fn takes_operation(operation: Size, network: Network, goals: [Size], is_kept: [Bool]) -> Bool {
  every kit: Kit {
    if is_way_among(kit, network, goals, is_kept) {
      any jig in kit.jigs {
        jig < network.jigs.size and network.jigs[jig].provides.has(operation)
      }
    }
  }
}

// Whether these are all the kept jigs that would still add something.
spec fn has_all_to_come(jigs: [Size], network: Network, is_kept: [Bool], covered: [Bool]) -> Bool {
  every number, jig in network.jigs {
    if is_on(is_kept, number) and not jigs.has(number) {
      every it in jig.provides { is_on(covered, it) }
    }
  }
}

// Leaving a jig out doesn't make another spare.
proof fn stays_taken(network: Network, goals: [Size], before: [Bool], after: [Bool]) {
  require every jig: Size {
    if is_on(after, jig) { is_on(before, jig) }
  }

  claim every jig: Size {
    if takes_jig(jig, network, goals, before) { takes_jig(jig, network, goals, after) }
  }

  claim every it: Size {
    if takes_operation(it, network, goals, before) { takes_operation(it, network, goals, after) }
  }
}

proof fn takes_each_goal(goal: Size, network: Network, goals: [Size], is_kept: [Bool]) {
  require goals.has(goal)
  claim takes_operation(goal, network, goals, is_kept)

  prove is_zone([goal], goals, network.no_operations())
}

// A jig whose need nothing provides is never built, so a way would do as well without it.
proof fn takes_each_need(jig: Size, need: Size, network: Network, goals: [Size], is_kept: [Bool]) {
  require jig < network.jigs.size and network.jigs[jig].needs.has(need)
  require takes_jig(jig, network, goals, is_kept)
  claim takes_operation(need, network, goals, is_kept)

  prove every kit: Kit {
    if is_way_among(kit, network, goals, is_kept) {
      any other in kit.jigs {
        other < network.jigs.size and network.jigs[other].provides.has(need)
      }
    }
  } by {
    if not any other in kit.jigs {
      other < network.jigs.size and network.jigs[other].provides.has(need)
    } {
      rest = Kit { jigs: kit.jigs.filter(other => other != jig) }
      prove every zone: List<Size> {
        if is_zone(zone, goals, network.no_operations()) {
          any other in rest.jigs { enters(network, other, zone) }
        }
      } by {
        wider = picked(network.operation_count(), it => it == need or zone.has(it))
        prove every goal in goals { goal < network.operation_count() } by {
          prove is_zone([goal], goals, network.no_operations())
        }

        prove every other in kit.jigs {
          if enters(network, other, wider) { other != jig and enters(network, other, zone) }
        }
      }
    }
  }
}

proof fn has_no_stand_in(operation: Size, network: Network, goals: [Size], is_kept: [Bool]) {
  require takes_operation(operation, network, goals, is_kept)
  require operation < network.providers.size
    and every jig in network.providers[operation] { not is_on(is_kept, jig) }
  claim is_hopeless(network, goals, is_kept)
}

// When no jig that's kept would add anything, none of them enters the zone that isn't covered.
proof fn is_stuck(network: Network, goals: [Size], is_kept: [Bool], covered: [Bool]) {
  require covered.size == network.operation_count()
  require every jig: Size { not (is_on(is_kept, jig) and network.is_due(jig, covered)) }
  require any goal in goals { goal < covered.size and not covered[goal] }
  claim is_hopeless(network, goals, is_kept)

  zone = picked(covered.size, it => not is_on(covered, it))
  prove is_zone(zone, goals, network.no_operations())
  prove every jig: Size {
    if enters(network, jig, zone) { network.is_due(jig, covered) }
  }
}

// Lists the numbers below `count` that pass a test.
spec fn picked(count: Size, passes: fn(Size) -> Bool) -> List<Size> {
  claim result.size <= count
  claim every it: Size { result.has(it) == (it < count and passes(it)) }

  if count == 0 { return [] }
  if passes(count - 1) {
    picked(count - 1, passes) + [count - 1]
  } else {
    picked(count - 1, passes)
  }
}
