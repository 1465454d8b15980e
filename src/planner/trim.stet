// Takes the spare jigs out of a series.
import ./network { Network }
import ./position { Kit, enters, enters_each_zone, is_on, is_zone }

part proofs/trim

// Whether a series covers the goals, and it takes all of its jigs to do that, in whatever order.
pub spec fn is_trim(jigs: [Size], network: Network, goals: [Size]) -> Bool {
  network.achieves(jigs, goals) and every kit: Kit {
    if enters_each_zone(kit, network, goals, network.no_operations())
        and every jig in kit.jigs { jigs.has(jig) } {
      every jig in jigs { kit.jigs.has(jig) }
    }
  }
}

// Returns enough of `jigs` to cover the goals, in an order that works. None of those could be left
// out, even if the rest were built in another order.
pub fn trimmed(network: Network, jigs: [Size], goals: [Size]) -> List<Size> {
  claim is_trim(result, network, goals)
  claim result.size <= jigs.size by { pigeonhole(result, jig => jig, jigs) }

  var is_kept = network.no_jigs(), is_needed = network.no_operations()
  for done, number in jigs {
    invariant every it: Size { is_on(is_kept, it) == jigs[..done].has(it) }

    is_kept[number] = true
  }

  for goal in goals {
    invariant every it: Size {
      if is_on(is_needed, it) { goals.has(it) }
    }

    is_needed[goal] = true
  }

  start = in_order(network, jigs, is_kept, goals) else panic("these jigs cover the goals")
  is_kept.fill(false)
  for number in start { is_kept[number] = true }

  prove every goal in goals { takes_operation(goal, network, goals, is_kept) } by {
    takes_each_goal(goal, network, goals, is_kept)
  }

  first_at = first_providers(network, start)

  // Going backward, `is_needed` has the goals and what the jigs that have to stay need. The earlier
  // jigs are all still there, so a jig can only be missed for what it's the first to provide.
  for at, number in reverse start {
    invariant every it in start[..at] { is_on(is_kept, it) }
    invariant every it in start[at..] {
      if is_on(is_kept, it) { takes_jig(it, network, goals, is_kept) }
    }

    invariant every it: Size {
      if is_on(is_needed, it) { takes_operation(it, network, goals, is_kept) }
    }

    spec with_it = is_kept
    is_kept[number] = false
    proof stays_taken(network, goals, with_it, is_kept)
    useful = network.jigs[number].provides.filter(it => is_needed[it] and first_at[it] == at)
    if useful.is_empty() { continue }

    has_stand_ins = useful.all(it => network.providers[it].any(other => is_kept[other]))
    if has_stand_ins {
      covered = first_at.map(first => first < at)
      later = start[at + 1..].filter(other => is_kept[other])
      if makes_up_for(useful, network, later, covered, is_kept, goals) { continue }
    }

    prove is_hopeless(network, goals, is_kept) by {
      if useful.first_where(it => not network.providers[it].any(other => is_on(is_kept, other)))
          is some(it) {
        has_no_stand_in(it, network, goals, is_kept)
      }
    }

    is_kept[number] = true
    prove every need in network.jigs[number].needs {
      takes_operation(need, network, goals, is_kept)
    } by {
      takes_each_need(number, need, network, goals, is_kept)
    }

    for need in network.jigs[number].needs { is_needed[need] = true }
  }

  in_order(network, start, is_kept, goals) else panic("only spare jigs were left out")
}

// For each operation, where the first jig that provides it is in a series, or else the series'
// size.
fn first_providers(network: Network, series: [Size]) -> List<Size> {
  claim result.size == network.operation_count()
  claim every at, number in series {
    every it in network.jigs[number].provides { result[it] <= at }
  }

  var first_at: List<Size> = List.filled(network.operation_count(), series.size)
  for at, number in series {
    for it in network.jigs[number].provides { first_at[it] = min(first_at[it], at) }
  }

  first_at
}

// Whether the `later` jigs, in any order, would give back the operations that were `lost`. They're
// nearly in order already, so going down the list is far quicker than `Network.build`, which looks
// at every jig on the board that needs each new operation.
fn makes_up_for(
  lost: [Size],
  network: Network,
  later: [Size],
  take covered: List<Bool>,
  is_kept: [Bool],
  goals: [Size],
) -> Bool {
  proved require covered.size == network.operation_count()
  proved require has_all_to_come(later, network, is_kept, covered)
  claim result or is_hopeless(network, goals, is_kept)

  var waiting: List<Size> = later
  loop {
    invariant has_all_to_come(waiting, network, is_kept, covered)

    var blocked = List<Size>()
    for done, number in waiting {
      invariant has_all_to_come(blocked + waiting[done..], network, is_kept, covered)
      invariant blocked.size <= done
        and if blocked.size == done {
          every it in waiting[..done] { not network.is_due(it, covered) }
        }

      jig = network.jigs[number]
      if not jig.can_be_built(covered) {
        blocked.push(number)
        continue
      }

      spec before = covered
      for at, operation in jig.provides {
        invariant every it: Size {
          is_on(covered, it) == (is_on(before, it) or jig.provides[..at].has(it))
        }

        covered[operation] = true
      }

      if lost.all(operation => covered[operation]) { return true }
    }

    if blocked.size == waiting.size { break }
    waiting = blocked
  }

  if goals.all(goal => covered[goal]) { return true }
  proof is_stuck(network, goals, is_kept, covered)
  false
}

// Returns none if the jigs that are kept don't cover the goals in any order.
fn in_order(network: Network, jigs: [Size], is_kept: [Bool], goals: [Size]) -> List<Size>? {
  proved require every jig: Size {
    if is_on(is_kept, jig) { jigs.has(jig) }
  }

  claim if result is some(order) {
    network.achieves(order, goals) and every jig in order { is_on(is_kept, jig) }
  } else {
    is_hopeless(network, goals, is_kept)
  }

  var covered = network.no_operations()
  order = network.build(edit covered, jigs, number => is_kept[number])
  if goals.all(goal => covered[goal]) { return order }
  proof is_stuck(network, goals, is_kept, covered)
  none
}
