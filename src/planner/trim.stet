// Takes the spare jigs out of a series.
import ./network { Network }

// Returns enough of `jigs` to cover the goals, in an order that works. None of those could be left
// out, even if the rest were built in another order.
pub fn trimmed(network: Network, jigs: [Size], goals: [Size]) -> List<Size> {
  var is_kept = network.no_jigs(), is_needed = network.no_operations()
  for number in jigs { is_kept[number] = true }
  for goal in goals { is_needed[goal] = true }

  start = in_order(network, jigs, is_kept, goals) else panic("these jigs cover the goals")
  is_kept.fill(false)
  for number in start { is_kept[number] = true }

  // Going backward, `is_needed` has the goals and what the jigs that have to stay need. That
  // settles most jigs, which saves trying the whole series without them.
  for number in reverse start {
    is_kept[number] = false
    useful = network.jigs[number].provides.filter(operation => is_needed[operation])
    if useful.is_empty() { continue }

    has_stand_ins = useful.all(it => network.providers[it].any(other => is_kept[other]))
    if has_stand_ins and in_order(network, start, is_kept, goals) is not none { continue }
    is_kept[number] = true
    for need in network.jigs[number].needs { is_needed[need] = true }
  }

  in_order(network, start, is_kept, goals) else panic("only spare jigs were left out")
}

// Returns none if the jigs that are kept don't cover the goals in any order.
fn in_order(network: Network, jigs: [Size], is_kept: [Bool], goals: [Size]) -> List<Size>? {
  var covered = network.no_operations()
  order = network.build(edit covered, jigs, number => is_kept[number])
  if goals.all(goal => covered[goal]) { order } else { none }
}
