// Where a search has got to, and what it may conclude from there.
//
// It all rests on one fact. Take any *zone* of operations that has a goal in it, and nothing that's
// covered. The first jig to provide one of those can't need any of them, so it *enters* the zone.
// Every series that covers the goals has such a jig for every zone.
import ./network { Jig, Network }

part proofs/position

// A jig `is_ruled_out` once it's known that no series which has it would be short enough.
pub data Position { covered: List<Bool>, is_ruled_out: List<Bool>, jigs_left: Size }

pub fn Position.start(network: Network, jigs_left: Size) -> Position {
  Position { covered: network.no_operations(), is_ruled_out: network.no_jigs(), jigs_left }
}

pub fn Position.after(self, jig: Jig) -> Position {
  require @jigs_left > 0 and jig.can_be_built(@covered)
  claim result.is_ruled_out == @is_ruled_out and result.jigs_left == @jigs_left - 1
  claim leads_to(jig, @covered, result.covered)

  var next = Position { ..self, jigs_left: @jigs_left - 1 }
  for operation in jig.provides { next.covered[operation] = true }
  next
}

// ## For the proof that the search misses nothing

pub spec fn is_on(flags: [Bool], number: Size) -> Bool { number < flags.size and flags[number] }

// Whether a jig can be built, and then adds just what it provides.
pub spec fn leads_to(jig: Jig, before: [Bool], after: [Bool]) -> Bool {
  every need in jig.needs { is_on(before, need) } and every it: Size {
    is_on(after, it) == (is_on(before, it) or jig.provides.has(it))
  }
}

pub spec fn is_zone(zone: [Size], goals: [Size], covered: [Bool]) -> Bool {
  any goal in goals { zone.has(goal) } and every operation in zone { not is_on(covered, operation) }
}

pub spec fn enters(network: Network, jig: Size, zone: [Size]) -> Bool {
  jig < network.jigs.size
    and any operation in network.jigs[jig].provides { zone.has(operation) }
    and every need in network.jigs[jig].needs { not zone.has(need) }
}

// Some jigs, in no order.
pub spec data Kit { jigs: List<Size> }

// Whether a kit has few enough jigs, and one that enters each zone.
pub spec fn is_way(kit: Kit, network: Network, goals: [Size], covered: [Bool], most: Size) -> Bool {
  kit.jigs.size <= most and enters_each_zone(kit, network, goals, covered)
}

pub spec fn enters_each_zone(kit: Kit, network: Network, goals: [Size], covered: [Bool]) -> Bool {
  every zone: List<Size> {
    if is_zone(zone, goals, covered) {
      any jig in kit.jigs { enters(network, jig, zone) }
    }
  }
}

pub spec fn is_dead_end(network: Network, goals: [Size], covered: [Bool], most: Size) -> Bool {
  every kit: Kit { not is_way(kit, network, goals, covered, most) }
}

// Whether the jigs that are ruled out are in no way that's short enough.
pub spec fn is_fair(at: Position, network: Network, goals: [Size]) -> Bool {
  every kit: Kit {
    if is_way(kit, network, goals, at.covered, at.jigs_left) {
      every jig in kit.jigs { not is_on(at.is_ruled_out, jig) }
    }
  }
}
