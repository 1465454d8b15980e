// Why what a search learns at one position holds at the next, and at the one before.
part of position

// A way from the next position is a way from this one, with the jig that led there.
proof fn way_before(
  rest: Kit,
  network: Network,
  goals: [Size],
  at: Position,
  jig: Size,
  next: Position,
) {
  require jig < network.jigs.size and leads_to(network.jigs[jig], at.covered, next.covered)
  require next.jigs_left == at.jigs_left - 1
  require is_way(rest, network, goals, next.covered, next.jigs_left)
  claim is_way(Kit { jigs: rest.jigs + [jig] }, network, goals, at.covered, at.jigs_left)

  prove every zone: List<Size> {
    if is_zone(zone, goals, at.covered) {
      is_zone(zone, goals, next.covered) or enters(network, jig, zone)
    }
  }
}

// So a jig that's ruled out can stay that way.
pub proof fn stays_fair(network: Network, goals: [Size], at: Position, jig: Size, next: Position) {
  require jig < network.jigs.size and leads_to(network.jigs[jig], at.covered, next.covered)
  require next.jigs_left == at.jigs_left - 1 and next.is_ruled_out == at.is_ruled_out
  require is_fair(at, network, goals)
  claim is_fair(next, network, goals)

  prove every rest: Kit {
    if is_way(rest, network, goals, next.covered, next.jigs_left) {
      every other in rest.jigs { not is_on(at.is_ruled_out, other) }
    }
  } by {
    way_before(rest, network, goals, at, jig, next)
  }
}

// If the next position is a dead end, no way from this one has a jig that adds nothing to it.
pub proof fn is_no_better(
  network: Network,
  goals: [Size],
  at: Position,
  next: Position,
  jig: Size,
) {
  require every it: Size {
    if is_on(at.covered, it) { is_on(next.covered, it) }
  }

  require next.jigs_left == at.jigs_left - 1
  require is_dead_end(network, goals, next.covered, next.jigs_left)
  require jig < network.jigs.size
    and every it in network.jigs[jig].provides { is_on(next.covered, it) }
  claim every kit: Kit {
    if is_way(kit, network, goals, at.covered, at.jigs_left) { not kit.jigs.has(jig) }
  } by {
    if kit.jigs.has(jig) {
      rest = Kit { jigs: kit.jigs.filter(other => other != jig) }
      prove rest.jigs.size < kit.jigs.size
      prove every zone: List<Size> {
        if is_zone(zone, goals, next.covered) {
          is_zone(zone, goals, at.covered) and not enters(network, jig, zone)
        }
      }

      prove is_way(rest, network, goals, next.covered, next.jigs_left)
    }
  }
}
