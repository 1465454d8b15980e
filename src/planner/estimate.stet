// How many more jigs a bench must take, at the least. The search skips whatever this rules out.
//
// Take any zone of operations that has a goal in it and nothing that's covered. The first jig to
// provide one of them can't need any of them. The jigs like that are the zone's gate, and every
// series has one of them. So gates that share no jig take one each.
import ./network { Network }

// Where a search has got to. No series that's short enough has a jig that `is_ruled_out`.
pub data Position { covered: List<Bool>, is_ruled_out: List<Bool>, jigs_left: Size }

pub fn Position.start(network: Network, jigs_left: Size) -> Position {
  Position { covered: network.no_operations(), is_ruled_out: network.no_jigs(), jigs_left }
}

// Work is counted and not timed, so that the same board always gives the same plan.
pub data Effort { left: Int }
pub data GaveUp {}

pub fn Effort.spend(edit self, work: Size) {
  if work > @left { fail GaveUp {} }
  @left -= work
}

// Each jig has two halves to pay its gates with, since one that provides two goals may be in the
// gates of both. Any series takes at least the `halves` that were paid, and those that its own jigs
// have `unspent`.
pub data Estimate { halves: Int, unspent: List<Int> }

// A goal waits for its turn to have a gate paid for. Narrow gates go first, as they use up fewer jigs.
data Turn { is_late: Bool, width: Size, goal: Size }

fn is_sooner(a: Turn, b: Turn) -> Bool { (a.is_late, a.width, a.goal) < (b.is_late, b.width, b.goal) }

// Pays for one gate after another, until the jigs that have nothing left would cover the goals.
// With `halves_first`, each goal gets half a jig before any gets more.
pub fn Estimate.new(
  network: Network,
  goals: [Size],
  position: Position,
  halves_first: Bool,
  edit effort: Effort,
) -> Estimate {
  var turns = Heap<Turn>()
  for goal in goals {
    if position.covered[goal] { continue }
    turns.push(Turn { is_late: not halves_first, width: network.providers[goal].size, goal }, is_sooner)
  }

  var halves = 0, unspent = List.filled(network.jigs.size, 2), reached = copy position.covered
  while halves <= 2 * position.jigs_left and turns.pop(is_sooner) is some(turn) {
    if reached[turn.goal] { continue }
    zone = zone_around(network, turn.goal, reached, jig => unspent[jig] == 0)
    jigs = gate(network, zone, position.is_ruled_out, edit effort)
    if jigs.size > turn.width {
      turns.push(Turn { ..turn, width: jigs.size }, is_sooner)
      continue
    }

    var price = if turn.is_late { 2 } else { 1 }
    for jig in jigs { price = min(price, unspent[jig]) }
    for jig in jigs { unspent[jig] -= price }
    halves += price

    _ = network.build(edit reached, jigs, jig => unspent[jig] == 0)
    turns.push(Turn { ..turn, is_late: true, width: jigs.size }, is_sooner)
  }

  Estimate { halves, unspent }
}

pub fn Estimate.spent_jigs(self) -> List<Size> {
  var jigs = List<Size>()
  for jig, halves in @unspent {
    if halves == 0 { jigs.push(jig) }
  }

  jigs
}

pub data Zone { operations: List<Size>, has: List<Bool> }

// Grows a zone from a goal, until no jig that `is_unwanted` is in its gate. It does that by taking
// in something that the jig needs, and that isn't `reached`.
pub fn zone_around(network: Network, goal: Size, reached: [Bool], is_unwanted: fn(Size) -> Bool) -> Zone {
  var zone = Zone { operations: [goal], has: network.no_operations() }, done = 0
  zone.has[goal] = true
  while done < zone.operations.size {
    for jig in network.providers[zone.operations[done]] {
      needs = network.jigs[jig].needs
      if not is_unwanted(jig) or needs.any(need => zone.has[need]) { continue }
      rarest = needs.filter(need => not reached[need]).min_by(need => network.providers[need].size)
      operation = rarest else continue
      zone.operations.push(operation)
      zone.has[operation] = true
    }

    done += 1
  }

  zone
}

// The jigs that provide something in the zone, and need nothing in it.
pub fn gate(network: Network, zone: Zone, is_ruled_out: [Bool], edit effort: Effort) -> List<Size> {
  var jigs = List<Size>(), is_seen: List<Bool> = is_ruled_out
  for operation in zone.operations {
    effort.spend(network.providers[operation].size)
    for jig in network.providers[operation] {
      if not is_seen[jig] and not network.jigs[jig].needs.any(need => zone.has[need]) {
        jigs.push(jig)
      }

      is_seen[jig] = true
    }
  }

  jigs
}
