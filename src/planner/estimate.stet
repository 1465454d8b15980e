// How many more jigs a bench must take, at the least. The search skips whatever this rules out.
//
// The jigs that enter a zone (see position.stet) are its *gate*. Every series has one from each
// gate, so gates that share no jig take one each.
import ./network { Network }
import ./position { Kit, Position, enters, is_fair, is_on, is_way, is_zone }

// Work is counted and not timed, so that the same board always gives the same plan.
pub type Effort = unlimited | left(Int)
pub data GaveUp {}

pub fn Effort.spend(edit self, work: Size) {
  :left(allowed) = self else return
  if work > allowed { fail GaveUp {} }
  self = :left(allowed - work)
}

// Each jig has two halves to pay its gates with, since one that provides two goals may be in the
// gates of both. Any series takes at least the `halves` that were paid, and those that its own jigs
// have `unspent`.
pub data Estimate { halves: Int, unspent: List<Size> }

pub spec fn holds_for(least: Estimate, kit: Kit) -> Bool {
  least.halves + kit.jigs.sum(jig => least.unspent.get(jig) else 0) <= 2 * kit.jigs.size
}

// A goal waits for its turn to have a gate paid for. Narrow gates go first, as they use up fewer
// jigs, and `width` is how many were in its last one. A turn that `is_late` may take both halves.
data Turn { is_late: Bool, width: Size, goal_index: Size }

fn is_sooner(a: Turn, b: Turn) -> Bool {
  (a.is_late, a.width, a.goal_index) < (b.is_late, b.width, b.goal_index)
}

// Pays for one gate after another, until the jigs that have nothing left would cover the goals.
// With `halves_first`, each goal gets half a jig before any gets more.
pub fn Estimate.new(
  network: Network,
  goals: [Size],
  at: Position,
  edit effort: Effort,
  halves_first: Bool = false,
) -> Estimate {
  proved require is_fair(at, network, goals)
  claim if old effort is :unlimited { succeeds and effort is :unlimited }
  claim if succeeds {
    every kit: Kit {
      if is_way(kit, network, goals, at.covered, at.jigs_left) { holds_for(result, kit) }
    }
  }

  var turns = Heap<Turn>()
  for i, goal in goals {
    if at.covered[goal] { continue }
    width = network.providers[goal].size
    turns.push(Turn { is_late: not halves_first, width, goal_index: i }, is_sooner)
  }

  var least = Estimate { halves: 0, unspent: List.filled(network.jigs.size, 2) }
  var reached = copy at.covered
  while least.halves <= 2 * at.jigs_left and turns.pop(is_sooner) is some(turn) {
    invariant every it: Size {
      if is_on(at.covered, it) { is_on(reached, it) }
    }

    invariant every kit: Kit {
      if is_way(kit, network, goals, at.covered, at.jigs_left) { holds_for(least, kit) }
    }

    goal = goals[turn.goal_index]
    if reached[goal] { continue }
    zone = zone_around(network, goal, reached, jig => least.unspent[jig] == 0)
    jigs = gate(network, zone, at.is_ruled_out, edit effort)

    // A gate that has grown wider waits again, in case another is now narrower.
    is_due = jigs.size <= turn.width
    if is_due {
      prove is_zone(zone.operations, goals, at.covered)
      least.pay(jigs, most: if turn.is_late { 2 } else { 1 })
      _ = network.build(edit reached, jigs, jig => least.unspent[jig] == 0)
    }

    turns.push(Turn { ..turn, is_late: turn.is_late or is_due, width: jigs.size }, is_sooner)
  }

  least
}

// Has each jig of a gate pay as much as they all can.
fn Estimate.pay(edit self, gate: [Size], most: Size = 2) {
  claim every kit: Kit {
    if holds_for(old self, kit) and any jig in kit.jigs { gate.has(jig) } { holds_for(self, kit) }
  } by {
    if kit.jigs.find_where(jig => gate.has(jig)) is some(i) {
      (before, after) = (old @unspent, @unspent)
      sum_le(kit.jigs.without(i), jig => after.get(jig) else 0, jig => before.get(jig) else 0)
      sum_without(kit.jigs, i, jig => before.get(jig) else 0)
      sum_without(kit.jigs, i, jig => after.get(jig) else 0)
    }
  }

  var price = most
  for jig in gate { price = min(price, @unspent[jig]) }
  for done, jig in gate {
    invariant @unspent.size == (old @unspent).size
    invariant every other, left in @unspent {
      left <= (old @unspent)[other] - if gate[..done].has(other) { price } else { 0 }
    }

    invariant every other in gate[..done] { other < @unspent.size }

    @unspent[jig] -= price
  }

  @halves += price
}

pub fn Estimate.spent_jigs(self) -> List<Size> {
  var jigs = List<Size>()
  for jig, halves in @unspent {
    if halves == 0 { jigs.push(jig) }
  }

  jigs
}

// `has` says for each operation whether it's one of these.
pub type Zone { pub readonly operations: List<Size>, has: List<Bool> }
  claim every it: Size { is_on(@has, it) == @operations.has(it) }

fn Zone.add(edit self, operation: Size) {
  @operations.push(operation)
  @has[operation] = true
}

// Grows a zone from a goal, until no jig that `is_unwanted` is in its gate. It does that by taking
// in something that the jig needs, and that isn't `reached`.
pub fn zone_around(
  network: Network,
  goal: Size,
  reached: [Bool],
  is_unwanted: fn(Size) -> Bool,
) -> Zone {
  claim result.operations.has(goal)
  claim every it in result.operations { it == goal or not is_on(reached, it) }

  var zone = Zone { operations: [], has: network.no_operations() }, done = 0
  zone.add(goal)
  while done < zone.operations.size {
    for jig in network.providers[zone.operations[done]] {
      needs = network.jigs[jig].needs
      if not is_unwanted(jig) or needs.any(need => zone.has[need]) { continue }
      rarest = needs.filter(need => not reached[need]).min_by(need => network.providers[need].size)
      zone.add(rarest else continue)
    }

    done += 1
  }

  zone
}

// Returns the jigs that enter a zone, apart from those that are ruled out.
pub fn gate(network: Network, zone: Zone, is_ruled_out: [Bool], edit effort: Effort) -> List<Size> {
  claim if old effort is :unlimited { succeeds and effort is :unlimited }
  claim if succeeds {
    every jig: Size {
      if enters(network, jig, zone.operations) { is_on(is_ruled_out, jig) or result.has(jig) }
    }
  }

  var jigs = List<Size>(), is_seen: List<Bool> = is_ruled_out
  for done, operation in zone.operations {
    invariant every jig: Size {
      if enters(network, jig, zone.operations) and is_on(is_seen, jig) {
        is_on(is_ruled_out, jig) or jigs.has(jig)
      }
    }

    invariant every earlier in zone.operations[..done] {
      earlier < network.providers.size
        and every jig in network.providers[earlier] { is_on(is_seen, jig) }
    }

    effort.spend(network.providers[operation].size)
    for jig in network.providers[operation] {
      if not is_seen[jig] and not network.jigs[jig].needs.any(need => zone.has[need]) {
        jigs.push(jig)
      }

      is_seen[jig] = true
    }
  }

  jigs
}
