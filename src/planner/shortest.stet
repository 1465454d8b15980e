// Looks for the series with the fewest jigs. That's as hard as set cover, so on a large or tangled
// board the search may give up, and settle for the best that it has found.
import ./estimate { Effort, Estimate, GaveUp, holds_for }
import ./network { Network }
import ./position { Kit, Position, is_dead_end, is_fair, is_on, is_way, is_zone }
import ./trim { is_trim, trimmed }

// If `is_fewest` is false, there may be a shorter series.
pub data Found { jigs: List<Size>, is_fewest: Bool }

// Returns a series with no jig to spare, which is no longer than `known`, a series that works.
pub fn search(network: Network, goals: [Size], known: [Size]) -> Found {
  claim is_trim(result.jigs, network, goals) and result.jigs.size <= known.size
  claim if result.is_fewest { is_least(result.jigs.size, network, goals) }
  claim if can_search_fully(network) { result.is_fewest }

  var best = trimmed(network, known, goals), is_fewest = true
  shorten(network, goals, edit best) catch GaveUp(_) { is_fewest = false }
  Found { jigs: best, is_fewest }
}

// Whether there's no way to the goals with fewer jigs than `count`.
pub spec fn is_least(count: Size, network: Network, goals: [Size]) -> Bool {
  count == 0 or is_dead_end(network, goals, network.no_operations(), count - 1)
}

// Replaces `best` with one shorter series after another, until there's none or it gives up.
fn shorten(network: Network, goals: [Size], edit best: List<Size>) {
  proved require is_trim(best, network, goals)
  claim is_trim(best, network, goals) and best.size <= (old best).size
  claim if succeeds { is_least(best.size, network, goals) }
  claim if allowance(network) is :unlimited { succeeds }

  var run = Search { effort: allowance(network), too_few: Map() }

  // The jigs that an estimate uses up make a good series, which matters if the search gives up.
  start = Position.start(network, best.size)
  least = Estimate(network, goals, start, edit run.effort, halves_first: true)
  guess = trimmed(network, least.spent_jigs(), goals)
  if guess.size < best.size { best = guess }

  while not best.is_empty() {
    invariant run.remembers_truly(network, goals)
    invariant is_trim(best, network, goals) and best.size <= (old best).size

    shorter = run.finish(network, goals, Position.start(network, best.size - 1)) else return
    best = trimmed(network, shorter, goals)
  }
}

// A step of work is one look at one jig, and this many take from 0.1 to 0.7 seconds.
const work_per_screen = 16_000_000

// The board has two lanes of cards with jigs.
const plans_per_board = 16

// Within the limit on finding the fewest jigs, the search never gives up. Beyond it, a plan gets a
// share of one screen's work. That's the same on every screen, since a list has to start from the
// very plans that its projects' pages show, and it may need one of those for each operation.
fn allowance(network: Network) -> Effort {
  if can_search_fully(network) { return :unlimited }
  :left(work_per_screen / max(plans_per_board, network.operation_count()))
}

pub fn can_search_fully(network: Network) -> Bool {
  network.operation_count() <= 30
    and network.jigs.size <= 60
    and network.jigs.all(jig => jig.needs.size <= 4 and jig.provides.size <= 2)
}

// `too_few` has each set of covered operations that was a dead end, and how many jigs were left.
type Search { effort: Effort, too_few: Map<List<Bool>, Size> }

spec fn Search.remembers_truly(self, network: Network, goals: [Size]) -> Bool {
  every covered, count in @too_few { is_dead_end(network, goals, covered, count) }
}

// Returns a series that covers the goals from a position, if the jigs that are left are enough.
fn Search.finish(edit self, network: Network, goals: [Size], start: Position) -> List<Size>? {
  proved require @remembers_truly(network, goals) and is_fair(start, network, goals)
  claim if old @effort is :unlimited { succeeds and @effort is :unlimited }
  claim if succeeds { @remembers_truly(network, goals) }
  claim if succeeds and result is some(jigs) { jigs.size <= start.jigs_left }
  claim if succeeds and result is none {
    is_dead_end(network, goals, start.covered, start.jigs_left)
  }

  decreases start.jigs_left

  missing = goals.first_where(goal => not start.covered[goal]) else return some([])
  prove is_zone([missing], goals, start.covered)
  if start.jigs_left == 0 { return none }
  if @too_few.get(start.covered) is some(count) and start.jigs_left <= count { return none }
  @effort.spend(network.jigs.size)

  var at = copy start
  waste = rule_out_wasteful(network, goals, edit at, edit @effort) else {
    @too_few[at.covered] = at.jigs_left
    return none
  }

  choices = narrowest_gate(network, goals, at, edit @effort).sorted_by(jig => {
    (waste[jig], -Int(network.jigs[jig].provides.count(it => not at.covered[it])))
  })

  for done, jig in choices {
    invariant at.covered == start.covered and at.jigs_left == start.jigs_left
    invariant @remembers_truly(network, goals) and is_fair(at, network, goals)
    invariant every tried in choices[..done] { is_on(at.is_ruled_out, tried) }

    if at.is_ruled_out[jig] { continue }
    next = at.after(network.jigs[jig])
    proof position.stays_fair(network, goals, at, jig, next)

    // allow(deep-input): each level covers an operation and spends effort, so there are under 300.
    if @finish(network, goals, next) is some(rest) { return [jig] + rest }
    rule_out_no_better(network, goals, edit at, jig, next)
  }

  @too_few[at.covered] = at.jigs_left
  none
}

// A jig has led to a dead end, and so would any other that gives no more than it did.
fn rule_out_no_better(
  network: Network,
  goals: [Size],
  edit at: Position,
  jig: Size,
  dead_end: Position,
) {
  proved require is_fair(at, network, goals)
  proved require jig < network.jigs.size
    and position.leads_to(network.jigs[jig], at.covered, dead_end.covered)
  proved require dead_end.jigs_left == at.jigs_left - 1
  proved require is_dead_end(network, goals, dead_end.covered, dead_end.jigs_left)
  claim is_fair(at, network, goals) and is_narrower(at, old at) and is_on(at.is_ruled_out, jig)

  proof position.is_no_better(network, goals, at, dead_end, jig)
  at.is_ruled_out[jig] = true
  for other in network.jigs[jig].provides.flat_map(operation => network.providers[operation]) {
    invariant is_fair(at, network, goals)
      and is_narrower(at, old at)
      and is_on(at.is_ruled_out, jig)

    if network.jigs[other].adds_to(dead_end.covered) { continue }
    proof position.is_no_better(network, goals, at, dead_end, other)
    at.is_ruled_out[other] = true
  }
}

// Whether it's the same position, with no fewer jigs ruled out.
spec fn is_narrower(at: Position, before: Position) -> Bool {
  at.covered == before.covered and at.jigs_left == before.jigs_left and every jig: Size {
    if is_on(before.is_ruled_out, jig) { is_on(at.is_ruled_out, jig) }
  }
}

// Rules out the jigs that would make a series too long, and returns how much each one would waste.
// It returns none if any series would be too long.
fn rule_out_wasteful(
  network: Network,
  goals: [Size],
  edit at: Position,
  edit effort: Effort,
) -> List<Int>? {
  proved require is_fair(at, network, goals)
  claim if old effort is :unlimited { succeeds and effort is :unlimited }
  claim if succeeds { is_fair(at, network, goals) and is_narrower(at, old at) }
  claim if succeeds and result is none { is_dead_end(network, goals, at.covered, at.jigs_left) }

  var waste = List.filled(network.jigs.size, 0)
  for halves_first in [true, false] {
    invariant is_fair(at, network, goals) and is_narrower(at, old at)

    least = Estimate(network, goals, at, edit effort, halves_first: halves_first)
    slack = 2 * at.jigs_left - least.halves
    prove every kit: Kit {
      if is_way(kit, network, goals, at.covered, at.jigs_left) {
        slack >= 0 and every jig in kit.jigs { (least.unspent.get(jig) else 0) <= slack }
      }
    } by {
      prove holds_for(least, kit)
    }

    if slack < 0 { return none }
    for jig, unspent in least.unspent {
      invariant is_fair(at, network, goals) and is_narrower(at, old at)

      waste[jig] += unspent
      if unspent > slack { at.is_ruled_out[jig] = true }
    }
  }

  waste
}

// Returns as few jigs as it can, which can all be built now, and of which any series has one.
fn narrowest_gate(
  network: Network,
  goals: [Size],
  at: Position,
  edit effort: Effort,
) -> List<Size> {
  proved require is_fair(at, network, goals)
  claim if old effort is :unlimited { succeeds and effort is :unlimited }
  claim if succeeds { is_unavoidable(result, network, goals, at) }

  var narrowest: List<Size>? = none
  for goal in goals {
    invariant if narrowest is some(jigs) { is_unavoidable(jigs, network, goals, at) }

    if at.covered[goal] { continue }
    zone = estimate.zone_around(network, goal, at.covered, jig => not at.is_ruled_out[jig])
    jigs = estimate.gate(network, zone, at.is_ruled_out, edit effort)
    prove is_zone(zone.operations, goals, at.covered)
    if narrowest is not some(other) or jigs.size < other.size { narrowest = jigs }
  }

  narrowest else panic("a goal is still to be covered")
}

spec fn is_unavoidable(jigs: [Size], network: Network, goals: [Size], at: Position) -> Bool {
  every kit: Kit {
    if is_way(kit, network, goals, at.covered, at.jigs_left) {
      any jig in kit.jigs { jigs.has(jig) }
    }
  }
}
