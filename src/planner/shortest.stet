// Looks for the series with the fewest jigs. That's as hard as set cover, so on a large or tangled
// board the search may give up, and settle for the best that it has found.
import ./estimate { Effort, Estimate, GaveUp, Position }
import ./network { Network }
import ./trim { trimmed }

// `steps` has the ids of the jigs. If `is_fewest` is false, there may be a shorter series.
pub data Found { steps: List<Text>, is_fewest: Bool }

// Returns a series with no jig to spare, which is no longer than `known`, a series that works.
pub fn search(network: Network, goal_ids: [Text], known: [Text]) -> Found {
  goals = network.operations_of(goal_ids)
  var best = trimmed(network, network.jigs_of(known), goals), is_fewest = true
  shorten(network, goals, edit best) catch GaveUp(_) { is_fewest = false }
  Found { steps: best.map(jig => network.jigs[jig].id), is_fewest }
}

// Replaces `best` with one shorter series after another, until there's none.
fn shorten(network: Network, goals: [Size], edit best: List<Size>) {
  var run = Search { effort: allowance(network), too_few: Map() }

  // The jigs that an estimate uses up make a good series, which matters if the search gives up.
  least = Estimate(network, goals, Position.start(network, best.size), true, edit run.effort)
  guess = trimmed(network, least.spent_jigs(), goals)
  if guess.size < best.size { best = guess }

  while not best.is_empty() {
    shorter = run.finish(network, goals, Position.start(network, best.size - 1)) else return
    best = trimmed(network, shorter, goals)
  }
}

// This much takes about half a second. A step of work is one look at one jig.
const work_per_screen = 16_000_000

// The board has two lanes of cards with jigs.
const plans_per_board = 16

// On a board within README.md's limit, the search never gives up. On any other, a plan gets its
// share of a screen's work. A list may need a plan for each operation, and each of those has to be
// the one that's on the project's own page.
fn allowance(network: Network) -> Effort {
  is_within_limit = network.operation_count() <= 30
    and network.jigs.size <= 60
    and network.jigs.all(jig => jig.needs.size <= 4 and jig.provides.size <= 2)

  if is_within_limit { return Effort { left: Int.max_value() } }
  Effort { left: work_per_screen / max(plans_per_board, network.operation_count()) }
}

// `too_few` has each set of covered operations that was a dead end, and how many jigs were left.
type Search { effort: Effort, too_few: Map<List<Bool>, Size> }

// Returns a series that covers the goals from this position with the jigs that are left, if any does.
fn Search.finish(edit self, network: Network, goals: [Size], take position: Position) -> List<Size>? {
  if goals.all(goal => position.covered[goal]) { return some([]) }
  if position.jigs_left == 0 { return none }
  if @too_few.get(position.covered) is some(count) and position.jigs_left <= count { return none }
  @effort.spend(network.jigs.size)

  for jig in next_jigs(network, goals, edit position, edit @effort) {
    if position.is_ruled_out[jig] { continue }
    var next = Position { ..position, jigs_left: position.jigs_left - 1 }
    for operation in network.jigs[jig].provides { next.covered[operation] = true }
    if @finish(network, goals, next) is some(rest) { return [jig] + rest }

    // A jig that gives no more than that one did would do no better.
    for operation in network.jigs[jig].provides {
      for other in network.providers[operation] {
        if not network.jigs[other].adds_to(next.covered) { position.is_ruled_out[other] = true }
      }
    }
  }

  @too_few[position.covered] = position.jigs_left
  none
}

// Returns a few jigs that can be built now, of which any series that's short enough has one. The
// likeliest come first. It also rules out those that would make a series too long.
fn next_jigs(network: Network, goals: [Size], edit position: Position, edit effort: Effort) -> List<Size> {
  var waste = List.filled(network.jigs.size, 0)
  for halves_first in [true, false] {
    least = Estimate(network, goals, position, halves_first, edit effort)
    slack = 2 * position.jigs_left - least.halves
    if slack < 0 { return [] }
    for jig, unspent in least.unspent {
      waste[jig] += unspent
      if unspent > slack { position.is_ruled_out[jig] = true }
    }
  }

  var narrowest: List<Size>? = none
  for goal in goals {
    if position.covered[goal] { continue }
    zone = estimate.zone_around(network, goal, position.covered, jig => not position.is_ruled_out[jig])
    jigs = estimate.gate(network, zone, position.is_ruled_out, edit effort)
    if narrowest is not some(other) or jigs.size < other.size { narrowest = jigs }
  }

  (narrowest else never).sorted_by(jig => {
    (waste[jig], -Int(network.jigs[jig].provides.count(it => not position.covered[it])))
  })
}
