// Looks for the series with the fewest jigs. That's as hard as set cover, so the search may give
// up. Nothing here is proved, since plan.stet tries out whatever it proposes.
import ./reach { Reach }
import ./series { Recipe }

// How many jigs one search may try, which keeps a tangled board from slowing everyone down.
const max_tries = 10_000

// The end of a series, and the operations that earlier steps would have to provide for it.
data Ending { steps: List<Text>, open: List<Text> }

// This works backward from the goals, breadth first, so the first series that's whole is a shortest
// one. It never uses a jig that's `banned`.
pub fn search(reach: Reach, goals: [Text], banned: [Text]) -> List<Text>? {
  first = Ending { steps: [], open: beyond_tools(reach, goals) }
  if first.open.is_empty() { return first.steps }

  network = reach.network
  var seen = Set.of([first.open]), queue = Deque<Ending>(), tries = 0
  queue.push_back(first)
  while queue.pop_front() is some(ending) {
    for number in network.operations_of(ending.open).flat_map(it => network.providers[it]) {
      id = network.jigs[number].id
      tries += 1
      if tries > max_tries { return none }
      if banned.has(id) { continue }

      longer = ending.preceded_by(reach, id, reach.recipes[id])
      if longer.open.is_empty() { return longer.steps }
      if seen.add(longer.open) { queue.push_back(longer) }
    }
  }

  none
}

fn Ending.preceded_by(self, reach: Reach, id: Text, jig: Recipe) -> Ending {
  still_open = @open.filter(operation => not jig.provides.has(operation))
  Ending { steps: [id] + @steps, open: beyond_tools(reach, still_open + jig.needs) }
}

// These are sorted, so that the same ones always look the same to `seen`.
fn beyond_tools(reach: Reach, operations: [Text]) -> List<Text> {
  Set.of(operations).difference(reach.tools).keys().sorted()
}
