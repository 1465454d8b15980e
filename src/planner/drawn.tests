// Plans on drawn boards, at the size where they have to have the fewest jigs and well beyond it.
import random { Rng }
import ./plan { Plan }
import ./reach { Reach }
import ./series { Recipe, Recipes }

// An operation's id is its number.
fn operations(from: Int, to: Int) -> List<Text> { List.filled_by(to - from, i => "{from + i}") }

// Each jig needs up to four operations and provides one or two. Most only need operations with
// lower numbers, so that they lead a long way from a small bench, and the rest make cycles.
fn draw_jigs(edit rng: Rng, operation_count: Int, jig_count: Int) -> Recipes {
  all = operations(0, operation_count)
  (most_needs, share_of_pairs) = (rng.between(1, 4), rng.float())
  var recipes = Recipes()
  for i in 0..jig_count {
    level = rng.between(1, operation_count - 1)
    below = if rng.chance(0.8) { all[..level] } else { all[..] }
    var provides = Set.of([all[level]])
    if rng.chance(share_of_pairs) { provides.add(all[rng.below(operation_count)]) }
    recipes["jig {i}"] = Recipe {
      needs: rng.sample(below, rng.between(1, most_needs)),
      provides: provides.keys(),
    }
  }

  recipes
}

const projects: List<Text> = ["first", "second", "third", "fourth"]

fn draw_board(seed: Int, operation_count: Int, jig_count: Int, least_tools: Int) -> Reach {
  var rng = random.new(seed)
  var recipes = draw_jigs(edit rng, operation_count, jig_count)
  for id in projects {
    size = rng.between(1, if rng.chance(0.5) { 8 } else { 30 })
    recipes[id] = Recipe { needs: rng.sample(operations(0, operation_count), size) }
  }

  Reach(Set.of(operations(0, rng.between(least_tools, least_tools + 5))), recipes)
}

fn needs_of(reach: Reach, ids: [Text]) -> List<Text> {
  Set.of(ids.flat_map(id => reach.recipes[id].needs)).keys()
}

// ## Boards of 30 operations and 60 jigs

fn bits(ids: [Text]) -> Int { ids.sum(id => 1 << (id.to_int() else never)) }

// The model builds every jig that it can from every bench that it gets to, breadth first. It
// returns each of those benches, as bits, and how many jigs it takes.
fn every_bench(reach: Reach) -> List<(Int, Int)> {
  jigs = reach.recipes.values().map(jig => (bits(jig.needs), bits(jig.provides)))
  var benches: List<(Int, Int)> = [(bits(reach.tools.keys()), 0)], seen = Set<Int>(), done = 0
  while done < benches.size {
    (bench, count) = benches[done]
    done += 1
    for (needs, provides) in jigs {
      if (needs & ~bench) != 0 or (provides & ~bench) == 0 { continue }
      if seen.add(bench | provides) { benches.push((bench | provides, count + 1)) }
    }
  }

  benches
}

fn expect_fewest(planned: Plan, needs: [Text], benches: [(Int, Int)]) {
  (fullest, _) = benches.max_by(((bench, _)) => bench) else never
  goals = bits(needs) & fullest
  (_, fewest) = benches.first_where(((bench, _)) => (goals & ~bench) == 0) else never
  expect planned.steps.size == fewest and planned.is_fewest
}

// The bench is large only to keep the model quick. The two tests after this have small ones.
test "a post and a list take the fewest jigs" (seed: Int) {
  reach = draw_board(seed, 30, 60, 13)
  benches = every_bench(reach)
  for id in projects + ["jig 0"] {
    expect_fewest(plan.for_post(reach, id), reach.recipes[id].needs, benches)
  }

  expect_fewest(plan.for_projects(reach, projects), needs_of(reach, projects), benches)
}

test "14 jigs that give two operations each are found among 46 others" (seed: Int) {
  var rng = random.new(seed), shuffled = operations(2, 30)
  rng.shuffle(edit shuffled)
  order = operations(0, 2) + shuffled

  var jigs = draw_jigs(edit rng, 30, 46).values()
  for done in 2..30 by 2 {
    needs = rng.sample(order[..done], rng.between(1, 4))
    jigs.push(Recipe { needs, provides: order[done..done + 2] })
  }

  rng.shuffle(edit jigs)
  planned = plan_for_everything(order[..2], jigs, order)
  expect planned.steps.size == 14 and planned.is_fewest
}

// Counting gives too low a figure here, and there are millions of ways to fall short of it.
test "groups of operations that only come in pairs take half their number, rounded up" {
  size = each(3, 4, 5)
  groups = 29 / size
  var jigs = List<Recipe>()
  for group in operations(1, 1 + groups * size).chunks(size) {
    for i, first in group {
      for second in group[..i] {
        jigs.push(Recipe { needs: ["0"], provides: [first, second] })
      }
    }
  }

  planned = plan_for_everything(["0"], jigs, operations(0, 1 + groups * size))
  expect planned.steps.size == groups * size.ceil_div(2) and planned.is_fewest
}

fn plan_for_everything(tools: [Text], jigs: [Recipe], needs: [Text]) -> Plan {
  var recipes = Recipes()
  for i, jig in jigs { recipes["jig {i}"] = jig }
  recipes["project"] = Recipe { needs }
  plan.for_post(Reach(Set.of(tools), recipes), "project")
}

// ## Larger boards

// What these jigs would cover, if they could be built in any order.
fn covered_by(reach: Reach, ids: [Text]) -> Set<Text> {
  var covered = copy reach.tools
  loop {
    before = covered.size
    for id in ids {
      jig = reach.recipes[id]
      if jig.needs.all(need => covered.has(need)) { covered.extend(jig.provides) }
    }

    if covered.size == before { return covered }
  }
}

fn expect_none_to_spare(reach: Reach, planned: Plan, needs: [Text]) {
  goals = needs.filter(need => not planned.lacking.has(need))
  for id in planned.steps {
    covered = covered_by(reach, planned.steps.filter(other => other != id))
    expect not goals.all(goal => covered.has(goal))
  }
}

test "no plan has a jig to spare" (seed: Int) {
  reach = draw_board(seed, 80, 300, 3)
  for id in projects + ["jig 0"] {
    expect_none_to_spare(reach, plan.for_post(reach, id), reach.recipes[id].needs)
  }

  expect_none_to_spare(reach, plan.for_projects(reach, projects), needs_of(reach, projects))
}

fn expect_no_more_than_own_plans(reach: Reach) {
  own = projects.map(id => plan.for_post(reach, id).steps)
  for count in 1..=projects.size {
    planned = plan.for_projects(reach, projects[..count])
    expect planned.steps.size <= Set.of(own[..count].flat_map(steps => steps)).size
  }
}

test "a list never takes more jigs than its projects' own plans have between them" (seed: Int) {
  expect_no_more_than_own_plans(draw_board(seed, 80, 300, 3))
}

test "nor does it on a board where a search for the whole list would do worse" {
  expect_no_more_than_own_plans(draw_board(442920502407, 80, 300, 3))
}
