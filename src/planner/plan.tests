import ./letters { letters, recipes_of }
import ./series { Recipe, Recipes }

// Returns the steps, and then what's lacking, for the post "P".
fn plan_of(tools: Str, posts: [(Str, Str, Str)]) -> (Text, Text) {
  plan = for_post(Reach(Set.of(letters(tools)), recipes_of(posts)), "P")
  (plan.steps.join(""), plan.lacking.join(""))
}

test "a jig isn't listed if the tools will do" {
  expect plan_of("ab", [("X", "a", "bc"), ("P", "ab", "")]) == ("", "")
}

test "a jig that two others need is listed once, before both" {
  (steps, _) = plan_of("a", [("Y", "b", "c"), ("Z", "b", "d"), ("X", "a", "b"), ("P", "bcd", "")])
  expect steps is "XYZ" | "XZY"
}

test "a jig that provides what it needs has to get that from another" {
  expect plan_of("a", [("P", "b", "bc")]) == ("", "b")
  expect plan_of("a", [("P", "b", "bc"), ("X", "a", "b")]) == ("X", "")
  expect plan_of("a", [("P", "b", "c"), ("X", "c", "b")]) == ("", "b")
}

test "only what no jig can give is lacking, and the rest is still planned" {
  expect plan_of("a", [("X", "a", "b"), ("Y", "e", "c"), ("P", "abcd", "")]) == ("X", "cd")
  expect plan_of("", [("P", "a", "")]) == ("", "a")
}

test "one jig that does both jobs beats two, and a direct one beats a chain" {
  expect plan_of("a", [("X", "a", "b"), ("Y", "a", "c"), ("Z", "a", "bc"), ("P", "bc", "")]).0
    == "Z"
  expect plan_of("a", [("X", "a", "b"), ("Y", "b", "c"), ("Z", "a", "c"), ("P", "c", "")]).0 == "Z"
}

test "a plan for many goals has no jig that it could do without" {
  goals: List<Text> = List.filled_by(20, i => "goal {i}")
  var recipes = recipes_of([("Idle", "a", "z"), ("Base", "a", "b"), ("Wider", "a", "bc")])
  for goal in goals { recipes[goal] = Recipe { needs: ["c"], provides: [goal] } }
  recipes["P"] = Recipe { needs: goals }
  reach = Reach(Set.of(letters("a")), recipes)

  expect for_post(reach, "P").steps == ["Wider"] + goals
}

test "a jig is left out if the others could do without it in another order" {
  goals: List<Text> = List.filled_by(30, i => "goal {i}")
  var recipes = recipes_of([("Spare", "a", "b"), ("Last", "b", "c"), ("First", "a", "bd")])
  for goal in goals {
    recipes[goal] = Recipe { needs: ["c", "d"], provides: [goal] }
  }

  recipes["P"] = Recipe { needs: goals }

  steps = for_post(Reach(Set.of(letters("a")), recipes), "P").steps
  expect steps[..2] == ["First", "Last"] and steps[2..].sorted() == goals.sorted()
}

// ## Against a model
// The model tries every subset of the other posts, with operations as bits.

type Few = Int where 0 <= it < 7

data Drawn { needs: (Few, Few), provides: (Few, Few) }

fn bits(pair: (Few, Few)) -> Int { (1 << pair.0) | (1 << pair.1) }
fn names(pair: (Few, Few)) -> List<Text> { ["{pair.0}", "{pair.1}"] }

fn covered_with(chosen: Int, tools: (Few, Few), jigs: [Drawn]) -> Int {
  var covered = bits(tools)
  for _ in jigs {
    for i, jig in jigs {
      is_chosen = (chosen >> i) % 2 == 1
      if is_chosen and (bits(jig.needs) & ~covered) == 0 { covered |= bits(jig.provides) }
    }
  }

  covered
}

test "a plan agrees with trying every set of jigs" (
  tools: (Few, Few),
  post: Drawn,
  many: List<Drawn>,
) {
  jigs = many[..min(many.size, 8)]
  var recipes = Recipes()
  recipes["P"] = Recipe { needs: names(post.needs), provides: names(post.provides) }
  for i, jig in jigs {
    recipes["{i}"] = Recipe { needs: names(jig.needs), provides: names(jig.provides) }
  }

  plan = for_post(Reach(Set.of(names(tools)), recipes), "P")
  goals = bits(post.needs) & covered_with((1 << jigs.size) - 1, tools, jigs)
  expect plan.lacking
    == names(post.needs).filter(it => (goals >> (it.to_int() else never)) % 2 == 0)

  steps = plan.steps.map(id => 1 << (id.to_int() else never))
  expect (goals & ~covered_with(steps.sum(), tools, jigs)) == 0
  for chosen in 0..1 << jigs.size {
    if chosen.count_ones() < steps.size { expect (goals & ~covered_with(chosen, tools, jigs)) != 0 }
  }
}
