import ./letters { letters, recipes_of }
import ./series { achieves }

fn reach_of(tools: Str, jigs: [(Str, Str, Str)]) -> Text {
  Reach(Set.of(letters(tools)), recipes_of(jigs)).operations.keys().sorted().join("")
}

test "one jig leads to another, whichever was posted first" {
  expect reach_of("a", [("Late", "bc", "d"), ("Early", "a", "bc")]) == "abcd"
}

test "a jig needs all of its operations, and not just one" {
  expect reach_of("a", [("Sled", "ab", "c")]) == "a"
}

test "no jig helps build itself, directly or through others" {
  expect reach_of("a", [("Sled", "ab", "b")]) == "a"
  expect reach_of("a", [("Hen", "b", "c"), ("Egg", "c", "b")]) == "a"
}

test "a series only works in order, with no repeats, and if it reaches the goal" {
  (tools, recipes) = (Set.of(letters("a")), recipes_of([("X", "a", "b"), ("Y", "b", "c")]))
  claim achieves(tools, recipes, letters("XY"), letters("ac"))
  steps = letters(each("YX", "X", "XXY", "XYZ", ""))
  claim not achieves(tools, recipes, steps, letters("ac"))
}
