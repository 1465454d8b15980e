// The jigs that could help one bench, with numbers in place of ids, so that a search can be quick.
// What the tools can do is left out. A set of operations or of jigs has a Bool for each number.
import ./position { Kit, enters, is_on, is_way, is_zone }
import ./series { Recipe, Recipes, has_no_repeats, is_covered, is_in_order }

part proofs/network

pub data Jig { id: Text, needs: List<Size>, provides: List<Size> }

pub type Network {
  pub readonly jigs: List<Jig>,

  // For each operation, the jigs that provide it and those that need it.
  pub readonly providers: List<List<Size>>,
  pub readonly users: List<List<Size>>,

  operation_numbers: Map<Text, Size>,
  jig_numbers: Map<Text, Size>,
}
  claim every number, jig in @jigs {
    every it in jig.provides { it < @providers.size and @providers[it].has(number) }
  }
  claim every number, jig in @jigs {
    every it in jig.needs {
      it < @providers.size and it < @users.size and @users[it].has(number)
    }
  }

// Whether it has every jig that could be built and would add something, just as that was posted.
pub spec fn Network.mirrors(
  self,
  tools: Set<Text>,
  recipes: Recipes,
  within_reach: Set<Text>,
) -> Bool {
  every operation, _ in @operation_numbers { not tools.has(operation) }
    and every id, recipe in recipes {
      is_listed(id, recipe, within_reach, @operation_numbers, @jigs, @jig_numbers)
    }
}

// Whether it has nothing else: each number stands for one operation that jigs could add, or one
// post.
pub spec fn Network.adds_nothing(
  self,
  tools: Set<Text>,
  recipes: Recipes,
  within_reach: Set<Text>,
) -> Bool {
  are_numbered(@operation_numbers, tools, within_reach)
    and @providers.size == @operation_numbers.size
    and every number, jig in @jigs {
      is_posted(jig, recipes, within_reach, @operation_numbers)
        and @jig_numbers.get(jig.id) == number
    }
}

spec fn are_numbered(numbers: Map<Text, Size>, tools: Set<Text>, within_reach: Set<Text>) -> Bool {
  every it: Text {
    numbers.has(it) == (within_reach.has(it) and not tools.has(it))
  }
    and every a, first in numbers {
      every b, second in numbers { a == b or first != second }
    }
}

spec fn is_posted(
  jig: Jig,
  recipes: Recipes,
  within_reach: Set<Text>,
  operation_numbers: Map<Text, Size>,
) -> Bool {
  recipes.get(jig.id) is some(recipe)
    and every need in recipe.needs { within_reach.has(need) }
    and jig.needs == numbered(recipe.needs, operation_numbers)
    and jig.provides == numbered(recipe.provides, operation_numbers)
    and not jig.provides.is_empty()
}

spec fn is_listed(
  id: Text,
  recipe: Recipe,
  within_reach: Set<Text>,
  operation_numbers: Map<Text, Size>,
  jigs: [Jig],
  jig_numbers: Map<Text, Size>,
) -> Bool {
  if every need in recipe.needs { within_reach.has(need) }
      and any it in recipe.provides { operation_numbers.has(it) } {
    jig_numbers.get(id) is some(number)
      and number < jigs.size
      and jigs[number].needs == numbered(recipe.needs, operation_numbers)
      and jigs[number].provides == numbered(recipe.provides, operation_numbers)
  }
}

pub fn Network.new(tools: Set<Text>, recipes: Recipes, within_reach: Set<Text>) -> Network {
  claim result.mirrors(tools, recipes, within_reach)
  claim result.adds_nothing(tools, recipes, within_reach)

  var operation_numbers = Map<Text, Size>()
  for operation in within_reach {
    invariant every it: Text {
      operation_numbers.has(it)
        == (within_reach.has(it) and not _rest.has(it) and not tools.has(it))
    }

    invariant every _, number in operation_numbers { number < operation_numbers.size }
    invariant every a, first in operation_numbers {
      every b, second in operation_numbers { a == b or first != second }
    }

    if not tools.has(operation) { operation_numbers[operation] = operation_numbers.size }
  }

  var jigs = List<Jig>(), jig_numbers = Map<Text, Size>()
  for id, recipe in recipes {
    invariant every other, posted in recipes {
      _rest.has(other)
        or is_listed(other, posted, within_reach, operation_numbers, jigs, jig_numbers)
    }

    invariant every number, jig in jigs {
      is_posted(jig, recipes, within_reach, operation_numbers)
        and jig_numbers.get(jig.id) == number
        and not _rest.has(jig.id)
    }

    if not recipe.needs.all(need => within_reach.has(need)) { continue }
    provides = numbered(recipe.provides, operation_numbers)
    if provides.is_empty() { continue }
    jig_numbers[id] = jigs.size
    jigs.push(Jig { id, needs: numbered(recipe.needs, operation_numbers), provides })
  }

  providers = by_operation(jigs, operation_numbers.size, jig => jig.provides)
  users = by_operation(jigs, operation_numbers.size, jig => jig.needs)
  Network { jigs, providers, users, operation_numbers, jig_numbers }
}

fn numbered(ids: [Text], numbers: Map<Text, Size>) -> List<Size> {
  claim result.size == ids.count(id => numbers.has(id))
  claim every number: Size {
    result.has(number) == any id in ids { numbers.get(id) == number }
  }

  ids.filter_map(id => numbers.get(id))
}

fn by_operation(jigs: [Jig], count: Size, named: fn(Jig) -> List<Size>) -> List<List<Size>> {
  claim result.size == count and every number, jig in jigs {
    every it in named(jig) { it < count and result[it].has(number) }
  }

  var lists = List.filled(count, List<Size>())
  for number, jig in jigs {
    for operation in named(jig) { lists[operation].push(number) }
  }

  lists
}

pub fn Network.operation_count(self) -> Size { @providers.size }
pub fn Network.operations_of(self, ids: [Text]) -> List<Size> { numbered(ids, @operation_numbers) }
pub fn Network.jigs_of(self, ids: [Text]) -> List<Size> { numbered(ids, @jig_numbers) }

pub fn Network.ids_of(self, series: [Size]) -> List<Text> {
  claim result.size == series.size
    and every i, jig in series { jig < @jigs.size and result[i] == @jigs[jig].id }

  series.map(jig => @jigs[jig].id)
}

pub fn Network.no_operations(self) -> List<Bool> { List.filled(@operation_count(), false) }
pub fn Network.no_jigs(self) -> List<Bool> { List.filled(@jigs.size, false) }

pub fn Jig.can_be_built(self, covered: [Bool]) -> Bool { @needs.all(need => covered[need]) }
pub fn Jig.adds_to(self, covered: [Bool]) -> Bool { @provides.any(it => not covered[it]) }

// Whether one of the first `count` jigs of a series provides an operation.
pub spec fn Network.gives(self, series: [Size], count: Int, operation: Size) -> Bool {
  any i in 0..min(count, series.size) {
    series[i] < @jigs.size and @jigs[series[i]].provides.has(operation)
  }
}

// Whether the jigs can be built as they're listed, once each, if some operations are `covered`.
pub spec fn Network.can_follow(self, covered: [Bool], series: [Size]) -> Bool {
  series.all_distinct(jig => jig) and every i, jig in series {
    jig < @jigs.size
      and every need in @jigs[jig].needs { is_on(covered, need) or @gives(series, i, need) }
  }
}

pub spec fn Network.achieves(self, series: [Size], goals: [Size]) -> Bool {
  @can_follow(@no_operations(), series)
    and every goal in goals { @gives(series, series.size, goal) }
}

// Whether a jig could be built, and would add something.
pub spec fn Network.is_due(self, jig: Size, covered: [Bool]) -> Bool {
  jig < @jigs.size
    and every need in @jigs[jig].needs { is_on(covered, need) }
    and any it in @jigs[jig].provides { not is_on(covered, it) }
}

// Builds whichever of the `first` jigs it can, and then those that they lead to, but only those
// that are allowed and add something. Returns them in that order.
pub fn Network.build(
  self,
  edit covered: [Bool],
  first: [Size],
  is_allowed: fn(Size) -> Bool,
) -> List<Size> {
  claim covered.size == (old covered).size and every i, was in old covered { covered[i] or not was }
  claim @can_follow(old covered, result) and every number in result { is_allowed(number) }
  claim every it: Size {
    is_on(covered, it) == (is_on(old covered, it) or @gives(result, result.size, it))
  }

  claim every number in first { not (is_allowed(number) and @is_due(number, covered)) }

  var built = List<Size>(), waiting: List<Size> = first, done = 0
  while done < waiting.size {
    invariant 0 <= done <= waiting.size
    invariant @can_follow(old covered, built) and every number in built { is_allowed(number) }
    invariant every it: Size {
      is_on(covered, it) == (is_on(old covered, it) or @gives(built, built.size, it))
    }

    invariant every number in first {
      if is_allowed(number) and @is_due(number, covered) { waiting[done..].has(number) }
    }

    number = waiting[done]
    done += 1
    jig = @jigs[number]
    if not (is_allowed(number) and jig.adds_to(covered) and jig.can_be_built(covered)) { continue }

    built.push(number)
    spec before = covered
    for at, operation in jig.provides {
      invariant 0 <= done <= waiting.size
      invariant every it: Size {
        is_on(covered, it) == (is_on(before, it) or jig.provides[..at].has(it))
      }

      invariant every other in first {
        if other != number and is_allowed(other) and @is_due(other, covered) {
          waiting[done..].has(other)
        }
      }

      if not covered[operation] { waiting.extend(@users[operation]) }
      covered[operation] = true
    }
  }

  built
}
