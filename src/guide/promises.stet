// What's promised of a guide. Only claims use these.
part of guide

// Whether a guide says just what a plan does, in the words of the posts and operations as they are.
pub spec fn Guide.shows(self, planned: Plan, needs: [Text], outlook: Outlook) -> Bool {
  @is_fewest == planned.is_fewest
    and agrees_with(planned, @standing)
    and @steps.size == planned.steps.size
    and every i, step in @steps { step.shows(planned.steps[i], planned.steps[..i], outlook) }
    and are_traced(@needs, needs, planned.steps, outlook)
    and @gaps.map(gap => gap.id) == planned.lacking
    and outlook.are_names(@gaps.map(gap => gap.name), planned.lacking)
    and every gap in @gaps {
      gap.has_true_detours(outlook) and gap.has_true_links(outlook)
    }
    and if is_board_within_naming_limit(outlook) {
      every gap in @gaps { not gap.is_skipped }
    }
}

// The limit on naming turned-down jigs is that the posts need no more than 30 operations between
// them, and that at most 60 are jigs.
spec fn is_board_within_naming_limit(outlook: Outlook) -> Bool {
  any operations: List<Text>, jig_ids: List<Text> {
    operations.size <= 30 and jig_ids.size <= 60 and every id: Text {
      if outlook.visible.posts.row(id) is some(post) {
        every need in post.needs { operations.has(need) }
          and (post.provides.is_empty() or jig_ids.has(id))
      }
    }
  }
}

spec fn Gap.has_true_detours(self, outlook: Outlook) -> Bool {
  every detour in @detours {
    outlook.visible.posts.row(detour.id)?.title == detour.title
      and not outlook.is_turned_down(detour.id)
  }
}

spec fn Gap.has_true_links(self, outlook: Outlook) -> Bool {
  every link in @turned_down {
    outlook.visible.posts.row(link.id)?.title == link.title and outlook.is_turned_down(link.id)
  }
}

spec fn Step.shows(self, id: Text, earlier: [Text], outlook: Outlook) -> Bool {
  @id == id
    and not outlook.is_turned_down(id)
    and outlook.visible.posts.row(id) is some(jig)
    and @title == jig.title
    and outlook.are_names(@provides, jig.provides)
    and @provided_ids == jig.provides
    and are_traced(@needs, jig.needs, earlier, outlook)
}

// Whether each need is listed, with where it really comes from.
spec fn are_traced(shown: [Need], needs: [Text], earlier: [Text], outlook: Outlook) -> Bool {
  shown.size == needs.size and every i, need in shown {
    need.id == needs[i]
      and outlook.visible.operations.row(need.id)?.name == need.name
      and comes_from(need.id, need.source, earlier, outlook)
  }
}

spec fn comes_from(operation: Text, source: Source, earlier: [Text], outlook: Outlook) -> Bool {
  bench = outlook.visible.bench
  match source {
    :tools => bench.tools.has(operation)
    :built(title) => not bench.tools.has(operation) and bench.is_earliest_for(operation, title)
    :step(number) => not bench.can_do(operation)
      and 1 <= number <= earlier.size
      and gives(earlier[number - 1], operation, outlook)
    :lacking => not bench.can_do(operation)
      and every id in earlier { not gives(id, operation, outlook) }
  }
}

spec fn gives(id: Text, operation: Text, outlook: Outlook) -> Bool {
  outlook.visible.posts.row(id) is some(jig) and jig.provides.has(operation)
}

// Whoever follows a guide never gets stuck unwarned, and never builds a jig twice. Unlike `shows`,
// this doesn't take the planner's word for anything.
pub spec fn Guide.can_be_followed(self) -> Bool {
  every step in @steps {
    every need in step.needs { need.source is not :lacking }
  }
    and every need in @needs {
      (need.source is :lacking) == any gap in @gaps { gap.id == need.id }
    }
    and (@standing is :out_of_reach) == (any need in @needs { need.source is :lacking })
    and (@standing is :ready) == (every need in @needs { need.source is :tools | :built(_) })
    and @steps.all_distinct(step => step.id)
}

pub spec fn Guide.has_nothing_hidden(self, db: State) -> Bool {
  every step in @steps { not db.is_hidden(step.id) } and every gap in @gaps {
    every detour in gap.detours { not db.is_hidden(detour.id) }
      and every link in gap.turned_down { not db.is_hidden(link.id) }
  }
}

pub spec fn Guide.uses_nothing_turned_down(self, bench: Bench) -> Bool {
  every step in @steps { not bench.turned_down.has(step.id) } and every gap in @gaps {
    every detour in gap.detours { not bench.turned_down.has(detour.id) }
  }
}
