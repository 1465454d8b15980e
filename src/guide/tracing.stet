// Where each operation that a step needs comes from. `earlier` has the steps before that one.
part of guide

fn trace_needs(outlook: Outlook, needs: [Text], earlier: [Text]) -> List<Need> {
  proved require every id in earlier { not outlook.is_turned_down(id) }
  claim are_traced(result, needs, earlier, outlook)

  needs.map(id => Need {
    id,
    name: outlook.operation(id).name,
    source: source(outlook, id, earlier),
  })
}

fn source(outlook: Outlook, operation: Text, earlier: [Text]) -> Source {
  proved require every id in earlier { not outlook.is_turned_down(id) }
  claim comes_from(operation, result, earlier, outlook)

  if outlook.visible.bench.tools.has(operation) { return :tools }
  if outlook.visible.bench.jig_for(operation) is some(title) { return :built(title) }
  position = earlier.find_where(id => outlook.reach.recipes[id].provides.has(operation))
  :step((position else return :lacking) + 1)
}
