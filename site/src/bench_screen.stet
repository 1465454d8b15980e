// Where a member ticks the operations that their tools can do.
import icons { Icon }
import ../../share/category { Category }
import ../../src/bench
import ../../src/operations { Operation }
import ./layout { Shell }

view BenchScreen() at "/bench" in Shell {
  live listed = await Server.operations.list()
  live tools = await Server.bench.tools()

  <title>"My bench"</title>
  <header>
    <hgroup>
      <h1>"My bench"</h1>
      <p>"Tick what you can do with the tools that you own. Nobody else sees this."</p>
    </hgroup>
    <span class="badge" id="ticked">"{@tools.size} of {@listed.size} ticked"</span>
  </header>
  if @listed.is_empty() {
    <p class="empty">"There's nothing to tick until an editor lists some operations."</p>
  }
  <div class="racks">
    for category in Category.all {
      members = @listed.filter(it => it.wording.category == category)
      if members.is_empty() { continue }
      <section class="card rack" aria-label={category.title}>
        <h2><Icon name={icon_for(category)}/> {category.title}</h2>
        for operation in members {
          <Tick operation={operation} is_saved={@tools.has(operation.id)}/>
        }
      </section>
    }
  </div>
}

// The box shows what's being saved until the server replies, and goes back if that's refused.
view Tick(operation: Operation, is_saved: Bool) {
  live is_ticked = Server.bench.set_tool.pending_for(operation.id)?.is_ticked else is_saved

  <label class="tick">
    <input
      type="checkbox"
      aria-label={operation.wording.name}
      checked={@is_ticked}
      on.change={Server.bench.set_tool(operation.id, checked)}
    />
    <span>{operation.wording.name} <small>{operation.wording.usual_tools}</small></span>
  </label>
}

table icon_for(category: Category) -> icons.Drawing {
  :cutting   => icons.axe
  :surfacing => icons.ruler
  :drilling  => icons.drill
  :shaping   => icons.shapes
  :joining   => icons.puzzle
  :finishing => icons.paintbrush
  :other     => icons.wrench
}
