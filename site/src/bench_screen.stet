// Where a member ticks the operations that their tools can do, and looks after their jigs.
import icons { Icon }
import ../../share/category { Category }
import ../../share/direction { isolated }
import ../../src/advice
import ../../src/bench { Giver }
import ../../src/operations { Operation }
import ./advice_view { AdviceView }
import ./layout { Shell }
import ./my_jigs { MyJigs, TurnedDownJigs }

view BenchScreen() at "/bench" in Shell {
  live listed = await Server.operations.list()
  live tools = await Server.bench.tools()
  live jigs = await Server.bench.jigs()
  live advice = await Server.advice.for_bench()

  <title>"My bench"</title>
  <header>
    <hgroup>
      <h1>"My bench"</h1>
      <p>"Tick what you can do with the tools that you own. Nobody else sees this."</p>
    </hgroup>
    <span class="badge" id="ticked">"{@tools.size} of {@listed.size} ticked"</span>
  </header>
  <div class="bench">
    <Racks listed={@listed} tools={@tools} givers={@jigs.givers} by_jig={@advice.by_jig}/>
    <aside class="stack" aria-label="How far your bench goes">
      <AdviceView advice={@advice}/>
    </aside>
    <div class="stack">
      <MyJigs built={@jigs.built}/>
      <TurnedDownJigs links={@jigs.turned_down}/>
    </div>
  </div>
}

view Racks(listed: List<Operation>, tools: List<Text>, givers: List<Giver>, by_jig: List<Text>) {
  if listed.is_empty() {
    <p class="empty">"There's nothing to tick until an editor lists some operations."</p>
    return
  }
  <div class="racks">
    for category in Category.all {
      members = listed.filter(it => it.wording.category == category)
      if members.is_empty() { continue }
      <section class="card rack" aria-label={category.title}>
        <h2><Icon name={icon_for(category)}/> {category.title}</h2>
        for it in members {
          <Tick
            operation={it}
            is_saved={tools.has(it.id)}
            built_jig={givers.first_where(giver => giver.operation_id == it.id)?.title}
            is_by_jig={by_jig.has(it.id)}
          />
        }
      </section>
    }
  </div>
}

// The box shows what's being saved until the server replies, and goes back if that's refused.
view Tick(operation: Operation, is_saved: Bool, built_jig: Text?, is_by_jig: Bool) {
  live is_ticked = Server.bench.set_tool.pending_for(operation.id)?.is_ticked else is_saved

  <label class="tick">
    <input
      type="checkbox"
      aria-label={operation.wording.name}
      checked={@is_ticked}
      on.change={Server.bench.set_tool(operation.id, checked)}
    />
    <span>
      <span class="name">{operation.wording.name}</span>
      <small>{operation.wording.usual_tools}</small>
    </span>
    if built_jig is some(title) {
      <span class="badge success jig-name">"your {isolated(title)}"</span>
    }
    if is_by_jig { <span class="badge warning">"a jig can do it"</span> }
  </label>
}

table icon_for(category: Category) -> icons.Drawing {
  :cutting   => icons.axe
  :surfacing => icons.ruler
  :drilling  => icons.drill
  :shaping   => icons.shapes
  :joining   => icons.puzzle
  :finishing => icons.paintbrush
  :other     => icons.wrench
}
