// One of the board's three lanes, and its cards.
import extra/data_table/pagination { Pagination }
import ../../share/direction { isolated }
import ../../share/standing { Standing }
import ../../src/board { Card, Lane }
import ./guide_view { StandingIcon, doubt }
import ./jig_buttons { JigMarks }
import ./photo { Photo }

pub view LaneView(lane: Lane, on.turn: Int) {
  <section class="lane standing-{lane.standing.name}" aria-label={lane.standing.title}>
    <h2 id="lane-{lane.standing.name}" tabindex="-1">
      <StandingIcon standing={lane.standing}/>
      {lane.standing.title}
      <span class="total">"{lane.total}"</span>
    </h2>
    if lane.cards.is_empty() { <p class="nothing">{empty_text(lane.standing)}</p> }
    for card in lane.cards { <CardView card={card}/> }
    if lane.page_count > 1 {
      <Pagination
        class="pages"
        page={lane.page}
        page_count={lane.page_count}
        label="Pages of “{lane.standing.title}”"
        on.change={
          on.turn(value)
          Window.focus("lane-{lane.standing.name}")
        }
      />
    }
  </section>
}

table empty_text(standing: Standing) -> Str {
  :ready        => "Your tools alone don't cover any of these."
  :after_jigs   => "None of these is just a few jigs away."
  :out_of_reach => "None of these is beyond your bench."
}

view CardView(card: Card) {
  <article class="card post-card">
    if card.photo is some(version) {
      <Photo class="cover" post_id={card.id} version={version} alt=""/>
    }
    <h3><a href="/posts/{card.id}">{card.title}</a></h3>
    <JigMarks is_built={card.is_built} is_turned_down={card.is_turned_down}/>
    if not card.summary.is_blank() { <p>{card.summary}</p> }
    <small class="muted">"by {isolated(card.author)}"</small>
    if not card.provides.is_empty() {
      <Chips class="provides" label="Gives you" names={card.provides}/>
    }
    if not card.lacking.is_empty() {
      <Chips class="lacking" label="You lack" names={card.lacking}/>
    } else if not card.jigs.is_empty() {
      <div class="detail">
        <small class="caption">"First build"</small>
        <ol>
          for i, title in card.jigs key i { <li>{title}</li> }
        </ol>
        if not card.is_fewest { <small class="doubt muted">{doubt}</small> }
      </div>
    }
  </article>
}

view Chips(label: Str, names: List<Text>, ...ul) {
  <div class="detail">
    <small class="caption">{label}</small>
    <ul ...>
      for name in names { <li>{name}</li> }
    </ul>
  </div>
}
