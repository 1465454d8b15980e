// The figures beside a member's bench, which move as they tick.
import ../../src/advice { Advice }
import ./guide_view { StandingIcon }

pub view AdviceView(advice: Advice) {
  <div class="card stack">
    <h2>"Projects on the board"</h2>
    <ul class="tallies">
      for tally in advice.tallies {
        <li class="standing-{tally.standing.name}">
          <StandingIcon standing={tally.standing}/>
          <span>"{tally.standing.title} "</span>
          <strong>"{tally.projects}"</strong>
        </li>
      }
    </ul>
    <a class="button primary" href="/">"See what I can build"</a>
  </div>
  if not advice.tips.is_empty() {
    <div class="card stack">
      <h2>"Worth getting next"</h2>
      <ul class="tips">
        for tip in advice.tips {
          <li>
            <strong>{tip.name}</strong>
            <span>"Brings {tip.projects.with_noun("project", "projects")} within reach"</span>
            <small class="muted">{tip.usual_tools}</small>
          </li>
        }
      </ul>
    </div>
  }
}
