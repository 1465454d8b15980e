// A reader's plan: the jigs in order, then what they're for, and then whatever is lacking.
import icons { Icon }
import ../../share/direction { isolated, isolated_list }
import ../../share/standing { Standing }
import ../../src/guide { Gap, Guide, Need, Step }
import ./jig_buttons { BuiltButton, TurnDownButton }

// What a plan says unless it's known to have the fewest jigs.
pub const doubt = "There may be a shorter way."

// `subject` is what the verdict calls the thing to build, and `goal` names the last step.
pub view GuideView(guide: Guide, subject: Str, goal: Str) {
  <div class="card guide standing-{guide.standing.name}">
    <h2 class="verdict"><StandingIcon standing={guide.standing}/> {verdict(guide, subject)}</h2>
    if not guide.is_fewest { <p class="doubt muted">{doubt}</p> }
    <ol class="steps">
      for i, step in guide.steps key step.id { <JigStep number={i + 1} step={step}/> }
      <li>
        <span class="marker last" aria-hidden="true"><Icon name={icons.flag}/></span>
        <h3>{goal}</h3>
        <Needs needs={guide.needs}/>
      </li>
    </ol>
    if not guide.gaps.is_empty() {
      <div class="gaps">
        <h3>"What you lack"</h3>
        for gap in guide.gaps { <GapView gap={gap}/> }
      </div>
    }
  </div>
}

fn verdict(guide: Guide, subject: Str) -> Text {
  match guide.standing {
    :ready => "You can build {subject} now"
    :after_jigs => "You can build {subject} after {guide.steps.size.with_noun("jig", "jigs")}"
    :out_of_reach => "You lack {guide.gaps.size.with_noun("operation", "operations")}"
  }
}

pub view StandingIcon(standing: Standing) {
  match standing {
    :ready => <Icon name={icons.circle_check}/>
    :after_jigs => <Icon name={icons.route}/>
    :out_of_reach => <Icon name={icons.lock}/>
  }
}

view JigStep(number: Int, step: Step) {
  <li>
    <span class="marker" aria-hidden="true">"{number}"</span>
    <h3><a href="/posts/{step.id}">{step.title}</a></h3>
    <p class="muted">
      "A jig by {isolated(step.author)}, which gives you: {isolated_list(step.provides)}"
    </p>
    <Needs needs={step.needs}/>
    <div class="row choices">
      <BuiltButton
        class="small"
        aria-label="I've built this: {step.title}"
        jig_id={step.id}
        provides={step.provided_ids}
      />
      <TurnDownButton
        class="small ghost"
        aria-label="Not this one: {step.title}"
        jig_id={step.id}
        title={step.title}
      />
    </div>
  </li>
}

view Needs(needs: List<Need>) {
  <ul class="needs">
    for need in needs {
      <li>
        <span>"{need.name} "</span>
        match need.source {
          :tools => <span class="badge success">"your tools"</span>
          :built(title) => <span class="badge success jig-name">"your {isolated(title)}"</span>
          :step(number) => <span class="badge warning">"step {number}"</span>
          :lacking => <span class="badge danger">"lacking"</span>
        }
      </li>
    }
  </ul>
}

view GapView(gap: Gap) {
  <div class="gap">
    <strong>{gap.name}</strong>
    if not gap.usual_tools.is_blank() {
      <p class="muted">"Usual tools: {isolated(gap.usual_tools)}"</p>
    }
    if not gap.turned_down.is_empty() {
      <p class="way-back">
        "You could get this with jigs that you turned down: "
        for i, link in gap.turned_down key link.id {
          if i > 0 { ", " }
          <a href="/posts/{link.id}">{isolated(link.title)}</a>
        }
      </p>
    }
    if gap.is_skipped {
      <p class="way-back">
        "You could get this with jigs that you turned down, but this plan stopped naming them. "
        <a href="/bench#turned-down">"See them on My bench"</a>
      </p>
    }
    for detour in gap.detours {
      <p class="detour">
        <a href="/posts/{detour.id}">{isolated(detour.title)}</a>
        " would give you this, but for that you lack: {isolated_list(detour.lacking)}"
      </p>
    }
  </div>
}
