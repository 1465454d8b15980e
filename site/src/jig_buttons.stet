// What a member has said about a jig, and the buttons to say it, wherever it's shown.
import calls
import icons { Icon }
import widgets/toasts
import ../../share/direction { isolated }
import ../../src/jigs { Receipt }

pub view JigMarks(is_built: Bool, is_turned_down: Bool) {
  if is_built or is_turned_down {
    <div class="row marks">
      if is_built { <span class="badge success">"Built"</span> }
      if is_turned_down { <span class="badge">"Turned down"</span> }
    </div>
  }
}

// `provides` has the ids of the operations that the reader was shown.
pub view BuiltButton(jig_id: Text, provides: List<Text>, ...button) {
  live decision = calls.deciding_on(provides)

  <button
    on.click={offer_to_unbuild(jig_id, await Server.jigs.mark_built(jig_id, @decision.seen))}
    ...
  >
    <Icon name={icons.hammer}/>
    "I've built this"
  </button>
}

action offer_to_unbuild(jig_id: Text, outcome: Receipt?) {
  overlap if running

  receipt = outcome else return toasts.show("That jig was on your bench already.")
  news = "“{isolated(receipt.after.title)}” is on your bench."
  if await toasts.show_with_button(news, "Undo", kind: :success) {
    await Server.jigs.undo_built(jig_id, receipt)
  }
}

pub view TurnDownButton(jig_id: Text, title: Text, ...button) {
  <button
    on.click={
      await Server.jigs.set_turned_down(jig_id, true)
      offer_to_use_after_all(jig_id, title)
    }
    ...
  >
    <Icon name={icons.ban}/>
    "Not this one"
  </button>
}

action offer_to_use_after_all(jig_id: Text, title: Text) {
  overlap if running

  if await toasts.show_with_button("Your plans won't use “{isolated(title)}”.", "Undo") {
    await Server.jigs.set_turned_down(jig_id, false)
  }
}

pub view UseButton(jig_id: Text, ...button) {
  <button on.click={await Server.jigs.set_turned_down(jig_id, false)} ...>
    "Use it after all"
  </button>
}
