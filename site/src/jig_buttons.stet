// What a member has said about a jig, and the buttons to say it, wherever it's shown.
import calls
import icons { Icon }
import widgets/toasts
import ../../src/jigs { Receipt }

pub view JigMarks(is_built: Bool) {
  if is_built {
    <div class="row marks"><span class="badge success">"Built"</span></div>
  }
}

// `provides` has the ids of the operations that the reader was shown.
pub view BuiltButton(jig_id: Text, provides: List<Text>, ...button) {
  live decision = calls.deciding_on(provides)

  <button on.click={offer_undo(jig_id, await Server.jigs.mark_built(jig_id, @decision.seen))} ...>
    <Icon name={icons.hammer}/>
    "I've built this"
  </button>
}

action offer_undo(jig_id: Text, outcome: Receipt?) {
  overlap if running

  receipt = outcome else return toasts.show("That jig was on your bench already.")
  news = "“{receipt.after.title}” is on your bench."
  if await toasts.show_with_button(news, "Undo", kind: :success) {
    await Server.jigs.undo_built(jig_id, receipt)
  }
}
