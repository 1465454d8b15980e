// What a jig gives the reader, and the button for when they've built it.
import calls
import icons { Icon }
import widgets/toasts
import ../../src/bench
import ../../src/jigs { Benefits }

pub view JigPanel(id: Text, benefits: Benefits) {
  live decision = calls.deciding_on(benefits.gifts.map(gift => gift.id))
  live more = benefits.needed_by_count - benefits.needed_by.size

  <div class="card stack">
    <h2>"What it gives you"</h2>
    <ul class="gifts">
      for gift in benefits.gifts {
        <li>
          <span>"{gift.name} "</span>
          if gift.is_ticked { <span class="badge success">"on your bench"</span> }
        </li>
      }
    </ul>
    if not benefits.needed_by.is_empty() {
      <p class="needed-by">
        "You'd use that for "
        for i, link in benefits.needed_by key link.id {
          if i > 0 { ", " }
          <a href="/posts/{link.id}">{link.title}</a>
        }
        if @more > 0 { " and {@more} more" }
        "."
      </p>
    }
    if benefits.gifts.any(gift => not gift.is_ticked) {
      <button
        class="primary"
        on.click={offer_undo(await Server.jigs.mark_built(id, @decision.seen))}
      >
        <Icon name={icons.hammer}/>
        "I've built this"
      </button>
    }
  </div>
}

action offer_undo(ticked: List<Text>) {
  overlap if running

  news = "{ticked.size.with_noun("operation", "operations")} added to your bench."
  if await toasts.show_with_button(news, "Undo", kind: :success) {
    for id in ticked { await Server.bench.set_tool(id, false) }
  }
}
