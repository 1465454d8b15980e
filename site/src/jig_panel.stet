// What a jig gives the reader, and the buttons to say that they've built it or won't.
import ../../share/direction { isolated }
import ../../src/jigs { Benefits }
import ./jig_buttons { BuiltButton, TurnDownButton, UseButton }

pub view JigPanel(id: Text, title: Text, benefits: Benefits) {
  live more = benefits.needed_by_count - benefits.needed_by.size

  <div class="card stack">
    <h2>"What it gives you"</h2>
    <ul class="gifts">
      for gift in benefits.gifts {
        <li>
          <span>"{gift.name} "</span>
          if gift.is_on_bench { <span class="badge success">"on your bench"</span> }
        </li>
      }
    </ul>
    if not benefits.needed_by.is_empty() {
      <p class="needed-by">
        "You'd use that for "
        for i, link in benefits.needed_by key link.id {
          if i > 0 { ", " }
          <a href="/posts/{link.id}">{isolated(link.title)}</a>
        }
        if @more > 0 { " and {@more} more" }
        "."
      </p>
    }
    <div class="row">
      if benefits.can_mark_built {
        <BuiltButton class="primary" jig_id={id} provides={benefits.gifts.map(gift => gift.id)}/>
      }
      if benefits.is_turned_down {
        <UseButton jig_id={id}/>
      } else {
        <TurnDownButton jig_id={id} title={title}/>
      }
    </div>
  </div>
}
