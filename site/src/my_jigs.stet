// The jigs that a member has built or turned down, as their bench lists them.
import ../../share/direction { isolated_list }
import ../../src/bench { MyJig }
import ../../src/jigs
import ../../src/outlook { Link }
import ./jig_buttons { UseButton }

pub view MyJigs(built: List<MyJig>) {
  <section class="card stack" id="my-jigs" aria-label="My jigs">
    <h2>"My jigs"</h2>
    if built.is_empty() {
      <p class="muted">"Say “I've built this” of a jig, and it counts as one of your tools."</p>
    } else {
      <ul class="list">
        for jig in built { <BuiltRow jig={jig}/> }
      </ul>
    }
  </section>
}

view BuiltRow(jig: MyJig) {
  <li>
    <div>
      <strong>
        if jig.has_post { <a href="/posts/{jig.id}">{jig.title}</a> } else { "{jig.title}" }
      </strong>
      <small>
        if jig.provides.is_empty() {
          "What it gave you is no longer listed."
        } else {
          "Gives you: {isolated_list(jig.provides)}"
        }
      </small>
    </div>
    <button
      class="small"
      aria-label="Take it off my bench: {jig.title}"
      on.click={await Server.jigs.take_off(jig.id)}
    >
      "Take it off my bench"
    </button>
  </li>
}

pub view TurnedDownJigs(links: List<Link>) {
  if links.is_empty() { return }
  <section class="card stack" id="turned-down" aria-label="Jigs I've turned down">
    <h2>"Jigs I've turned down"</h2>
    <ul class="list">
      for link in links {
        <li>
          <div><strong><a href="/posts/{link.id}">{link.title}</a></strong></div>
          <UseButton class="small" aria-label="Use it after all: {link.title}" jig_id={link.id}/>
        </li>
      }
    </ul>
  </section>
}
