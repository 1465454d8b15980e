// The jigs that a member has built, as their bench lists them.
import ../../src/bench { MyJig }
import ../../src/jigs

pub view MyJigs(built: List<MyJig>) {
  <section class="card stack" id="my-jigs" aria-label="My jigs">
    <h2>"My jigs"</h2>
    if built.is_empty() {
      <p class="muted">"Say “I've built this” of a jig, and it counts as one of your tools."</p>
    } else {
      <ul class="list">
        for jig in built { <BuiltRow jig={jig}/> }
      </ul>
    }
  </section>
}

view BuiltRow(jig: MyJig) {
  <li>
    <div>
      <strong>
        if jig.has_post { <a href="/posts/{jig.id}">{jig.title}</a> } else { "{jig.title}" }
      </strong>
      <small>
        if jig.provides.is_empty() {
          "What it gave you is no longer listed."
        } else {
          "Gives you: {jig.provides.join(", ")}"
        }
      </small>
    </div>
    <button
      class="small"
      aria-label="Take it off my bench: {jig.title}"
      on.click={await Server.jigs.take_off(jig.id)}
    >
      "Take it off my bench"
    </button>
  </li>
}
