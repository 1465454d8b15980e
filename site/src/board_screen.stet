// The first screen.
import ./layout { Shell }

view BoardScreen() at "/" in Shell {
  <header>
    <h1>"Projects your bench can build"</h1>
    <a class="button" href="/new/jig">"Post a jig"</a>
    <a class="button primary" href="/new/project">"Post a project"</a>
  </header>
  <p class="empty">"Nothing has been posted yet."</p>
}
