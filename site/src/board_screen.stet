// The first screen.
import ./layout { Shell }

view BoardScreen() at "/" in Shell {
  <h1>"Projects your bench can build"</h1>
  <p class="empty">"Nothing has been posted yet."</p>
}
