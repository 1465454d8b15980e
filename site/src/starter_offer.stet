// What an editor sees on a board that has no operations yet.
import ../../src/starter_set

pub view StarterOffer() {
  <form class="card" on.submit={await Server.starter_set.load(form)}>
    <hgroup>
      <h2>"Start with the usual woodworking operations"</h2>
      <p>
        "Members can't post or tick anything until there's a list. You can change it afterward."
      </p>
    </hgroup>
    <label>
      <input type="checkbox" name="with_examples" checked/>
      "Also post some example jigs and projects in my name"
    </label>
    <footer><button class="primary">"Load the starter set"</button></footer>
  </form>
}
