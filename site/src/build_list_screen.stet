// The projects that a member means to build, and the one series of jigs that serves them all.
import icons { Icon }
import ../../src/build_list { Entry }
import ./guide_view { GuideView, StandingIcon }
import ./layout { Shell }

view BuildListScreen() at "/list" in Shell {
  live list = await Server.build_list.show()

  <title>"My build list"</title>
  <header>
    <hgroup>
      <h1>"My build list"</h1>
      <p>"One plan covers all of these, so a jig that several need is only built once."</p>
    </hgroup>
  </header>
  if @list.entries.is_empty() {
    <div class="empty">
      <p>"Open a project that you like, and add it to this list. Nobody else sees it."</p>
      <a class="button" href="/">"Find a project"</a>
    </div>
  } else {
    <div class="beside-plan">
      <ul class="entries">
        for entry in @list.entries { <EntryRow entry={entry}/> }
      </ul>
      <GuideView guide={@list.guide} subject="the whole list" goal="Your projects"/>
    </div>
  }
}

view EntryRow(entry: Entry) {
  <li class="card standing-{entry.standing.name}">
    <span class="toned"><StandingIcon standing={entry.standing}/></span>
    <div class="entry">
      <a href="/posts/{entry.id}">{entry.title}</a>
      <p>{entry.summary}</p>
      <small class="toned">{entry.standing.title}</small>
    </div>
    <button
      class="ghost icon"
      aria-label="Remove {entry.title}"
      on.click={await Server.build_list.set_wanted(entry.id, false)}
    >
      <Icon name={icons.x}/>
    </button>
  </li>
}

// The button on a project's screen.
pub view WantButton(id: Text, is_wanted: Bool) {
  <button
    class.primary={not is_wanted}
    on.click={await Server.build_list.set_wanted(id, not is_wanted)}
  >
    if is_wanted {
      <Icon name={icons.bookmark_check}/>
      "Take off my list"
    } else {
      <Icon name={icons.bookmark_plus}/>
      "Add to my list"
    }
  </button>
}
