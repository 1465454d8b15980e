// One project or jig, and the reader's plan for it.
import calls
import icons { Icon }
import router
import widgets/dialog
import widgets/relative_time { RelativeTime }
import widgets/toasts
import ../../share/direction { isolated }
import ../../share/kind { Kind }
import ../../src/build_list
import ../../src/guide
import ../../src/jigs
import ../../src/posts { Post }
import ./build_list_screen { WantButton }
import ./guide_view { GuideView }
import ./jig_buttons { JigMarks }
import ./jig_panel { JigPanel }
import ./layout { Shell }
import ./photo { Photo, PhotoEditor }

view PostScreen(id: Text) at "/posts/{id}" in Shell {
  live post = await Server.posts.show(id)
  live plan = await Server.guide.for_post(id)
  live benefits = await Server.jigs.benefits(id)
  live is_wanted = await Server.build_list.has(id)
  live details = @post.details

  <title>{@details.title}</title>
  <header>
    <hgroup>
      <h1>{@details.title}</h1>
      <p>
        "{@post.kind.title} by {isolated(@post.author)}, posted "
        <RelativeTime at={@post.posted} is_past={true}/>
      </p>
    </hgroup>
    <JigMarks is_built={@benefits.is_built} is_turned_down={@benefits.is_turned_down}/>
    if @post.may_change { <AuthorButtons post={@post}/> }
    if @post.kind is :project { <WantButton id={id} is_wanted={@is_wanted}/> }
  </header>
  if not @details.summary.is_blank() { <p class="summary">{@details.summary}</p> }
  <div class="beside-plan">
    <aside class="stack" aria-label="Your plan">
      <GuideView guide={@plan} subject="this" goal={@details.title}/>
      if @post.kind is :jig {
        <JigPanel id={id} title={@details.title} benefits={@benefits}/>
      }
    </aside>
    <article class="stack">
      if @post.photo is some(version) {
        <Photo class="photo" post_id={id} version={version} alt="A photo of {@details.title}"/>
      }
      if @post.may_change { <PhotoEditor post={@post}/> }
      <Instructions text={@details.instructions}/>
    </article>
  </div>
}

view Instructions(text: Text) {
  live paragraphs = text.lines().filter(line => not line.is_blank())

  <div class="card instructions">
    <h2>"How it's made"</h2>
    if @paragraphs.is_empty() { <p class="muted">"There are no instructions yet."</p> }
    for i, paragraph in @paragraphs key i { <p>{paragraph}</p> }
  </div>
}

view AuthorButtons(post: Post) {
  live decision = calls.deciding_on(post.details)
  live warning = if post.kind is :jig { "It will go from everyone's plans." } else { "" }

  <a class="button ghost" href="/posts/{post.id}/edit"><Icon name={icons.pencil}/> "Edit"</a>
  <button
    class="ghost"
    on.click={
      question = "Delete “{isolated(post.details.title)}”?"
      if await dialog.confirm(
        question,
        detail: @warning,
        accept: "Delete it",
        is_destructive: true,
      ) {
        await Server.posts.delete(post.id, @decision.seen)
        offer_to_bring_back(post.id, post.kind)
        router.replace("/")
      }
    }
  >
    <Icon name={icons.trash_2}/>
    "Delete"
  </button>
}

// This is outside the view, since the message outlasts the post's screen.
action offer_to_bring_back(id: Text, kind: Kind) {
  overlap if running

  if await toasts.show_with_button("Your {kind.name} has been deleted.", "Undo") {
    await Server.posts.bring_back(id)
    toasts.show("Your {kind.name} is back.", kind: :success)
  }
}
