// The screens where a member writes a post, or changes one of their own.
import drafts
import editing { Draft }
import router
import ../../share/kind { Kind }
import ../../src/operations { Operation }
import ../../src/posts { Details }
import ./layout { ChangedElsewhere, Field, Shell }
import ./operation_picker { OperationPicker }

view NewPostScreen(kind: Kind) at "/new/{kind}" in Shell {
  live listed = await Server.operations.list()
  var draft = Draft<Details>.blank()

  <title>"Post a {kind.name}"</title>
  <form
    class="post-form"
    edits={edit @draft}
    key={kind.name}
    on.submit={
      id = await Server.posts.add(kind, form)
      form.reset()
      router.replace("/posts/{id}")
    }
  >
    <h1>"Post a {kind.name}"</h1>
    <PostFields kind={kind} details={edit @draft} listed={@listed}/>
    <drafts.Autosave name="post"/>
    <footer>
      <button class="primary">"Post it"</button>
      <button
        type="button"
        on.click={
          form.reset()
          router.push("/")
        }
      >
        "Cancel"
      </button>
    </footer>
  </form>
}

view EditPostScreen(id: Text) at "/posts/{id}/edit" in Shell {
  live post = await Server.posts.to_edit(id)
  live listed = await Server.operations.list()
  var draft = Draft.of(@post.details)

  <title>"Edit your {@post.kind.name}"</title>
  <form
    class="post-form"
    edits={edit @draft}
    key={id}
    on.submit={
      await Server.posts.update(id, form)
      router.return_to("/posts/{id}")
    }
  >
    <hgroup>
      <h1>"Edit your {@post.kind.name}"</h1>
      <p>"Everyone's plans will follow what you save."</p>
    </hgroup>
    <PostFields kind={@post.kind} details={edit @draft} listed={@listed}/>
    <ChangedElsewhere/>
    <drafts.Autosave name="post"/>
    <footer>
      <button class="primary">"Save"</button>
      <button
        type="button"
        on.click={
          form.reset()
          router.return_to("/posts/{id}")
        }
      >
        "Cancel"
      </button>
    </footer>
  </form>
}

view PostFields(kind: Kind, edit details: Draft<Details>, listed: List<Operation>) {
  if listed.is_empty() {
    <p class="alert warning">"Nothing can be posted until an editor lists some operations."</p>
  }
  <Field label="Title" value={edit @details.title} required/>
  <Field label="Summary" value={edit @details.summary} placeholder="One line, for the board"/>
  <OperationPicker
    id="needs"
    label="Operations it needs"
    hint="Name all that it takes to build. The board works out which jigs a reader could use."
    listed={listed}
    ids={edit @details.needs}
  />
  if kind is :jig {
    <OperationPicker
      id="provides"
      label="Operations it provides"
      hint="Name what someone can do once they've built it."
      listed={listed}
      ids={edit @details.provides}
    />
  }
  <div>
    <label>
      "Instructions"
      <textarea rows="8" value={edit @details.instructions}></textarea>
    </label>
  </div>
}
