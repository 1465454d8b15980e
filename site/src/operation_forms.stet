// The dialogs in which an editor words an operation.
import editing { Draft }
import widgets/dialog
import ../../share/category { Category }
import ../../src/operations { Operation, Wording }
import ./layout { ChangedElsewhere, Field }

pub view AddOperationDialog(on.close) {
  var draft = Draft<Wording>.blank().preset((edit new) => new.category.set(:cutting))

  <dialog.Dialog aria-label="New operation" on.close={on.close()}>
    <h2>"New operation"</h2>
    <form
      edits={edit @draft}
      key={1}
      on.submit={
        _ = await Server.operations.add(form)
        form.reset()
        await on.close()
      }
    >
      <WordingFields wording={edit @draft}/>
      <footer>
        <button class="primary">"Add"</button>
        <button type="button" on.click={on.close()}>"Cancel"</button>
      </footer>
    </form>
  </dialog.Dialog>
}

pub view EditOperationDialog(operation: Operation, on.close) {
  var draft = Draft.of(operation.wording)

  <dialog.Dialog aria-label="Edit an operation" on.close={on.close()}>
    <h2>"Edit an operation"</h2>
    <form
      edits={edit @draft}
      key={operation.id}
      on.submit={
        await Server.operations.reword(operation.id, form)
        await on.close()
      }
    >
      <WordingFields wording={edit @draft}/>
      <ChangedElsewhere/>
      <p class="muted">"Posts and benches will show the new name, so keep its meaning the same."</p>
      <footer>
        <button class="primary">"Save"</button>
        <button type="button" on.click={on.close()}>"Cancel"</button>
      </footer>
    </form>
  </dialog.Dialog>
}

view WordingFields(edit wording: Draft<Wording>) {
  <Field label="Name" value={edit @wording.name} placeholder="Crosscut square" required autofocus/>
  <label>
    "Category"
    <select value={edit @wording.category}>
      for choice in Category.all { <option value={choice.name}>{choice.title}</option> }
    </select>
  </label>
  <Field label="Usual tools" value={edit @wording.usual_tools} placeholder="Miter saw"/>
}
