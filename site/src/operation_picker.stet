// A field for choosing several operations, by their names or the tools that do them.
import editing { Draft }
import text_search
import widgets/combobox { MultiSelect, Option }
import ../../src/operations { Operation }
import ../../src/state { OperationIds }

pub view OperationPicker(
  id: HtmlName,
  label: Str,
  hint: Str,
  listed: List<Operation>,
  edit ids: Draft<OperationIds>,
) {
  var typed = ""
  live chosen = @ids.map(it => option_for(it.text(), listed))
  live offered = listed.filter(it => is_match(it, @typed)).map(it => option_for(it.id, listed))

  // The rows go in one at a time, so that too many get the form's message and not a panic.
  fn choose(options: [Option]) {
    @ids.clear()
    for option in options { @ids.add().set(option.value) }
  }

  <div class="picker">
    <label for={id}>{label}</label>
    <MultiSelect
      id={id}
      placeholder="Find an operation"
      chosen={@chosen}
      options={@offered}
      form-part={edit @ids}
      on.search={@typed = value}
      on.change={choose(value)}
    />
    <small class="muted">{hint}</small>
  </div>
}

// An editor may remove an operation while it's chosen here.
fn option_for(id: Str, listed: [Operation]) -> Option {
  name = listed.first_where(it => it.id == id)?.wording.name
  Option { value: id, label: name else "No longer listed" }
}

fn is_match(operation: Operation, typed: Str) -> Bool {
  text_search.contains("{operation.wording.name} {operation.wording.usual_tools}", typed.trim())
}
