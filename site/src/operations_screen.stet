// The list of operations, which an editor keeps.
import calls
import fields
import icons { Icon }
import extra/data_table { DataTable }
import widgets/dialog
import ../../share/direction { isolated }
import ../../src/account
import ../../src/operations { Operation }
import ./layout { Shell }
import ./operation_forms { AddOperationDialog, EditOperationDialog }
import ./starter_offer { StarterOffer }

data Row { name: Text, category: Text, usual_tools: Text, uses: Int, operation: Operation }

Row is fields.Fields

fn Row.new(operation: Operation) -> Row {
  wording = operation.wording
  Row {
    name: wording.name,
    category: wording.category.title,
    usual_tools: wording.usual_tools,
    uses: operation.uses,
    operation,
  }
}

view OperationsScreen() at "/operations" in Shell {
  live listed = await Server.operations.list()
  live is_editor = await Server.account.is_editor()
  var is_adding = false
  var editing_id: Text? = none

  <title>"Operations"</title>
  <header>
    <hgroup>
      <h1>"Operations"</h1>
      <p>"Members tick these for their benches, and name them in their posts."</p>
    </hgroup>
    if @is_editor {
      <button class="primary" on.click={@is_adding = true}>
        <Icon name={icons.plus}/>
        "Add an operation"
      </button>
    }
  </header>
  if @is_editor and @listed.is_empty() { <StarterOffer/> }
  <OperationTable listed={@listed} is_editor={@is_editor} on.edit={@editing_id = value}/>
  if @is_adding { <AddOperationDialog on.close={@is_adding = false}/> }
  if @listed.first_where(it => it.id == @editing_id) is some(operation) {
    <EditOperationDialog operation={operation} on.close={@editing_id = none}/>
  }
}

view OperationTable(listed: List<Operation>, is_editor: Bool, on.edit: Text) {
  live columns = [
    data_table.column("name", "Operation"),
    data_table.column("category", "Category", filter: true),
    data_table.column("usual_tools", "Usual tools", cell_class: "wrap"),
    data_table.column("uses", "Posts"),
    data_table.actions_column("Actions", width: 96),
  ]
  live table = data_table.table(listed.map(it => Row(it)), row => row.operation.id, @columns)

  <DataTable table={@table} label="Operations" empty="There are no operations yet.">
    view cell(row, field) {
      match field {
        "name" => <strong>{row.name}</strong>
        "actions" => if is_editor {
          <RowButtons operation={row.operation} on.edit={on.edit(row.operation.id)}/>
        }
        else => "{@table.cell_text(row, field)}"
      }
    }
  </DataTable>
}

view RowButtons(operation: Operation, on.edit) {
  live name = operation.wording.name
  live decision = calls.deciding_on(operation.wording)

  <button class="ghost icon small" aria-label="Edit {@name}" on.click={on.edit()}>
    <Icon name={icons.pencil}/>
  </button>
  if operation.uses == 0 {
    <button
      class="ghost icon small"
      aria-label="Remove {@name}"
      on.click={
        question = "Remove “{isolated(@name)}”?"
        detail = "It will go from everyone's bench too."
        if await dialog.confirm(question, detail: detail, accept: "Remove", is_destructive: true) {
          await Server.operations.remove(operation.id, @decision.seen)
        }
      }
    >
      <Icon name={icons.trash_2}/>
    </button>
  }
}
