// The list of operations, where an editor adds to it.
import fields
import icons { Icon }
import extra/data_table { DataTable }
import ../../src/account
import ../../src/operations { Operation }
import ./layout { Shell }
import ./operation_forms { AddOperationDialog }

data Row { name: Text, category: Text, usual_tools: Text, operation: Operation }

Row is fields.Fields

fn Row.new(operation: Operation) -> Row {
  wording = operation.wording
  Row {
    name: wording.name,
    category: wording.category.title,
    usual_tools: wording.usual_tools,
    operation,
  }
}

view OperationsScreen() at "/operations" in Shell {
  live listed = await Server.operations.list()
  live is_editor = await Server.account.is_editor()
  var is_adding = false

  <title>"Operations"</title>
  <header>
    <hgroup>
      <h1>"Operations"</h1>
      <p>"Members tick these for their benches, and name them in their posts."</p>
    </hgroup>
    if @is_editor {
      <button class="primary" on.click={@is_adding = true}>
        <Icon name={icons.plus}/>
        "Add an operation"
      </button>
    }
  </header>
  <OperationTable listed={@listed}/>
  if @is_adding { <AddOperationDialog on.close={@is_adding = false}/> }
}

view OperationTable(listed: List<Operation>) {
  live columns = [
    data_table.column("name", "Operation"),
    data_table.column("category", "Category", filter: true),
    data_table.column("usual_tools", "Usual tools", cell_class: "wrap"),
  ]
  live table = data_table.table(listed.map(it => Row(it)), row => row.operation.id, @columns)

  <DataTable table={@table} label="Operations" empty="There are no operations yet.">
    view cell(row, field) {
      match field {
        "name" => <strong>{row.name}</strong>
        else => "{@table.cell_text(row, field)}"
      }
    }
  </DataTable>
}
