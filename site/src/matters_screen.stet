// The officer's list of every matter.
import icons { Icon }
import extra/data_table { FilterOption }
import ../../src/matters { Status }
import ./layout { Shell }
import ./matter_forms { NewMatterDialog }
import ./parts { SearchableTable }

view MattersScreen() at "/matters" in Shell {
  live listed = await Server.matters.list()
  live columns = [
    data_table.column("matter.title", "Matter", cell_class: "wrap"),
    data_table.column("matter.client", "Client", filter: true, cell_class: "wrap"),
    data_table.column("matter.id", "No."),
    data_table.column("conflicts", "Conflicts"),
    data_table.column("team_size", "Lawyers"),
    data_table.column("lawyers_needed", "Needs"),
    data_table.column("status", "Status", options: status_options),
  ]
  live table = data_table.table(@listed, row => "{row.matter.id}", @columns)
  var is_adding = false

  <title>"Matters"</title>
  <header>
    <hgroup><h1>"Matters"</h1><p>"Every piece of client work, newest first."</p></hgroup>
    <button class="primary" on.click={@is_adding = true}>
      <Icon name={icons.plus}/>"New matter"
    </button>
  </header>
  <SearchableTable table={@table} label="Matters" empty="No matters have been listed yet.">
    view cell(row, field) {
      match field {
        "matter.title" => <a class="row-link" href="/matters/{row.matter.id}">{row.matter.title}</a>
        "matter.id" => "{row.matter.id}"
        "status" => <span class="badge {tone(row.status)}">{status_label(row.status)}</span>
        else => "{@table.cell_text(row, field)}"
      }
    }
  </SearchableTable>
  if @is_adding { <NewMatterDialog on.close={@is_adding = false}/> }
}

const status_options: List<FilterOption> =
  Status.all.map(it => FilterOption { value: it.name, label: status_label(it) })

table status_label(status: Status) -> Str {
  :staffed  => "Staffed"
  :short    => "Needs lawyers"
  :archived => "Archived"
}

table tone(status: Status) -> Literal {
  :staffed  => "success"
  :short    => "warning"
  :archived => ""
}
