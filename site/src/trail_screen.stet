// The audit trail.
import icons { Icon }
import locale
import extra/data_table { DataTable, Query }
import ../../src/trail
import ./layout { Shell }

view TrailScreen(
  matter: Int? = none,
  edit search: Text = "",
  edit page: Int = 1,
  edit page_size: Int = 25,
) at "/trail" in Shell {
  live found = await Server.trail.page(
    Query { search: @search, page: @page, page_size: @page_size },
    matter_id: matter,
  )
  live query = Query { search: @search, page: @page, page_size: @page_size }
  live columns = [
    data_table.column("text", "What", sortable: false, cell_class: "wrap"),
    data_table.column("actor", "Who", sortable: false),
    data_table.column("at", "When", sortable: false),
  ]
  live table = data_table.table(
    @found.rows,
    line => "{line.number}",
    @columns,
    @query,
    server_total: @found.total,
    is_loading: @found.query != @query,
    on.query: (@search, @page, @page_size) = (value.search, value.page, value.page_size),
  )

  <title>"Audit trail"</title>
  <header>
    <hgroup>
      <h1>"Audit trail"</h1>
      <p>
        "The firm's permanent record. An assignment only appears once its notes have been opened."
      </p>
    </hgroup>
    <a class="button" href="/audit-trail.csv" rel="external">
      <Icon name={icons.download}/>"Download"
    </a>
  </header>
  if matter is some(id) {
    <p>
      "This is the history of " <a href="/matters/{id}">"No. {id}"</a> ". "
      <a href="/trail">"Show the whole trail"</a>
    </p>
  }
  <DataTable table={@table} label="Audit trail" empty="Nothing has happened yet.">
    view cell(line, field) {
      match field {
        "text" => <span class.danger={line.is_alarming}>{line.text}</span>
        "actor" => "{line.actor}"
        else => <span class="muted">{locale.date_time(line.at)}</span>
      }
    }
  </DataTable>
}
