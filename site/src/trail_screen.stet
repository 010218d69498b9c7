// The audit trail.
import calls
import icons { Icon }
import locale
import router
import extra/data_table { Query, ServerPage }
import ../../src/trail { Line }
import ./layout { Shell }
import ./parts { SearchableTable }

// The latest search of the whole trail, and of each matter's history, for Back to return to. They
// aren't in the address, since the browser's history would keep them.
var searches = Map<Int?, Text>()

view TrailScreen(
  matter: Int? = none,
  edit page: Int = 1,
  edit page_size: Int = 25,
) at "/trail" in Shell {
  live query = Query { search: @searches.get(matter) else "", page: @page, page_size: @page_size }

  live unsearched =
    await Server.trail.page(Query { page: @page, page_size: @page_size }, matter_id: matter)
  live lines = narrowed(@unsearched, @query, matter)
  live columns = [
    data_table.column("text", "What", sortable: false, cell_class: "wrap"),
    data_table.column("actor", "Who", sortable: false),
    data_table.column("at", "When", sortable: false),
  ]
  live table = data_table.table(
    @lines.page.rows,
    line => "{line.number}",
    @columns,
    @query,
    server_total: @lines.page.total,
    is_loading: @lines.page.query != @query,
    on.query: show(value),
  )

  fn show(wanted: Query) {
    @searches[matter] = copy wanted.search
    (@page, @page_size) = (wanted.page, wanted.page_size)
  }

  task start_afresh_after_a_link {
    restart on matter

    if router.arrival is :pushed { @searches[matter] = "" }
  }

  <title>"Audit trail"</title>
  <header>
    <hgroup>
      <h1>"Audit trail"</h1>
      <p>
        "The firm's permanent record. An assignment only appears once its notes have been opened."
      </p>
    </hgroup>
    <a class="button" href="/audit-trail.csv" rel="external">
      <Icon name={icons.download}/>"Download"
    </a>
  </header>
  if matter is some(id) {
    <p>
      "This is the history of " <a href="/matters/{id}">"No. {id}"</a> ". "
      <a href="/trail">"Show the whole trail"</a>
    </p>
  }
  <SearchableTable table={@table} label="Audit trail" empty="Nothing has happened yet.">
    view cell(line, field) {
      match field {
        "text" => <span class.danger={line.is_alarming}>{line.text}</span>
        "actor" => "{line.actor}"
        else => <span class="muted">{locale.date_time(line.at)}</span>
      }
    }
  </SearchableTable>
}

// The page of lines to show. A screen can only await what's in its address, so a search needs a
// query of its own. Its last answer stays while the next is on its way.
helper narrowed(unsearched: ServerPage<Line>, query: Query, matter: Int?) {
  live answer = Server.trail.page(query, matter_id: matter)
  live kept = calls.keep_previous(@answer)
  pub live page: ServerPage<Line> = if query.search.is_empty() {
    unsearched
  } else {
    @kept.value else unsearched
  }
}
