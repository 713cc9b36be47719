// What has been cleared or cancelled, for controllers and planners to look back on.
import locale
import extra/data_table { DataTable, Query }
import ../../share/history_order
import ../../src/history { Outcome }
import ./layout { Shell }

view HistoryScreen(
  edit search: Text = "",
  edit filter: Text = "",
  edit sort: Text = "",
  edit page: Int = 1,
  edit page_size: Int = 25,
) at "/history" in Shell {
  // The arguments of an awaited query can't be a live value, so this can't pass `query`.
  live found = await Server.history.list(query_of(@search, @filter, @sort, @page, @page_size))
  live query = query_of(@search, @filter, @sort, @page, @page_size)

  live columns = [
    data_table.column("stretches", "Stretches", sortable: false, cell_class: "wrap"),
    data_table.column("cause", "Problem", sortable: false, cell_class: "wrap"),
    data_table.column(history_order.by_time, "Reported"),
    data_table.column(history_order.by_length, "Lasted", cell_class: "wrap"),
    data_table.column("reporter", "Reported by", sortable: false),
    data_table.column("ender", "Ended by", sortable: false),
  ]
  live table = data_table.table(
    @found.rows,
    entry => entry.id,
    @columns,
    @query,
    default_sort: history_order.newest_first,
    server_total: @found.total,
    is_loading: @found.query != @query,
    on.query: (@search, @filter, @sort, @page, @page_size) = value.parts(),
  )

  <title>"History"</title>
  <main class="flow">
    <hgroup><h1>"History"</h1><p>"Everything that has been cleared or cancelled"</p></hgroup>
    <DataTable table={@table} label="Cleared reports">
      view cell(entry, field) {
        match field {
          "cause" => <div class="problem">{entry.cause}<small>{entry.message}</small></div>
          history_order.by_time => {
            <div class="problem">
              "{locale.date_time(entry.reported_at)}"
              if entry.starts_at is some(start) { <small>"for {locale.date_time(start)}"</small> }
            </div>
          }
          history_order.by_length => "{outcome_text(entry.outcome)}"
          else => "{@table.cell_text(entry, field)}"
        }
      }
    </DataTable>
  </main>
}

fn query_of(search: Str, filter: Str, sort: Str, page: Int, page_size: Int) -> Query {
  Query { search, filter, sort, page, page_size }
}

fn outcome_text(outcome: Outcome) -> Text {
  match outcome {
    :lasted(minutes) => if minutes < 1 { "Under a minute" } else { locale.duration(1m * minutes) }
    :cancelled => "Cancelled"
    :undone(undoer) => "Undone by {undoer}"
  }
}
