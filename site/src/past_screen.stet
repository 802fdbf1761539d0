// A dispatcher's record of the trips that have left or been canceled.
import extra/data_table { Column, Query }
import ../../src/history
import ./layout { Shell }
import ./trip_table { TripCell }

view PastScreen(
  edit search: Text = "",
  edit page: Int = 1,
  edit page_size: Int = 25,
) at "/past" in Shell {
  live query = Query { search: @search, page: @page, page_size: @page_size }
  live found =
    await Server.history.past_trips(Query { search: @search, page: @page, page_size: @page_size })

  // The server sends them in one order, and offers that are left over are no longer waiting.
  live columns = trip_table.columns(is_dispatcher: true)
    .filter(column => column.field != "waiting")
    .map(column => Column { ..column, sortable: false })
  live table = data_table.table(
    @found.rows,
    trip => trip.id,
    @columns,
    @query,
    server_total: @found.total,
    is_loading: @found.query != @query,
    on.query: (@search, @page, @page_size) = (value.search, value.page, value.page_size),
  )

  <title>"Past trips · Cold Enough"</title>
  <h1>"Past trips"</h1>
  <div class="stack">
    <data_table.Search table={@table} label="Search by place"/>
    <data_table.Table
      table={@table}
      label="Past trips"
      empty="No trip has left yet."
      cell={TripCell}
    />
    <data_table.Footer table={@table}/>
  </div>
}
