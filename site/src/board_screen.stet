// The first screen, which lists the open trips.
import icons { Icon }
import extra/data_table
import ../../src/account
import ../../src/trips
import ./layout { Shell }
import ./trip_form { NewTripDialog }
import ./trip_table { TripCell }

view Board() at "/" in Shell {
  live upcoming = await Server.trips.upcoming()
  live is_dispatcher = await Server.account.is_dispatcher()
  live columns = trip_table.columns(@is_dispatcher)
  live table = data_table.table(@upcoming, trip => trip.id, @columns, default_sort: "plan.departs")
  var is_posting = false

  <title>"Board · Cold Enough"</title>
  <header>
    <hgroup>
      <h1>"Spare space"</h1>
      <p>
        if @is_dispatcher {
          "Open a trip to weigh its offers."
        } else {
          "Open a trip to offer a load. Only you and the dispatchers see your goods and your price."
        }
      </p>
    </hgroup>
    if @is_dispatcher {
      <button class="primary" on.click={@is_posting = true}>
        <Icon name={icons.plus}/>"Post a trip"
      </button>
    }
  </header>
  if @upcoming.is_empty() {
    <p class="empty">
      if @is_dispatcher {
        "No trips are open. Post one, and shippers can offer loads for it."
      } else {
        "No trips are open. They'll show here as soon as they're posted."
      }
    </p>
  } else {
    <div class="stack">
      <data_table.Search table={@table} label="Search by place"/>
      <data_table.Table table={@table} label="Open trips" cell={TripCell}/>
      <data_table.Footer table={@table}/>
    </div>
  }
  if @is_posting { <NewTripDialog on.close={@is_posting = false}/> }
}
