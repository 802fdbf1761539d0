// The first screen, which lists the open trips.
import icons { Icon }
import extra/data_table { Query }
import ../../src/account
import ../../src/room_search { Wanted }
import ../../src/trips { TripCard }
import ./layout { Shell }
import ./room_finder { FindRoomDialog, RoomSummary }
import ./trip_form { NewTripDialog }
import ./trip_table { TripCell }

// The load that the board is narrowed to. It's outside the view, so that it's still there when
// someone comes back from a trip.
var wanted: Wanted? = none

view Board() at "/" in Shell {
  live upcoming = await Server.trips.upcoming()
  live is_dispatcher = await Server.account.is_dispatcher()
  var query = Query {}
  var is_posting = false
  var is_finding = false

  <title>"Board · Cold Enough"</title>
  <header>
    <hgroup>
      <h1>"Spare space"</h1>
      <p>
        if @is_dispatcher {
          "Open a trip to weigh its offers."
        } else {
          "Open a trip to offer a load. Only you and the dispatchers see your goods and your price."
        }
      </p>
    </hgroup>
    <div class="row">
      <button class.primary={not @is_dispatcher} on.click={@is_finding = true}>
        <Icon name={icons.package_search}/>"Find room for a load"
      </button>
      if @is_dispatcher {
        <button class="primary" on.click={@is_posting = true}>
          <Icon name={icons.plus}/>"Post a trip"
        </button>
      }
    </div>
  </header>
  if @wanted is some(load) {
    <TripsWithRoom
      load={load}
      upcoming={@upcoming}
      is_dispatcher={@is_dispatcher}
      query={edit @query}
    />
  } else if @upcoming.is_empty() {
    <p class="empty">
      if @is_dispatcher {
        "No trips are open. Post one, and shippers can offer loads for it."
      } else {
        "No trips are open. They'll show here as soon as they're posted."
      }
    </p>
  } else {
    <TripList trips={@upcoming} is_dispatcher={@is_dispatcher} query={edit @query}/>
  }
  if @is_finding {
    <FindRoomDialog
      current={@wanted}
      on.find={(@wanted, @query.page) = (value, 1)}
      on.close={@is_finding = false}
    />
  }
  if @is_posting { <NewTripDialog on.close={@is_posting = false}/> }
}

view TripsWithRoom(load: Wanted, upcoming: List<TripCard>, is_dispatcher: Bool, edit query: Query) {
  live found = Server.room_search.find(load)
  live with_room = @found.map(ids => upcoming.filter(trip => ids.has(trip.id)))

  <TripList trips={@with_room} is_dispatcher={is_dispatcher} query={edit @query}>
    view above(listed) {
      <RoomSummary
        wanted={load}
        is_dispatcher={is_dispatcher}
        on.clear={(@wanted, @query) = (none, @query.with_search(""))}
      >
        if @with_room is some(trips) {
          {room_finder.headline(trips.size, listed)}
        } else {
          {@found.failure?.message else "Looking for room…"}
        }
      </RoomSummary>
    }
  </TripList>
}

// `trips` is none until they've come. `above` is given how many of them the search by place leaves.
view TripList(
  trips: List<TripCard>?,
  is_dispatcher: Bool,
  edit query: Query,
  above: view(Int) = view(_listed) {},
) {
  live columns = trip_table.columns(is_dispatcher)
  live table = data_table.table(
    trips,
    trip => trip.id,
    @columns,
    @query,
    default_sort: "plan.departs",
    on.query: @query = value,
  )

  above(@table.total else 0)
  if trips is some([_, ..]) {
    <div class="stack">
      <data_table.Search table={@table} label="Search by place"/>
      <data_table.Table table={@table} label="Open trips" cell={TripCell}/>
      <data_table.Footer table={@table}/>
    </div>
  }
}
