// The columns and the cells of a table of trips.
import extra/data_table { Column }
import ../../share/wording
import ../../src/trips { TripCard }
import ./formats
import ./gauges { Floor, Thermometer }
import ./names { Name, Route }

// A shipper's cards only count their own offers.
pub fn columns(is_dispatcher: Bool) -> List<Column> {
  [
    data_table.column("plan.origin", "Route", also_shows: ["via", "plan.destination"]),
    data_table.column("plan.departs", "Leaves", searchable: false),
    data_table.column("range.low", "Shared range", searchable: false),
    data_table.column("spaces_left", "Spaces left", searchable: false),
    data_table.column(
      "waiting",
      if is_dispatcher { "Offers" } else { "Your offers" },
      searchable: false,
    ),
    data_table.column(
      "booked",
      if is_dispatcher { "Booked" } else { "You've booked" },
      searchable: false,
    ),
  ]
}

pub view TripCell(trip: TripCard, field: Text) {
  spaces = trip.plan.trailer.spaces

  match field {
    "plan.origin" => <span class="lines">
      <a class="row-link" href="/trips/{trip.id}"><Route plan={trip.plan}/></a>
      if not trip.plan.stops.is_empty() {
        <small class="muted">
          for i, stop in trip.plan.stops key i {
            if i == 0 { "via " } else { " · " }
            <Name typed={stop.place}/>
          }
        </small>
      }
    </span>
    "plan.departs" => "{formats.departure(trip.plan.departs)}"
    "range.low" => {
      <span class="gauge">{wording.range(trip.range)} <Thermometer range={trip.range}/></span>
    }
    "spaces_left" => {
      <span class="gauge">
        {formats.spaces_left(trip)}
        <Floor spaces={spaces} left={trip.spaces_left}/>
      </span>
    }
    "waiting" if trip.waiting > 0 => <span class="badge warning">"{trip.waiting} waiting"</span>
    "booked" if trip.stage is :canceled => <span class="badge danger">"Canceled"</span>
    "booked" if trip.booked > 0 => "{formats.money(trip.booked)}"
    else => <span class="muted">"–"</span>
  }
}
