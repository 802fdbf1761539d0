// The people and the trips that scenes begin with.
import time
import server/scenarios { TestClient }
import ../share/reefer { Degrees, Odor, Pallets, Range, Trailer }
import ./people { invited }
import ./state { Place, Plan }
import ./trips

pub fn dispatcher(name: Str = "dana") -> TestClient { invited(name, :dispatcher).0 }

pub fn at(timestamp: Str) -> Moment { time.parse(timestamp) else panic("that's not a time") }

// A scene starts on March 1 at 09:00, so this leaves in just under two days.
pub fn plan(
  spaces: Pallets = 10,
  low: Degrees = -30,
  high: Degrees = 30,
  odor: Odor = :neutral,
  destination: Place = "Denver",
  departs: Str = "2027-03-03T06:00:00Z",
) -> Plan {
  trailer = Trailer { spaces, range: Range { low, high }, odor }
  Plan { origin: "Fresno", destination, departs: at(departs), trailer, note: "" }
}

pub fn post(poster: TestClient, posted: Plan = plan()) -> Text {
  poster.send(Server.trips.post(posted))
}
