// A trip as its dispatcher posts it. Every shipper may see all of it.
import ./reefer { Trailer }

// A form shows the message that follows each `where`.
pub type Place = Text
  where not it.is_blank() and it.char_count() <= 60, "Enter a place of up to 60 characters."

pub type Note = Text where it.char_count() <= 500, "Keep the note to 500 characters."

pub data Stop { place: Place, departs: Moment }
pub type Stops = List<Stop> where it.size <= reefer.max_stops, "A trip can have up to four stops."

// `departs` is when it leaves its origin.
pub data Plan {
  origin: Place,
  destination: Place,
  departs: Moment,
  trailer: Trailer,
  note: Note,
  stops: Stops = [],
}

// Whether both have the same places in the same order, whatever their times.
pub fn Plan.has_route_of(self, other: Plan) -> Bool {
  (@origin, @destination) == (other.origin, other.destination)
    and @stops.size == other.stops.size
    and every i in 0..@stops.size { @stops[i].place == other.stops[i].place }
}
