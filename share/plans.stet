// A trip as its dispatcher posts it. Every shipper may see all of it.
import ./reefer { Load, PlaceNumber, Range, Room, Stretch, Trailer }

// A form shows the message that follows each `where`.
pub type Place = Text
  where not it.is_blank() and it.char_count() <= 60, "Enter a place of up to 60 characters."

pub type Note = Text where it.char_count() <= 500, "Keep the note to 500 characters."

pub data Stop { place: Place, departs: Moment }
pub type Stops = List<Stop> where it.size <= reefer.max_stops, "A trip can have up to four stops."

// `departs` is when it leaves its origin.
pub data Plan {
  origin: Place,
  destination: Place,
  departs: Moment,
  trailer: Trailer,
  note: Note,
  stops: Stops = [],
}

// What a shipper goes by in making an offer for a trip.
pub data Journey {
  key trip_id: Text,
  origin: Text,
  destination: Text,
  departs: Moment,
  stops: Stops,
}

pub fn Plan.journey(self, trip_id: Str) -> Journey {
  Plan { origin, destination, departs, stops, .. } = self
  Journey { trip_id, origin, destination, departs, stops }
}

// Whether both have the same places in the same order, whatever their times.
pub fn Plan.has_route_of(self, other: Plan) -> Bool {
  // The rules and the mutations both call this and `goes_by`, so only their claims would notice a
  // mistake in them.
  claim result
    == ((@origin, @destination) == (other.origin, other.destination)
      and @stops.map(stop => stop.place) == other.stops.map(stop => stop.place))

  (@origin, @destination) == (other.origin, other.destination)
    and @stops.size == other.stops.size
    and every i in 0..@stops.size { @stops[i].place == other.stops[i].place }
}

pub fn Plan.leg_count(self) -> Int { @stops.size + 1 }

// Lists its stops, with a dot between them since a place's name may have a comma.
pub fn Plan.via(self) -> Text { @stops.map(stop => copy stop.place).join(" · ") }

// The numbers of its places, in order.
pub fn Plan.places(self) -> List<PlaceNumber> {
  List.filled_by(@leg_count(), i => PlaceNumber(i)) + [reefer.destination]
}

pub fn Plan.goes_by(self, stretch: Stretch) -> Bool {
  claim result == (@places().has(stretch.gets_on) and @places().has(stretch.gets_off))

  prove @places()[min(stretch.gets_on, @stops.size + 1)] >= stretch.gets_on
  prove @places()[min(stretch.gets_off, @stops.size + 1)] >= stretch.gets_off
  stretch.gets_on <= @stops.size
    and (stretch.gets_off <= @stops.size or stretch.gets_off == reefer.destination)
}

// The number after the last stop's is taken for the destination's, so a leg ends at `leg + 1`.
pub fn Plan.name_of(self, place: Int) -> Str {
  if place == reefer.origin { return @origin }
  if place <= @stops.size { @stops[place - 1].place } else { @destination }
}

// Returns when the truck leaves that place, or none for the destination.
pub fn Plan.time_at(self, place: Int) -> Moment? {
  if place == reefer.origin { @departs } else { @stops.get(place - 1)?.departs }
}

// Returns the spaces that are left on each of its legs.
pub fn Plan.spaces_in(self, room: Room) -> List<Int> {
  List.filled_by(@leg_count(), leg => room.legs[leg].spaces)
}

// Returns the room that's left, as far as a shipper may know it. Their search, their offer form and
// their rows all go by this. It only has the odors of the carrier's freight and of their own
// accepted loads, since they could learn other shippers' by trying each odor in turn.
pub fn Plan.room_for_shipper(self, range: Range, spaces_by_leg: [Int], own_aboard: [Load]) -> Room {
  var room = Room { ..@trailer.empty_room(), range }
  for leg in 0..reefer.max_legs { room.legs[leg].spaces = spaces_by_leg[min(leg, @stops.size)] }
  room.with_odors_of(own_aboard)
}
