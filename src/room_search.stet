// Finds the open trips that have room for a load.
import unicode
import server/backend { Now, User }
import ../share/plans { Plan }
import ../share/reefer { Load, Odor, Pallets, PlaceNumber, Range, Stretch }
import ./access
import ./state { State, Trip }

// The load that someone wants room for. `from` and `to` are parts of places' names, or blank.
pub data Wanted { from: Text, to: Text, pallets: Pallets, range: Range, odor: Odor }

// Returns the trips' ids.
export query find(user: User, db: State, now: Now, wanted: Wanted) -> Set<Text> {
  (from, to) = (unicode.name_key(wanted.from), unicode.name_key(wanted.to))
  var found = Set<Text>()
  for (id, trip) in access.open_trips(db, now) {
    loads = stretches_between(trip.plan, from, to).map(stretch => wanted.riding(stretch))
    if has_room_for_any(db, user, id, trip, loads) { _ = found.add(id) }
  }

  found
}

fn Wanted.riding(self, stretch: Stretch) -> Load {
  Load { pallets: @pallets, range: @range, odor: @odor, stretch }
}

// `from` and `to` have been through `unicode.name_key`.
fn stretches_between(plan: Plan, from: Str, to: Str) -> List<Stretch> {
  ends = places_named(plan, to, if_blank: reefer.destination)
  places_named(plan, from, if_blank: reefer.origin).flat_map(gets_on => {
    ends.filter(gets_off => gets_on < gets_off).map(gets_off => Stretch { gets_on, gets_off })
  })
}

fn places_named(plan: Plan, key: Str, if_blank: PlaceNumber) -> List<PlaceNumber> {
  if key.is_empty() { return [if_blank] }
  plan.places().filter(place => unicode.name_key(plan.name_of(place)).contains(key))
}

fn has_room_for_any(db: State, user: User, id: Str, trip: Trip, loads: [Load]) -> Bool {
  if access.room_of(user, trip) is some(room) { return loads.any(load => room.fits(load)) }

  // If other shippers' odors counted, a shipper could learn them by looking once with each odor.
  room = trip.plan.public_room(trip.room().range, trip.spaces_by_leg())
  own = access.offers_on(db, user, id).filter(((_, offer)) => offer.status is :accepted)
  loads.any(
    load => room.fits(load) and not own.any(((_, offer)) => offer.load.has_odor_clash(load))
  )
}
