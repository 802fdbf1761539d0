// Finds the open trips that have room for a load.
import text_search
import unicode
import server/backend { Now, User }
import ../share/plans { Plan }
import ../share/reefer { Load, Odor, Pallets, PlaceNumber, Range, Room, Stretch }
import ./access
import ./roles { Role }
import ./state { State, Trip }

// The load that someone wants room for. `from` and `to` are parts of places' names, or blank.
pub data Wanted { from: Text, to: Text, pallets: Pallets, range: Range, odor: Odor }

// Returns the trips' ids.
export query find(user: User, db: State, now: Now, wanted: Wanted) -> Set<Text> {
  claim succeeds and every id: Text {
    result.has(id)
      == (db.trips.row(id) is some(trip)
        and trip.is_open(now)
        and should_list(db, user, id, trip, wanted))
  }

  // The harm. Whoever asks, a trip that could accept the load now is never left out.
  claim succeeds and every id: Text {
    if db.is_valid()
        and db.trips.row(id) is some(trip)
        and trip.is_open(now)
        and could_accept(trip, wanted) {
      result.has(id)
    }
  }

  prove every id: Text {
    if db.is_valid() and db.trips.row(id) is some(trip) and could_accept(trip, wanted) {
      should_list(db, user, id, trip, wanted)
    }
  } by {
    lists_what_fits(db, user, id, wanted)
  }

  (from, to) = (search_key(wanted.from), search_key(wanted.to))
  open = access.open_trips(db, now)
  var found = Set<Text>()
  for done, (id, trip) in open {
    invariant every seen: Text {
      found.has(seen)
        == ((any entry in open[..done] { entry.0 == seen })
          and db.trips.row(seen) is some(saved)
          and should_list(db, user, seen, saved, wanted))
    }

    if has_room(db, user, id, trip, wanted, from, to) { _ = found.add(id) }
  }

  found
}

// Returns a name without its capitals and accents, with straight apostrophes, and with one space
// between its words. `name_key` comes first, since `fold` leaves out some scripts' capitals and
// doesn't compose Korean.
fn search_key(name: Str) -> Text {
  unicode.words(text_search.fold(unicode.name_key(name))).join(" ")
}

fn Wanted.riding(self, stretch: Stretch) -> Load {
  claim (result.pallets, result.range, result.odor, result.stretch)
    == (@pallets, @range, @odor, stretch)

  Load { pallets: @pallets, range: @range, odor: @odor, stretch }
}

// `from` and `to` have been through `search_key`.
fn stretches_between(plan: Plan, from: Str, to: Str) -> List<Stretch> {
  claim every stretch: Stretch { result.has(stretch) == runs_between(plan, stretch, from, to) }

  starts = places_named(plan, from, if_blank: reefer.origin)
  ends = places_named(plan, to, if_blank: reefer.destination)
  pairs(starts, ends)
}

fn pairs(starts: [PlaceNumber], ends: [PlaceNumber]) -> List<Stretch> {
  claim every stretch: Stretch {
    result.has(stretch) == (starts.has(stretch.gets_on) and ends.has(stretch.gets_off))
  }

  starts.flat_map(gets_on => {
    ends.filter(gets_off => gets_on < gets_off).map(gets_off => Stretch { gets_on, gets_off })
  })
}

fn places_named(plan: Plan, key: Str, if_blank: PlaceNumber) -> List<PlaceNumber> {
  claim every place: PlaceNumber {
    result.has(place)
      == (is_named(plan, place, key, if_blank) and (key == "" or plan.places().has(place)))
  }

  if key.is_empty() { return [if_blank] }
  plan.places().filter(place => search_key(plan.name_of(place)).contains(key))
}

// Whether the load fits between any two places that match, as far as `user` may know. `from` and
// `to` are passed in so that they're only worked out once.
fn has_room(
  db: State,
  user: User,
  id: Str,
  trip: Trip,
  wanted: Wanted,
  from: Str,
  to: Str,
) -> Bool {
  proved require from == search_key(wanted.from) and to == search_key(wanted.to)
  claim result == should_list(db, user, id, trip, wanted)

  fits_on_any(db, user, id, trip, wanted, stretches_between(trip.plan, from, to))
}

fn fits_on_any(
  db: State,
  user: User,
  id: Str,
  trip: Trip,
  wanted: Wanted,
  stretches: [Stretch],
) -> Bool {
  proved require every stretch in stretches { trip.plan.goes_by(stretch) }
  claim result == any stretch in stretches { fits_for(db, user, id, trip, wanted.riding(stretch)) }

  room = room_known_to(db, user, id, trip)
  stretches.any(stretch => room.fits(wanted.riding(stretch)))
}

fn room_known_to(db: State, user: User, id: Str, trip: Trip) -> Room {
  claim every load: Load {
    if trip.plan.goes_by(load.stretch) { result.fits(load) == fits_for(db, user, id, trip, load) }
  }

  if access.room_of(user, trip) is some(room) {
    prove every load: Load { room.fits(load) == can_join(trip, load) } by {
      reefer.after_is_exact(room, trip.plan.trailer, trip.aboard.values(), load)
    }

    return room
  }

  own_aboard = access.offers_on(db, user, id)
    .filter(((_, offer)) => offer.status is :accepted)
    .map(((_, offer)) => offer.load)
  actual = trip.room()
  trip.plan.room_for_shipper(actual.range, trip.plan.spaces_in(actual), own_aboard)
}

// ## Which trips should be listed

spec fn should_list(db: State, user: User, id: Str, trip: Trip, wanted: Wanted) -> Bool {
  opaque

  any stretch: Stretch {
    goes_that_way(trip.plan, stretch, wanted)
      and fits_for(db, user, id, trip, wanted.riding(stretch))
  }
}

spec fn could_accept(trip: Trip, wanted: Wanted) -> Bool {
  opaque

  any stretch: Stretch {
    goes_that_way(trip.plan, stretch, wanted) and can_join(trip, wanted.riding(stretch))
  }
}

spec fn goes_that_way(plan: Plan, stretch: Stretch, wanted: Wanted) -> Bool {
  runs_between(plan, stretch, search_key(wanted.from), search_key(wanted.to))
}

spec fn runs_between(plan: Plan, stretch: Stretch, from: Str, to: Str) -> Bool {
  plan.goes_by(stretch)
    and is_named(plan, stretch.gets_on, from, reefer.origin)
    and is_named(plan, stretch.gets_off, to, reefer.destination)
}

spec fn is_named(plan: Plan, place: Int, key: Str, if_blank: Int) -> Bool {
  if key == "" { place == if_blank } else { search_key(plan.name_of(place)).contains(key) }
}

spec fn fits_for(db: State, user: User, id: Str, trip: Trip, load: Load) -> Bool {
  if user.role >= Role.dispatcher.rank() { return can_join(trip, load) }
  fits_in_public(trip, load) and suits_own_loads(db, user.id, id, load)
}

spec fn can_join(trip: Trip, load: Load) -> Bool {
  reefer.can_ride_together(trip.plan.trailer, trip.aboard.values() + [load])
}

// Whether it has the spaces and a shared degree, and suits the carrier's own freight.
spec fn fits_in_public(trip: Trip, load: Load) -> Bool {
  load.range.low <= trip.room().range.high
    and trip.room().range.low <= load.range.high
    and (every leg in 0..=trip.plan.stops.size {
      load.pallets_on(leg) <= trip.spaces_by_leg()[leg]
    })
    and not trip.plan.trailer.odor.clashes_with(load.odor)
}

spec fn suits_own_loads(db: State, shipper_id: Str, trip_id: Str, load: Load) -> Bool {
  every id: Text {
    if db.offers.row(id) is some(own) and own.trip_id == trip_id and own.shipper_id == shipper_id {
      own.status is not :accepted
        or not (reefer.taints(own.load, load) or reefer.taints(load, own.load))
    }
  }
}

// ## Lemmas

proof fn lists_what_fits(db: State, user: User, id: Text, wanted: Wanted) {
  claim if db.is_valid() and db.trips.row(id) is some(trip) and could_accept(trip, wanted) {
    should_list(db, user, id, trip, wanted)
  }

  trip = db.trips.row(id) else return
  if not db.is_valid() { return }
  prove every stretch: Stretch {
    if can_join(trip, wanted.riding(stretch)) {
      fits_for(db, user, id, trip, wanted.riding(stretch))
    }
  } by {
    seems_to_fit(db, user, id, trip, wanted.riding(stretch))
  }
}

// A load that fits still does when some of the odors are left aside.
proof fn seems_to_fit(db: State, user: User, id: Text, trip: Trip, load: Load) {
  require db.is_valid() and identical(db.trips.row(id), some(trip))
  claim if can_join(trip, load) { fits_for(db, user, id, trip, load) }

  if not can_join(trip, load) { return }
  aboard = trip.aboard.values()
  reefer.after_is_exact(trip.room(), trip.plan.trailer, aboard, load)
  reefer.odors_by_leg_are_exact(trip.plan.trailer.odor, aboard + [load])
  prove every i in 0..aboard.size {
    (aboard + [load])[i] == aboard[i]
      and not (reefer.taints(aboard[i], load) or reefer.taints(load, aboard[i]))
  }

  prove fits_in_public(trip, load)
}
