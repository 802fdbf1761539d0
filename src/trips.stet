// The trips that dispatchers post.
import calls { Edit, Seen }
import fields
import unicode
import server/backend { Now, Staff, Tx, User }
import ../share/plans
import ../share/reefer { Load, Range, Room, Trailer }
import ../share/wording
import ./access
import ./notices
import ./offers { ListedOffer, Offer }
import ./roles { Role }
import ./state { State, Trip }

pub type Dollars = state.Dollars
pub type Plan = plans.Plan

pub type Stage = open | departed | canceled

// A trip as a user sees it. `range` is what everything on board still shares, and `spaces_left` is
// the fewest on any leg. `waiting` and `booked` only count the offers that this user may see.
pub data TripCard {
  key id: Text,
  plan: Plan,
  via: Text,  // A table can't search the list of stops.
  stage: Stage,
  range: Range,
  spaces_left: Int,
  spaces_by_leg: List<Int>,
  waiting: Int,
  booked: Dollars,
}

pub TripCard is fields.Fields

// `offers` has those that the user may see, oldest first. Only dispatchers get the `room`.
pub data TripPage { trip: TripCard, offers: List<ListedOffer>, room: Room? }

// A departure that's further off than this is taken for a slip of the keyboard.
const longest_notice = 24h * 366

pub fn stage(trip: Trip, now: Moment) -> Stage {
  if trip.is_open(now) { return :open }
  if trip.is_canceled { :canceled } else { :departed }
}

pub fn card(db: State, user: User, now: Moment, id: Str, trip: Trip) -> TripCard {
  visible = offers.on_trip(db, user, id).map(listed => copy listed.offer)
  spaces_by_leg = trip.spaces_by_leg()
  TripCard {
    id,
    plan: trip.plan,
    via: trip.plan.via(),
    stage: stage(trip, now),
    range: trip.room().range,
    spaces_left: spaces_by_leg.min() else panic("every trip has a leg"),
    spaces_by_leg,
    waiting: visible.count(offer => offer.status is :waiting),
    booked: visible
      .filter(offer => offer.status is :accepted)
      .sum(offer => Dollars(offer.terms.price)),
  }
}

// The trips that are open, soonest first.
export query upcoming(user: User, db: State, now: Now) -> List<TripCard> {
  access.open_trips(db, now).map(((id, trip)) => card(db, user, now, id, trip))
}

export query one(user: User, db: State, now: Now, id: Text) -> TripPage {
  // The page works everything out from these, and site/src/weighing.stet's proofs start from them.
  claim succeeds == (db.trips.row(id) is not none)
  claim if succeeds and db.trips.row(id) is some(saved) {
    (result.trip.range, result.trip.spaces_by_leg) == (saved.room().range, saved.spaces_by_leg())
      and result.trip.spaces_left == saved.spaces_by_leg().min()
      and if user.role >= Role.dispatcher.rank() { result.room == saved.room() }
  }

  claim if succeeds { identical(result.offers, offers.on_trip(db, user, id)) }

  trip = access.trip(db, id)
  TripPage {
    trip: card(db, user, now, id, trip),
    offers: offers.on_trip(db, user, id),
    room: access.room_of(user, trip),
  }
}

// Returns the new trip's id.
export mutation post(_staff: Staff, edit db: State, edit tx: Tx, plan: Plan) -> Text {
  check_departure(plan.departs, tx.now)
  check_stops(plan)
  id = tx.new_id()
  db.trips.insert(id, Trip(plan))
  id
}

export mutation update(
  _staff: Staff,
  edit db: State,
  edit tx: Tx,
  id: Text,
  change: Edit<Plan>,
) -> Plan {
  trip = access.open_trip(db, id, tx.now)
  plan = change.over(trip.plan)
  check_departure(plan.departs, tx.now)
  check_stops(plan)
  check_still_fit(plan.trailer, trip.aboard.values(), trip.plan)

  // Shippers have priced their offers for this route.
  if not plan.has_route_of(trip.plan) and db.offers.count_by(it => it.trip, id) > 0 {
    fail calls.invalid("The route can't change once there are offers. Post a new trip instead.")
  }

  db.trips.put(id, trip.with_plan(plan))
  notices.tell_of_new_times(db, edit tx, id, trip.plan, plan)
  plan
}

// What a dispatcher goes by in canceling a trip.
pub data Commitment { key id: Text, plan: Plan, aboard: List<Offer> }

// The offers stay as they were, as a record of what had been agreed.
export mutation cancel(staff: Staff, edit db: State, edit tx: Tx, seen: Seen<Commitment>) {
  id = seen.value.id
  trip = access.open_trip(db, id, tx.now)
  aboard = offers.on_trip(db, User.of_staff(staff), id)
    .map(listed => copy listed.offer)
    .filter(offer => offer.status is :accepted)
  seen.check_unchanged(Commitment { id, plan: trip.plan, aboard })
  db.trips.put(id, trip.canceled())
  notices.tell_of_cancellation(db, edit tx, id)
}

// `route` is only for naming a leg.
fn check_still_fit(trailer: Trailer, aboard: [Load], route: Plan) {
  claim succeeds == reefer.can_ride_together(trailer, aboard)

  if trailer.room_left(aboard) is not none { return }
  for leg in 0..route.leg_count() {
    pallets = aboard.sum(load => load.pallets_on(leg))
    if pallets > trailer.spaces {
      fail calls.invalid(
        "The accepted loads take {wording.spaces(pallets)}{wording.on_leg(route, leg)}. Take one off first."
      )
    }
  }

  fail calls.invalid(
    "That temperature range or odor wouldn't suit the accepted loads. Take one off first."
  )
}

fn check_departure(departs: Moment, now: Moment) {
  if departs <= now {
    fail calls.invalid("That time has already passed.", field: "departs")
  }

  if departs > now + longest_notice {
    fail calls.invalid("Choose a time within the next year.", field: "departs")
  }
}

fn check_stops(plan: Plan) {
  var places = Set.of([unicode.name_key(plan.origin), unicode.name_key(plan.destination)])
  var previous = plan.departs
  for i, stop in plan.stops {
    if not places.add(unicode.name_key(stop.place)) {
      fail calls.invalid("That place is already on the route.", field: "stops[{i}].place")
    }

    if stop.departs <= previous {
      fail calls.invalid(
        "Choose a time that's later than the one before.",
        field: "stops[{i}].departs",
      )
    }

    previous = stop.departs
  }
}
