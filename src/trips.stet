// The trips that dispatchers post.
import calls
import server/backend { Now, Staff, Tx, User }
import ../share/reefer { Range, Room }
import ./access
import ./offers { ListedOffer }
import ./state { Dollars, State, Trip }

pub type Plan = state.Plan

// A trip as a user sees it. `range` is what everything on board still shares. `waiting` and
// `booked` only count the offers that this user may see.
pub data TripCard {
  key id: Text,
  plan: Plan,
  is_open: Bool,
  range: Range,
  spaces_left: Int,
  waiting: Int,
  booked: Dollars,
}

// `offers` has those that the user may see, oldest first. Only dispatchers get the `room`.
pub data TripPage { trip: TripCard, offers: List<ListedOffer>, room: Room? }

// A departure that's further off than this is taken for a slip of the keyboard.
const longest_notice = 24h * 366

pub fn card(db: State, user: User, now: Moment, id: Str, trip: Trip) -> TripCard {
  visible = offers.on_trip(db, user, id).map(listed => copy listed.offer)
  room = trip.room()
  TripCard {
    id,
    plan: trip.plan,
    is_open: trip.is_open(now),
    range: room.range,
    spaces_left: room.spaces,
    waiting: visible.count(offer => offer.status is :waiting),
    booked: visible
      .filter(offer => offer.status is :accepted)
      .sum(offer => Dollars(offer.terms.price)),
  }
}

// The trips that haven't left, soonest first.
export query upcoming(user: User, db: State, now: Now) -> List<TripCard> {
  found = db.trips.all_by(it => it.departs).after(now).to_list()
  found.map(((id, trip)) => card(db, user, now, id, trip))
}

export query one(user: User, db: State, now: Now, id: Text) -> TripPage {
  trip = access.trip(db, id)
  TripPage {
    trip: card(db, user, now, id, trip),
    offers: offers.on_trip(db, user, id),
    room: access.room_of(user, trip),
  }
}

// Returns the new trip's id.
export mutation post(_staff: Staff, edit db: State, edit tx: Tx, plan: Plan) -> Text {
  check_departure(plan.departs, tx.now)
  id = tx.new_id()
  db.trips.insert(id, Trip { plan })
  id
}

fn check_departure(departs: Moment, now: Moment) {
  if departs <= now {
    fail calls.invalid("That time has already passed.", field: "departs")
  }

  if departs > now + longest_notice {
    fail calls.invalid("Choose a time within the next year.", field: "departs")
  }
}
