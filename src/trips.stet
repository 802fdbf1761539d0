// The trips that dispatchers post.
import calls
import server/backend { Now, Staff, Tx, User }
import ./access
import ./offers { ListedOffer }
import ./state { State, Trip }

pub type Plan = state.Plan

// A trip as every signed-in user may see it.
pub data TripCard { key id: Text, plan: Plan }

// `offers` has those that the user may see, oldest first.
pub data TripPage { trip: TripCard, offers: List<ListedOffer> }

// A departure that's further off than this is taken for a slip of the keyboard.
const longest_notice = 24h * 366

// The trips that haven't left, soonest first.
export query upcoming(_user: User, db: State, now: Now) -> List<TripCard> {
  db.trips
    .all_by(it => it.departs)
    .after(now)
    .map(row => TripCard { id: row.key(), plan: row.value().plan })
}

export query one(user: User, db: State, id: Text) -> TripPage {
  trip = access.trip(db, id)
  TripPage { trip: TripCard { id, plan: trip.plan }, offers: offers.on_trip(db, user, id) }
}

// Returns the new trip's id.
export mutation post(_staff: Staff, edit db: State, edit tx: Tx, plan: Plan) -> Text {
  check_departure(plan.departs, tx.now)
  id = tx.new_id()
  db.trips.insert(id, Trip { plan })
  id
}

fn check_departure(departs: Moment, now: Moment) {
  if departs <= now {
    fail calls.invalid("That time has already passed.", field: "departs")
  }

  if departs > now + longest_notice {
    fail calls.invalid("Choose a time within the next year.", field: "departs")
  }
}
