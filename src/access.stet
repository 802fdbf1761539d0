// Who may see and do what. Queries and mutations get their rows from these functions, and don't
// test the user themselves. Those that change a trip's plan take `Staff` instead.
import calls
import server/backend { User }
import server/private_rows { Private }
import ../share/reefer { Room }
import ./roles { Role }
import ./state { Deal, Offer, State, Trip }

pub fn is_dispatcher(user: User) -> Bool { user.role >= Role.dispatcher.rank() }

// ## Trips
// Every signed-in user may see a trip's plan, and the range and the spaces that are left.

pub fn trip(db: State, id: Str) -> Trip {
  db.trips.get(id) else fail calls.not_found("There's no such trip.")
}

// Returns the trips that are open, with their ids, soonest first.
pub fn open_trips(db: State, now: Moment) -> List<(Text, Trip)> {
  claim every (id, found) in result {
    identical(db.trips.row(id), some(found)) and found.is_open(now)
  }

  claim every id: Text {
    if db.trips.row(id) is some(found) and found.is_open(now) {
      any entry in result { entry.0 == id }
    }
  }

  claim every j in 0..result.size {
    every i in 0..j { result[i].1.plan.departs <= result[j].1.plan.departs }
  }

  db.trips.all_by(it => it.departs).after(now).to_list()
}

pub fn closed_trips(db: State, user: User, now: Moment) -> List<(Text, Trip)> {
  if not is_dispatcher(user) { fail calls.forbidden("Only dispatchers can see past trips.") }
  db.trips.all().to_list().filter(((_, found)) => not found.is_open(now))
}

// The room includes the odor on board, which would hint at another shipper's goods.
pub fn room_of(user: User, found: Trip) -> Room? {
  if is_dispatcher(user) { found.room() } else { none }
}

// Returns a trip that can still be changed, or else says why it can't.
pub fn open_trip(db: State, id: Str, now: Moment) -> Trip {
  found = trip(db, id)
  if found.is_canceled { fail calls.invalid("This trip has been canceled.") }
  if not found.is_open(now) { fail calls.invalid("This trip has already left.") }
  found
}

// ## Offers
// Dispatchers see them all, and a shipper only their own.

// Returns the offers on a trip that `user` may see, with their ids, oldest first.
pub fn offers_on(db: State, user: User, trip_id: Str) -> List<(Text, Offer)> {
  claim is_dispatcher(user) or every entry in result { entry.1.shipper_id == user.id }
  claim lists_just(db, result, offer => {
    offer.trip_id == trip_id
      and (user.role >= Role.dispatcher.rank() or offer.shipper_id == user.id)
  })

  all = db.offers.all_with_key(it => it.trip, trip_id).to_list()
  prove every j in 0..all.size {
    every i in 0..j { all[i].0 < all[j].0 }
  }

  all.filter(((_, offer)) => is_dispatcher(user) or offer.shipper_id == user.id)
}

pub fn own_offers(db: State, user: User) -> List<(Text, Offer)> {
  claim lists_just(db, result, offer => offer.shipper_id == user.id)

  db.offers.all_with_key(it => it.shipper, user.id).to_list()
}

// Whether `listed` has each saved offer that's wanted, in the order of their ids, and nothing else.
pub spec fn lists_just(db: State, listed: [(Text, Offer)], is_wanted: fn(Offer) -> Bool) -> Bool {
  (every j in 0..listed.size {
    every i in 0..j { listed[i].0 < listed[j].0 }
  })
    and (every (id, offer) in listed { db.offers.row(id) == offer and is_wanted(offer) })
    and every id: Text {
      if db.offers.row(id) is some(offer) and is_wanted(offer) { listed.has((id, offer)) }
    }
}

// Someone else's offer gets the same refusal as one that doesn't exist.
pub fn own_offer(db: State, user: User, id: Str) -> Offer {
  claim succeeds == (db.offers.row(id)?.shipper_id == user.id)
  claim if succeeds { db.offers.row(id) == result }

  if db.offers.get(id) is some(offer) and offer.shipper_id == user.id { return offer }
  fail calls.not_found("There's no such offer.")
}

pub fn offer_to_decide(db: State, user: User, id: Str) -> Offer {
  if not is_dispatcher(user) {
    fail calls.forbidden("Only a dispatcher can decide on an offer.")
  }

  db.offers.get(id) else fail calls.not_found("There's no such offer.")
}

// Dispatchers decide on offers, so they don't make them.
pub fn check_may_offer(user: User) {
  if is_dispatcher(user) { fail calls.forbidden("Only shippers can offer loads.") }
}

// Returns none if the deal is another shipper's.
pub fn read_deal(user: User, stored: Private<Deal>) -> Deal? {
  claim (result is not none) == (stored.owner == user.id or user.role >= Role.dispatcher.rank())

  stored.read(private_rows.read_as(if is_dispatcher(user) { stored.owner } else { user.id }))
}
