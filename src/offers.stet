// The loads that shippers offer.
import calls { Edit, Seen }
import server/backend { Request, Tx, User }
import server/members { Members }
import server/private_rows { Private }
import ../share/plans { Journey, Note, Plan }
import ../share/reefer { Load }
import ./access
import ./account
import ./roles { Role }
import ./state { database, Deal, Goods, Price, State }

pub type Status = state.Status

// What a shipper fills in.
pub data Terms { goods: Goods, price: Price, load: Load, note: Note }

// An offer as someone saw it when they decided on it. Their screen may be out of date, so the page
// passes this back in place of an id, and the mutation refuses if any of it has changed.
pub data Offer { key id: Text, terms: Terms, status: Status }

pub data ListedOffer { offer: Offer, shipper: Text, contact: Text }

// What a shipper goes by in sending an offer again, besides its terms.
pub data OfferOnTrip { key id: Text, status: Status, journey: Journey }

// This keeps one shipper from burying the others' offers.
const max_offers_per_trip = 20

// Whether this is just how the offer is saved.
pub spec fn is_saved(db: State, offer: Offer) -> Bool {
  Terms { goods, price, load, note } = offer.terms
  db.offers.row(offer.id) is some(saved)
    and (saved.load, saved.status) == (load, offer.status)
    and db.deals.row(offer.id) is some(stored)
    and stored == Private(stored.owner, Deal { goods, price, note })
}

// Whether the offer was just as it was seen, and now has the same terms with this status.
pub spec fn has_moved(before: State, after: State, seen: Offer, status: Status) -> Bool {
  is_saved(before, seen) and is_saved(after, Offer { ..seen, status })
}

// Whether every other offer is as it was.
pub spec fn changes_only(before: State, after: State, id: Text) -> Bool {
  every other_id: Text {
    other_id == id or after.offers.row(other_id) == before.offers.row(other_id)
  }
}

// Whether the offer is on that trip, and the trip has that route and those times.
spec fn goes_on(db: State, id: Text, journey: Journey) -> Bool {
  db.offers.row(id)?.trip_id == journey.trip_id
    and db.trips.row(journey.trip_id) is some(trip)
    and (trip.plan.origin, trip.plan.destination) == (journey.origin, journey.destination)
    and (trip.plan.departs, trip.plan.stops) == (journey.departs, journey.stops)
}

// Call this only for an offer that access.stet has given to `user`.
pub fn shown(db: State, user: User, id: Str, saved: state.Offer) -> Offer {
  stored = db.deals.get(id) else panic("every offer has a deal")
  Deal { goods, price, note } = access.read_deal(user, stored) else panic("it's another shipper's")
  Offer { id, terms: Terms { goods, price, load: saved.load, note }, status: saved.status }
}

pub fn on_trip(db: State, user: User, trip_id: Str) -> List<ListedOffer> {
  claim every listed in result { is_saved(db, listed.offer) }
  claim every id: Text {
    (any listed in result { listed.offer.id == id })
      == (db.offers.row(id) is some(saved)
        and saved.trip_id == trip_id
        and (user.role >= Role.dispatcher.rank() or saved.shipper_id == user.id))
  }

  access.offers_on(db, user, trip_id).map(((id, saved)) => ListedOffer {
    offer: shown(db, user, id, saved),
    shipper: account.name_of(db, saved.shipper_id),
    contact: saved.contact,
  })
}

// The ids of the offers on a trip whose shippers are disabled. A query that takes `db` can't read
// the accounts, so this is apart from `trips.one`, and a screen follows it every two seconds.
export query of_disabled_shippers(user: User, request: Request, trip_id: Text) -> Set<Text> {
  accounts = database.members()
  database.read(request, db => disabled_on_trip(db, accounts, user, trip_id))
}

pub fn disabled_on_trip(db: State, accounts: Members, user: User, trip_id: Str) -> Set<Text> {
  claim every id: Text {
    result.has(id)
      == (db.offers.row(id) is some(saved)
        and saved.trip_id == trip_id
        and (user.role >= Role.dispatcher.rank() or saved.shipper_id == user.id)
        and accounts.get(saved.shipper_id)?.disabled == true)
  }

  Set.of(
    access.offers_on(db, user, trip_id)
      .filter(((_, saved)) => saved.has_disabled_shipper(accounts))
      .map(((id, _)) => copy id)
  )
}

// An offer is taken even if it doesn't fit now, since a load on board may yet be taken off.
export mutation make(user: User, edit db: State, edit tx: Tx, seen: Seen<Journey>, terms: Terms) {
  claim if succeeds {
    any id: Text {
      (old db).offers.row(id) is none
        and goes_on(db, id, seen.value)
        and is_saved(db, Offer { id, terms, status: :waiting })
    }
  }

  trip_id = seen.value.trip_id
  access.check_may_offer(user)
  trip = access.open_trip(db, trip_id, tx.now)
  seen.check_unchanged(trip.plan.journey(trip_id))
  check_on_route(terms.load, trip.plan)
  if access.offers_on(db, user, trip_id).size >= max_offers_per_trip {
    fail calls.invalid(
      "You've made {max_offers_per_trip} offers on this trip. Change one of those instead."
    )
  }

  id = tx.new_id()
  if trip.aboard.has(id) { panic("a new id isn't in use") }
  contact = tx.members.get(user.id)?.name else panic("whoever is signed in is a member")
  offer = state.Offer { trip_id, shipper_id: user.id, contact, load: terms.load, status: :waiting }
  db.insert_offer(id, offer)
  db.deals.insert(id, deal_of(user, terms))
}

// Changes an offer's terms, and puts it back on offer if it wasn't waiting.
export mutation revise(
  user: User,
  edit db: State,
  edit tx: Tx,
  seen: Seen<OfferOnTrip>,
  change: Edit<Terms>,
) -> Terms {
  claim if succeeds {
    (old db).offers.row(seen.value.id)?.status == seen.value.status
      and goes_on(db, seen.value.id, seen.value.journey)
      and is_saved(db, Offer { id: seen.value.id, terms: result, status: :waiting })
  }

  claim changes_only(old db, db, seen.value.id)

  id = seen.value.id
  saved = access.own_offer(db, user, id)
  access.check_may_offer(user)
  trip = access.open_trip(db, saved.trip_id, tx.now)
  if saved.status is :accepted {
    fail calls.invalid("This load has been accepted, so its terms can't change. Withdraw it first.")
  }

  journey = trip.plan.journey(saved.trip_id)
  seen.check_unchanged(OfferOnTrip { id, status: saved.status, journey })
  terms = change.over(shown(db, user, id, saved).terms)
  check_on_route(terms.load, trip.plan)
  db.put_offer(id, state.Offer { ..saved, load: terms.load, status: :waiting })
  db.deals.put(id, deal_of(user, terms))
  terms
}

// This also takes an accepted load off its trip.
export mutation withdraw(user: User, edit db: State, edit tx: Tx, seen: Seen<Offer>) {
  claim if succeeds { has_moved(old db, db, seen.value, :withdrawn) }
  claim changes_only(old db, db, seen.value.id)

  id = seen.value.id
  saved = access.own_offer(db, user, id)
  _ = access.open_trip(db, saved.trip_id, tx.now)
  seen.check_unchanged(shown(db, user, id, saved))
  if saved.status is :declined(_) | :withdrawn {
    fail calls.invalid("That offer is already closed.")
  }

  db.set_status(id, :withdrawn)
}

fn check_on_route(load: Load, plan: Plan) {
  if not plan.goes_by(load.stretch) { fail calls.invalid("This trip doesn't stop there.") }
}

fn deal_of(shipper: User, terms: Terms) -> Private<Deal> {
  Private(shipper.id, Deal { goods: terms.goods, price: terms.price, note: terms.note })
}
