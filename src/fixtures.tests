// The people, the trips and the offers that scenes begin with.
import calls { CallError, Edit, ExportCall, Seen }
import time
import server/scenarios { TestClient }
import ../share/declining { Reason }
import ../share/plans { Journey, Place, Plan, Stop, Stops }
import ../share/reefer { Degrees, Load, Odor, Pallets, PlaceNumber, Range, Stretch, Trailer }
import ./offers { Offer, OfferOnTrip, Status, Terms }
import ./people { invited }
import ./room_search { Wanted }
import ./state { Goods, Price }
import ./trips { Commitment }
import ./decisions

pub fn dispatcher(name: Str = "dana") -> TestClient { invited(name, :dispatcher).0 }

pub fn disable(staff: TestClient, id: Str) { staff.send(Server.people.set_disabled(id, true)) }
pub fn enable(staff: TestClient, id: Str) { staff.send(Server.people.set_disabled(id, false)) }

pub fn at(timestamp: Str) -> Moment { time.parse(timestamp) else panic("that's not a time") }

// A scene starts on March 1 at 09:00, so this leaves in just under two days.
pub fn plan(
  spaces: Pallets = 10,
  low: Degrees = -30,
  high: Degrees = 30,
  odor: Odor = :neutral,
  destination: Place = "Denver",
  departs: Str = "2027-03-03T06:00:00Z",
) -> Plan {
  trailer = Trailer { spaces, range: Range { low, high }, odor }
  Plan { origin: "Fresno", destination, departs: at(departs), trailer, note: "" }
}

pub fn stop(place: Place, departs: Str) -> Stop { Stop { place, departs: at(departs) } }

pub fn four_stops() -> List<Stop> {
  [
    stop("Reno", "2027-03-03T14:00:00Z"),
    stop("Elko", "2027-03-03T20:00:00Z"),
    stop("Provo", "2027-03-04T02:00:00Z"),
    stop("Moab", "2027-03-04T08:00:00Z"),
  ]
}

pub fn plan_via(stops: [Stop], direct: Plan = plan()) -> Plan {
  Plan { ..direct, stops: Stops.of(stops.map(it => copy it)) else panic("that's too many") }
}

pub fn plan_with_stops(spaces: Pallets = 10, odor: Odor = :neutral) -> Plan {
  stops = [stop("Reno", "2027-03-03T14:00:00Z"), stop("Salt Lake City", "2027-03-04T02:00:00Z")]
  plan_via(stops, direct: plan(spaces: spaces, odor: odor))
}

// The places of `plan_with_stops`.
pub const fresno = reefer.origin
pub const reno = 1
pub const salt_lake = 2
pub const denver = reefer.destination

pub fn post(poster: TestClient, posted: Plan = plan()) -> Text {
  poster.send(Server.trips.post(posted))
}

pub fn saved_plan(user: TestClient, trip_id: Str) -> Plan {
  user.send(Server.trips.one(trip_id)).trip.plan
}

// Edits a trip from a screen that's up to date.
pub fn change_plan(user: TestClient, trip_id: Str, to: Plan) {
  change_seen_plan(user, trip_id, saved_plan(user, trip_id), to)
}

// Edits a trip from a screen that shows `seen`, whatever has been saved since.
pub fn change_seen_plan(user: TestClient, trip_id: Str, seen: Plan, to: Plan) {
  _ = user.send(Server.trips.update(trip_id, Edit.of(seen, to)))
}

pub fn terms(
  goods: Goods,
  pallets: Pallets = 2,
  low: Degrees = 0,
  high: Degrees = 4,
  odor: Odor = :neutral,
  price: Price = 500,
) -> Terms {
  Terms { goods, price, load: Load { pallets, range: Range { low, high }, odor }, note: "" }
}

pub fn riding(gets_on: PlaceNumber, gets_off: PlaceNumber, offered: Terms) -> Terms {
  Terms { ..offered, load: Load { ..offered.load, stretch: Stretch { gets_on, gets_off } } }
}

pub fn journey(user: TestClient, trip_id: Str) -> Seen<Journey> {
  Seen.of(saved_plan(user, trip_id).journey(trip_id))
}

// Makes an offer, and returns it as its shipper then sees it.
pub fn offer(shipper: TestClient, trip_id: Str, offered: Terms) -> Offer {
  shipper.send(Server.offers.make(journey(shipper, trip_id), offered))
  copy (offers_seen_by(shipper, trip_id).last() else panic("it has just been made"))
}

// Changes an offer from how it was `seen`, on the trip as it is now.
pub fn revise(shipper: TestClient, trip_id: Str, seen: Offer, to: Terms) {
  _ = shipper.send(revising(shipper, trip_id, seen, to))
}

pub fn revising(shipper: TestClient, trip_id: Str, seen: Offer, to: Terms) -> ExportCall<Terms> {
  on_trip = OfferOnTrip {
    id: seen.id,
    status: seen.status,
    journey: journey(shipper, trip_id).value,
  }

  Server.offers.revise(Seen.of(on_trip), Edit.of(seen.terms, to))
}

pub fn offers_seen_by(user: TestClient, trip_id: Str) -> List<Offer> {
  user.send(Server.trips.one(trip_id)).offers.map(listed => copy listed.offer)
}

pub fn accept(decider: TestClient, chosen: [Offer]) {
  decider.send(Server.decisions.accept(Seen.of(chosen.map(it => copy it))))
}

pub fn decline(decider: TestClient, seen: Offer, reason: Reason) {
  decider.send(Server.decisions.decline(Seen.of(seen), reason))
}

pub fn take_off(decider: TestClient, seen: Offer) {
  decider.send(Server.decisions.take_off(Seen.of(seen)))
}

pub fn withdraw(shipper: TestClient, seen: Offer) {
  shipper.send(Server.offers.withdraw(Seen.of(seen)))
}

// Returns an offer as it's seen once it has been accepted.
pub fn as_accepted(made: Offer) -> Offer { Offer { ..made, status: :accepted } }

// Whoever loses a race has to be told why, so a server's error fails the test.
pub fn goes_through(call: fn() fails CallError) -> Bool {
  call() catch refusal {
    expect refusal.kind is :invalid
    return false
  }

  true
}

pub fn statuses(user: TestClient, trip_id: Str) -> List<Status> {
  offers_seen_by(user, trip_id).map(seen => seen.status)
}

pub fn cancel(decider: TestClient, trip_id: Str) {
  posted = saved_plan(decider, trip_id)
  aboard = offers_seen_by(decider, trip_id).filter(seen => seen.status is :accepted)
  decider.send(Server.trips.cancel(Seen.of(Commitment { id: trip_id, plan: posted, aboard })))
}

// Makes five offers that differ only in their odors and prices, and returns them in this order.
pub fn grocers_offers(shipper: TestClient, trip_id: Str) -> List<Offer> {
  [
    terms("Apples", pallets: 3, odor: :both, price: 700),
    terms("Pears", pallets: 3, odor: :both, price: 600),
    terms("Butter", pallets: 3, odor: :absorbs, price: 500),
    terms("Onions", pallets: 3, odor: :gives, price: 400),
    terms("Juice", pallets: 3, price: 200),
  ].map(offered => offer(shipper, trip_id, offered))
}

// Returns a trip of 12 spaces that has one load on board, five offers that fit and one that
// doesn't.
pub fn busy_trip(dana: TestClient, ann: TestClient, bo: TestClient) -> Text {
  trip = post(dana, plan(spaces: 12, low: -25, high: 20))
  accept(dana, [offer(ann, trip, terms("Orange juice", pallets: 3, low: 0, high: 10, price: 620))])
  _ = offer(ann, trip, terms("Butter", pallets: 4, low: 0, high: 4, odor: :absorbs, price: 980))
  _ = offer(bo, trip, terms("Onions", pallets: 5, low: 0, high: 5, odor: :gives, price: 1_100))
  _ = offer(bo, trip, terms("Wine", pallets: 3, low: 8, high: 16, price: 750))
  _ = offer(ann, trip, terms("Eggs", pallets: 3, low: 3, high: 7, odor: :absorbs, price: 540))
  _ = offer(bo, trip, terms("Tulips", pallets: 2, low: 1, high: 8, price: 410))
  _ = offer(ann, trip, terms("Ice cream", pallets: 2, low: -25, high: -18, price: 890))
  trip
}

// ## Looking for room

// Posts three trips, which leave in this order, and returns their ids. A has Ann's milk on board.
pub fn three_trips(dana: TestClient, ann: TestClient) -> (Text, Text, Text) {
  a = post(dana, plan_with_stops())
  accept(dana, [offer(ann, a, riding(fresno, reno, terms("Milk", pallets: 7, low: 1)))])
  b = post(dana, plan(spaces: 6, departs: "2027-03-04T06:00:00Z"))
  from_reno = plan(spaces: 8, low: 0, high: 10, odor: :gives, departs: "2027-03-05T06:00:00Z")
  (a, b, post(dana, Plan { ..from_reno, origin: "Reno" }))
}

pub fn wanted(
  from: Str,
  to: Str,
  pallets: Pallets = 2,
  low: Degrees = 0,
  high: Degrees = 4,
  odor: Odor = :neutral,
) -> Wanted {
  Wanted { from, to, pallets, range: Range { low, high }, odor }
}

// Returns the ids of the trips that are found, in the order that they were posted.
pub fn with_room(user: TestClient, load: Wanted) -> List<Text> {
  user.send(Server.room_search.find(load)).into_list().sorted()
}
