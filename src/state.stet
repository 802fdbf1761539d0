// What the server saves. Rows are held in memory, and each change is synced to a log on disk before
// the reply is sent. rules.stet has the rules that every change follows.
part rules

import server/members
import server/private_rows { Private }
import server/saved_state { Tx }
import server/store
import ../share/declining { Reason }
import ../share/plans { Note, Plan }
import ../share/reefer { Load, Room }
import ./roles { Role }

// A form shows the message that follows each `where`.
pub type UserName = Text
  where not it.is_blank() and it.char_count() <= 100, "Enter a name of up to 100 characters."

pub type Goods = Text
  where not it.is_blank() and it.char_count() <= 60, "Name the goods in up to 60 characters."

pub type Dollars = Decimal(2)
pub type Price = Dollars where 0 < it <= 1_000_000, "Enter a price from $0.01 to $1,000,000."

// `aboard` has the accepted loads, by their offers' ids. They're in the trip's own row so that this
// `where` can see them all, and so a trip whose loads can't ride together can't even be built.
// Only this module can change `aboard`, so `State.accept` is the one way to put a load on.
pub type Trip {
  pub readonly plan: Plan,
  pub readonly aboard: Map<Text, Load> = Map(),
  pub readonly is_canceled: Bool = false,
} where plan.trailer.room_left(aboard.values()) is not none

pub Trip is store.Row

pub fn Trip.new(plan: Plan) -> Trip { Trip { plan } }

pub fn Trip.with_plan(self, plan: Plan) -> Trip { Trip { ..self, plan } }

pub fn Trip.canceled(self) -> Trip { Trip { ..self, is_canceled: true } }

pub fn Trip.room(self) -> Room {
  claim reefer.is_room_left(result, @plan.trailer, @aboard.values())

  @plan.trailer.room_left(@aboard.values()) else panic("the type rules that out")
}

pub fn Trip.spaces_by_leg(self) -> List<Int> {
  claim result.size == @plan.stops.size + 1 and every left in result { left >= 0 }
  claim every leg in 0..result.size {
    result[leg]
      == @plan.trailer.spaces
        - @aboard.values().sum(load => if load.stretch.gets_on <= leg < load.stretch.gets_off {
          load.pallets
        } else {
          0
        })
  }

  @plan.spaces_in(@room())
}

pub fn Trip.is_open(self, now: Moment) -> Bool {
  // The rules and the mutations both call this, so only this claim would notice a mistake in it.
  claim if @is_canceled or now >= @plan.departs { not result } else { result }

  not @is_canceled and now < @plan.departs
}

pub data TripIndexes { departs: store.Index<Moment> }

pub TripIndexes is store.Indexes<Text, Trip> {
  fn add_keys(edit self, _id: Text, trip: Trip) {
    if not trip.is_canceled { @departs.add(trip.plan.departs) }
  }
}

pub type Status = waiting | accepted | declined(Reason) | withdrawn

// `contact` is the shipper's email address, which tells dispatchers who they're dealing with.
pub data Offer { trip_id: Text, shipper_id: Text, contact: Text, load: Load, status: Status }

pub data OfferIndexes { trip: store.Index<Text>, shipper: store.Index<Text> }

pub OfferIndexes is store.Indexes<Text, Offer> {
  fn add_keys(edit self, _id: Text, offer: Offer) {
    @trip.add(offer.trip_id)
    @shipper.add(offer.shipper_id)
  }
}

// The part of an offer that a competitor would most like to see. No rule about the trailer needs
// it, so it's kept apart, where only access.stet can read it.
pub data Deal { goods: Goods, price: Price, note: Note }

pub type State {
  // By user id.
  pub names: store.Table<Text, UserName> = store.Table(),
  pub trips: store.Table<Text, Trip, store.InMemory, TripIndexes> = store.Table(),

  // Only this module can change these, so main.stet can limit who changes a status.
  pub readonly offers: store.Table<Text, Offer, store.InMemory, OfferIndexes> = store.Table(),

  // By the offer's id. The owner is its shipper.
  pub deals: store.Table<Text, Private<Deal>> = store.Table(),
}

pub State is store.Tables

pub const database = saved_state.Database<State>.new()

// Users sign in with an email address that they've shown is theirs. Their session is in a cookie.
pub const store_options: saved_state.Options = saved_state.Options {
  members: members.Options {
    token_transport: :cookie,
    names: :confirmed_emails,
    // So that an admin who leaves can be removed by another. Any admin can then demote or disable
    // the rest.
    top_role: Role.admin.rank(),
  },
}

// The accounts are the only record of this, so there's no copy to keep in step.
pub fn Offer.has_disabled_shipper(self, accounts: members.Members) -> Bool {
  accounts.get(@shipper_id)?.disabled == true
}

// ## Changing rows

// This panics if the id is in use, so it can't change an offer that's there.
pub fn State.insert_offer(edit self, id: Str, take offer: Offer) { @offers.insert(id, offer) }

// Marks an offer as accepted, and puts its load on its trip.
pub fn State.accept(edit self, id: Str) {
  proved require if @offers.row(id) is some(it) { @has_room_for(it) }

  offer = @offers.get(id) else panic("the caller has found it")
  trip = @trips.get(offer.trip_id) else panic("a trip is never removed")
  @trips.put(offer.trip_id, Trip { ..trip, aboard: trip.loads_with(id, offer.load) })
  @offers.put(id, Offer { ..offer, status: :accepted })
}

// Saves an offer that isn't accepted, and takes its load off its trip if it was on board.
pub fn State.put_offer(edit self, id: Str, take offer: Offer) {
  proved require offer.status is not :accepted

  trip = @trips.get(offer.trip_id) else panic("a trip is never removed")
  @trips.put(offer.trip_id, Trip { ..trip, aboard: trip.loads_without(id) })
  @offers.put(id, offer)
}

pub fn State.set_status(edit self, id: Str, status: Status) {
  proved require status is not :accepted

  offer = @offers.get(id) else panic("the caller has found it")
  @put_offer(id, Offer { ..offer, status })
}

spec fn State.has_room_for(self, offer: Offer) -> Bool {
  if @trips.row(offer.trip_id) is some(trip) { trip.room().after(offer.load) is not none }
}

fn Trip.loads_with(self, id: Str, load: Load) -> Map<Text, Load> {
  proved require @room().after(load) is not none
  claim reefer.can_ride_together(@plan.trailer, result.values())

  var aboard = @aboard
  aboard[id] = load

  // The higher of the two lowest temperatures is a degree that they all still share.
  spec degree = max(@room().range.low, load.range.low)
  prove degree <= @room().range.high and degree <= load.range.high
  prove reefer.suits_all(degree, @plan.trailer, @aboard.values())
  prove reefer.suits_all(degree, @plan.trailer, aboard.values())
  aboard
}

fn Trip.loads_without(self, id: Str) -> Map<Text, Load> {
  claim reefer.can_ride_together(@plan.trailer, result.values())

  var aboard = @aboard
  _ = aboard.swap_remove(id)
  prove reefer.suits_all(@room().range.low, @plan.trailer, aboard.values())
  aboard
}
