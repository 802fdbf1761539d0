// The rules that every change to the saved data has to follow. Each is tested as a change is saved.
// Those with a `proved require` are also proved for every mutation, including any that's added
// later.
part of state

pub State is saved_state.Stored {
  keeps_members = true
  keeps_jobs = true
  staff_role = Role.dispatcher.rank()  // The lowest rank for an export that takes `Staff`.

  // This runs after every change, whichever mutation, job or sign-up made it. If a rule is broken,
  // nothing is saved. state.tests breaks each one on purpose.
  fn rules(before: State, after: State, edit tx: Tx) {
    // A new table won't compile until it's listed here. Give it a rule before you list it.
    State { names: _, trips: _, offers: _, deals: _ } = after

    tx.guard_rule("only staff can set someone else's name", may_change_names(before, after, tx))

    var is_kept = tx.keeps_rule(
      "only a dispatcher posts, edits or cancels a trip",
      may_change_trips(before, after, tx),
    )
    proved require is_kept

    is_kept = tx.keeps_rule(
      "a trip's route doesn't change once it has had an offer",
      routes_stay(before, after),
    )
    proved require is_kept

    is_kept = tx.keeps_rule(
      "only its shipper sets an offer's terms, and only a dispatcher decides on it",
      may_change_offers(before, after, tx),
    )
    proved require is_kept

    is_kept = tx.keeps_rule("dispatchers don't make offers", roles_stay_apart(before, after, tx))
    proved require is_kept

    is_kept = tx.keeps_rule(
      "a load gets on and off at its trip's places",
      loads_are_on_route(before, after),
    )
    proved require is_kept

    is_kept = tx.keeps_rule(
      "the goods and the price of an accepted load don't change",
      accepted_deals_stay(before, after),
    )
    proved require is_kept

    is_kept = tx.keeps_rule(
      "no load goes on board while its shipper is disabled",
      only_enabled_shippers_board(before, after, tx),
    )
    proved require is_kept

    is_kept = tx.keeps_rule(
      "nothing changes once a trip has closed",
      closed_trips_stay(before, after, tx.now),
    )
    proved require is_kept
  }

  // A release also tests these on the rows that it starts with.
  fn invariants(before: State, after: State, edit checks: saved_state.Checks) {
    offers_agree = changed_offers_agree(before, after)
    var is_kept =
      checks.keeps_rule("a load is on board exactly while its offer is accepted", offers_agree)
    proved require is_kept

    trips_agree = changed_trips_agree(before, after)
    is_kept = checks.keeps_rule("a load only goes on or off with its offer", trips_agree)
    proved require is_kept

    deals_agree = changed_deals_agree(before, after)
    is_kept = checks.keeps_rule("each offer has a deal, which is its shipper's", deals_agree)
    proved require is_kept

    // Those only look at the rows that changed. This shows that they miss nothing about the rest.
    all_agree = offers_agree and trips_agree and deals_agree
    proved require if before.is_valid() and checks.have_passed() and all_agree { after.is_valid() }
  }
}

// ## Who may change what

fn is_by_dispatcher(tx: Tx) -> Bool { tx.role >= Role.dispatcher.rank() }

fn may_change_names(before: State, after: State, tx: Tx) -> Bool {
  is_by_dispatcher(tx)
    or after.names.all_changes(before.names, (member_id, _, _) => member_id == tx.user_id)
}

// A shipper changes a trip's row too, by withdrawing a load that's on board.
fn may_change_trips(before: State, after: State, tx: Tx) -> Bool {
  is_by_dispatcher(tx) or after.trips.all_changes(before.trips, (_, old_trip, new_trip) => {
    old_trip?.plan == new_trip?.plan and old_trip?.is_canceled == new_trip?.is_canceled
  })
}

fn may_change_offers(before: State, after: State, tx: Tx) -> Bool {
  only_own_deals = after.deals.all_old_rows(before.deals, deal => deal.owner == tx.user_id)
    and after.deals.all_new_values(before.deals, deal => deal.owner, id => id == tx.user_id)
  only_own_deals and after.offers.all_changes(before.offers, (_, old_offer, new_offer) => {
    is_allowed_step(tx.user_id, is_by_dispatcher(tx), old_offer, new_offer)
  })
}

// An offer is never removed, or moved to another trip or shipper.
fn is_allowed_step(
  user_id: Str,
  is_dispatcher: Bool,
  old_offer: Offer?,
  new_offer: Offer?,
) -> Bool {
  offer = new_offer else return false
  is_own = offer.shipper_id == user_id
  previous = old_offer else return is_own and offer.status is :waiting
  if offer != (Offer { ..previous, load: offer.load, status: offer.status }) { return false }

  keeps_load = offer.load == previous.load
  match (previous.status, offer.status) {
    (:waiting, :accepted | :declined(_)) | (:accepted, :waiting) => is_dispatcher and keeps_load
    (_, :withdrawn) => is_own and keeps_load
    (_, :waiting) => is_own
    else => offer == previous
  }
}

// A shipper who has been made a dispatcher still owns their offers, and can only withdraw them.
fn roles_stay_apart(before: State, after: State, tx: Tx) -> Bool {
  if not is_by_dispatcher(tx) { return true }
  after.deals.all_changes(before.deals, (_, _, _) => false)
    and after.offers.all_changes(before.offers, (_, old_offer, new_offer) => {
      old_offer is some(was) and new_offer is some(offer) and not is_offered_anew(was, offer)
    })
}

fn is_offered_anew(was: Offer, offer: Offer) -> Bool {
  offer.load != was.load or (was.status is :declined(_) | :withdrawn and offer.status is :waiting)
}

// ## What holds whoever makes the change

// An offer is never removed, so a trip that has had one still does.
fn routes_stay(before: State, after: State) -> Bool {
  after.trips.all_changes(before.trips, (id, old_trip, new_trip) => {
    was = old_trip else return true
    (new_trip is some(trip) and trip.plan.has_route_of(was.plan))
      or after.offers.count_by(it => it.trip, id) == 0
  })
}

// A trip's route can't change once it has an offer, so the load's places stay on it.
fn loads_are_on_route(before: State, after: State) -> Bool {
  after.offers.all_changes(before.offers, (_, old_offer, new_offer) => {
    offer = new_offer else return true
    old_offer?.load == offer.load
      or (after.trips.get(offer.trip_id) is some(trip) and trip.plan.goes_by(offer.load.stretch))
  })
}

fn accepted_deals_stay(before: State, after: State) -> Bool {
  after.deals.all_changes(before.deals, (id, _, _) => {
    after.offers.get(id)?.status == :waiting and before.offers.get(id)?.status != :accepted
  })
}

// A load that was already on board may stay.
fn only_enabled_shippers_board(before: State, after: State, tx: Tx) -> Bool {
  after.offers.all_changes(before.offers, (_, old_offer, new_offer) => {
    offer = new_offer else return true
    goes_on = offer.status is :accepted and old_offer?.status != :accepted
    not (goes_on and offer.has_disabled_shipper(tx.members))
  })
}

fn closed_trips_stay(before: State, after: State, now: Moment) -> Bool {
  after.trips.all_old_rows(before.trips, trip => trip.is_open(now))
    and after.offers.all_changes(
      before.offers,
      (id, _, _) => is_on_open_trip(before, after, id, now),
    )
    and after.deals.all_changes(before.deals, (id, _, _) => is_on_open_trip(before, after, id, now))
}

fn is_on_open_trip(before: State, after: State, offer_id: Str, now: Moment) -> Bool {
  after.offers.get(offer_id) is some(offer)
    and before.trips.get(offer.trip_id) is some(trip)
    and trip.is_open(now)
}

// ## How trips, offers and deals agree

fn changed_offers_agree(before: State, after: State) -> Bool {
  after.offers.all_changes(before.offers, (id, _, _) => after.agrees_with_trip(id))
}

fn changed_trips_agree(before: State, after: State) -> Bool {
  after.trips.all_changes(before.trips, (trip_id, old_trip, new_trip) => {
    (was, now) = (old_trip?.aboard else Map(), new_trip?.aboard else Map())
    new_trip is not none
      and now.all((id, load) => was.get(id) == load or after.is_settled(id, trip_id))
      and was.all((id, _) => now.has(id) or after.is_settled(id, trip_id))
  })
}

fn changed_deals_agree(before: State, after: State) -> Bool {
  after.offers.all_changes(before.offers, (id, old_offer, new_offer) => {
    old_offer?.shipper_id == new_offer?.shipper_id or after.agrees_with_deal(id)
  }) and after.deals.all_changes(before.deals, (id, _, _) => after.agrees_with_deal(id))
}

fn State.agrees_with_trip(self, offer_id: Str) -> Bool {
  offer = @offers.get(offer_id) else return false
  trip = @trips.get(offer.trip_id) else return false
  if offer.status is :accepted {
    trip.aboard.get(offer_id) == offer.load
  } else {
    not trip.aboard.has(offer_id)
  }
}

fn State.agrees_with_deal(self, offer_id: Str) -> Bool {
  @offers.get(offer_id)?.shipper_id == @deals.get(offer_id)?.owner
}

fn State.is_settled(self, offer_id: Str, trip_id: Str) -> Bool {
  @offers.get(offer_id)?.trip_id == trip_id and @agrees_with_trip(offer_id)
}

// ## What that proves of all the rows

// What's true of all the saved rows, whatever has happened. A trip's `aboard` is exactly its
// accepted offers, so what Trip's type says of one is true of the other.
pub spec fn State.is_valid(self) -> Bool {
  @deals_match_offers() and @trips_match_offers() and @loads_have_offers()
}

spec fn State.deals_match_offers(self) -> Bool {
  every id: Text { @offers.row(id)?.shipper_id == @deals.row(id)?.owner }
}

spec fn State.trips_match_offers(self) -> Bool {
  every id: Text {
    if @offers.row(id) is some(offer) {
      @trips.row(offer.trip_id) is some(trip)
        and trip.aboard.get(id) == if offer.status is :accepted { some(offer.load) } else { none }
    }
  }
}

spec fn State.loads_have_offers(self) -> Bool {
  every trip_id: Text {
    every id: Text {
      if @trips.row(trip_id) is some(trip) and trip.aboard.has(id) {
        @offers.row(id)?.trip_id == trip_id
      }
    }
  }
}

pub proof fn new_state_is_valid() { claim State {}.is_valid() }

// The harm, as a shipper would put it. If they've been told that their load is accepted, every
// degree of the trip's range is safe for it, and nothing that would taint it gets on before it has
// got off. Nor does it taint the carrier's own freight.
pub proof fn accepted_load_is_safe(db: State, id: Text, other_id: Text) {
  require db.is_valid()
  claim if db.offers.row(id) is some(offer) and offer.status is :accepted {
    db.trips.row(offer.trip_id) is some(trip)
      and offer.load.range.low <= trip.room().range.low
      and trip.room().range.high <= offer.load.range.high
      and not taints(trip.plan.trailer.odor, offer.load.odor)
      and not taints(offer.load.odor, trip.plan.trailer.odor)
      and if db.offers.row(other_id) is some(other) and other.trip_id == offer.trip_id {
        other_id == id
          or other.status is not :accepted
          or not taints(other.load.odor, offer.load.odor)
          or offer.load.stretch.gets_off <= other.load.stretch.gets_on
      }
  }

  offer = db.offers.row(id) else return
  trip = db.trips.row(offer.trip_id) else return
  reefer.odors_by_leg_are_exact(trip.plan.trailer.odor, trip.aboard.values())
  prove reefer.suits_all(trip.room().range.low, trip.plan.trailer, trip.aboard.values())
  prove reefer.suits_all(trip.room().range.high, trip.plan.trailer, trip.aboard.values())
}

spec fn taints(source: reefer.Odor, target: reefer.Odor) -> Bool {
  source is :gives | :both and target is :absorbs | :both
}

// This is `changed_trips_agree`, in the form that a loop over several offers has to keep.
pub spec fn State.moved_loads_with_offers(self, before: State) -> Bool {
  every trip_id: Text {
    match (before.trips.row(trip_id), @trips.row(trip_id)) {
      (some(was), some(now)) => every id: Text {
        was.aboard.get(id) == now.aboard.get(id) or @is_settled(id, trip_id)
      }
      (was, now) => was is none and now is none
    }
  }
}
