// What dispatchers decide about offers. Changes are saved one at a time, so when two accept at
// once, the second is checked against what the first has put on board.
import calls { Seen }
import server/backend { Tx, User }
import server/members { Members }
import ../share/declining { Reason }
import ../share/reefer
import ../share/wording
import ./access
import ./notices
import ./offers { changes_only, has_moved, is_saved, Offer, Status }
import ./roles { Role }
import ./state { State }

// Accepts all of these offers, or none of them.
export mutation accept(user: User, edit db: State, edit tx: Tx, seen: Seen<List<Offer>>) {
  // What goes on board is what the dispatcher saw, and nothing else does.
  claim if succeeds {
    every offer in seen.value {
      offer.status is :waiting and has_moved(old db, db, offer, :accepted)
    }
  }

  claim if succeeds {
    every id: Text {
      (any offer in seen.value { offer.id == id }) or db.offers.row(id) == (old db).offers.row(id)
    }
  }

  // This doesn't go through the helper that the code and the rules share.
  claim if succeeds {
    every offer in seen.value { has_enabled_shipper(old db, old tx.members, offer) }
  }

  // A waiting load that fits is never refused, unless its shipper is disabled.
  claim if seen.value is [offer]
      and may_accept(old db, user, old tx.now, offer)
      and has_enabled_shipper(old db, old tx.members, offer) {
    succeeds
  }

  saved = seen.value.map(offer => current(db, user, tx.now, offer.id, expected: :waiting))
  for offer in saved { check_shipper_enabled(db, user, tx.members, offer) }
  seen.check_unchanged(saved)
  for done, offer in saved {
    invariant done > 0 or identical(db, old db)
    invariant has_only_accepted(db, old db, saved[..done])
    invariant db.moved_loads_with_offers(old db)

    put_on_board(edit db, user, tx.now, offer)
    notices.tell_shipper(db, edit tx, offer.id, :decided)
  }
}

export mutation decline(
  user: User,
  edit db: State,
  edit tx: Tx,
  seen: Seen<Offer>,
  reason: Reason,
) {
  claim if succeeds { has_moved(old db, db, seen.value, :declined(reason)) }
  claim changes_only(old db, db, seen.value.id)

  seen.check_unchanged(current(db, user, tx.now, seen.value.id, expected: :waiting))
  db.set_status(seen.value.id, :declined(reason))
  notices.tell_shipper(db, edit tx, seen.value.id, :decided)
}

// Takes an accepted load off its trip. It then waits like any other offer.
export mutation take_off(user: User, edit db: State, edit tx: Tx, seen: Seen<Offer>) {
  claim if succeeds { has_moved(old db, db, seen.value, :waiting) }
  claim changes_only(old db, db, seen.value.id)

  seen.check_unchanged(current(db, user, tx.now, seen.value.id, expected: :accepted))
  db.set_status(seen.value.id, :waiting)
  notices.tell_shipper(db, edit tx, seen.value.id, :decided)
}

spec fn may_accept(db: State, user: User, now: Moment, offer: Offer) -> Bool {
  user.role >= Role.dispatcher.rank()
    and offer.status is :waiting
    and is_saved(db, offer)
    and db.offers.row(offer.id) is some(saved)
    and db.trips.row(saved.trip_id) is some(trip)
    and trip.is_open(now)
    and reefer.can_ride_together(trip.plan.trailer, trip.aboard.values() + [offer.terms.load])
}

spec fn has_enabled_shipper(db: State, accounts: Members, offer: Offer) -> Bool {
  db.offers.row(offer.id) is some(saved) and accounts.get(saved.shipper_id)?.disabled != true
}

// Whether these offers have been accepted since `before`, and no other offer, deal or plan has
// changed.
spec fn has_only_accepted(db: State, before: State, done: [Offer]) -> Bool {
  identical(db.deals, before.deals)
    and (every id: Text { db.trips.row(id)?.plan == before.trips.row(id)?.plan })
    and every id: Text {
      if done.any(it => it.id == id) {
        before.offers.row(id) is some(was)
          and db.offers.row(id) == state.Offer { ..was, status: :accepted }
      } else {
        db.offers.row(id) == before.offers.row(id)
      }
    }
}

// Returns the offer as it is now, or says what has become of it.
fn current(db: State, user: User, now: Moment, id: Str, expected: Status) -> Offer {
  claim if succeeds {
    result.id == id and result.status == expected and is_saved(db, result)
  }

  saved = access.offer_to_decide(db, user, id)
  _ = access.open_trip(db, saved.trip_id, now)
  offer = offers.shown(db, user, id, saved)
  if saved.status != expected {
    fail calls.invalid("{quoted(offer)} {news_of(saved.status)}")
  }

  offer
}

fn quoted(offer: Offer) -> Text { "“{wording.inline(offer.terms.goods)}”" }

table news_of(status: Status) -> Str {
  :waiting     => "isn't on board anymore."
  :accepted    => "has already been accepted."
  :declined(_) => "has already been declined."
  :withdrawn   => "has been withdrawn by its shipper."
}

fn check_shipper_enabled(db: State, user: User, accounts: Members, offer: Offer) {
  if access.offer_to_decide(db, user, offer.id).has_disabled_shipper(accounts) {
    fail calls.invalid("{quoted(offer)} can't go on board. Its shipper is disabled.")
  }
}

fn put_on_board(edit db: State, user: User, now: Moment, offer: Offer) {
  claim if may_accept(old db, user, now, offer) { succeeds }

  saved = access.offer_to_decide(db, user, offer.id)
  if saved.status is not :waiting { fail calls.invalid("{quoted(offer)} is listed twice.") }
  trip = access.open_trip(db, saved.trip_id, now)
  room = trip.room()
  proof reefer.after_is_exact(room, trip.plan.trailer, trip.aboard.values(), saved.load)
  if room.clashes(saved.load).first() is some(clash) {
    fail calls.invalid(
      "{quoted(offer)} can't go on board. {wording.clash(clash, room, saved.load, trip.plan)}"
    )
  }

  db.accept(offer.id)
}
