// What dispatchers decide about offers. Changes are saved one at a time, so when two accept at
// once, the second is checked against what the first has put on board.
import calls { Seen }
import server/backend { Tx, User }
import ../share/declining { Reason }
import ../share/wording
import ./access
import ./notices
import ./offers { Offer, Status }
import ./state { State }

// Accepts all of these offers, or none of them.
export mutation accept(user: User, edit db: State, edit tx: Tx, seen: Seen<List<Offer>>) {
  saved = seen.value.map(offer => current(db, user, tx.now, offer.id, expected: :waiting))
  seen.check_unchanged(saved)
  for offer in saved {
    invariant db.moved_loads_with_offers(old db)
    invariant every id: Text { db.trips.row(id)?.plan == (old db).trips.row(id)?.plan }

    put_on_board(edit db, user, tx.now, offer)
    notices.tell_shipper(db, edit tx, offer.id, :decided)
  }
}

export mutation decline(
  user: User,
  edit db: State,
  edit tx: Tx,
  seen: Seen<Offer>,
  reason: Reason,
) {
  seen.check_unchanged(current(db, user, tx.now, seen.value.id, expected: :waiting))
  db.set_status(seen.value.id, :declined(reason))
  notices.tell_shipper(db, edit tx, seen.value.id, :decided)
}

// Takes an accepted load off its trip. It then waits like any other offer.
export mutation take_off(user: User, edit db: State, edit tx: Tx, seen: Seen<Offer>) {
  seen.check_unchanged(current(db, user, tx.now, seen.value.id, expected: :accepted))
  db.set_status(seen.value.id, :waiting)
  notices.tell_shipper(db, edit tx, seen.value.id, :decided)
}

// Returns the offer as it is now, or says what has become of it.
fn current(db: State, user: User, now: Moment, id: Str, expected: Status) -> Offer {
  saved = access.offer_to_decide(db, user, id)
  _ = access.open_trip(db, saved.trip_id, now)
  offer = offers.shown(db, user, id, saved)
  if saved.status != expected {
    fail calls.invalid("“{offer.terms.goods}” {news_of(saved.status)}")
  }

  offer
}

table news_of(status: Status) -> Str {
  :waiting     => "isn't on board anymore."
  :accepted    => "has already been accepted."
  :declined(_) => "has already been declined."
  :withdrawn   => "has been withdrawn by its shipper."
}

fn put_on_board(edit db: State, user: User, now: Moment, offer: Offer) {
  saved = access.offer_to_decide(db, user, offer.id)
  if saved.status is not :waiting { fail calls.invalid("“{offer.terms.goods}” is listed twice.") }
  room = access.open_trip(db, saved.trip_id, now).room()
  if room.clashes(saved.load).first() is some(clash) {
    fail calls.invalid(
      "“{offer.terms.goods}” can't go on board. {wording.clash(clash, room, saved.load)}"
    )
  }

  db.set_status(offer.id, :accepted)
}
