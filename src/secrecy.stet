// Proofs that a shipper learns nothing of another's offers, beyond the range and the spaces that
// are left on each leg of a trip. Nothing calls these. Each takes two states that differ in any
// other way, makes the same call on both, and claims that the two answers are the same, even if
// they're refusals.
import calls { Edit, Seen }
import extra/data_table { Query }
import server/backend { Now, Tx, User }
import server/members { Members }
import ../share/declining { Reason }
import ../share/plans { Journey }
import ./access
import ./decisions
import ./history
import ./notices { Cause }
import ./offers { OfferOnTrip, Terms }
import ./roles { Role }
import ./room_search { Wanted }
import ./state { Deal, Offer, State, Trip, UserName }
import ./trips

// ## What a shipper may know

// Whether two states agree on the trips, and on this shipper's own name and offers. They needn't
// even have the same number of other offers.
pub spec fn look_alike(a: State, b: State, shipper_id: Text) -> Bool {
  a.names.row(shipper_id) == b.names.row(shipper_id)
    and (every id: Text {
      match (a.trips.row(id), b.trips.row(id)) {
        (some(in_a), some(in_b)) => trips_look_alike(in_a, in_b)
        (in_a, in_b) => in_a is none and in_b is none
      }
    })
    and every id: Text {
      if a.offers.row(id)?.shipper_id == shipper_id or b.offers.row(id)?.shipper_id == shipper_id {
        a.offers.row(id) == b.offers.row(id) and a.deals.row(id) == b.deals.row(id)
      }
    }
}

// This leaves out the odors on board, how many loads there are, and where each gets on and off.
spec fn trips_look_alike(a: Trip, b: Trip) -> Bool {
  (a.plan, a.is_canceled) == (b.plan, b.is_canceled)
    and (a.room().range, a.spaces_by_leg()) == (b.room().range, b.spaces_by_leg())
}

pub spec fn is_outsider(user: User, a: State, b: State) -> Bool {
  user.role < Role.dispatcher.rank() and look_alike(a, b, user.id)
}

// If `look_alike` asked for too much, the proofs below would pass and say little. So this shows
// that it allows any change to another shipper's name, offer and deal.
pub proof fn others_offers_may_differ(
  a: State,
  b: State,
  shipper_id: Text,
  other_id: Text,
  id: Text,
) {
  require other_id != shipper_id
  require a.offers.row(id)?.shipper_id != shipper_id and b.offers.row(id)?.shipper_id != shipper_id
  require identical(a.trips, b.trips) and b.names.differs_only_at(a.names, other_id)
  require b.offers.differs_only_at(a.offers, id) and b.deals.differs_only_at(a.deals, id)
  claim look_alike(a, b, shipper_id)
}

// ## Queries

type Answer<T, E> = replied(T) | refused(E)

fn answer<T, E>(call: fn() -> T fails E) -> Answer<T, E> {
  :replied(call() catch refusal { return :refused(refusal) })
}

pub fn trip_keeps_secret(a: State, b: State, user: User, now: Now, id: Text) -> ProofOnly<Bool>
    fails nothing {
  proved require is_outsider(user, a, b)
  claim result

  proof same_listed_offers(a, b, user, id)
  (first, second) =
    (answer(() => trips.one(user, a, now, id)), answer(() => trips.one(user, b, now, id)))
  proof_only(identical(first, second))
}

// Each board has the other's cards, since `a` and `b` can be swapped. A proof isn't told how the
// store orders trips that leave together, so it only compares the order if no trip's row differs.
pub fn board_keeps_secret(a: State, b: State, user: User, now: Now) -> ProofOnly<Bool>
    fails nothing {
  proved require is_outsider(user, a, b)
  claim result

  first = trips.upcoming(user, a, now) catch _ { return proof_only(false) }
  second = trips.upcoming(user, b, now) catch _ { return proof_only(false) }
  (in_a, in_b) = (access.open_trips(a, now), access.open_trips(b, now))
  prove first.size == in_a.size and second.size == in_b.size
  prove every i in 0..first.size {
    every j in 0..second.size {
      if in_a[i].0 == in_b[j].0 { identical(first[i], second[j]) }
    }
  } by {
    same_card(a, b, user, now, in_a[i].0)
  }

  prove every i in 0..first.size {
    any j in 0..second.size { in_a[i].0 == in_b[j].0 }
  }

  prove every card in first { second.has(card) }
  prove if identical(a.trips, b.trips) { identical(in_a, in_b) }
  proof_only(
    (every card in first { second.has(card) })
      and if identical(a.trips, b.trips) { identical(first, second) }
  )
}

// So no search, with whatever odor, tells a shipper anything of another's odors.
pub fn search_keeps_secret(
  a: State,
  b: State,
  user: User,
  now: Now,
  wanted: Wanted,
) -> ProofOnly<Bool> fails nothing {
  proved require is_outsider(user, a, b)
  claim result

  first = room_search.find(user, a, now, wanted) catch _ { return proof_only(false) }
  second = room_search.find(user, b, now, wanted) catch _ { return proof_only(false) }
  proof_only(every id: Text { first.has(id) == second.has(id) })
}

pub fn history_keeps_secret(
  a: State,
  b: State,
  user: User,
  now: Now,
  query: Query,
) -> ProofOnly<Bool> fails nothing {
  proved require is_outsider(user, a, b)
  claim result

  proof same_own_offers(a, b, user)
  loads =
    (answer(() => history.my_loads(user, a, now)), answer(() => history.my_loads(user, b, now)))
  past = (
    answer(() => history.past_trips(user, a, now, query)),
    answer(() => history.past_trips(user, b, now, query)),
  )
  proof_only(identical(loads.0, loads.1) and identical(past.0, past.1))
}

// The two sets of accounts need only agree on this shipper's own.
pub fn disabling_keeps_secret(
  a: State,
  b: State,
  accounts_a: Members,
  accounts_b: Members,
  user: User,
  trip_id: Text,
) -> ProofOnly<Bool> fails nothing {
  proved require is_outsider(user, a, b) and accounts_a.get(user.id) == accounts_b.get(user.id)
  claim result

  proof same_offers_on(a, b, user, trip_id)
  first = offers.disabled_on_trip(a, accounts_a, user, trip_id)
  second = offers.disabled_on_trip(b, accounts_b, user, trip_id)
  proof_only(identical(first, second))
}

// ## Mutations
// Those that take `Staff` aren't here, since the library refuses a shipper before they run.

fn replies_agree<T, E>(
  a: State,
  b: State,
  tx: Tx,
  mutation: fn(edit State, edit Tx) -> T fails E,
) -> ProofOnly<Bool> fails nothing {
  (first, second) = (dry_run(copy a, copy tx, mutation), dry_run(copy b, copy tx, mutation))
  proof_only(identical(first, second))
}

fn dry_run<T, E>(
  take db: State,
  take tx: Tx,
  mutation: fn(edit State, edit Tx) -> T fails E,
) -> Answer<T, E> {
  // allow(lost-edit): only the reply is compared.
  answer(() => mutation(edit db, edit tx))
}

pub fn make_keeps_secret(
  a: State,
  b: State,
  user: User,
  tx: Tx,
  seen: Seen<Journey>,
  terms: Terms,
) -> ProofOnly<Bool> fails nothing {
  proved require is_outsider(user, a, b)
  claim result

  proof same_offers_on(a, b, user, seen.value.trip_id)
  replies_agree(a, b, tx, (db, change) => offers.make(user, edit db, edit change, seen, terms))
}

pub fn revise_keeps_secret(
  a: State,
  b: State,
  user: User,
  tx: Tx,
  seen: Seen<OfferOnTrip>,
  terms: Edit<Terms>,
) -> ProofOnly<Bool> fails nothing {
  proved require is_outsider(user, a, b)
  claim result

  replies_agree(a, b, tx, (db, change) => offers.revise(user, edit db, edit change, seen, terms))
}

pub fn withdraw_keeps_secret(
  a: State,
  b: State,
  user: User,
  tx: Tx,
  seen: Seen<offers.Offer>,
) -> ProofOnly<Bool> fails nothing {
  proved require is_outsider(user, a, b)
  claim result

  replies_agree(a, b, tx, (db, change) => offers.withdraw(user, edit db, edit change, seen))
}

pub fn accept_keeps_secret(
  a: State,
  b: State,
  user: User,
  tx: Tx,
  seen: Seen<List<offers.Offer>>,
) -> ProofOnly<Bool> fails nothing {
  proved require is_outsider(user, a, b)
  claim result

  replies_agree(a, b, tx, (db, change) => decisions.accept(user, edit db, edit change, seen))
}

pub fn decline_keeps_secret(
  a: State,
  b: State,
  user: User,
  tx: Tx,
  seen: Seen<offers.Offer>,
  reason: Reason,
) -> ProofOnly<Bool> fails nothing {
  proved require is_outsider(user, a, b)
  claim result

  replies_agree(
    a,
    b,
    tx,
    (db, change) => decisions.decline(user, edit db, edit change, seen, reason),
  )
}

pub fn take_off_keeps_secret(
  a: State,
  b: State,
  user: User,
  tx: Tx,
  seen: Seen<offers.Offer>,
) -> ProofOnly<Bool> fails nothing {
  proved require is_outsider(user, a, b)
  claim result

  replies_agree(a, b, tx, (db, change) => decisions.take_off(user, edit db, edit change, seen))
}

// ## Mail

pub fn mail_keeps_secret(
  a: State,
  b: State,
  now: Moment,
  site_url: Href,
  offer_id: Str,
  cause: Cause,
) -> ProofOnly<Bool> fails nothing {
  claim result

  first = notices.write(a, now, site_url, offer_id, cause)
  second = notices.write(b, now, site_url, offer_id, cause)
  proof_only(if look_alike(a, b, first.shipper_id) { identical(first, second) })
}

// ## Lemmas

proof fn same_own_offers(a: State, b: State, user: User) {
  require is_outsider(user, a, b)
  claim if access.own_offers(a, user) returns first and access.own_offers(b, user) returns second {
    identical(first, second)
  }

  same_members_sorted(access.own_offers(a, user), access.own_offers(b, user), (x, y) => x.0 < y.0)
}

proof fn same_offers_on(a: State, b: State, user: User, trip_id: Text) {
  require is_outsider(user, a, b)
  claim if access.offers_on(a, user, trip_id) returns first
      and access.offers_on(b, user, trip_id) returns second {
    identical(first, second)
  }

  (first, second) = (access.offers_on(a, user, trip_id), access.offers_on(b, user, trip_id))
  same_members_sorted(first, second, (x, y) => x.0 < y.0)
}

proof fn same_listed_offers(a: State, b: State, user: User, trip_id: Text) {
  require is_outsider(user, a, b)
  claim if offers.on_trip(a, user, trip_id) returns first
      and offers.on_trip(b, user, trip_id) returns second {
    identical(first, second)
  }

  same_offers_on(a, b, user, trip_id)
}

proof fn same_card(a: State, b: State, user: User, now: Now, id: Text) {
  require is_outsider(user, a, b)
  claim if a.trips.row(id) is some(in_a)
      and b.trips.row(id) is some(in_b)
      and trips.card(a, user, now, id, in_a) returns first
      and trips.card(b, user, now, id, in_b) returns second {
    identical(first, second)
  }

  same_listed_offers(a, b, user, id)
}
