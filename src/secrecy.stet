// Proofs that a shipper can't learn another's goods or price. Nothing calls these. Each asks a
// query, swaps someone else's deal for any other, asks again, and claims that the two answers are
// the same, even if they're refusals.
import extra/data_table { Query }
import server/backend { Now, User }
import server/private_rows { Private }
import ./history
import ./roles { Role }
import ./state { Deal, State }
import ./trips

type Answer<T, E> = replied(T) | refused(E)

fn answer<T, E>(query: fn() -> T fails E) -> Answer<T, E> {
  :replied(query() catch refusal { return :refused(refusal) })
}

// Returns false, and changes nothing, unless `user` is a shipper and the deal is someone else's.
fn swap_others_deal(edit db: State, user: User, offer_id: Str, other: Deal) -> Bool {
  stored = db.deals.get(offer_id) else return false
  if user.role >= Role.dispatcher.rank() or stored.owner == user.id { return false }
  db.deals.put(offer_id, Private(stored.owner, other))
  true
}

pub fn trip_keeps_secret(
  edit db: State,
  user: User,
  now: Now,
  trip_id: Text,
  offer_id: Str,
  other: Deal,
) -> ProofOnly<Bool> fails nothing {
  claim result

  before = answer(() => trips.one(user, db, now, trip_id))
  if not swap_others_deal(edit db, user, offer_id, other) { return proof_only(true) }
  after = answer(() => trips.one(user, db, now, trip_id))
  proof_only(identical(before, after))
}

pub fn board_keeps_secret(
  edit db: State,
  user: User,
  now: Now,
  offer_id: Str,
  other: Deal,
) -> ProofOnly<Bool> fails nothing {
  claim result

  before = answer(() => trips.upcoming(user, db, now))
  if not swap_others_deal(edit db, user, offer_id, other) { return proof_only(true) }
  after = answer(() => trips.upcoming(user, db, now))
  proof_only(identical(before, after))
}

pub fn history_keeps_secret(
  edit db: State,
  user: User,
  now: Now,
  query: Query,
  offer_id: Str,
  other: Deal,
) -> ProofOnly<Bool> fails nothing {
  claim result

  loads = answer(() => history.my_loads(user, db, now))
  past = answer(() => history.past_trips(user, db, now, query))
  if not swap_others_deal(edit db, user, offer_id, other) { return proof_only(true) }
  loads_after = answer(() => history.my_loads(user, db, now))
  past_after = answer(() => history.past_trips(user, db, now, query))
  proof_only(identical(loads, loads_after) and identical(past, past_after))
}
