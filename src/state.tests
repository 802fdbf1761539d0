// These tests break each rule on purpose. The mutations never do, so nothing else would notice if a
// rule were weakened or removed.
import ./fixtures { at, plan, plan_with_stops, terms }

fn sample_state() -> State {
  var sample = State {}
  sample.trips.insert("denver", Trip { plan: plan() })
  sample.trips.insert("gone", Trip { plan: plan(departs: "2027-03-01T09:00:00Z") })
  sample.trips.insert("off", Trip { plan: plan(), is_canceled: true })
  add_offer(edit sample, "milk", "ann")
  add_offer(edit sample, "late", "ann", trip_id: "gone")
  add_offer(edit sample, "eggs", "ann")
  sample.accept("eggs")
  add_offer(edit sample, "old", "ann")
  sample.set_status("old", :withdrawn)
  sample.trips.insert("empty", Trip { plan: plan() })
  sample.trips.insert("deserted", Trip { plan: plan() })
  add_offer(edit sample, "dropped", "ann", trip_id: "deserted")
  sample.set_status("dropped", :withdrawn)

  // Dana made these while she was a shipper.
  add_offer(edit sample, "ham", "dana")
  add_offer(edit sample, "jam", "dana")
  sample.set_status("jam", :withdrawn)
  sample
}

fn add_offer(edit db: State, id: Str, shipper_id: Str, trip_id: Str = "denver") {
  load = terms("Milk").load
  db.offers.insert(id, Offer { trip_id, shipper_id, contact: "", load, status: :waiting })
  set_price(edit db, id, shipper_id, 500)
}

fn set_price(edit db: State, id: Str, owner: Str, price: Price) {
  db.deals.put(id, Private(owner, Deal { goods: "Milk", price, note: "" }))
}

fn decide(edit db: State, id: Str, status: Status) {
  if status is :accepted { db.accept(id) } else { db.set_status(id, status) }
}

// This leaves the trip as it is, unlike State.set_status.
fn force_status(edit db: State, id: Str, status: Status) {
  _ = db.offers.update(id, offer => { offer.status = status })
}

// Returns the rule that `user_id` would break by this edit. Dana is the only dispatcher.
fn broken_rule(user_id: Str, make_edit: fn(edit State)) -> Text? {
  before = sample_state()
  role = if user_id == "dana" { Role.dispatcher } else { Role.shipper }
  var after = copy before
  var tx = saved_state.fake_tx(user_id, at("2027-03-01T09:00:00Z"), role.rank())
  make_edit(edit after)
  saved_state.run_rules(before, after, edit tx)
  tx.broken_rule.map(rule => Text(rule.text()))
}

test "only staff can set someone else's name" {
  expect broken_rule(each("ann", "dana"), db => db.names.put("ann", "Ann")) is none
  expect broken_rule("bo", db => db.names.put("ann", "Ann"))
    == "only staff can set someone else's name"
}

test "only a dispatcher posts, edits or cancels a trip" {
  id = each("denver", "new")
  trip = Trip { plan: plan(spaces: 12), aboard: sample_state().trips.get(id)?.aboard else Map() }
  expect broken_rule("dana", db => db.trips.put(id, trip)) is none
  expect broken_rule("ann", db => db.trips.put(id, trip))
    == "only a dispatcher posts, edits or cancels a trip"
  expect broken_rule("ann", db => _ = db.trips.update("denver", it => { it.is_canceled = true }))
    == "only a dispatcher posts, edits or cancels a trip"
}

test "a trip's route doesn't change once it has had an offer" {
  rerouted = each(plan(destination: "Reno"), Plan { ..plan(), origin: "Reno" }, plan_with_stops())
  offered_on = each("denver", "deserted")
  expect broken_rule("dana", db => _ = db.trips.update("empty", it => { it.plan = rerouted }))
    is none
  expect broken_rule("dana", db => _ = db.trips.update(offered_on, it => { it.plan = rerouted }))
    == "a trip's route doesn't change once it has had an offer"
}

const who_changes_offers =
  "only its shipper sets an offer's terms, and only a dispatcher decides on it"

test "only its shipper makes, changes or withdraws an offer" {
  (rule, other) = (who_changes_offers, each("bo", "dana"))
  expect broken_rule("ann", db => add_offer(edit db, "new", "ann")) is none
  expect broken_rule("ann", db => set_price(edit db, "milk", "ann", 1)) is none
  expect broken_rule("ann", db => force_status(edit db, "milk", :withdrawn)) is none
  expect broken_rule(other, db => add_offer(edit db, "new", "ann")) == rule
  expect broken_rule(other, db => set_price(edit db, "milk", "ann", 1)) == rule
  expect broken_rule(other, db => set_price(edit db, "milk", other, 1)) == rule
  expect broken_rule(other, db => force_status(edit db, "milk", :withdrawn)) == rule
  expect broken_rule(other, db => db.offers.remove("milk")) == rule
  expect broken_rule(other, db => _ = db.offers.update("milk", it => { it.load.pallets = 1 }))
    == rule
}

test "dispatchers don't make offers" {
  rule = "dispatchers don't make offers"
  expect broken_rule("dana", db => db.set_status("ham", :withdrawn)) is none
  expect broken_rule("dana", db => add_offer(edit db, "new", "dana")) == rule
  expect broken_rule("dana", db => db.set_status("jam", :waiting)) == rule
  expect broken_rule("dana", db => set_price(edit db, "ham", "dana", 1)) == rule
  expect broken_rule("dana", db => _ = db.offers.update("ham", it => { it.load.pallets = 1 }))
    == rule
}

test "a load gets on and off at its trip's places" {
  stretch =
    each(reefer.Stretch { gets_on: 0, gets_off: 1 }, reefer.Stretch { gets_on: 1, gets_off: 5 })
  expect broken_rule("ann", db => _ = db.offers.update("milk", it => { it.load.stretch = stretch }))
    == "a load gets on and off at its trip's places"
}

test "nothing changes once a trip has closed" {
  (rule, closed) = ("nothing changes once a trip has closed", each("gone", "off"))
  expect broken_rule("dana", db => db.trips.put(closed, Trip { plan: plan() })) == rule
  expect broken_rule("ann", db => add_offer(edit db, "new", "ann", trip_id: closed)) == rule
  expect broken_rule("ann", db => set_price(edit db, "late", "ann", 1)) == rule
  expect broken_rule("ann", db => force_status(edit db, "late", :withdrawn)) == rule
}

test "only a dispatcher decides on an offer, and only as it was offered" {
  (id, status) =
    each(("milk", Status.accepted), ("milk", Status.declined(:price)), ("eggs", Status.waiting))
  expect broken_rule("dana", db => decide(edit db, id, status)) is none
  expect broken_rule("ann", db => decide(edit db, id, status)) == who_changes_offers
  expect broken_rule("dana", db => decide(edit db, "old", status)) == who_changes_offers
  expect broken_rule("dana", db => {
    _ = db.offers.update(id, it => { it.load.range.high = 9 })
    decide(edit db, id, status)
  }) == who_changes_offers
}

test "the goods and the price of an accepted load don't change" {
  expect broken_rule("ann", db => set_price(edit db, "eggs", "ann", 1))
    == "the goods and the price of an accepted load don't change"
}

test "a load is on board exactly while its offer is accepted" {
  rule = "a load is on board exactly while its offer is accepted"
  expect broken_rule("dana", db => force_status(edit db, "milk", :accepted)) == rule
  expect broken_rule("ann", db => force_status(edit db, "eggs", :withdrawn)) == rule
}

test "a load only goes on or off with its offer" {
  (eggs, smaller) = (terms("Eggs").load, terms("Eggs", pallets: 1).load)
  loads: List<(Str, Load)> = each(
    [],
    [("eggs", smaller)],
    [("eggs", eggs), ("milk", eggs)],
    [("eggs", eggs), ("late", eggs)],
  )
  trip = Trip { plan: plan(), aboard: Map.of(loads, ((id, load)) => (Text(id), load)) }
  expect broken_rule("bo", db => db.trips.put("denver", trip))
    == "a load only goes on or off with its offer"
}

test "each offer has a deal, which is its shipper's" {
  rule = "each offer has a deal, which is its shipper's"
  expect broken_rule("ann", db => db.deals.remove("milk")) == rule
  expect broken_rule("ann", db => {
    add_offer(edit db, "new", "ann")
    db.deals.remove("new")
  }) == rule
}

test "no load goes on board while its shipper is disabled" {
  var tx = saved_state.fake_tx("dana", at("2027-03-01T09:00:00Z"), Role.dispatcher.rank())
  bo = members.add_account(edit tx, "bo@example.com", members.no_password(), database).id
  members.disable(edit tx, bo, members.allowed_by_app(), database)
  var before = sample_state()
  add_offer(edit before, "peas", bo)
  add_offer(edit before, "ice", bo)
  before.accept("ice")

  (id, status, is_allowed) = each(
    ("peas", Status.accepted, false),
    ("milk", Status.accepted, true),
    ("peas", Status.declined(:other), true),
    ("ice", Status.waiting, true),
  )
  var after = copy before
  decide(edit after, id, status)
  saved_state.run_rules(before, after, edit tx)
  expect tx.broken_rule.map(rule => Text(rule.text()))
    == if is_allowed { none } else { "no load goes on board while its shipper is disabled" }
}
