// These tests break each rule on purpose. The mutations never do, so nothing else would notice if a
// rule were weakened or removed.
import ./fixtures { at, plan }

fn sample_state() -> State {
  var sample = State {}
  sample.trips.insert("denver", Trip { plan: plan() })
  sample
}

// Returns the rule that `user_id` would break by this edit. Dana is the only dispatcher.
fn broken_rule(user_id: Str, make_edit: fn(edit State)) -> Text? {
  before = sample_state()
  role = if user_id == "dana" { Role.dispatcher } else { Role.shipper }
  var after = copy before
  var tx = saved_state.fake_tx(user_id, at("2027-03-01T09:00:00Z"), role.rank())
  make_edit(edit after)
  saved_state.run_rules(before, after, edit tx)
  tx.broken_rule.map(rule => Text(rule.text()))
}

test "only staff can set someone else's name" {
  expect broken_rule(each("ann", "dana"), db => db.names.put("ann", "Ann")) is none
  expect broken_rule("bo", db => db.names.put("ann", "Ann"))
    == "only staff can set someone else's name"
}

test "only a dispatcher posts or edits a trip" {
  (id, trip) = (each("denver", "new"), Trip { plan: plan(spaces: 12) })
  expect broken_rule("dana", db => db.trips.put(id, trip)) is none
  expect broken_rule("ann", db => db.trips.put(id, trip))
    == "only a dispatcher posts or edits a trip"
}
