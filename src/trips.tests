import tasks
import server/scenarios { TestClient, anonymous, kill, move_clock, start }
import ./account { joined }
import ./fixtures {
  accept, change_plan, change_seen_plan, dispatcher, goes_through, offer, plan, saved_plan, terms,
}
import ./main { play }

fn destinations(user: TestClient) -> List<Text> {
  user.send(Server.trips.upcoming()).map(trip => copy trip.plan.destination)
}

test "trips are listed soonest first until they leave, and not for a visitor" with scenarios {
  play(() => {
    (dana, ann) = (dispatcher(), joined("ann"))
    _ = fixtures.post(dana, plan(destination: "Denver", departs: "2027-03-03T06:00:00Z"))
    _ = fixtures.post(dana, plan(destination: "Reno", departs: "2027-03-01T10:00:00Z"))
    expect destinations(ann) == ["Reno", "Denver"]
    move_clock(1h)
    expect destinations(ann) == ["Denver"]
    expect destinations(anonymous()) fails e and e.kind is :signed_out
  })
}

test "only a dispatcher posts a trip, and only for the year ahead" with scenarios {
  play(() => {
    dana = dispatcher()
    expect fixtures.post(joined("ann")) fails e and e.kind is :forbidden
    expect fixtures.post(dana, plan(departs: "2027-03-01T08:59:00Z")) fails e
      and e.message == "That time has already passed."
    expect fixtures.post(dana, plan(departs: "9999-03-01T09:00:00Z")) fails e
      and e.message == "Choose a time within the next year."
    expect fixtures.post(dana, plan(departs: "2028-03-02T09:00:00Z")) fails e
      and e.message == "Choose a time within the next year."
    expect destinations(dana).is_empty()
    _ = fixtures.post(dana, plan(departs: "2028-03-01T09:00:00Z"))
    expect destinations(dana) == ["Denver"]
  })
}

test "a trip is posted once, even if it's sent again after a restart" with scenarios {
  play(() => {
    same_call = dispatcher().with_header("idempotency-key", "k1")
    first = fixtures.post(same_call)
    kill()
    start([])
    expect fixtures.post(same_call) == first
    expect destinations(same_call) == ["Denver"]
  })
}

test "a trip can't be edited so that its accepted loads no longer fit" with scenarios {
  play(() => {
    (dana, ann) = (dispatcher(), joined("ann"))
    trip = fixtures.post(dana)
    accept(dana, [offer(ann, trip, terms("Butter", pallets: 6, low: 0, high: 4, odor: :absorbs))])
    for (wanted, refusal) in [
      (plan(spaces: 5), "The accepted loads take 6 spaces."),
      (plan(low: 5), "That temperature range or odor wouldn't suit"),
      (plan(odor: :gives), "That temperature range or odor wouldn't suit"),
      (plan(destination: "Reno"), "The route can't change"),
      (plan(departs: "2027-02-01T06:00:00Z"), "That time has already passed."),
    ] {
      expect change_plan(dana, trip, wanted) fails e and e.message.starts_with(refusal)
    }

    expect change_plan(ann, trip, plan(spaces: 12)) fails e and e.kind is :forbidden
    expect saved_plan(dana, trip) == plan()
    change_plan(dana, trip, plan(spaces: 6, low: 4, departs: "2027-03-04T06:00:00Z"))
    card = ann.send(Server.trips.one(trip)).trip
    expect card.spaces_left == 0 and card.range == Range { low: 4, high: 4 }
  })
}

test "an edit from an old screen doesn't undo a colleague's" with scenarios {
  play(() => {
    (dana, dev) = (dispatcher("dana"), dispatcher("dev"))
    trip = fixtures.post(dana)
    change_plan(dev, trip, plan(odor: :gives))
    expect change_seen_plan(dana, trip, plan(), plan(spaces: 12)) fails e and e.kind is :invalid
    expect saved_plan(dana, trip) == plan(odor: :gives)
  })
}

test "a trip that shrinks as a load is accepted never has one that doesn't fit" with scenarios {
  set_time_limit(2m)

  // The milk would fit none of these.
  shrunk = each(plan(spaces: 5), plan(low: 5), plan(high: -1), plan(odor: :gives))
  play(() => {
    (dana, dev) = (dispatcher("dana"), dispatcher("dev"))
    trip = fixtures.post(dana)
    milk = offer(joined("ann"), trip, terms("Milk", pallets: 6, odor: :absorbs))
    (is_accepted, is_shrunk) = simulate(
      only: [],
      () => tasks.all(
        () => goes_through(() => accept(dana, [milk])),
        () => goes_through(() => change_seen_plan(dev, trip, plan(), shrunk)),
      ),
    )
    expect is_accepted != is_shrunk

    card = dana.send(Server.trips.one(trip)).trip
    if is_accepted {
      expect (card.plan, card.spaces_left) == (plan(), 4)
    } else {
      expect (card.plan, card.spaces_left) == (shrunk, Int(shrunk.trailer.spaces))
    }
  })
}

test "a canceled trip leaves the board, and nothing about it can change" with scenarios {
  play(() => {
    (dana, ann, refusal) = (dispatcher(), joined("ann"), "This trip has been canceled.")
    trip = fixtures.post(dana)
    milk = offer(ann, trip, terms("Milk"))
    expect fixtures.cancel(ann, trip) fails e and e.kind is :forbidden
    fixtures.cancel(dana, trip)
    expect destinations(ann).is_empty() and ann.send(Server.trips.one(trip)).trip.stage == :canceled
    expect accept(dana, [milk]) fails e and e.message == refusal
    expect offer(ann, trip, terms("Eggs")) fails e and e.message == refusal
    expect change_plan(dana, trip, plan(spaces: 5)) fails e and e.message == refusal
  })
}

test "a trip isn't canceled by someone who hasn't seen its latest load" with scenarios {
  play(() => {
    dana = dispatcher()
    trip = fixtures.post(dana)
    accept(dana, [offer(joined("ann"), trip, terms("Milk"))])
    while_empty = Seen.of(Commitment { id: trip, plan: plan(), aboard: [] })
    expect dana.send(Server.trips.cancel(while_empty)) fails e and e.message.contains("has changed")
  })
}
