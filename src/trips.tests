import server/scenarios { TestClient, anonymous, kill, move_clock, start }
import ./account { joined }
import ./fixtures { dispatcher, plan }
import ./main { play }

fn destinations(user: TestClient) -> List<Text> {
  user.send(Server.trips.upcoming()).map(trip => copy trip.plan.destination)
}

test "trips are listed soonest first until they leave, and not for a visitor" with scenarios {
  play(() => {
    (dana, ann) = (dispatcher(), joined("ann"))
    _ = fixtures.post(dana, plan(destination: "Denver", departs: "2027-03-03T06:00:00Z"))
    _ = fixtures.post(dana, plan(destination: "Reno", departs: "2027-03-01T10:00:00Z"))
    expect destinations(ann) == ["Reno", "Denver"]
    move_clock(1h)
    expect destinations(ann) == ["Denver"]
    expect destinations(anonymous()) fails e and e.kind is :signed_out
  })
}

test "only a dispatcher posts a trip, and only for the year ahead" with scenarios {
  play(() => {
    dana = dispatcher()
    expect fixtures.post(joined("ann")) fails e and e.kind is :forbidden
    expect fixtures.post(dana, plan(departs: "2027-03-01T08:59:00Z")) fails e
      and e.message == "That time has already passed."
    expect fixtures.post(dana, plan(departs: "9999-03-01T09:00:00Z")) fails e
      and e.message == "Choose a time within the next year."
    expect destinations(dana).is_empty()
  })
}

test "a trip is posted once, even if it's sent again after a restart" with scenarios {
  play(() => {
    same_call = dispatcher().with_header("idempotency-key", "k1")
    first = fixtures.post(same_call)
    kill()
    start([])
    expect fixtures.post(same_call) == first
    expect destinations(same_call) == ["Denver"]
  })
}
