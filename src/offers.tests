import server/scenarios { TestClient, move_clock }
import ./account { joined, signed_in }
import ./fixtures { change_plan, dispatcher, journey, offer, offers_seen_by, plan, post, terms }
import ./main { play }
import ./people { invited }

fn goods_seen_by(user: TestClient, trip: Str) -> List<Text> {
  offers_seen_by(user, trip).map(seen => copy seen.terms.goods)
}

test "a dispatcher sees every offer on a trip, and a shipper only their own" with scenarios {
  play(() => {
    (dana, ann, bo) = (dispatcher(), joined("ann"), joined("bo"))
    (trip, other_trip) = (post(dana), post(dana))
    _ = offer(ann, trip, terms("Milk"))
    _ = offer(bo, trip, terms("Onions"))
    _ = offer(ann, other_trip, terms("Butter"))
    expect goods_seen_by(dana, trip) == ["Milk", "Onions"]
    expect goods_seen_by(ann, trip) == ["Milk"] and goods_seen_by(bo, trip) == ["Onions"]
    expect offer(dana, trip, terms("Eggs")) fails e
      and e.message == "Only shippers can offer loads."
  })
}

test "a shipper withdraws an offer, and makes it again on new terms" with scenarios {
  play(() => {
    (trip, ann) = (post(dispatcher()), joined("ann"))
    milk = offer(ann, trip, terms("Milk"))
    fixtures.withdraw(ann, milk)
    expect offers_seen_by(ann, trip)[0].status == :withdrawn
    expect fixtures.withdraw(ann, offers_seen_by(ann, trip)[0]) fails e
      and e.message == "That offer is already closed."

    cream = terms("Cream", pallets: 3, low: 1, high: 2, odor: :absorbs, price: 612.50)
    fixtures.revise(ann, trip, Offer { ..milk, status: :withdrawn }, cream)
    expect offers_seen_by(ann, trip) == [Offer { id: milk.id, terms: cream, status: :waiting }]

    // These come from a screen that still shows milk.
    expect fixtures.withdraw(ann, milk) fails _
    expect fixtures.revise(ann, trip, milk, terms("Eggs")) fails _
    expect offers_seen_by(ann, trip) == [Offer { id: milk.id, terms: cream, status: :waiting }]
  })
}

test "nobody else can change or withdraw an offer, even a dispatcher" with scenarios {
  play(() => {
    dana = dispatcher()
    trip = post(dana)
    milk = offer(joined("ann"), trip, terms("Milk"))
    for other in [joined("bo"), dana] {
      expect fixtures.withdraw(other, milk) fails e and e.kind is :not_found
      expect fixtures.revise(other, trip, milk, terms("Eggs")) fails e and e.kind is :not_found
    }
  })
}

test "a shipper who is made a dispatcher can withdraw an offer, but not change it" with scenarios {
  play(() => {
    (admin, (ann, ann_id)) = (signed_in("admin"), invited("ann"))
    trip = post(admin)
    milk = offer(ann, trip, terms("Milk"))
    admin.send(Server.people.set_role(ann_id, :dispatcher))
    promoted = signed_in("ann")
    expect fixtures.revise(promoted, trip, milk, terms("Eggs")) fails e
      and e.message == "Only shippers can offer loads."
    fixtures.withdraw(promoted, milk)
    expect offers_seen_by(admin, trip) == [Offer { ..milk, status: :withdrawn }]
  })
}

test "offers are closed once the trip has left" with scenarios {
  play(() => {
    (trip, ann, refusal) = (post(dispatcher()), joined("ann"), "This trip has already left.")
    milk = offer(ann, trip, terms("Milk"))
    move_clock(45h)
    expect offer(ann, trip, terms("Eggs")) fails e and e.message == refusal
    expect fixtures.withdraw(ann, milk) fails e and e.message == refusal
    expect fixtures.revise(ann, trip, milk, terms("Eggs")) fails e and e.message == refusal
  })
}

test "a shipper's twenty offers don't use up anyone else's" with scenarios {
  play(() => {
    (trip, ann) = (post(dispatcher()), joined("ann"))
    for _ in 0..19 { _ = offer(ann, trip, terms("Milk")) }
    fixtures.withdraw(ann, offer(ann, trip, terms("Milk")))  // It still counts.
    expect offer(ann, trip, terms("Milk")) fails e
      and e.message.starts_with("You've made 20 offers")
    expect offer(joined("bo"), trip, terms("Eggs")).status == :waiting
  })
}

test "an offer isn't made for a route or a time that its shipper hasn't seen" with scenarios {
  changed = each(plan(destination: "Reno"), plan(departs: "2027-03-09T06:00:00Z"))
  play(() => {
    (dana, ann) = (dispatcher(), joined("ann"))
    trip = post(dana)
    seen = journey(ann, trip)
    change_plan(dana, trip, changed)
    expect ann.send(Server.offers.make(seen, terms("Milk"))) fails e
      and e.message.contains("has changed")
    expect goods_seen_by(dana, trip).is_empty()
  })
}
