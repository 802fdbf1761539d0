// What rides together on a trip with stops, as the server decides it.
import calls
import tasks
import server/scenarios { TestClient, move_clock }
import ../share/plans { Note }
import ../share/reefer { PlaceNumber, Range }
import ./account { joined }
import ./fixtures {
  accept, as_accepted, change_plan, denver, dispatcher, four_stops, fresno, goes_through, journey,
  offer, offers_seen_by, plan, plan_via, plan_with_stops, post, reno, revise, riding, salt_lake,
  statuses, take_off, terms, withdraw,
}
import ./main { play }
import ./offers { Terms }
import ./state { Goods }
import ./trips

fn spaces_left(user: TestClient, trip: Str) -> List<Int> {
  user.send(Server.trips.one(trip)).trip.spaces_by_leg
}

test "spaces count on each leg, and a refusal names the first that's short" with scenarios {
  play(() => {
    (dana, ann) = (dispatcher(), joined("ann"))
    trip = post(dana, plan_with_stops())
    accept(dana, [
      offer(ann, trip, riding(fresno, reno, terms("Milk", pallets: 7))),
      offer(ann, trip, riding(reno, denver, terms("Juice", pallets: 8))),
    ])
    expect spaces_left(ann, trip) == [3, 2, 2]

    too_far = offer(ann, trip, riding(fresno, salt_lake, terms("Eggs", pallets: 3)))
    expect accept(dana, [too_far]) fails e
      and e.message
        == "“Eggs” can't go on board. It needs 3 spaces, and the trailer has 2 spaces left from Reno to Salt Lake City."
    revise(ann, trip, too_far, riding(fresno, reno, too_far.terms))
    eggs = offers_seen_by(dana, trip)[2]
    accept(dana, [eggs])
    expect spaces_left(ann, trip) == [0, 2, 2]

    expect change_plan(dana, trip, plan_with_stops(spaces: 9)) fails e
      and e.message == "The accepted loads take 10 spaces from Fresno to Reno. Take one off first."
    take_off(dana, as_accepted(eggs))
    change_plan(dana, trip, plan_with_stops(spaces: 8))
    expect spaces_left(ann, trip) == [1, 0, 0]
    expect change_plan(dana, trip, plan_with_stops(spaces: 7)) fails e
      and e.message.starts_with("The accepted loads take 8 spaces from Reno to Salt Lake City.")
    expect accept(dana, [offer(ann, trip, riding(salt_lake, denver, terms("Ham")))]) fails e
      and e.message.ends_with("has no spaces left from Salt Lake City to Denver.")
  })
}

test "loads that never meet still share a degree" with scenarios {
  play(() => {
    (dana, ann, bo) = (dispatcher(), joined("ann"), joined("bo"))
    trip = post(dana, plan_with_stops())
    accept(dana, [offer(ann, trip, riding(fresno, reno, terms("Milk", low: 1, high: 4)))])
    ice_cream = offer(bo, trip, riding(salt_lake, denver, terms("Ice cream", low: -25, high: -20)))
    expect accept(dana, [ice_cream]) fails e
      and e.message.ends_with("It needs −25 to −20 °C, and the trailer has to stay at 1 to 4 °C.")
    accept(dana, [offer(bo, trip, riding(salt_lake, denver, terms("Cheese", low: 3, high: 8)))])
    for shipper in [ann, bo] {
      expect shipper.send(Server.trips.one(trip)).trip.range == Range { low: 3, high: 4 }
    }
  })
}

const after_givers = "It absorbs odors, and the odor of goods that ride before it would linger."

const before_absorbers =
  "It gives off odors, and its odor would linger for later goods that absorb them."

test "odors linger, and a refusal says so if the loads never meet" with scenarios {
  play(() => {
    (dana, ann) = (dispatcher(), joined("ann"))
    trip = post(dana, plan_with_stops())
    onions = offer(ann, trip, riding(reno, salt_lake, terms("Onions", odor: :gives)))
    accept(dana, [onions])

    butter = terms("Butter", odor: :absorbs)
    expect accept(dana, [offer(ann, trip, riding(fresno, salt_lake, butter))]) fails e
      and e.message.ends_with("It absorbs odors, and goods on board give them off.")
    expect accept(dana, [offer(ann, trip, riding(salt_lake, denver, butter))]) fails e
      and e.message.ends_with(after_givers)
    early_butter = offer(ann, trip, riding(fresno, reno, butter))
    accept(dana, [early_butter])
    take_off(dana, as_accepted(early_butter))

    accept(dana, [offer(ann, trip, riding(fresno, reno, terms("Apples", odor: :both)))])
    expect accept(dana, [early_butter]) fails e and e.message.ends_with("give them off.")
    take_off(dana, as_accepted(onions))
    places: List<PlaceNumber> = [fresno, reno, salt_lake, denver]
    for i, gets_on in places {
      for gets_off in places[i + 1..] {
        pears = offer(ann, trip, riding(gets_on, gets_off, terms("Pears", odor: :both)))
        why = if gets_on == fresno { "and so do goods on board." } else { after_givers }
        expect accept(dana, [pears]) fails e and e.message.ends_with(why)
      }
    }
  })
}

test "goods that give off odors can't go before others that absorb them" with scenarios {
  odor = each(reefer.Odor.gives, :both)
  play(() => {
    (dana, ann) = (dispatcher(), joined("ann"))
    trip = post(dana, plan_with_stops())
    accept(dana, [offer(ann, trip, riding(reno, salt_lake, terms("Butter", odor: :absorbs)))])
    expect accept(dana, [
      offer(ann, trip, riding(fresno, reno, terms("Fruit", odor: odor))),
    ]) fails e and e.message.ends_with(before_absorbers)
    accept(dana, [offer(ann, trip, riding(salt_lake, denver, terms("Fruit", odor: odor)))])

    // The carrier's own freight rides the whole way, so it would meet both.
    for own in [reefer.Odor.gives, :absorbs] {
      expect change_plan(dana, trip, plan_with_stops(odor: own)) fails e
        and e.message.starts_with("That temperature range or odor wouldn't suit")
    }
  })
}

test "a mix that fills every leg of the largest trailer, a pallet at a time, goes on in one press"
    with scenarios {
  set_time_limit(5m)
  play(() => {
    dana = dispatcher()
    trip = post(dana, plan_via(four_stops(), direct: plan(spaces: 66)))

    // No character takes more bytes to send than this one.
    longest = Terms {
      ..terms(Goods.of("\u{1}".repeat(60)) else panic("it fits"), pallets: 1, price: 999_999.99),
      note: Note.of("\u{1}".repeat(500)) else panic("it fits"),
    }

    seen = journey(dana, trip)
    for number in 0..17 {
      shipper = joined("shipper{number}")
      for i in 0..20 {
        offered = riding(PlaceNumber(i % 5), PlaceNumber(i % 5 + 1), longest)
        shipper.send(Server.offers.make(seen, offered))
      }
    }

    accept(dana, offers_seen_by(dana, trip)[..330])
    expect spaces_left(dana, trip) == [0, 0, 0, 0, 0]
  })
}

// Two offers, and how many of them go on board.
fn races() -> List<(Terms, Terms, Int)> {
  (six, onions, butter) =
    (terms("Milk", pallets: 6), terms("Onions", odor: :gives), terms("Butter", odor: :absorbs))
  [
    (riding(fresno, reno, six), riding(reno, denver, six), 2),
    (riding(fresno, salt_lake, six), riding(reno, denver, six), 1),
    (riding(fresno, reno, onions), riding(salt_lake, denver, butter), 1),
    (riding(salt_lake, denver, butter), riding(fresno, reno, onions), 1),
  ]
}

test "two loads that are accepted at once both go on board only if they can" with scenarios {
  set_time_limit(2m)
  (first, second, winners) = races()[each(0..4)]
  play(() => {
    (deciders, ann) = ([dispatcher("dana"), dispatcher("dev")], joined("ann"))
    trip = post(deciders[0], plan_with_stops())
    made = [offer(ann, trip, first), offer(ann, trip, second)]
    went_on = simulate(only: [], () => {
      tasks.map_index(2, i => goes_through(() => accept(deciders[i], [made[i]])))
    })

    expect went_on.count(it => it) == winners
    expect statuses(ann, trip).map(status => status is :accepted) == went_on
  })
}

test "a load gets on at one of its trip's places, and off at a later one" with scenarios {
  play(() => {
    (dana, bo) = (dispatcher(), joined("bo"))
    (trip, direct) = (post(dana, plan_with_stops()), post(dana))
    juice = offer(bo, trip, riding(reno, denver, terms("Juice")))
    elsewhere = each(riding(reno, 3, juice.terms), riding(3, denver, juice.terms))
    expect offer(bo, trip, elsewhere) fails e and e.message == "This trip doesn't stop there."
    expect revise(bo, trip, juice, elsewhere) fails e
      and e.message == "This trip doesn't stop there."
    expect offer(bo, direct, juice.terms) fails e and e.message == "This trip doesn't stop there."

    // A Stretch can't go backward, so this changes the request.
    call = Server.offers.make(journey(bo, trip), juice.terms)
    for gets_off in [reno, fresno] {
      body = call.body.replace(`"gets_off":5`, "\"gets_off\":{gets_off}")
      expect bo.send(calls.ExportCall { ..call, body }) fails e
        and e.message.contains("A load has to get off at a later place than it gets on.")
    }

    expect offers_seen_by(bo, trip) == [juice]
  })
}

test "a load isn't accepted from a screen that shows other places" with scenarios {
  play(() => {
    (dana, bo) = (dispatcher(), joined("bo"))
    trip = post(dana, plan_with_stops())
    juice = offer(bo, trip, riding(reno, denver, terms("Juice")))
    revise(bo, trip, juice, riding(fresno, denver, juice.terms))
    expect accept(dana, [juice]) fails e and e.message.contains("has changed")
    expect statuses(bo, trip) == [:waiting]
  })
}

test "the whole trip closes when it leaves its origin" with scenarios {
  play(() => {
    (dana, cy, refusal) = (dispatcher(), joined("cy"), "This trip has already left.")
    trip = post(dana, plan_with_stops())
    cheese = riding(salt_lake, denver, terms("Cheese"))
    accept(dana, [offer(cy, trip, cheese)])
    waiting = offer(cy, trip, cheese)
    move_clock(45h)
    expect offer(cy, trip, cheese) fails e and e.message == refusal
    expect accept(dana, [waiting]) fails e and e.message == refusal
    for made in offers_seen_by(cy, trip) {
      expect withdraw(cy, made) fails e and e.message == refusal
    }
  })
}
