import sim
import tasks
import server/scenarios { TestClient, move_clock, power_loss, start }
import ../share/plans { Note }
import ../share/reefer { Odor }
import ./account { joined, signed_in }
import ./fixtures {
  accept, dispatcher, goes_through, journey, offer, offers_seen_by, plan, post, revise, revising,
  statuses, terms, withdraw,
}
import ./main { play }
import ./offers { Terms }
import ./trips

fn left(user: TestClient, trip: Str) -> (Int, Int, Int) {
  card = user.send(Server.trips.one(trip)).trip
  (card.range.low, card.range.high, card.spaces_left)
}

test "each accepted load narrows the range, and it widens again as they come off" with scenarios {
  play(() => {
    (dana, ann, bo) = (dispatcher(), joined("ann"), joined("bo"))
    trip = post(dana, plan(spaces: 10, low: -5, high: 20))
    milk = offer(ann, trip, terms("Milk", pallets: 3, low: 1, high: 6))
    wine = offer(bo, trip, terms("Wine", pallets: 4, low: 4, high: 16))
    expect left(ann, trip) == (-5, 20, 10)
    accept(dana, [milk, wine])
    power_loss()
    start([])
    expect left(ann, trip) == (4, 6, 3) and left(bo, trip) == (4, 6, 3)

    fixtures.take_off(dana, offers_seen_by(ann, trip)[0])
    expect left(bo, trip) == (4, 16, 6)
    withdraw(bo, offers_seen_by(bo, trip)[0])
    expect left(ann, trip) == (-5, 20, 10) and statuses(dana, trip) == [:waiting, :withdrawn]
  })
}

// Each of these clashes with butter in one way.
fn rivals() -> List<(Terms, Text)> {
  [
    (
      terms("Wine", low: 5, high: 16),
      "It needs 5 to 16 °C, and the trailer has to stay at 0 to 4 °C.",
    ),
    (terms("Leeks", odor: :gives), "It gives off odors, and goods on board absorb them."),
    (terms("Juice", pallets: 9), "It needs 9 spaces, and the trailer has 8 spaces left."),
  ]
}

test "a load that clashes is refused with the reason, and so is its whole batch" with scenarios {
  play(() => {
    (dana, ann) = (dispatcher(), joined("ann"))
    for rival in rivals() {
      trip = post(dana)
      (butter, other) =
        (offer(ann, trip, terms("Butter", odor: :absorbs)), offer(ann, trip, rival.0))
      refusal = "“{other.terms.goods}” can't go on board. {rival.1}"
      expect accept(dana, [butter, other]) fails e and e.message == refusal
      expect statuses(dana, trip) == [:waiting, :waiting]
      accept(dana, [butter])
      expect accept(dana, [other]) fails e and e.message == refusal
    }
  })
}

test "a mix that fills the largest trailer, a pallet at a time, goes on in one press"
    with scenarios {
  set_time_limit(2m)
  play(() => {
    dana = dispatcher()
    trip = post(dana, plan(spaces: 66))
    longest = Terms {
      ..terms("Milk", pallets: 1),
      note: Note.of("🧊".repeat(500)) else panic("it fits"),
    }

    for shipper in ["ann", "bo", "cy", "di"].map(name => joined(name)) {
      for _ in 0..17 {
        shipper.send(Server.offers.make(journey(shipper, trip), longest))
      }
    }

    made = offers_seen_by(dana, trip)
    expect accept(dana, made[..67]) fails e and e.message.ends_with("has no spaces left.")
    accept(dana, made[..66])
    expect left(dana, trip) == (0, 4, 0)
  })
}

// Only the calls that race are simulated, so that each order that's tried is one of theirs.
test "of two loads that clash and are accepted at once, just one goes on board" with scenarios {
  set_time_limit(2m)
  rival = rivals()[each(0..3)].0
  play(() => {
    (deciders, ann) = ([dispatcher("dana"), dispatcher("dev")], joined("ann"))
    trip = post(deciders[0])
    made = [offer(ann, trip, terms("Butter", odor: :absorbs)), offer(ann, trip, rival)]
    went_on = simulate(only: [], () => {
      tasks.map_index(2, i => goes_through(() => accept(deciders[i], [made[i]])))
    })

    expect went_on[0] != went_on[1]
    expect statuses(ann, trip).map(status => status is :accepted) == went_on
  })
}

test "an offer that's changed as it's accepted never rides on the new terms" with scenarios {
  set_time_limit(2m)
  changed = each(
    terms("Milk", price: 1),
    terms("Cream"),
    terms("Milk", pallets: 9),
    terms("Milk", high: 0),
    terms("Milk", odor: :gives),
  )
  play(() => {
    (dana, ann) = (dispatcher(), joined("ann"))
    trip = post(dana)
    milk = offer(ann, trip, terms("Milk"))
    revision = revising(ann, trip, milk, changed)
    (is_accepted, is_revised) = simulate(
      only: [],
      () => tasks.all(
        () => goes_through(() => accept(dana, [milk])),
        () => goes_through(() => _ = ann.send(revision)),
      ),
    )
    expect is_accepted != is_revised

    // With an expect in each branch, the summary would say if either order never came up.
    if is_accepted {
      expect offers_seen_by(ann, trip) == [Offer { ..milk, status: :accepted }]
    } else {
      expect offers_seen_by(ann, trip) == [Offer { ..milk, terms: changed }]
    }
  })
}

test "whatever fails as two mixes are accepted at once, just one goes on, and all of it"
    with scenarios {
  set_time_limit(5m)

  // There are too many faults for one simulation, so they're split between two.
  stops: List<sim.FaultKind> = [:crash, :power_loss]
  (only, except) = each((stops, List<sim.FaultKind>()), (sim.FaultKind.all.map(it => it), stops))
  play(() => {
    (deciders, ann) = ([signed_in("admin"), signed_in("admin")], joined("ann"))
    trip = post(deciders[0])
    mixes = [Odor.gives, Odor.absorbs].map(odor => {
      [offer(ann, trip, terms("Juice")), offer(ann, trip, terms("Ham", odor: odor))]
    })

    was_told = simulate(
      only: only,
      except: except,
      () => tasks.map_index(2, i => not (accept(deciders[i], mixes[i]) fails _)),
    )

    // A call may have been cut off before or after it was saved, so each tries again.
    for i in 0..2 { _ = accept(deciders[i], mixes[i]) fails _ }
    aboard = statuses(ann, trip).map(status => status is :accepted)
    expect aboard == [true, true, false, false] or aboard == [false, false, true, true]
    expect (aboard[0] or not was_told[0]) and (aboard[2] or not was_told[1])
    expect left(ann, trip) == (0, 4, 6)
  })
}

test "a decision from an old screen is refused with what has happened" with scenarios {
  play(() => {
    (dana, ann) = (dispatcher(), joined("ann"))
    trip = post(dana)
    made =
      [terms("Milk"), terms("Eggs"), terms("Ham"), terms("Jam")].map(it => offer(ann, trip, it))
    accept(dana, [made[0]])
    fixtures.decline(dana, made[1], :price)
    withdraw(ann, made[2])
    revise(ann, trip, made[3], terms("Jam", price: 5))
    for i, news in ["already been accepted", "already been declined", "withdrawn", "has changed"] {
      expect accept(dana, [made[i]]) fails e and e.message.contains(news)
      expect fixtures.decline(dana, made[i], :fit) fails e and e.message.contains(news)
    }

    expect fixtures.take_off(dana, made[3]) fails e and e.message == "“Jam” isn't on board anymore."
    expect statuses(ann, trip) == [:accepted, :declined(:price), :withdrawn, :waiting]
  })
}

test "an offer that's listed twice is never counted twice" with scenarios {
  play(() => {
    dana = dispatcher()
    trip = post(dana)
    milk = offer(joined("ann"), trip, terms("Milk"))
    expect accept(dana, [milk, milk]) fails e and e.message == "“Milk” is listed twice."
    expect left(dana, trip) == (-30, 30, 10)
  })
}

test "a shipper can't decide, and nobody can once the trip has left" with scenarios {
  play(() => {
    (dana, ann) = (dispatcher(), joined("ann"))
    trip = post(dana)
    milk = offer(ann, trip, terms("Milk"))
    accept(dana, [offer(ann, trip, terms("Eggs"))])
    eggs = offers_seen_by(ann, trip)[1]
    move_clock(45h)
    for (user, refusal) in [(ann, "Only a dispatcher can"), (dana, "This trip has already left.")] {
      expect accept(user, [milk]) fails e and e.message.starts_with(refusal)
      expect fixtures.decline(user, milk, :fit) fails e and e.message.starts_with(refusal)
      expect fixtures.take_off(user, eggs) fails e and e.message.starts_with(refusal)
    }
  })
}

test "an old screen doesn't take off a load that has been accepted on new terms" with scenarios {
  play(() => {
    (dana, dev, ann) = (dispatcher("dana"), dispatcher("dev"), joined("ann"))
    trip = post(dana)
    accept(dana, [offer(ann, trip, terms("Milk", price: 600))])
    seen = offers_seen_by(dana, trip)[0]
    withdraw(ann, seen)
    revise(ann, trip, offers_seen_by(ann, trip)[0], terms("Milk", price: 900))
    accept(dev, offers_seen_by(dev, trip))
    expect fixtures.take_off(dana, seen) fails e and e.message.contains("has changed")
    expect offers_seen_by(ann, trip) == [Offer { ..seen, terms: terms("Milk", price: 900) }]
  })
}
