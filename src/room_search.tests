// Which trips are found for a load. src/room_search_page.tests has the board.
import calls { Seen }
import server/scenarios { checkpoint, move_clock, wait }
import ../share/plans { Place }
import ./account { joined }
import ./fixtures {
  accept, cancel, denver, dispatcher, offer, plan, plan_via, post, reno, riding, salt_lake, stop,
  take_off, terms, three_trips, wanted, with_room,
}
import ./main { play }
import ./trips

test "a trip is found if it goes that way, with the spaces and a shared degree" with scenarios {
  play(() => {
    (dana, bo) = (dispatcher(), joined("bo"))
    (a, b, c) = three_trips(dana, joined("ann"))
    for user in [bo, dana] {
      expect with_room(user, wanted("Fresno", "Denver", pallets: 3)) == [a, b]
      expect with_room(user, wanted("Fresno", "Denver", pallets: 4)) == [b]
      expect with_room(user, wanted("Fresno", "Denver", pallets: 7)).is_empty()

      expect with_room(user, wanted(" reno ", "DEN", pallets: 8, low: 4, high: 8)) == [a, c]
      expect with_room(user, wanted(" reno ", "DEN", pallets: 8, low: 5, high: 8)) == [c]
      expect with_room(user, wanted(" reno ", "DEN", pallets: 9, low: 4, high: 8)) == [a]
      expect with_room(user, wanted("Denver", "Reno")).is_empty()
      expect with_room(user, wanted("Reno", "Reno")).is_empty()

      expect with_room(user, wanted("", "", pallets: 8)) == [c]
      expect with_room(user, wanted(" ", "\u{a0}", pallets: 8)) == [c]
      expect with_room(user, wanted("salt", "", pallets: 10)) == [a]
      expect with_room(user, wanted("no", "Denver", pallets: 8)) == [a, c]
      expect with_room(user, wanted("", "Reno", pallets: 3)) == [a]
      expect with_room(user, wanted("", "Reno", pallets: 4)).is_empty()

      expect with_room(user, wanted("Reno", "Denver", odor: :gives)) == [a, c]
      expect with_room(user, wanted("Reno", "Denver", odor: :absorbs)) == [a]
      expect with_room(user, wanted("Reno", "Denver", odor: :both)) == [a]
    }
  })
}

test "a name matches in any capitals, as one piece, and at either end of a round trip"
    with scenarios {
  play(() => {
    (dana, bo) = (dispatcher(), joined("bo"))
    stops = [stop(" Cañon City ", "2027-03-03T14:00:00Z"), stop("Πάφος", "2027-03-04T14:00:00Z")]
    trip = post(dana, plan_via(stops, direct: plan(destination: "FRESNO")))
    for (from, to) in [("fresno", "fresno"), ("CAÑON C", "ΠΆΦΟΣ"), ("can\u{303}on", "ΟΣ")] {
      expect with_room(bo, wanted(from, to)) == [trip]
    }

    for from in ["canon", "city cañon", "fresno cañon", "x".repeat(5_000)] {
      expect with_room(bo, wanted(from, "")).is_empty()
    }
  })
}

test "a name matches whatever its accents, its apostrophe and its spaces" with scenarios {
  play(() => {
    (dana, bo) = (dispatcher(), joined("bo"))
    names: List<Place> = [
      "Montréal",
      "Cañon City",
      "İzmir",
      "Coeur d'Alene",
      "Salt  Lake City",
      "Salt\u{a0}Lake City",
    ]
    ids = names.map(name => post(dana, plan(destination: name)))
    for (to, index) in [
      ("montreal", 0), ("canon", 1), ("Cañon", 1), ("izmir", 2), ("Coeur d’Alene", 3),
    ] {
      expect with_room(bo, wanted("", to)) == [copy ids[index]]
    }

    for to in ["Salt Lake City", "salt   lake"] { expect with_room(bo, wanted("", to)) == ids[4..] }
    expect with_room(bo, wanted("", "SaltLake")).is_empty()
  })
}

test "the odor of a load on board only counts for a dispatcher and for its own shipper"
    with scenarios {
  play(() => {
    (dana, ann, bo) = (dispatcher(), joined("ann"), joined("bo"))
    (a, _, _) = three_trips(dana, ann)
    onions = offer(ann, a, riding(reno, salt_lake, terms("Onions", odor: :gives)))
    (before, after) =
      (wanted("Fresno", "Reno", odor: :absorbs), wanted("Salt Lake City", "Denver", odor: :absorbs))
    for user in [dana, ann, bo] { expect with_room(user, after) == [a] }

    accept(dana, [copy onions])
    for user in [dana, ann, bo] { expect with_room(user, before) == [a] }
    expect with_room(dana, after).is_empty() and with_room(ann, after).is_empty()
    expect with_room(bo, after) == [a]

    take_off(dana, onions)
    for user in [dana, ann, bo] { expect with_room(user, after) == [a] }
  })
}

test "a trip that has left or been canceled isn't found" with scenarios {
  play(() => {
    (dana, bo) = (dispatcher(), joined("bo"))
    (_, b, c) = three_trips(dana, joined("ann"))
    move_clock(45h)
    expect with_room(bo, wanted("", "")) == [b, c]
    cancel(dana, c)
    expect with_room(bo, wanted("", "")) == [b]
  })
}

test "looking for room changes no trip or offer, and mails nobody" with scenarios {
  play(() => {
    (dana, ann) = (dispatcher(), joined("ann"))
    (a, b, c) = three_trips(dana, ann)
    _ = offer(ann, b, terms("Eggs"))
    wait(5s)
    (since, pages) = (checkpoint(), [a, b, c].map(id => dana.send(Server.trips.one(id))))
    for user in [dana, ann] { expect with_room(user, wanted("", "")) == [a, b, c] }
    wait(1m)
    expect [a, b, c].map(id => dana.send(Server.trips.one(id))) == pages
    expect since.outgoing_calls("MAIL").is_empty()
  })
}
