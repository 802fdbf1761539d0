// Which trips are found for a load. src/room_search_page.tests has the board.
import random
import server/scenarios { checkpoint, move_clock, wait }
import ../share/plans { Place, Plan }
import ./account { joined }
import ./fixtures {
  accept, as_accepted, cancel, dispatcher, offer, plan, plan_via, post, reno, riding, salt_lake,
  stop, take_off, terms, three_trips, wanted, with_room,
}
import ./main { play }
import ./trips

test "a trip is found if it goes that way, with the spaces and a shared degree" with scenarios {
  play(() => {
    (dana, bo) = (dispatcher(), joined("bo"))
    (a, b, c) = three_trips(dana, joined("ann"))
    for user in [bo, dana] {
      expect with_room(user, wanted("Fresno", "Denver", pallets: 3)) == [a, b]
      expect with_room(user, wanted("Fresno", "Denver", pallets: 4)) == [b]
      expect with_room(user, wanted("Fresno", "Denver", pallets: 7)).is_empty()

      expect with_room(user, wanted(" reno ", "DEN", pallets: 8, low: 4, high: 8)) == [a, c]
      expect with_room(user, wanted(" reno ", "DEN", pallets: 8, low: 5, high: 8)) == [c]
      expect with_room(user, wanted(" reno ", "DEN", pallets: 9, low: 4, high: 8)) == [a]
      expect with_room(user, wanted("Denver", "Reno")).is_empty()
      expect with_room(user, wanted("Reno", "Reno")).is_empty()

      expect with_room(user, wanted("", "", pallets: 8)) == [c]
      expect with_room(user, wanted(" ", "\u{a0}", pallets: 8)) == [c]
      expect with_room(user, wanted("salt", "", pallets: 10)) == [a]
      expect with_room(user, wanted("no", "Denver", pallets: 8)) == [a, c]
      expect with_room(user, wanted("", "Reno", pallets: 3)) == [a]
      expect with_room(user, wanted("", "Reno", pallets: 4)).is_empty()

      expect with_room(user, wanted("Reno", "Denver", odor: :gives)) == [a, c]
      expect with_room(user, wanted("Reno", "Denver", odor: :absorbs)) == [a]
      expect with_room(user, wanted("Reno", "Denver", odor: :both)) == [a]
    }
  })
}

test "a name matches in any capitals, as one piece, and at either end of a round trip"
    with scenarios {
  play(() => {
    (dana, bo) = (dispatcher(), joined("bo"))
    stops = [stop(" Cañon City ", "2027-03-03T14:00:00Z"), stop("Πάφος", "2027-03-04T14:00:00Z")]
    trip = post(dana, plan_via(stops, direct: plan(destination: "FRESNO")))
    for (from, to) in [
      ("fresno", "fresno"),
      ("CAÑON C", "ΠΆΦΟΣ"),
      ("can\u{303}on", "ΟΣ"),
      ("canon", "παφος"),
    ] {
      expect with_room(bo, wanted(from, to)) == [trip]
    }

    for from in ["canyon", "city cañon", "fresno cañon", "x".repeat(5_000)] {
      expect with_room(bo, wanted(from, "")).is_empty()
    }
  })
}

test "a name matches whatever its accents, its apostrophe and its spaces" with scenarios {
  play(() => {
    (dana, bo) = (dispatcher(), joined("bo"))
    names: List<Place> = [
      "Montréal",
      "Cañon City",
      "İzmir",
      "Coeur d'Alene",
      "Salt  Lake City",
      "Salt\u{a0}Lake City",
    ]
    ids = names.map(name => post(dana, plan(destination: name)))
    for (to, index) in [
      ("montreal", 0), ("canon", 1), ("Cañon", 1), ("izmir", 2), ("Coeur d’Alene", 3),
    ] {
      expect with_room(bo, wanted("", to)) == [copy ids[index]]
    }

    for to in ["Salt Lake City", "salt   lake"] { expect with_room(bo, wanted("", to)) == ids[4..] }
    expect with_room(bo, wanted("", "SaltLake")).is_empty()
  })
}

test "other spellings don't match, and stops that differ by an accent are still two places"
    with scenarios {
  play(() => {
    (dana, bo) = (dispatcher(), joined("bo"))
    stops = [stop("León", "2027-03-03T14:00:00Z"), stop("Leon", "2027-03-04T14:00:00Z")]
    trip = post(dana, plan_via(stops, direct: plan(destination: "Saint Paul")))
    expect with_room(bo, wanted("leon", "león")) == [trip]
    expect with_room(bo, wanted("", "St. Paul")).is_empty()
  })
}

test "the odor of a load on board only counts for a dispatcher and for its own shipper"
    with scenarios {
  play(() => {
    (dana, ann, bo) = (dispatcher(), joined("ann"), joined("bo"))
    (a, _, _) = three_trips(dana, ann)
    onions = offer(ann, a, riding(reno, salt_lake, terms("Onions", odor: :gives)))
    (before, after) =
      (wanted("Fresno", "Reno", odor: :absorbs), wanted("Salt Lake City", "Denver", odor: :absorbs))
    for user in [dana, ann, bo] { expect with_room(user, after) == [a] }

    accept(dana, [copy onions])
    for user in [dana, ann, bo] { expect with_room(user, before) == [a] }
    expect with_room(dana, after).is_empty() and with_room(ann, after).is_empty()
    expect with_room(bo, after) == [a]

    take_off(dana, as_accepted(onions))
    for user in [dana, ann, bo] { expect with_room(user, after) == [a] }
  })
}

test "a trip that has left or been canceled isn't found" with scenarios {
  play(() => {
    (dana, bo) = (dispatcher(), joined("bo"))
    (_, b, c) = three_trips(dana, joined("ann"))
    move_clock(45h)
    expect with_room(bo, wanted("", "")) == [b, c]
    cancel(dana, c)
    expect with_room(bo, wanted("", "")) == [b]
  })
}

test "looking for room changes no trip or offer, and mails nobody" with scenarios {
  play(() => {
    (dana, ann) = (dispatcher(), joined("ann"))
    (a, b, c) = three_trips(dana, ann)
    _ = offer(ann, b, terms("Eggs"))
    wait(5s)
    (since, pages) = (checkpoint(), [a, b, c].map(id => dana.send(Server.trips.one(id))))
    for user in [dana, ann] { expect with_room(user, wanted("", "")) == [a, b, c] }
    wait(1m)
    expect [a, b, c].map(id => dana.send(Server.trips.one(id))) == pages
    expect since.outgoing_calls("MAIL").is_empty()
  })
}

// ## Any way of writing a name

const plain_names: List<Text> = [
  "san jose", "san juan", "sainte anne", "coeur d'alene", "l'anse", "el cajon", "o'neill",
]

// Returns the ways to write a character that a reader takes for the same.
table ways_to_write(plain: Char) -> List<Text> {
  'a'  => ["a", "A", "á", "Â", "a\u{308}", "ą"]
  'c'  => ["c", "C", "ç", "Č"]
  'e'  => ["e", "E", "é", "È", "e\u{301}", "ệ"]
  'i'  => ["i", "I", "İ", "ı", "ï"]
  'l'  => ["l", "L", "ł"]
  'n'  => ["n", "N", "ñ", "N\u{303}"]
  'o'  => ["o", "O", "ö", "ø", "Ő"]
  '\'' => ["'", "’", "‘"]
  ' '  => [" ", "  ", "\u{a0}", "\t", " \u{202f}", "\u{3000}"]
  else => ["{plain}"]
}

fn respelled(edit rng: random.Rng, plain: Str) -> Place {
  var written = Text("")
  for char in plain.chars {
    ways = ways_to_write(char)
    written.add(ways[rng.below(ways.size)])
  }

  Place.of(written) else panic("no name here is blank or long")
}

test "however two people write a name, a part of it finds just the trips that have that part"
    with scenarios {
  seed = each(0..3)
  play(() => {
    (dana, bo) = (dispatcher(), joined("bo"))
    var rng = random.new(u64(seed))

    // Each trip has its name as its origin, its stop or its destination.
    posted = List.filled_by(plain_names.size, index => {
      name = respelled(edit rng, plain_names[index])
      route = match (index + seed) % 3 {
        0 => Plan { ..plan(destination: "Y"), origin: name }
        1 => plan_via([stop(name, "2027-03-03T14:00:00Z")], direct: Plan {
          ..plan(destination: "Y"),
          origin: "X",
        })
        else => Plan { ..plan(destination: name), origin: "X" }
      }

      (post(dana, route), copy plain_names[index], (index + seed) % 3)
    })

    for _ in 0..40 {
      whole = plain_names[rng.below(plain_names.size)]
      start = rng.below(whole.size - 1)
      piece = whole[start..start + 2 + rng.below(whole.size - start - 1)].trim()
      part: Text = if rng.below(5) == 0 { piece.replace(" ", "") } else { piece }
      having = posted.filter(((_, name, _)) => name.contains(part))
      typed = respelled(edit rng, part)
      expect with_room(bo, wanted(typed, ""))
        == having.filter(((_, _, place)) => place != 2).map(((id, _, _)) => copy id)
      expect with_room(bo, wanted("", typed))
        == having.filter(((_, _, place)) => place != 0).map(((id, _, _)) => copy id)
    }
  })
}
