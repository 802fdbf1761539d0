import test_tabs { css }
import server/scenarios { TestClient, Checkpoint, checkpoint, last_as_reply, set_peer, wait }
import ./account { joined }
import ./fixtures {
  accept, at, cancel, change_plan, decline, denver, dispatcher, fresno, goes_through, offer,
  offers_seen_by, plan, plan_with_stops, post, reno, riding, salt_lake, saved_plan, statuses,
  take_off, terms, withdraw,
}
import ./main { play }
import ./people { invited }
import ./offers { Terms }

fn subjects(since: Checkpoint, name: Str) -> List<Text> {
  wait(5s)
  since.outgoing_calls("MAIL {name}@example.com").map(sent => sent.header("subject"))
}

test "a shipper is mailed each decision, without their goods or price" with scenarios {
  play(() => {
    (dana, ann, _) = (dispatcher(), joined("ann"), joined("bo"))
    (trip, since) = (post(dana, plan(low: 2)), checkpoint())
    accept(dana, [offer(ann, trip, terms("Milk"))])
    expect subjects(since, "ann") == ["Accepted: 2 pallets from Fresno to Denver"]
    expect last_as_reply(since.outgoing_calls("MAIL ann")).body.lines() == [
      "Your offer of 2 pallets from Fresno to Denver, leaving 2027-03-03 at 06:00 UTC:",
      "",
      "It's accepted. For now, the trailer will be kept at 2 to 4 °C.",
      "",
      "https://app.example/trips/{trip}",
    ]

    take_off(dana, offers_seen_by(ann, trip)[0])
    expect subjects(since, "ann")[1].starts_with("Not on board")
    decline(dana, offers_seen_by(ann, trip)[0], :price)
    expect subjects(since, "ann")[2].starts_with("Declined") and subjects(since, "bo").is_empty()
    expect last_as_reply(since.outgoing_calls("MAIL ann")).body.lines()[2]
      == "It's declined. The price is too low."
  })
}

test "a new time or a cancellation is mailed to those who still have a stake" with scenarios {
  play(() => {
    (dana, ann, bo, (cy, cy_id)) = (dispatcher(), joined("ann"), joined("bo"), invited("cy"))
    (trip, since) = (post(dana), checkpoint())
    _ = (offer(ann, trip, terms("Milk", pallets: 1)), offer(cy, trip, terms("Ham")))
    withdraw(bo, offer(bo, trip, terms("Eggs")))
    dana.send(Server.people.set_disabled(cy_id, true))

    (roomier, later) = (plan(spaces: 12), plan(departs: "2027-03-04T06:00:00Z"))
    change_plan(dana, trip, roomier)
    change_plan(dana, trip, later)
    expect subjects(since, "ann") == ["New departure time: 1 pallet from Fresno to Denver"]
    cancel(dana, trip)
    expect subjects(since, "ann")[1..] == ["Trip canceled: 1 pallet from Fresno to Denver"]
    expect subjects(since, "bo").is_empty() and subjects(since, "cy").is_empty()
  })
}

test "each shipper is mailed about their own load, and no mail or log has a deal" with scenarios {
  play(() => {
    (dana, ann, bo) = (dispatcher(), joined("ann"), joined("bo"))
    (trip, since) = (post(dana), checkpoint())
    caviar = Terms { ..terms("Caviar", pallets: 3, price: 731.19), note: "Ask for Ingrid" }
    accept(dana, [offer(ann, trip, caviar), offer(bo, trip, terms("Wine", pallets: 5))])
    expect subjects(since, "ann") == ["Accepted: 3 pallets from Fresno to Denver"]
    expect subjects(since, "bo") == ["Accepted: 5 pallets from Fresno to Denver"]

    // This refusal names the goods, for the dispatcher's eyes only.
    expect accept(dana, offers_seen_by(ann, trip)) fails e and e.message.contains("Caviar")
    take_off(dana, offers_seen_by(ann, trip)[0])
    expect subjects(since, "ann").size == 2
    decline(dana, offers_seen_by(ann, trip)[0], :price)
    expect subjects(since, "ann").size == 3
    change_plan(dana, trip, plan(departs: "2027-03-04T06:00:00Z"))
    cancel(dana, trip)
    expect subjects(since, "ann").size == 3 and subjects(since, "bo").size == 3

    expect since.places_reached("3 pallets") == [:mail("ann@example.com")]
    expect since.places_reached("5 pallets") == [:mail("bo@example.com")]
    for secret in ["Caviar", "731.19", "Ingrid", "Wine"] {
      expect since.places_reached(secret).is_empty()
    }
  })
}

// ## Stops

fn last_opening(since: Checkpoint, name: Str) -> Text {
  Text(last_as_reply(since.outgoing_calls("MAIL {name}@example.com")).body.lines()[0])
}

test "a mail gives a load's own places, and a new time goes to those who get on or off there"
    with scenarios {
  play(() => {
    (dana, ann, bo, cy) = (dispatcher(), joined("ann"), joined("bo"), joined("cy"))
    (trip, since) = (post(dana, plan_with_stops()), checkpoint())
    accept(dana, [
      offer(ann, trip, riding(fresno, reno, terms("Milk"))),
      offer(bo, trip, riding(reno, denver, terms("Juice", pallets: 8))),
      offer(cy, trip, riding(salt_lake, denver, terms("Cheese"))),
    ])
    expect subjects(since, "bo") == ["Accepted: 8 pallets from Reno to Denver"]
    expect last_opening(since, "bo")
      == "Your offer of 8 pallets from Reno to Denver, leaving 2027-03-03 at 14:00 UTC:"

    var later = plan_with_stops()
    later.stops[0].departs = at("2027-03-03T16:00:00Z")
    moved = checkpoint()
    change_plan(dana, trip, later)
    expect subjects(moved, "ann") == ["New time: 2 pallets from Fresno to Reno"]
    expect last_opening(moved, "ann")
      == "Your offer of 2 pallets from Fresno to Reno, leaving 2027-03-03 at 06:00 UTC and off by 2027-03-03 at 16:00 UTC:"
    expect subjects(moved, "bo") == ["New departure time: 8 pallets from Reno to Denver"]
    expect last_opening(moved, "bo").ends_with("leaving 2027-03-03 at 16:00 UTC:")
    expect subjects(moved, "cy").is_empty()
    expect statuses(dana, trip) == [:accepted, :accepted, :accepted]

    cancel(dana, trip)
    expect subjects(moved, "cy") == ["Trip canceled: 2 pallets from Salt Lake City to Denver"]
  })
}

test "a waiting load gets one mail for new times, and none for a stop that it only passes"
    with scenarios {
  (at_fresno, at_reno, at_salt_lake, mail_counts) = each(
    (1h, 0h, 0h, [1, 1, 1]),
    (0h, 1h, 0h, [1, 0, 0]),
    (0h, 0h, 1h, [0, 0, 1]),
    (1h, 1h, 1h, [1, 1, 1]),
  )
  play(() => {
    (dana, ann, bo, cy) = (dispatcher(), joined("ann"), joined("bo"), joined("cy"))
    (trip, since) = (post(dana, plan_with_stops()), checkpoint())
    _ = offer(ann, trip, riding(fresno, reno, terms("Milk")))
    _ = offer(bo, trip, terms("Wine"))
    _ = offer(cy, trip, riding(salt_lake, denver, terms("Cheese")))
    withdraw(cy, offer(cy, trip, riding(fresno, reno, terms("Ham"))))

    var later = plan_with_stops()
    later.departs += at_fresno
    later.stops[0].departs += at_reno
    later.stops[1].departs += at_salt_lake
    change_plan(dana, trip, later)
    expect ["ann", "bo", "cy"].map(name => subjects(since, name).size) == mail_counts
  })
}

fn last_news(since: Checkpoint, name: Str) -> Text {
  Text(last_as_reply(since.outgoing_calls("MAIL {name}@example.com")).body.lines()[2])
}

fn leaving_fresno(departs: Str) -> Plan { Plan { ..plan_with_stops(), departs: at(departs) } }

test "the origin's new time is mailed as the last chance to withdraw a load that gets on at a stop"
    with scenarios {
  play(() => {
    (dana, ann, bo) = (dispatcher(), joined("ann"), joined("bo"))
    (trip, since) = (post(dana, plan_with_stops()), checkpoint())
    accept(dana, [offer(ann, trip, riding(fresno, reno, terms("Milk", pallets: 7, low: 1)))])
    _ = offer(bo, trip, riding(salt_lake, denver, terms("Cheese")))
    expect subjects(since, "ann").size == 1

    (earlier, moved) = (leaving_fresno("2027-03-03T05:00:00Z"), checkpoint())
    change_plan(dana, trip, earlier)
    expect subjects(moved, "ann") == ["New time: 7 pallets from Fresno to Reno"]
    expect last_news(moved, "ann")
      == "It's accepted. For now, the trailer will be kept at 1 to 4 °C."
    expect subjects(moved, "bo") == ["New departure time: 2 pallets from Salt Lake City to Denver"]
    expect last_opening(moved, "bo")
      == "Your offer of 2 pallets from Salt Lake City to Denver, leaving 2027-03-04 at 02:00 UTC:"
    expect last_news(moved, "bo")
      == "It isn't on board, and is waiting for a decision. The trip now leaves Fresno on 2027-03-03 at 05:00 UTC, which is your last chance to withdraw."

    var later = copy earlier
    later.stops[0].departs += 1h
    change_plan(dana, trip, later)
    expect subjects(moved, "ann").size == 2 and subjects(moved, "bo").size == 1
  })
}

test "each load gets its own mail, which only gives the last chance if the origin's time moved"
    with scenarios {
  at_fresno = each(0h, 1h)
  play(() => {
    (dana, ann) = (dispatcher(), joined("ann"))
    trip = post(dana, plan_with_stops())
    accept(dana, [offer(ann, trip, riding(reno, salt_lake, terms("Milk")))])
    _ = offer(ann, trip, riding(reno, denver, terms("Eggs")))
    decline(dana, offer(ann, trip, terms("Ham")), :price)
    wait(5s)

    var later = plan_with_stops()
    later.departs += at_fresno
    later.stops[0].departs += 1h
    since = checkpoint()
    change_plan(dana, trip, later)
    expect subjects(since, "ann").sorted() == [
      "New departure time: 2 pallets from Reno to Denver",
      "New time: 2 pallets from Reno to Salt Lake City",
    ]

    for sent in since.outgoing_calls("MAIL ann") {
      expect sent.contains("last chance") == (at_fresno > 0h)
    }
  })
}

// ## Mail that's held up

test "each cause is queued under the name that earlier releases gave it" {
  (name, cause) = each(
    ("decided", Cause.decided),
    ("canceled", :canceled),
    ("rescheduled", :stop_moved),
    ("origin_moved", :origin_moved),
  )
  queued: Text = "\{\"offer_id\":\"a\",\"cause\":\"{name}\"}"
  expect json.decode<Notice>(queued) == Notice { offer_id: "a", cause }
  expect json.encode(Notice { offer_id: "a", cause }) == queued
}

fn while_relay_is_down(steps: fn()) {
  wait(5s)
  set_peer("smtp", :down, optional: true)
  steps()
  set_peer("smtp", :ok, optional: true)
  wait(15m)
}

test "a late mail doesn't give a new time for a trip that's been canceled" with scenarios {
  play(() => {
    (dana, ann) = (dispatcher(), joined("ann"))
    (trip, since) = (post(dana), checkpoint())
    _ = offer(ann, trip, terms("Milk"))
    while_relay_is_down(() => {
      change_plan(dana, trip, plan(departs: "2027-04-09T06:00:00Z"))
      wait(2m)
      cancel(dana, trip)
    })

    expect subjects(since, "ann").last() == "Trip canceled: 2 pallets from Fresno to Denver"
  })
}

test "a late mail doesn't say that a load is waiting once its trip has left" with scenarios {
  play(() => {
    (dana, ann) = (dispatcher(), joined("ann"))
    (trip, since) = (post(dana, plan(departs: "2027-03-01T09:10:00Z")), checkpoint())
    accept(dana, [offer(ann, trip, terms("Milk"))])
    while_relay_is_down(() => {
      take_off(dana, offers_seen_by(ann, trip)[0])
      wait(15m)
    })

    expect last_as_reply(since.outgoing_calls("MAIL ann")).body.lines()[2]
      == "The trip has left without it."
  })
}

type Event = accept | decline | withdraw | reschedule | cancel | depart

fn bring_about(event: Event, dana: TestClient, ann: TestClient, trip: Str) {
  (seen, posted) = (offers_seen_by(ann, trip)[0], saved_plan(dana, trip))
  match event {
    :accept => accept(dana, [seen])
    :decline => decline(dana, seen, :price)
    :withdraw => withdraw(ann, seen)
    :reschedule => {
      later = Plan { ..posted, departs: posted.departs + 1m }
      change_plan(dana, trip, later)
    }
    :cancel => cancel(dana, trip)
    :depart => wait(40m)
  }
}

test "a late mail gives the last chance to withdraw as it is by then, if there still is one"
    with scenarios {
  (meanwhile, last_chance) = each(
    (Event.reschedule, some("09:31")),
    (:accept, some("09:30")),
    (:decline, none),
    (:withdraw, none),
    (:cancel, none),
    (:depart, none),
  )
  play(() => {
    (dana, ann) = (dispatcher(), joined("ann"))
    (trip, since) = (post(dana, plan_with_stops()), checkpoint())
    _ = offer(ann, trip, riding(reno, denver, terms("Milk")))
    while_relay_is_down(() => {
      sooner = leaving_fresno("2027-03-01T09:30:00Z")
      change_plan(dana, trip, sooner)
      bring_about(meanwhile, dana, ann, trip)
    })

    mails = since.outgoing_calls("MAIL ann")
    expect not mails.is_empty()
    match last_chance {
      some(time) => expect mails.any(sent => sent.contains("{time} UTC, which is your last chance"))
      none => expect not mails.any(sent => sent.contains("last chance"))
    }
  })
}

// What a mail may be headed, and has to say, by the badge on its shipper's screen.
table wanted_mail(badge: Str) -> (List<Text>, Str) {
  "Waiting"       => (["Not on board", "New departure time"], "is waiting for a decision")
  "Accepted"      => (["Accepted", "New departure time"], "It's accepted.")
  "Declined"      => (["Declined"], "It's declined.")
  "Withdrawn"     => (["Withdrawn"], "You've withdrawn it.")
  "Shipped"       => (["Shipped"], "The trip has left with it on board, to be kept at 0 to 4 °C.")
  "Not taken"     => (["Not taken"], "The trip has left without it.")
  "Trip canceled" => (["Trip canceled"], "has been canceled")
  else            => panic("a new badge needs a row")
}

test "however late a mail is, it says what its shipper's screen does" with scenarios, test_tabs {
  set_time_limit(3m)
  mailed = each(Event.accept, :decline, :reschedule)
  meanwhile = Event.all[each(0..Event.all.size)]
  play(() => {
    (dana, ann) = (dispatcher(), joined("ann"))
    (trip, since) = (post(dana, plan(departs: "2027-03-01T09:30:00Z")), checkpoint())
    _ = offer(ann, trip, terms("Milk"))
    while_relay_is_down(() => {
      bring_about(mailed, dana, ann, trip)
      _ = goes_through(() => bring_about(meanwhile, dana, ann, trip))
    })

    // A cancellation is mailed as one even if the load had been declined.
    badge = ann.open_tab("/trips/{trip}").texts(css(".standing"))[0]
    (headlines, news) = wanted_mail(if meanwhile is :cancel { "Trip canceled" } else { badge })
    expect not subjects(since, "ann").is_empty()
    for sent in since.outgoing_calls("MAIL ann") {
      expect headlines.has(Text(sent.header("subject").cut(':').0)) and sent.contains(news)
    }
  })
}
