// What the page shows of a trip with stops.
import test_tabs { BrowserTab, css }
import server/scenarios { move_clock, TestClient, wait }
import ./account { joined }
import ./fixtures {
  accept, at, cancel, change_plan, denver, dispatcher, fresno, offer, offers_seen_by, plan,
  plan_via, plan_with_stops, post, reno, riding, salt_lake, statuses, terms,
}
import ./main { play }
import ./page_fixtures { fill_in_offer, shut_out_by }
import ./trips { Plan }
import ../share/reefer

test "what an offer leaves and shuts out, and the mix, go leg by leg" with scenarios, test_tabs {
  play(() => {
    (dana, ann) = (dispatcher(), joined("ann"))
    trip = post(dana, plan_with_stops())
    for offered in [
      terms("Wine", pallets: 10, price: 1_500),
      riding(fresno, reno, terms("Milk", pallets: 7, price: 600)),
      riding(fresno, reno, terms("Eggs", pallets: 3, price: 250)),
      riding(reno, denver, terms("Juice", pallets: 8, price: 800)),
      riding(reno, salt_lake, terms("Tulips", pallets: 4, price: 500)),
      riding(salt_lake, denver, terms("Cheese", pallets: 6, price: 350)),
    ] {
      _ = offer(ann, trip, offered)
    }

    tab = dana.open_tab("/trips/{trip}")
    expect tab.texts(css(".leaves"))[1] == "Leaves 0 to 4 °C and 3, 10 and 10 spaces by leg."
    expect shut_out_by(tab, 2) == ["Wine, $1,500 (space)"]
    expect shut_out_by(tab, 4)
      == ["Wine, $1,500 (space)", "Tulips, $500 (space)", "Cheese, $350 (space)"]
    expect tab.texts(css(".suggestion :is(h2, p)"))
      == ["Best-paying mix: $1,700", "Would leave 0 to 4 °C and 0, 6 and 4 spaces by leg."]
    expect tab.texts(css(".suggestion li"))[2]
      == "Tulips, $500 (Reno → Salt Lake City) from ann (ann@example.com)"
    tab.click("Accept this mix")
    expect tab.texts(css("#blocked .stretch")) == ["Fresno → Denver", "Reno → Denver"]
    expect tab.texts(css("#aboard h3")) == ["Milk", "Eggs", "Tulips", "Cheese"]
    expect ann.send(Server.trips.one(trip)).trip.spaces_by_leg == [0, 6, 4]
  })
}

test "the mix is only called suggested on a trip with stops where over 15 offers fit"
    with scenarios, test_tabs {
  set_time_limit(2m)
  play(() => {
    (dana, ann) = (dispatcher(), joined("ann"))
    for (posted, title) in [(plan(), "Best-paying mix"), (plan_with_stops(), "Suggested mix")] {
      trip = post(dana, posted)
      _ = offer(ann, trip, terms("Hay", pallets: 11))
      for _ in 0..15 { _ = offer(ann, trip, terms("Milk")) }
      tab = dana.open_tab("/trips/{trip}")
      expect tab.texts(css(".suggestion h2")) == ["Best-paying mix: $2,500"]
      _ = offer(ann, trip, terms("Milk"))
      tab.reload()
      expect tab.texts(css(".suggestion h2")) == ["{title}: $2,500"]
      tab.close()
    }
  })
}

// ## The legs

fn moves(tab: BrowserTab) -> List<Text> { tab.texts(css(".itinerary :is(h3, dt, dd)")) }

test "everyone sees each leg, and only a dispatcher what gets off and on"
    with scenarios, test_tabs {
  play(() => {
    (dana, ann) = (dispatcher(), joined("ann"))
    trip = post(dana, plan_with_stops())
    accept(dana, [
      offer(ann, trip, riding(fresno, reno, terms("Milk", pallets: 7))),
      offer(ann, trip, riding(reno, denver, terms("Juice", pallets: 8))),
      offer(ann, trip, riding(fresno, reno, terms("Eggs", pallets: 3))),
    ])
    _ = offer(ann, trip, riding(reno, salt_lake, terms("Tulips")))

    (desk, dock) = (dana.open_tab("/trips/{trip}"), ann.open_tab("/trips/{trip}"))
    for tab in [desk, dock] {
      expect tab.texts(css(".summary dd:first-of-type"))[1] == "0 to 2 of 10"
      expect tab.texts(css(".place p, .leg > :is(.muted, strong)")) == [
        "Leaves Wed, Mar 3, 2027, 6:00 AM", "To Reno", "0 of 10 spaces left",
        "Leaves Wed, Mar 3, 2027, 2:00 PM", "To Salt Lake City", "2 of 10 spaces left",
        "Leaves Thu, Mar 4, 2027, 2:00 AM", "To Denver", "2 of 10 spaces left",
      ]
    }

    expect moves(desk) == [
      "Fresno", "On", "Milk (7 pallets)", "Eggs (3 pallets)",
      "Reno", "Off", "Milk (7 pallets)", "Eggs (3 pallets)", "On", "Juice (8 pallets)",
      "Salt Lake City",
      "Denver", "Off", "Juice (8 pallets)",
    ]
    places: List<Text> = ["Fresno", "Reno", "Salt Lake City", "Denver"]
    expect moves(dock) == places and not dock.screen().contains("Odors")

    cancel(dana, trip)
    desk.reload()
    expect moves(desk) == places
  })
}

test "a dispatcher sees which odors each leg can still take" with scenarios, test_tabs {
  play(() => {
    (dana, ann) = (dispatcher(), joined("ann"))
    trip = post(dana, plan_with_stops())
    accept(dana, [offer(ann, trip, riding(reno, salt_lake, terms("Onions", odor: :gives)))])
    for (gets_on, gets_off) in [(fresno, reno), (fresno, salt_lake), (salt_lake, denver)] {
      _ = offer(ann, trip, riding(gets_on, gets_off, terms("Butter", odor: :absorbs)))
    }

    _ = offer(ann, trip, riding(fresno, reno, terms("Apples", odor: :both)))
    tab = dana.open_tab("/trips/{trip}")
    expect tab.texts(css(".odors")) == ["Odors: Any", "Odors: No absorbers", "Odors: No absorbers"]
    expect tab.texts(css(".summary dd:first-of-type"))[2] == "Varies by leg"
    expect tab.texts(css("#waiting :is(h3, .stretch)"))
      == ["Butter", "Fresno → Reno", "Apples", "Fresno → Reno"]
    expect shut_out_by(tab, 2) == ["Butter, $500 (odor)"]
    expect tab.texts(css("#blocked .verdict")) == [
      "It absorbs odors, and goods on board give them off.",
      "It absorbs odors, and the odor of goods that ride before it would linger.",
    ]

    tab.click("Accept: Apples")
    expect tab.texts(css(".odors"))[0] == "Odors: No givers or absorbers"
  })
}

test "a trip without stops shows no legs, and asks for no places" with scenarios, test_tabs {
  play(() => {
    (dana, ann) = (dispatcher(), joined("ann"))
    trip = post(dana)
    accept(dana, [offer(ann, trip, terms("Milk"))])
    (desk, dock) = (dana.open_tab("/trips/{trip}"), ann.open_tab("/trips/{trip}"))
    dock.click("Offer a load")
    for tab in [desk, dock] { expect tab.count(css(".itinerary, .stretch, select")) == 0 }
  })
}

test "the lists of trips show their stops and the spread of spaces, and find a stop"
    with scenarios, test_tabs {
  play(() => {
    (dana, ann) = (dispatcher(), joined("ann"))
    (_, trip) = (post(dana, plan(destination: "Boise")), post(dana, plan_with_stops()))
    accept(dana, [
      offer(ann, trip, riding(fresno, reno, terms("Milk", pallets: 7))),
      offer(ann, trip, riding(reno, denver, terms("Juice", pallets: 8))),
    ])
    for (user, address) in [(ann, "/"), (dana, "/past")] {
      tab = user.open_tab(address)
      for typed in ["Reno", "salt lake"] {
        tab.type("Search by place", typed)
        wait(1s)
        expect tab.texts(css("tbody td:is(:nth-child(1), :nth-child(4))"))
          == ["Fresno → Denver via Reno · Salt Lake City", "2 to 3 of 10"]
      }

      tab.close()
      move_clock(45h)
    }
  })
}

test "the board sorts a trip by the fewest spaces that it has on any leg"
    with scenarios, test_tabs {
  play(() => {
    (dana, ann) = (dispatcher(), joined("ann"))
    _ = post(dana, plan(spaces: 6, destination: "Boise", departs: "2027-03-02T06:00:00Z"))
    trip = post(dana, plan_with_stops())
    accept(dana, [offer(ann, trip, riding(fresno, reno, terms("Milk", pallets: 7)))])
    tab = ann.open_tab("/")
    expect tab.texts(css("tbody td:nth-child(4)")) == ["6 of 6", "3 to 10 of 10"]
    tab.click("Spaces left")
    expect tab.texts(css("tbody td:nth-child(4)")) == ["3 to 10 of 10", "6 of 6"]
  })
}

// ## A shipper's places

test "a shipper's form starts with the whole way, and says how other places would fare"
    with scenarios, test_tabs {
  play(() => {
    (dana, ann) = (dispatcher(), joined("ann"))
    trip = post(dana, plan_with_stops())
    accept(dana, [offer(joined("bo"), trip, riding(reno, denver, terms("Juice", pallets: 8)))])
    tab = ann.open_tab("/trips/{trip}")
    fill_in_offer(tab, "Eggs", pallets: 3, price: "250")
    expect tab.texts(css("option"))
      == ["Fresno", "Reno", "Salt Lake City", "Reno", "Salt Lake City", "Denver"]
    expect tab.has_text(css(".verdict"), "has 2 spaces left from Reno to Salt Lake City.")
    tab.click("Send offer")
    expect tab.texts(css(".stretch")) == ["Fresno → Denver"]

    tab.click("Change: Eggs")
    tab.type("Gets on at", "Reno")
    tab.type("Gets off at", "Reno")
    tab.click("Send offer")
    expect tab.is_visible("A load has to get off at a later place than it gets on.")
    tab.type("Gets on at", "Fresno")
    expect tab.has_text(css("dialog .verdict"), "If it's accepted now")
    tab.click("Send offer")
    expect tab.texts(css(".stretch")) == ["Fresno → Reno"]
    expect offers_seen_by(ann, trip)[0].terms
      == riding(fresno, reno, terms("Eggs", pallets: 3, price: 250))
  })
}

test "a stop has to be chosen again if the route changes as a shipper types"
    with scenarios, test_tabs {
  rerouted = each(plan(), plan_via(plan_with_stops().stops[1..]))
  play(() => {
    (dana, ann) = (dispatcher(), joined("ann"))
    trip = post(dana, plan_with_stops())
    tab = ann.open_tab("/trips/{trip}")
    fill_in_offer(tab, "Eggs", pallets: 3, price: "250")
    tab.type("Gets on at", "Reno")
    change_plan(dana, trip, rerouted)
    wait(3s)
    for _ in 0..2 { tab.click("Send offer") }
    expect statuses(ann, trip).is_empty() and tab.value("Gets on at") == ""

    // The first press that could be sent is stopped too, as it is for any change to the trip.
    tab.type("Gets on at", "Fresno")
    tab.click("Send offer")
    expect statuses(ann, trip).is_empty()
    tab.click("Send offer")
    expect offers_seen_by(ann, trip).map(made => made.terms.load.stretch) == [reefer.whole_way]
  })
}

test "My loads gives a load's own places, with their times" with scenarios, test_tabs {
  play(() => {
    (trip, ann) = (post(dispatcher(), plan_with_stops()), joined("ann"))
    _ = offer(ann, trip, riding(fresno, reno, terms("Milk")))
    _ = offer(ann, trip, riding(salt_lake, denver, terms("Cheese")))
    tab = ann.open_tab("/loads")
    expect tab.texts(css("tbody td:nth-child(2)")) == ["Salt Lake City → Denver", "Fresno → Reno"]
    expect tab.texts(css("tbody td:nth-child(3)"))
      == ["Thu, Mar 4, 2027, 2:00 AM", "Wed, Mar 3, 2027, 6:00 AM Off by Wed, Mar 3, 2027, 2:00 PM"]
  })
}

test "a load that gets on at a stop is shipped, or not taken, once its trip leaves the origin"
    with scenarios, test_tabs {
  play(() => {
    (dana, ann) = (dispatcher(), joined("ann"))
    trip = post(dana, plan_with_stops())
    accept(dana, [offer(ann, trip, riding(salt_lake, denver, terms("Cheese")))])
    _ = offer(ann, trip, riding(salt_lake, denver, terms("Eggs")))
    change_plan(dana, trip, Plan { ..plan_with_stops(), departs: at("2027-03-01T09:05:00Z") })
    wait(10m)
    tab = ann.open_tab("/loads")
    expect tab.texts(css("tbody td:is(:nth-child(1), :nth-child(3), :nth-child(4))")) == [
      "Cheese", "Thu, Mar 4, 2027, 2:00 AM", "Shipped",
      "Eggs", "Thu, Mar 4, 2027, 2:00 AM", "Not taken",
    ]
  })
}

// ## A shipper's own odors

const reassured = "If it's accepted now, the trailer will be kept at 0 to 4 °C."

fn onions_on_board(dana: TestClient, ann: TestClient) -> Text {
  trip = post(dana, plan_with_stops())
  accept(dana, [offer(ann, trip, riding(reno, salt_lake, terms("Onions", odor: :gives)))])
  trip
}

// Returns what the form said before it was sent.
fn offer_butter(tab: BrowserTab, gets_on: Str, gets_off: Str) -> Text {
  fill_in_offer(tab, "Butter", odor: "Absorbs odors")
  tab.type("Gets on at", gets_on)
  tab.type("Gets off at", gets_off)
  said = tab.texts(css("dialog .verdict")).join("")
  tab.click("Send offer")
  said
}

test "a shipper is told when a load clashes with one of her own, until she withdraws that"
    with scenarios, test_tabs {
  play(() => {
    ann = joined("ann")
    tab = ann.open_tab("/trips/{onions_on_board(dispatcher(), ann)}")
    verdicts: List<Text> = [
      reassured,
      "It can't be accepted as things stand. It absorbs odors, and goods on board give them off.",
      "It can't be accepted as things stand. It absorbs odors, and the odor of goods that ride before it would linger.",
    ]
    expect offer_butter(tab, "Fresno", "Reno") == verdicts[0]
    expect offer_butter(tab, "Fresno", "Denver") == verdicts[1]
    expect offer_butter(tab, "Salt Lake City", "Denver") == verdicts[2]
    expect tab.texts(css(".verdict"))[1..] == verdicts
    tab.click(css("li:nth-child(3) button", text: "Change"))
    expect tab.texts(css("dialog .verdict")) == [copy verdicts[1]]
    tab.click("Cancel")

    tab.click("Withdraw: Onions")
    tab.click("Yes, withdraw it")
    expect tab.texts(css(".verdict")) == List.filled(3, Text(reassured))
  })
}

test "another shipper's odors don't change what a shipper is told" with scenarios, test_tabs {
  play(() => {
    tab = joined("bo").open_tab("/trips/{onions_on_board(dispatcher(), joined("ann"))}")
    expect offer_butter(tab, "Fresno", "Denver") == reassured
    expect tab.texts(css(".verdict")) == [Text(reassured)]
  })
}
