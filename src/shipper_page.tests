// What a shipper does and sees on a trip's screen.
import test_tabs { css }
import server/scenarios { move_clock, wait }
import ./account { joined }
import ./fixtures {
  accept, change_plan, decline, dispatcher, offer, offers_seen_by, plan, post, statuses, terms,
  withdraw,
}
import ./main { play }
import ./page_fixtures { fill_in_offer }
import ./trips { Plan }

test "a shipper offers a load, and watches its trip's range narrow" with scenarios, test_tabs {
  play(() => {
    (dana, ann, bo) = (dispatcher(), joined("ann"), joined("bo"))
    trip = post(dana)
    tab = ann.open_tab("/trips/{trip}")
    expect tab.is_visible("You haven't offered a load for this trip.")
    fill_in_offer(
      tab,
      "Cheese",
      pallets: 3,
      price: "640.50",
      range: :typed("2", "8"),
      odor: "Absorbs odors",
    )
    expect tab.is_visible("If it's accepted now, the trailer will be kept at 2 to 8 °C.")
    tab.click("Send offer")
    expect tab.texts(css(".load h3, .standing, .needs > span, .price"))
      == ["Cheese", "Waiting", "2 to 8 °C", "3 pallets", "Absorbs odors", "$640.50"]

    _ = offer(bo, trip, terms("Caviar", low: -2, high: 3, price: 9_876))
    accept(dana, offers_seen_by(dana, trip))
    wait(1s)
    expect tab.texts(css(".summary dd:first-of-type")) == ["2 to 3 °C", "5 of 10", "$640.50"]
    expect tab.has_text(css(".verdict"), "kept at 2 to 3 °C") and tab.is_visible("Accepted")
    expect not tab.screen().contains("Caviar") and not tab.screen().contains("9,876")

    // The scale is the 11 degrees from 0 to 10.
    expect tab.attribute(css(".bar"), "style") == "left: 18.18%; width: 63.64%;"
    expect tab.attribute(css(".band"), "style") == "left: 18.18%; width: 18.18%;"
    expect tab.attribute(css(".axis > :nth-child(2)"), "data-degree") == "5°"
    expect tab.attribute(css(".axis > :nth-child(2)"), "style") == "left: 45.45%; width: 9.09%;"
  })
}

test "an offer isn't sent until it says what it does about odors" with scenarios, test_tabs {
  play(() => {
    (ann, trip) = (joined("ann"), post(dispatcher()))
    tab = ann.open_tab("/trips/{trip}")
    fill_in_offer(tab, "Cheese", odor: none)
    tab.click("Send offer")
    expect statuses(ann, trip).is_empty() and tab.count(css(".field-error")) == 1
    tab.click("Neither")
    tab.type("Price for the load ($)", "0")
    tab.click("Send offer")
    expect tab.is_visible("Enter a price from $0.01 to $1,000,000.")
  })
}

test "the goods, the price and the note can reach their limits, and not pass them"
    with scenarios, test_tabs {
  play(() => {
    (ann, trip) = (joined("ann"), post(dispatcher()))
    tab = ann.open_tab("/trips/{trip}")
    fill_in_offer(tab, "g".repeat(61), price: "1000000.01")
    tab.type("Note for the dispatcher", "n".repeat(501))
    tab.click("Send offer")
    expect statuses(ann, trip).is_empty()
    expect tab.texts(css(".field-error")) == [
      "Name the goods in up to 60 characters.",
      "Enter a price from $0.01 to $1,000,000.",
      "Keep the note to 500 characters.",
    ]

    tab.type("Goods", "g".repeat(60))
    tab.type("Price for the load ($)", "1000000")
    tab.type("Note for the dispatcher", "n".repeat(500))
    tab.click("Send offer")
    expect tab.texts(css(".load h3, .standing, .load .note, .price"))
      == ["g".repeat(60), "Waiting", "n".repeat(500), "$1,000,000"]
  })
}

test "a shipper is warned of a clash, and a lost reply makes one offer" with scenarios, test_tabs {
  play(() => {
    (dana, ann) = (dispatcher(), joined("ann"))
    trip = post(dana)
    accept(dana, [offer(joined("bo"), trip, terms("Peas", pallets: 8, low: -25, high: -18))])
    tab = ann.open_tab("/trips/{trip}")
    fill_in_offer(tab, "Cheese", pallets: 3, range: :typed("2", "8"))
    expect tab.has_text(
      css(".verdict"),
      "It needs 2 to 8 °C, and the trailer has to stay at −25 to −18 °C.",
    )
    expect tab.has_text(css(".verdict"), "It needs 3 spaces, and the trailer has 2 spaces left.")
    tab.set_network(:lost_reply(1))
    tab.click("Send offer")
    wait(20s)
    expect statuses(ann, trip) == [:waiting] and tab.count(css(".load")) == 1
  })
}

test "a shipper is told the trip's note, and warned of its own freight" with scenarios, test_tabs {
  play(() => {
    trip = post(dispatcher(), Plan { ..plan(odor: :gives), note: "Loading closes at 5" })
    tab = joined("ann").open_tab("/trips/{trip}")
    expect tab.is_visible("Loading closes at 5") and tab.is_visible("No absorbers")
    fill_in_offer(tab, "Cheese", odor: "Absorbs odors")
    expect tab.has_text(css(".verdict"), "It absorbs odors, and goods on board give them off.")
  })
}

test "a shipper is stopped once if the route changes as they type" with scenarios, test_tabs {
  play(() => {
    (dana, ann) = (dispatcher(), joined("ann"))
    trip = post(dana)
    tab = ann.open_tab("/trips/{trip}")
    fill_in_offer(tab, "Cheese")
    change_plan(dana, trip, plan(destination: "Reno"))
    wait(3s)
    tab.click("Send offer")
    expect statuses(ann, trip).is_empty() and tab.has_text(css("dialog"), "Fresno → Reno")
    tab.click("Send offer")
    expect statuses(ann, trip) == [:waiting]
  })
}

test "a load isn't offered again for a time that its shipper hasn't seen"
    with scenarios, test_tabs {
  play(() => {
    (dana, ann) = (dispatcher(), joined("ann"))
    trip = post(dana)
    decline(dana, offer(ann, trip, terms("Milk")), :price)
    tab = ann.open_tab("/trips/{trip}")
    tab.click("Offer again: Milk")
    change_plan(dana, trip, plan(departs: "2027-04-09T06:00:00Z"))
    wait(3s)
    tab.click("Send offer")
    expect statuses(ann, trip) == [:declined(:price)] and tab.has_text(css("dialog"), "Apr 9")
  })
}

test "changing a price doesn't undo a withdrawal that came first" with scenarios, test_tabs {
  play(() => {
    (trip, ann) = (post(dispatcher()), joined("ann"))
    milk = offer(ann, trip, terms("Milk"))
    tab = ann.open_tab("/trips/{trip}")
    tab.click("Change: Milk")
    tab.type("Price for the load ($)", "650")
    withdraw(ann, milk)
    wait(3s)
    tab.click("Send offer")
    expect statuses(ann, trip) == [:withdrawn]
    expect tab.has_text(css("dialog"), "This offer is withdrawn.")
  })
}

test "a declined offer is made again, accepted and withdrawn" with scenarios, test_tabs {
  play(() => {
    (dana, ann) = (dispatcher(), joined("ann"))
    trip = post(dana)
    decline(dana, offer(ann, trip, terms("Milk")), :price)
    tab = ann.open_tab("/trips/{trip}")
    expect tab.is_visible("Declined") and tab.is_visible("The price is too low.")
    tab.click("Offer again: Milk")
    tab.type("Price for the load ($)", "650")
    tab.click("Send offer")
    expect tab.texts(css(".standing, .price")) == ["Waiting", "$650"]

    accept(dana, offers_seen_by(dana, trip))
    tab.reload()
    expect not tab.is_visible("Change: Milk")
    tab.click("Withdraw: Milk")
    tab.click("Yes, withdraw it")
    expect tab.is_visible("Withdrawn") and tab.is_visible("10 of 10")
  })
}

test "once a trip has left, a shipper sees what went and can change nothing"
    with scenarios, test_tabs {
  play(() => {
    (dana, ann) = (dispatcher(), joined("ann"))
    trip = post(dana)
    accept(dana, [offer(ann, trip, terms("Milk"))])
    _ = offer(ann, trip, terms("Eggs"))
    move_clock(45h)
    tab = ann.open_tab("/trips/{trip}")
    expect tab.texts(css(".standing")) == ["Shipped", "Not taken"]
    expect tab.count(css("main button")) == 0
  })
}
