// What becomes of a shipper's offers while they're disabled.
import tasks
import test_tabs { BrowserTab, css }
import server/scenarios { checkpoint, move_clock, power_loss, start, wait }
import ../share/reefer { Range }
import ./account { joined }
import ./fixtures {
  accept, as_accepted, cancel, decline, disable, dispatcher, enable, goes_through, offer, plan_via,
  post, revise, statuses, stop, take_off, terms, withdraw,
}
import ./main { play }
import ./people { invited }
import ./trips

const milk = terms("Milk", pallets: 4, low: 1, high: 4, price: 600)
const cheese = terms("Cheese", pallets: 2, low: 2, high: 6, price: 250)
const ice_cream = terms("Ice cream", pallets: 6, low: -25, high: -20, price: 5_000)

fn refusal_of(goods: Str) -> Text { "“{goods}” can't go on board. Its shipper is disabled." }

test "a mix with a disabled shipper's offer is refused whole, until they're enabled"
    with scenarios {
  play(() => {
    (dana, ann, (bo, bo_id)) = (dispatcher(), joined("ann"), invited("bo"))
    trip = post(dana)
    (mix, since) = ([offer(ann, trip, milk), offer(bo, trip, cheese)], checkpoint())
    disable(dana, bo_id)
    power_loss()
    start([])
    expect accept(dana, mix) fails e and e.message == refusal_of("Cheese")
    card = dana.send(Server.trips.one(trip)).trip
    expect statuses(dana, trip) == [:waiting, :waiting]
    expect card.waiting == 2 and card.spaces_left == 10
    wait(1m)
    expect since.outgoing_calls("MAIL").is_empty()

    enable(dana, bo_id)
    accept(dana, mix)
    wait(1m)
    expect since.outgoing_calls("MAIL").size == 2
  })
}

test "the refusal says that the shipper is disabled, even if the terms changed first"
    with scenarios {
  play(() => {
    (dana, (bo, bo_id)) = (dispatcher(), invited("bo"))
    trip = post(dana)
    seen = offer(bo, trip, cheese)
    revise(bo, trip, seen, terms("Cheese"))
    disable(dana, bo_id)
    expect accept(dana, [seen]) fails e and e.message == refusal_of("Cheese")
  })
}

test "a disabled shipper's load stays on board, and once it's off can only be declined"
    with scenarios {
  play(() => {
    (dana, ann, (bo, bo_id)) = (dispatcher(), joined("ann"), invited("bo"))
    trip = post(dana)
    made = offer(bo, trip, ice_cream)
    accept(dana, [made])
    disable(dana, bo_id)
    card = dana.send(Server.trips.one(trip)).trip
    expect card.range == Range { low: -25, high: -20 }
    expect card.spaces_left == 4 and card.booked == 5_000
    expect not goes_through(() => accept(dana, [offer(ann, trip, milk)]))
    accept(dana, [offer(ann, trip, terms("Peas", low: -25, high: -18))])

    take_off(dana, as_accepted(made))
    expect accept(dana, [made]) fails e and e.message == refusal_of("Ice cream")
    decline(dana, made, :other)
    expect statuses(dana, trip) == [:declined(:other), :waiting, :accepted]
  })
}

test "mail that's dropped while a shipper is disabled isn't sent once they're enabled"
    with scenarios {
  play(() => {
    (dana, (bo, bo_id)) = (dispatcher(), invited("bo"))

    // Only the origin's time has to be within a year.
    (trip, since) = (post(dana, plan_via([stop("Reno", "2030-03-03T06:00:00Z")])), checkpoint())
    made = offer(bo, trip, terms("Milk"))
    accept(dana, [made])
    wait(5s)
    expect since.outgoing_calls("MAIL bo").size == 1

    disable(dana, bo_id)
    take_off(dana, as_accepted(made))
    wait(1m)
    enable(dana, bo_id)
    wait(1h)
    expect since.outgoing_calls("MAIL bo").size == 1
  })
}

test "a load that's accepted as its shipper is disabled only goes on if that came first"
    with scenarios {
  set_time_limit(2m)
  play(() => {
    (dana, dev, (bo, bo_id)) = (dispatcher("dana"), dispatcher("dev"), invited("bo"))
    trip = post(dana)
    made = offer(bo, trip, cheese)
    (is_accepted, once_disabled) = simulate(
      only: [],
      () => tasks.all(
        () => goes_through(() => accept(dana, [made])),
        () => {
          disable(dev, bo_id)
          statuses(dev, trip)
        },
      ),
    )

    // Nothing goes on board after the disabling has been answered.
    if is_accepted {
      expect once_disabled == [:accepted] and statuses(dev, trip) == [:accepted]
    } else {
      expect once_disabled == [:waiting] and statuses(dev, trip) == [:waiting]
    }
  })
}

// ## On a dispatcher's screen

fn count_marks(tab: BrowserTab) -> Int { tab.count(css(".badge", text: "Shipper disabled")) }

test "a disabled shipper's offer is marked and set aside, until they're enabled"
    with scenarios, test_tabs {
  play(() => {
    (dana, ann, (bo, bo_id)) = (dispatcher(), joined("ann"), invited("bo"))
    trip = post(dana)
    eggs = terms("Eggs", pallets: 3, low: 0, high: 5, price: 300)
    _ = (offer(ann, trip, milk), offer(ann, trip, eggs), offer(bo, trip, ice_cream))
    tab = dana.open_tab("/trips/{trip}")
    at_first = tab.texts(css("main"))
    expect tab.texts(css(".suggestion h2, .suggestion li"))
      == ["Best-paying mix: $5,000", "Ice cream, $5,000 from bo (bo@example.com)"]
    expect tab.count(css(".shut-out li", text: "Ice cream, $5,000 (temperature)")) == 2

    disable(dana, bo_id)
    wait(3s)
    expect tab.texts(css("#held h3, #held .shipper, #held .badge"))
      == ["Ice cream", "bo (bo@example.com)", "Shipper disabled"]
    expect count_marks(tab) == 1 and not tab.is_visible("Accept: Ice cream")
    expect tab.texts(css("#waiting h3, #blocked h3")) == ["Milk", "Eggs"]
    expect tab.texts(css("#waiting .success")) == List.filled(2, Text("Shuts out no other offer"))
    expect tab.texts(css(".suggestion h2, .suggestion li")) == [
      "Best-paying mix: $900",
      "Milk, $600 from ann (ann@example.com)",
      "Eggs, $300 from ann (ann@example.com)",
    ]
    expect dana.open_tab("/").is_visible("3 waiting")

    enable(dana, bo_id)
    wait(3s)
    expect tab.texts(css("main")) == at_first
  })
}

test "a dispatcher whose mix arrives after the disabling is told why it's refused"
    with scenarios, test_tabs {
  play(() => {
    (dana, dev, (bo, bo_id)) = (dispatcher("dana"), dispatcher("dev"), invited("bo"))
    trip = post(dana)
    _ = (offer(joined("ann"), trip, milk), offer(bo, trip, cheese))
    tab = dana.open_tab("/trips/{trip}")
    tab.set_network(:late_request(5s))
    tab.click("Accept this mix")
    disable(dev, bo_id)
    tab.set_network(:ok)
    wait(10s)
    expect tab.screen().contains(refusal_of("Cheese"))
    expect statuses(dana, trip) == [:waiting, :waiting] and tab.texts(css("#held h3")) == ["Cheese"]
  })
}

test "a load on board is marked, and can be taken off and declined" with scenarios, test_tabs {
  play(() => {
    (dana, (bo, bo_id)) = (dispatcher(), invited("bo"))
    trip = post(dana)
    accept(dana, [offer(bo, trip, ice_cream)])
    disable(dana, bo_id)
    tab = dana.open_tab("/trips/{trip}")
    expect tab.texts(css("#aboard h3, #aboard .badge")) == ["Ice cream", "Shipper disabled"]
    expect tab.texts(css(".summary dd:first-of-type"))
      == ["−25 to −20 °C", "4 of 10", "Any", "$5,000"]

    tab.click("Take off: Ice cream")
    tab.click("Yes, take it off")
    expect count_marks(tab) == 1 and not tab.is_visible("Accept: Ice cream")
    tab.click("Decline: Ice cream")
    tab.click("We can't take it this time")
    expect tab.texts(css("#closed h3")) == ["Ice cream"] and count_marks(tab) == 0
  })
}

test "an offer that doesn't fit is marked too, and none is once it or its trip has closed"
    with scenarios, test_tabs {
  is_canceled = each(true, false)
  play(() => {
    (dana, (bo, bo_id)) = (dispatcher(), invited("bo"))
    trip = post(dana)
    accept(dana, [offer(bo, trip, ice_cream)])
    _ = offer(bo, trip, milk)
    withdraw(bo, offer(bo, trip, cheese))
    disable(dana, bo_id)
    tab = dana.open_tab("/trips/{trip}")
    expect count_marks(tab) == 2 and tab.texts(css("#held h3")) == ["Milk"]

    if is_canceled { cancel(dana, trip) } else { move_clock(45h) }
    tab.reload()
    expect count_marks(tab) == 0 and tab.texts(css("#closed h3")) == ["Milk", "Cheese"]
  })
}
