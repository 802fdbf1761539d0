// The board, and posting, editing and canceling a trip, through the page.
import test_tabs { css, open_tab }
import server/scenarios { wait }
import ./account { join_by_form, joined }
import ./fixtures { accept, dispatcher, offer, offers_seen_by, plan, post, terms, withdraw }
import ./main { play }
import ./page_fixtures { fill_in_trip }
import ./trips

test "a dispatcher posts a trip, and a shipper's board shows it at once" with scenarios, test_tabs {
  play(() => {
    (desk, dock) = (dispatcher().open_tab("/"), joined("ann").open_tab("/"))
    expect dock.has_text(css(".empty"), "No trips are open") and not dock.is_visible("Post a trip")
    fill_in_trip(desk, to: "Reno", spaces: 8)
    desk.click("Chilled")
    desk.click("Gives off odors")
    desk.click("Post trip")
    expect desk.texts(css(".summary dd:first-of-type"))
      == ["0 to 4 °C", "8 of 8", "No absorbers", "$0"]
    wait(1s)
    expect dock.texts(css("tbody td"))
      == ["Fresno → Reno", "Thu, Mar 4, 2027, 6:30 AM", "0 to 4 °C", "8 of 8", "–", "–"]
  })
}

test "a trip's mistakes are explained, and what was typed stays" with scenarios, test_tabs {
  play(() => {
    tab = dispatcher().open_tab("/")
    fill_in_trip(tab, to: "Reno")
    tab.type("Lowest (°C)", "5")
    tab.type("Highest (°C)", "4")
    tab.click("Post trip")
    expect tab.has_text(css("dialog"), "The lowest temperature can't be above the highest.")
    tab.type("Highest (°C)", "5")
    tab.type("Leaves", "2027-02-04T06:30")
    tab.click("Post trip")
    expect tab.is_visible("That time has already passed.") and tab.value("To") == "Reno"
  })
}

test "the board counts all offers for a dispatcher, and a shipper's own" with scenarios, test_tabs {
  play(() => {
    (dana, ann, bo) = (dispatcher(), joined("ann"), joined("bo"))
    trip = post(dana)
    _ = post(dana, plan(destination: "Boise"))
    accept(dana, [
      offer(ann, trip, terms("Milk", pallets: 3, low: 1, high: 6, price: 1_200.50)),
      offer(bo, trip, terms("Wine", pallets: 4, low: 4, high: 16, price: 700)),
    ])
    for shipper in [ann, bo, bo] { _ = offer(shipper, trip, terms("Eggs")) }

    for (user, waiting, booked) in [
      (dana, "3 waiting", "$1,900.50"),
      (ann, "1 waiting", "$1,200.50"),
    ] {
      tab = user.open_tab("/")
      tab.type("Search by place", "denver")
      expect tab.texts(css("tbody td"))[2..] == ["4 to 6 °C", "3 of 10", waiting, booked]
      expect tab.count(css(".floor > span")) == 10 and tab.count(css(".floor > .taken")) == 7

      // The scale has 61 degrees, of which 34 are below 4.
      expect tab.attribute(css(".thermometer > span"), "style") == "left: 55.74%; width: 4.92%;"
    }
  })
}

test "a dispatcher edits a trip and then cancels it" with scenarios, test_tabs {
  play(() => {
    (dana, ann) = (dispatcher(), joined("ann"))
    trip = post(dana)
    accept(dana, [offer(ann, trip, terms("Milk", pallets: 6))])
    (desk, dock) = (dana.open_tab("/trips/{trip}"), ann.open_tab("/trips/{trip}"))
    expect not dock.is_visible("Edit trip") and not dock.is_visible("Cancel trip")
    desk.click("Edit trip")
    desk.type("Spare pallet spaces", "5")
    desk.click("Save")
    expect desk.is_visible("The accepted loads take 6 spaces. Take one off first.")
    desk.type("Spare pallet spaces", "7")
    desk.click("Save")
    wait(1s)
    expect dock.texts(css(".summary dd:first-of-type")) == ["0 to 4 °C", "1 of 7", "$500"]

    desk.click("Cancel trip")
    desk.click("Yes, cancel it")
    wait(1s)
    expect dock.has_text(css(".alert"), "has been canceled") and not desk.is_visible("Edit trip")
  })
}

test "a visitor sees no trip until they join, and then joins as a shipper"
    with scenarios, test_tabs {
  play(() => {
    tab = open_tab("/trips/{post(dispatcher())}")
    expect tab.is_visible("Cold enough for everyone") and not tab.screen().contains("Denver")
    join_by_form(tab, "ann")
    expect tab.is_visible("Fresno → Denver") and tab.is_visible("Offer a load")
    tab.click("Sign out")
    expect tab.is_visible("Sign in") and not tab.screen().contains("Denver")
  })
}

test "a trip isn't canceled with a load that came on in place of another"
    with scenarios, test_tabs {
  play(() => {
    (dana, dev, ann) = (dispatcher("dana"), dispatcher("dev"), joined("ann"))
    trip = post(dana)
    accept(dev, [offer(ann, trip, terms("Milk"))])
    tab = dana.open_tab("/trips/{trip}")
    tab.click("Cancel trip")
    withdraw(ann, offers_seen_by(ann, trip)[0])
    accept(dev, [offer(joined("bo"), trip, terms("Vaccine", price: 90_000))])
    wait(3s)
    tab.click("Yes, cancel it")
    expect ann.send(Server.trips.one(trip)).trip.stage == :open
  })
}
