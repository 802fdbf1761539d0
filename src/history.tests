import test_tabs { css }
import server/scenarios { move_clock, wait }
import ../share/plans { Place }
import ./account { joined }
import ./fixtures { accept, cancel, dispatcher, offer, plan, post, terms }
import ./main { play }

test "a shipper's list has just their loads, and the range of each trip" with scenarios, test_tabs {
  play(() => {
    (dana, ann, bo) = (dispatcher(), joined("ann"), joined("bo"))
    tab = ann.open_tab("/")
    tab.click("My loads")
    expect tab.has_text(css(".empty"), "You haven't offered a load yet.")

    denver = post(dana)
    reno = post(dana, plan(destination: "Reno", departs: "2027-03-05T06:00:00Z"))
    accept(dana, [
      offer(ann, denver, terms("Milk", pallets: 3, low: 1, high: 6, price: 480)),
      offer(bo, denver, terms("Wine", low: 4, high: 16)),
    ])
    accept(dana, [offer(ann, reno, terms("Eggs"))])
    cancel(dana, reno)
    tab.reload()
    expect tab.texts(css("tbody tr:first-child td")) == [
      "Eggs",
      "Fresno → Reno",
      "Fri, Mar 5, 2027, 6:00 AM",
      "Trip canceled",
      "0 to 4 °C",
      "–",
      "2",
      "$500",
    ]
    expect tab.texts(css("tbody tr:not(:first-child) td")) == [
      "Milk",
      "Fresno → Denver",
      "Wed, Mar 3, 2027, 6:00 AM",
      "Accepted",
      "1 to 6 °C",
      "4 to 6 °C",
      "3",
      "$480",
    ]
  })
}

test "dispatchers can search the trips that have closed, latest first" with scenarios, test_tabs {
  play(() => {
    (dana, ann) = (dispatcher(), joined("ann"))
    reno = post(dana, plan(destination: "Reno", departs: "2027-03-05T06:00:00Z"))
    denver = post(dana)
    _ = post(dana, plan(destination: "Boise", departs: "2027-03-09T06:00:00Z"))
    accept(dana, [offer(ann, denver, terms("Milk")), offer(ann, reno, terms("Eggs"))])
    cancel(dana, reno)
    move_clock(45h)

    tab = dana.open_tab("/")
    tab.click("Past trips")
    expect tab.texts(css(".row-link")) == ["Fresno → Reno", "Fresno → Denver"]
    expect tab.texts(css("tbody td:last-child")) == ["Canceled", "$500"]
    tab.type("Search by place", "den")
    wait(1s)
    expect tab.texts(css(".row-link")) == ["Fresno → Denver"]
    expect ann.open_tab("/past").is_visible("Only dispatchers can see past trips.")
  })
}

test "Past trips lists 25 to a page, and keeps its page through a reload"
    with scenarios, test_tabs {
  play(() => {
    dana = dispatcher()
    for number in 1..=26 {
      town = Place.of("Town {number}") else panic("that's short enough")
      _ = post(dana, plan(destination: town, departs: "2027-03-03T06:{number.zero_pad(2)}:00Z"))
    }

    move_clock(46h)
    tab = dana.open_tab("/past")
    expect tab.texts(css(".row-link"))
      == List.filled_by(25, row => Text("Fresno → Town {26 - row}"))
    tab.click("Next page")
    expect tab.texts(css(".row-link")) == ["Fresno → Town 1"]
    tab.reload()
    expect tab.texts(css(".row-link")) == ["Fresno → Town 1"]
  })
}
