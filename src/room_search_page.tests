// "Find room for a load" on the board.
import test_tabs { BrowserTab, css }
import server/scenarios { becomes_true, move_clock, wait }
import ./account { joined }
import ./fixtures {
  accept, dispatcher, offer, offers_seen_by, plan, post, reno, riding, salt_lake, terms,
  three_trips, withdraw,
}
import ./main { play }
import ./page_fixtures { fill_in_search }

fn look_for(
  tab: BrowserTab,
  from: Str,
  to: Str,
  pallets: Int = 2,
  low: Int = 0,
  high: Int = 4,
  odor: Str = "Neither",
) {
  fill_in_search(tab, from: from, to: to, pallets: pallets, low: low, high: high, odor: odor)
  tab.click("Find room")
}

// Names the rows by the days that `three_trips` gives them, as in "A B".
fn listed(tab: BrowserTab) -> Text {
  tab.texts(css("tbody td:nth-child(2)")).map(leaves => name_by_day(leaves.cut(',').0)).join(" ")
}

table name_by_day(day: Str) -> Text {
  "Wed" => "A"
  "Thu" => "B"
  "Fri" => "C"
  else  => "new"
}

fn headline(tab: BrowserTab) -> Text { tab.texts(css(".room-summary h2")).join("") }

test "the board lists the trips with room, says how many, and can be cleared"
    with scenarios, test_tabs {
  play(() => {
    _ = three_trips(dispatcher(), joined("ann"))
    tab = joined("bo").open_tab("/")
    look_for(tab, "Fresno", "Denver", pallets: 3)
    expect listed(tab) == "A B" and headline(tab) == "Listing 2 trips with room"
    expect tab.is_visible("3 pallets at 0 to 4 °C, from “Fresno” to “Denver”. No odor.")
    look_for(tab, "Fresno", "Denver", pallets: 4)
    expect listed(tab) == "B" and headline(tab) == "Listing 1 trip with room"
    look_for(tab, "Fresno", "Denver", pallets: 7)
    expect listed(tab) == "" and headline(tab) == "No trip has room"
    tab.click("Clear")
    expect listed(tab) == "A B C" and headline(tab) == ""

    look_for(tab, " reno ", "DEN", pallets: 8, low: 5, high: 8)
    expect listed(tab) == "C"
    look_for(tab, "", "", pallets: 8, odor: "Gives off odors")
    expect listed(tab) == "C"
    expect tab.is_visible(
      "8 pallets at 0 to 4 °C, from the origin to the destination. Gives off odors."
    )
    look_for(tab, "Reno", "Denver", odor: "Both")
    expect listed(tab) == "A"
  })
}

test "a dispatcher's board counts every odor, and a shipper's says that it doesn't"
    with scenarios, test_tabs {
  play(() => {
    (dana, ann) = (dispatcher(), joined("ann"))
    (a, _, _) = three_trips(dana, ann)
    accept(dana, [offer(ann, a, riding(reno, salt_lake, terms("Onions", odor: :gives)))])
    (desk, dock) = (dana.open_tab("/"), joined("bo").open_tab("/"))
    look_for(desk, "Fresno", "Reno", odor: "Absorbs odors")
    expect listed(desk) == "A"
    for tab in [desk, dock] {
      look_for(tab, "Salt Lake City", "Denver", odor: "Absorbs odors")
    }

    expect listed(desk) == "" and headline(desk) == "No trip has room"
    expect listed(dock) == "A"
    expect dock.has_text(css(".room-summary"), "Other shippers' odors aren't counted")
    expect not desk.has_text(css(".room-summary"), "aren't counted")
  })
}

test "the list keeps up as loads and trips come and go" with scenarios, test_tabs {
  play(() => {
    (dana, ann) = (dispatcher(), joined("ann"))
    (a, b, _) = three_trips(dana, ann)
    eggs = offer(ann, b, terms("Eggs", pallets: 6))
    tab = joined("bo").open_tab("/")
    look_for(tab, "Fresno", "Denver", pallets: 4)
    expect listed(tab) == "B"

    withdraw(ann, offers_seen_by(ann, a)[0])
    expect becomes_true(1s, () => listed(tab) == "A B")
    accept(dana, [eggs])
    expect becomes_true(1s, () => listed(tab) == "A")
    _ = post(dana, plan(departs: "2027-03-01T09:30:00Z"))
    expect becomes_true(1s, () => listed(tab) == "new A")
    expect headline(tab) == "Listing 2 trips with room"
    move_clock(30m)
    expect becomes_true(3s, () => listed(tab) == "A")
  })
}

test "a load that can't be offered gets the offer form's message, and the list stays"
    with scenarios, test_tabs {
  (pallets, low, high, message) = each(
    (0, 0, 4, "Enter a whole number from 1 to 66."),
    (67, 0, 4, "Enter a whole number from 1 to 66."),
    (2, 4, 0, "The lowest temperature can't be above the highest."),
    (2, 0, 31, "Enter a whole degree from −30 to 30."),
  )
  play(() => {
    _ = three_trips(dispatcher(), joined("ann"))
    tab = joined("bo").open_tab("/")
    look_for(tab, "Fresno", "Denver", pallets: pallets, low: low, high: high)
    expect tab.is_visible(message) and listed(tab) == "A B C"
    tab.click("Cancel")
    expect listed(tab) == "A B C" and headline(tab) == ""
  })
}

test "the search by place and the sorting work on the trips with room" with scenarios, test_tabs {
  play(() => {
    _ = three_trips(dispatcher(), joined("ann"))
    tab = joined("bo").open_tab("/")
    tab.click("Leaves")
    expect listed(tab) == "C B A"
    look_for(tab, "Fresno", "Denver")
    expect listed(tab) == "B A"
    tab.click("Spaces left")
    expect listed(tab) == "A B"

    tab.type("Search by place", "reno")
    expect listed(tab) == "A" and headline(tab) == "Listing 1 of 2 trips with room"
    tab.type("Search by place", "boise")
    expect tab.count(css(".row-link")) == 0 and headline(tab) == "Listing 0 of 2 trips with room"
    tab.click("Clear")
    expect listed(tab) == "A B C" and tab.value("Search by place") == ""
  })
}

test "the load is kept while its user looks at other screens, and doesn't narrow Past trips"
    with scenarios, test_tabs {
  play(() => {
    dana = dispatcher()
    _ = (three_trips(dana, joined("ann")), post(dana, plan(departs: "2027-03-01T09:01:00Z")))
    wait(1m)
    tab = dana.open_tab("/")
    look_for(tab, "Reno", "", pallets: 8, low: 5, high: 8)
    tab.click("Reno → Denver")
    tab.back()
    expect listed(tab) == "C"
    tab.click("Past trips")
    expect listed(tab) == "new" and not tab.is_visible("Find room for a load")
    tab.click("Board")

    tab.click("Find room for a load")
    expect tab.value("From") == "Reno" and tab.value("Pallets") == "8"
    tab.type("Lowest (°C)", "4")
    tab.click("Find room")
    expect listed(tab) == "A C" and tab.texts(css("#notices > *")).is_empty()
  })
}

test "a search that gets no answer doesn't say that no trip has room" with scenarios, test_tabs {
  play(() => {
    _ = three_trips(dispatcher(), joined("ann"))
    tab = joined("bo").open_tab("/")
    tab.set_network(:offline)
    look_for(tab, "Fresno", "Denver")
    expect headline(tab) == "Looking for room…" and listed(tab) == ""
    wait(1m)
    expect headline(tab) == "The server can't be reached. Please try again."
    tab.set_network(:ok)
    expect becomes_true(1m, () => listed(tab) == "A B")
  })
}
