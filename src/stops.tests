// Posting and editing a trip that has stops.
import calls { Edit, ExportCall }
import test_tabs { BrowserTab, css }
import server/scenarios
import ../share/plans { Plan, Stop }
import ./account { joined }
import ./fixtures {
  change_plan, dispatcher, four_stops, journey, offer, plan, plan_via, plan_with_stops, post,
  saved_plan, stop, terms, withdraw,
}
import ./main { play }
import ./offers
import ./trips

test "a stop needs a place of its own, and a later time than the one before" with scenarios {
  play(() => {
    dana = dispatcher()
    (trip, reno) = (post(dana), stop("Reno", "2027-03-03T14:00:00Z"))
    (repeated, early) = ("That place is already on the route.", "Choose a time that's later")
    wrong: List<(List<Stop>, Str, Str)> = [
      ([reno, stop("Reno", "2027-03-04T02:00:00Z")], "stops[1].place", repeated),
      ([reno, stop(" RENO ", "2027-03-04T02:00:00Z")], "stops[1].place", repeated),
      ([stop("Fresno", "2027-03-03T14:00:00Z")], "stops[0].place", repeated),
      ([stop("denver", "2027-03-03T14:00:00Z")], "stops[0].place", repeated),
      ([stop("Reno", "2027-03-03T06:00:00Z")], "stops[0].departs", early),
      ([reno, stop("Elko", "2027-03-03T14:00:00Z")], "stops[1].departs", early),
      ([reno, stop("Elko", "2027-03-03T13:00:00Z")], "stops[1].departs", early),
    ]
    for (stops, field, why) in wrong {
      expect post(dana, plan_via(stops)) fails e and e.field == field and e.message.starts_with(why)
      expect change_plan(dana, trip, plan_via(stops)) fails e and e.message.starts_with(why)
    }

    expect dana.send(Server.trips.upcoming()).map(card => copy card.plan) == [plan()]
    round_trip = Plan { ..plan_via([reno]), destination: "Fresno" }
    expect saved_plan(dana, post(dana, round_trip)) == round_trip
  })
}

test "a trip can have four stops, and not five" with scenarios {
  play(() => {
    dana = dispatcher()
    stops = four_stops()
    with_four = Server.trips.post(plan_via(stops))
    expect saved_plan(dana, dana.send(with_four)).stops == stops

    // A Plan can't hold a fifth, so this adds it to the request.
    fifth = `"stops":[{"place":"Merced","departs":"2027-03-03T08:00:00Z"},`
    with_five = ExportCall { ..with_four, body: with_four.body.replace(`"stops":[`, fifth) }
    expect dana.send(with_five) fails e and e.message.contains("A trip can have up to four stops.")
  })
}

test "once a trip has had an offer, only the times of its stops can change" with scenarios {
  play(() => {
    (dana, bo) = (dispatcher(), joined("bo"))
    trip = post(dana)
    change_plan(dana, trip, plan_with_stops())
    withdraw(bo, offer(bo, trip, terms("Juice")))

    [reno, salt_lake] = plan_with_stops().stops else panic("it has two")
    rerouted: List<List<Stop>> = [
      [reno, salt_lake, stop("Vail", "2027-03-04T09:00:00Z")],
      [reno],
      [],
      [Stop { ..reno, place: "Elko" }, salt_lake],
      [Stop { ..reno, place: salt_lake.place }, Stop { ..salt_lake, place: reno.place }],
    ]
    for stops in rerouted {
      expect change_plan(dana, trip, plan_via(stops)) fails e
        and e.message.starts_with("The route can't change")
    }

    later = plan_via([stop("Reno", "2027-03-03T16:00:00Z"), salt_lake])
    change_plan(dana, trip, later)
    expect saved_plan(bo, trip) == later
  })
}

test "an offer isn't made for stops or times that its shipper hasn't seen" with scenarios {
  first = each(stop("Elko", "2027-03-03T14:00:00Z"), stop("Reno", "2027-03-03T16:00:00Z"))
  play(() => {
    (dana, bo) = (dispatcher(), joined("bo"))
    trip = post(dana, plan_with_stops())
    seen = journey(bo, trip)
    change_plan(dana, trip, plan_via([first, plan_with_stops().stops[1]]))
    expect bo.send(Server.offers.make(seen, terms("Juice"))) fails e
      and e.message.contains("has changed")
  })
}

fn add_stop(tab: BrowserTab, number: Int, place: Str, departs: Str) {
  tab.click("Add a stop")
  tab.type("Stop {number}", place)
  tab.type("Leaves stop {number}", departs)
}

test "a dispatcher adds and removes stops in the form, and is told of a mistake"
    with scenarios, test_tabs {
  play(() => {
    dana = dispatcher()
    trip = post(dana)
    tab = dana.open_tab("/trips/{trip}")
    tab.click("Edit trip")
    add_stop(tab, 1, "Reno", "2027-03-03T14:00")
    add_stop(tab, 2, "Elko", "2027-03-03T20:00")
    add_stop(tab, 3, "Salt Lake City", "2027-03-04T02:00")
    add_stop(tab, 4, "Reno", "2027-03-04T09:00")
    expect not tab.is_visible("Add a stop")
    tab.click("Save")
    expect tab.texts(css(".stop:nth-of-type(4) .field-error"))
      == ["That place is already on the route."]

    tab.click("Remove stop 4")
    tab.double_click("Remove stop 2")
    tab.click("Save")
    expect saved_plan(dana, trip) == plan_with_stops()
  })
}
