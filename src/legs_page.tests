// What the page shows of a trip with stops.
import test_tabs { BrowserTab, css }
import server/scenarios
import ./account { joined }
import ./fixtures {
  denver, dispatcher, fresno, offer, plan, plan_with_stops, post, reno, riding, salt_lake, terms,
}
import ./main { play }
import ./trips

fn shut_out_by(tab: BrowserTab, row: Int) -> List<Text> {
  tab.texts(css("#waiting > ul > :nth-child({row}) .shut-out li"))
}

test "what an offer leaves and shuts out, and the mix, go leg by leg" with scenarios, test_tabs {
  play(() => {
    (dana, ann) = (dispatcher(), joined("ann"))
    trip = post(dana, plan_with_stops())
    for offered in [
      terms("Wine", pallets: 10, price: 1_500),
      riding(fresno, reno, terms("Milk", pallets: 7, price: 600)),
      riding(fresno, reno, terms("Eggs", pallets: 3, price: 250)),
      riding(reno, denver, terms("Juice", pallets: 8, price: 800)),
      riding(reno, salt_lake, terms("Tulips", pallets: 4, price: 500)),
      riding(salt_lake, denver, terms("Cheese", pallets: 6, price: 350)),
    ] {
      _ = offer(ann, trip, offered)
    }

    tab = dana.open_tab("/trips/{trip}")
    expect tab.texts(css(".leaves"))[1] == "Leaves 0 to 4 °C and 3, 10 and 10 spaces by leg."
    expect shut_out_by(tab, 2) == ["Wine, $1,500 (space)"]
    expect shut_out_by(tab, 4)
      == ["Wine, $1,500 (space)", "Tulips, $500 (space)", "Cheese, $350 (space)"]
    expect tab.texts(css(".suggestion :is(h2, p)"))
      == ["Best-paying mix: $1,700", "Would leave 0 to 4 °C and 0, 6 and 4 spaces by leg."]
    tab.click("Accept this mix")
    expect tab.texts(css("#aboard h3")) == ["Milk", "Eggs", "Tulips", "Cheese"]
    expect ann.send(Server.trips.one(trip)).trip.spaces_by_leg == [0, 6, 4]
  })
}

test "the mix is only called suggested on a trip with stops where over 15 offers fit"
    with scenarios, test_tabs {
  set_time_limit(2m)
  play(() => {
    (dana, ann) = (dispatcher(), joined("ann"))
    for (posted, title) in [(plan(), "Best-paying mix"), (plan_with_stops(), "Suggested mix")] {
      trip = post(dana, posted)
      _ = offer(ann, trip, terms("Hay", pallets: 11))
      for _ in 0..15 { _ = offer(ann, trip, terms("Milk")) }
      tab = dana.open_tab("/trips/{trip}")
      expect tab.texts(css(".suggestion h2")) == ["Best-paying mix: $2,500"]
      _ = offer(ann, trip, terms("Milk"))
      tab.reload()
      expect tab.texts(css(".suggestion h2")) == ["{title}: $2,500"]
      tab.close()
    }
  })
}
