// What the forms make of a temperature that's typed or pasted.
import test_tabs { BrowserTab, css }
import server/scenarios
import ../share/reefer { Range }
import ./account { joined }
import ./fixtures { accept, dispatcher, offer, offers_seen_by, plan, post, terms }
import ./main { play }
import ./trips

type Entry = typed | pasted

fn enter(tab: BrowserTab, label: Str, text: Str, entry: Entry = :pasted) {
  tab.type(label, if entry is :typed { text } else { "" })
  if entry is :pasted { tab.paste(label, text) }
}

fn begin_ice_cream(tab: BrowserTab) {
  tab.click("Offer a load")
  tab.type("Goods", "Ice cream")
  tab.type("Pallets", "2")
  tab.type("Price for the load ($)", "500")
  tab.click("Frozen")
  tab.click("Neither")
}

fn begin_trip(tab: BrowserTab) {
  tab.click("Post a trip")
  tab.type("From", "Fresno")
  tab.type("To", "Denver")
  tab.type("Leaves", "2027-03-04T06:30")
  tab.type("Spare pallet spaces", "10")
}

fn begin_search(tab: BrowserTab) {
  tab.click("Find room for a load")
  tab.type("Pallets", "2")
  tab.click("Neither")
}

test "ice cream stays below zero, however its minus is written" with scenarios, test_tabs {
  set_time_limit(2m)
  (highest, entry) = (each("−20", "–20", "-20", " −20 °C"), each(Entry.pasted, :typed))
  play(() => {
    (dana, ann) = (dispatcher(), joined("ann"))
    trip = post(dana)
    accept(dana, [offer(joined("bo"), trip, terms("Wine", low: 10, high: 15))])
    tab = ann.open_tab("/trips/{trip}")
    begin_ice_cream(tab)
    enter(tab, "Highest (°C)", highest, entry: entry)
    tab.click("Send offer")
    expect offers_seen_by(ann, trip).map(made => made.terms.load.range)
      == [Range { low: -25, high: -20 }]
    expect tab.has_text(css(".verdict"), "It can't be accepted as things stand.")

    desk = dana.open_tab("/trips/{trip}")
    expect desk.texts(css("#blocked h3")) == ["Ice cream"]
    expect not desk.is_visible("Accept: Ice cream")
  })
}

test "what isn't a whole degree Celsius gets a message at its field, and makes no offer"
    with scenarios, test_tabs {
  set_time_limit(2m)
  highest = each("2,5", "2.5", "0 °F", "2–8")
  play(() => {
    (trip, ann) = (post(dispatcher()), joined("ann"))
    tab = ann.open_tab("/trips/{trip}")
    begin_ice_cream(tab)
    enter(tab, "Highest (°C)", highest)
    tab.click("Send offer")
    expect offers_seen_by(ann, trip).is_empty()
    expect tab.texts(css(".field-error")) == ["Enter a whole degree from −30 to 30."]
    expect tab.is_focused("Highest (°C)") and tab.value("Highest (°C)") == highest
  })
}

test "a trip is posted below zero, and found there" with scenarios, test_tabs {
  play(() => {
    dana = dispatcher()
    _ = post(dana, plan(low: 0, destination: "Boise"))
    tab = dana.open_tab("/")
    begin_trip(tab)
    enter(tab, "Highest (°C)", "−18")
    tab.click("Post trip")
    expect dana.send(Server.trips.upcoming())[1].range == Range { low: -30, high: -18 }

    tab.click("Board")
    begin_search(tab)
    enter(tab, "Lowest (°C)", "−25")
    enter(tab, "Highest (°C)", "−18")
    tab.click("Find room")
    expect tab.has_text(css(".room-summary"), "at −25 to −18 °C")
    expect tab.texts(css(".row-link")) == ["Fresno → Denver"]
  })
}
