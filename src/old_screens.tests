// Someone begins on a screen, something else happens, and then they press the button. If what
// happened bears on their decision, that press saves nothing, and they can look and press again. If
// it doesn't, they aren't stopped.
import test_tabs { BrowserTab }
import server/scenarios { TestClient, wait }
import ./account { joined }
import ./fixtures {
  accept, busy_trip, change_plan, decline, dispatcher, offer, offers_seen_by, plan, post, revise,
  take_off, terms, withdraw,
}
import ./main { play }
import ./page_fixtures { fill_in_offer }
import ./trips

// A page that hasn't heard of a change relies on the server to stop it, and one that has stops
// itself.
type Page = has_heard | is_behind

fn press(tab: BrowserTab, button: Str, page: Page, after: fn()) {
  if page is :is_behind {
    tab.set_network(:late_request(5s))
    tab.click(button)
    after()
    tab.set_network(:ok)
    wait(10s)
  } else {
    after()
    wait(3s)
    tab.click(button)
  }
}

// ## A shipper sends an offer

type Sending = new | changed | after_decline | after_withdrawal
type ShipperNews = later | earlier | withdrawn | declined | roomier | rival_accepted

// Returns none if that can't happen.
table stops_shipper(sending: Sending, news: ShipperNews) -> Bool? {
  _        | :later or :earlier          => true
  _        | :roomier or :rival_accepted => false
  :changed | :withdrawn or :declined     => true
  _        | _                           => none
}

fn begin_offer(tab: BrowserTab, sending: Sending) {
  match sending {
    :new => fill_in_offer(tab, "Cheese", pallets: 3)
    :changed => tab.click("Change: Milk")
    :after_decline | :after_withdrawal => tab.click("Offer again: Milk")
  }

  tab.type("Price for the load ($)", "650")
}

test "a load only goes on offer for the trip, and from the status, that its shipper saw"
    with scenarios, test_tabs {
  set_time_limit(3m)
  sending = each(Sending.new, :changed, :after_decline, :after_withdrawal)
  news = each(ShipperNews.later, :earlier, :withdrawn, :declined, :roomier, :rival_accepted)
  page = each(Page.has_heard, :is_behind)
  is_stopped = stops_shipper(sending, news) else return
  play(() => {
    (dana, ann) = (dispatcher(), joined("ann"))
    trip = post(dana)
    milk = offer(ann, trip, terms("Milk"))
    if sending is :after_decline { decline(dana, milk, :price) }
    if sending is :after_withdrawal { withdraw(ann, milk) }
    tab = ann.open_tab("/trips/{trip}")
    begin_offer(tab, sending)
    press(tab, "Send offer", page, () => match news {
      :later => change_plan(dana, trip, plan(departs: "2027-04-09T06:00:00Z"))
      :earlier => change_plan(dana, trip, plan(departs: "2027-03-03T05:59:00Z"))
      :withdrawn => withdraw(ann, milk)
      :declined => decline(dana, milk, :fit)
      :roomier => change_plan(dana, trip, plan(spaces: 12))
      :rival_accepted => accept(dana, [offer(joined("bo"), trip, terms("Wine"))])
    })

    if is_stopped {
      expect count_sent(ann, trip) == 0 and tab.screen().contains("has changed")
      tab.click("Send offer")
    }

    expect count_sent(ann, trip) == 1
  })
}

fn count_sent(ann: TestClient, trip: Str) -> Int {
  offers_seen_by(ann, trip).count(seen => seen.terms.price == 650 and seen.status is :waiting)
}

// ## A dispatcher cancels a trip

// Every load here takes two spaces, and those that are swapped or repriced leave the same range.
table CancelNews | stops_dispatcher: Bool {
  load_on        | true
  load_off       | true
  load_swapped   | true
  load_repriced  | true
  new_time       | true
  new_offer      | false
}

test "a trip is only canceled with the plan and the loads that the dispatcher saw"
    with scenarios, test_tabs {
  set_time_limit(2m)
  (news, page) = (CancelNews.all[each(0..CancelNews.all.size)], each(Page.has_heard, :is_behind))
  play(() => {
    (dana, dev, ann) = (dispatcher("dana"), dispatcher("dev"), joined("ann"))
    trip = post(dana)
    (milk, eggs) = (offer(ann, trip, terms("Milk")), offer(ann, trip, terms("Eggs")))
    accept(dev, [milk])
    tab = dana.open_tab("/trips/{trip}")
    tab.click("Cancel trip")
    press(tab, "Yes, cancel it", page, () => {
      if news is :load_off | :load_swapped | :load_repriced {
        take_off(dev, offers_seen_by(ann, trip)[0])
      }

      match news {
        :load_on | :load_swapped => accept(dev, [eggs])
        :load_off => {}
        :load_repriced => {
          revise(ann, trip, milk, terms("Milk", price: 9_000))
          accept(dev, [offers_seen_by(ann, trip)[0]])
        }
        :new_time => change_plan(dev, trip, plan(departs: "2027-04-09T06:00:00Z"))
        :new_offer => _ = offer(ann, trip, terms("Ham"))
      }
    })

    if news.stops_dispatcher {
      expect ann.send(Server.trips.one(trip)).trip.stage == :open
      expect tab.screen().contains("has changed")
      tab.click("Cancel trip")
      tab.click("Yes, cancel it")
    }

    expect ann.send(Server.trips.one(trip)).trip.stage == :canceled
  })
}

// ## A dispatcher makes one decision after another

// Each of these changes the suggested mix on the busy trip, and leaves Butter on offer.
const first_presses: List<List<Text>> = [
  ["Accept: Tulips"],
  ["Decline: Tulips", "The price is too low"],
  ["Take off: Orange juice", "Yes, take it off"],
]

// These come with whether a colleague's pressing one of those bears on them. Canceling has its own
// test above.
const second_presses: List<(List<Text>, Bool?)> = [
  (["Accept this mix"], true),
  (["Accept: Butter"], false),
  (["Decline: Butter", "The price is too low"], false),
  (["Cancel trip", "Yes, cancel it"], none),
]

test "a dispatcher is stopped by a colleague's decision that bears on theirs, and never by their own"
    with scenarios, test_tabs {
  set_time_limit(3m)
  first = first_presses[each(0..first_presses.size)]
  (second, is_affected) = second_presses[each(0..second_presses.size)]
  is_own = each(true, false)
  is_stopped = not is_own and (is_affected else return)
  play(() => {
    dana = dispatcher()
    trip = busy_trip(dana, joined("ann"), joined("bo"))
    (tab, colleague) = (dana.open_tab("/trips/{trip}"), dispatcher("dev").open_tab("/trips/{trip}"))
    for button in first {
      (if is_own { tab } else { colleague }).click(button)
    }

    wait(3s)
    before = dana.send(Server.trips.one(trip))
    for button in second { tab.click(button) }
    expect (dana.send(Server.trips.one(trip)) == before) == is_stopped
    expect tab.screen().contains("has changed") == is_stopped
  })
}
