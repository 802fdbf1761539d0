// Someone begins on a screen, something else happens, and then they press the button. If what
// happened bears on their decision, that press saves nothing, and they can look and press again. If
// it doesn't, they aren't stopped.
import calls { Edit, Seen }
import test_tabs { BrowserTab }
import server/scenarios { TestClient, wait }
import ./account { joined }
import ./decisions
import ./fixtures { accept, dispatcher, offer, offers_seen_by, plan, post, terms }
import ./main { play }
import ./offers
import ./trips { Plan }

// A page that hasn't heard of a change relies on the server to stop it, and one that has stops
// itself.
type Page = has_heard | is_behind

fn press(tab: BrowserTab, button: Str, page: Page, after: fn()) {
  if page is :is_behind {
    tab.set_network(:late_request(5s))
    tab.click(button)
    after()
    tab.set_network(:ok)
    wait(10s)
  } else {
    after()
    wait(3s)
    tab.click(button)
  }
}

fn change_plan(dana: TestClient, trip: Str, to: Plan) {
  _ = dana.send(Server.trips.update(trip, Edit.of(plan(), to)))
}

// ## A shipper sends an offer

type Sending = new | changed | after_decline | after_withdrawal
type ShipperNews = later | earlier | withdrawn | declined | roomier | rival_accepted

// Returns none if that can't happen.
table stops_shipper(sending: Sending, news: ShipperNews) -> Bool? {
  _        | :later or :earlier          => true
  _        | :roomier or :rival_accepted => false
  :changed | :withdrawn or :declined     => true
  _        | _                           => none
}

fn begin_offer(tab: BrowserTab, sending: Sending) {
  match sending {
    :new => {
      tab.click("Offer a load")
      tab.type("Goods", "Cheese")
      tab.type("Pallets", "3")
      tab.click("Chilled")
      tab.click("Neither")
    }
    :changed => tab.click("Change: Milk")
    :after_decline | :after_withdrawal => tab.click("Offer again: Milk")
  }

  tab.type("Price for the load ($)", "650")
}

test "a load only goes on offer for the trip, and from the status, that its shipper saw"
    with scenarios, test_tabs {
  set_time_limit(3m)
  sending = each(Sending.new, :changed, :after_decline, :after_withdrawal)
  news = each(ShipperNews.later, :earlier, :withdrawn, :declined, :roomier, :rival_accepted)
  page = each(Page.has_heard, :is_behind)
  is_stopped = stops_shipper(sending, news) else return
  play(() => {
    (dana, ann) = (dispatcher(), joined("ann"))
    trip = post(dana)
    milk = Seen.of(offer(ann, trip, terms("Milk")))
    if sending is :after_decline { dana.send(Server.decisions.decline(milk, :price)) }
    if sending is :after_withdrawal { ann.send(Server.offers.withdraw(milk)) }
    tab = ann.open_tab("/trips/{trip}")
    begin_offer(tab, sending)
    press(tab, "Send offer", page, () => match news {
      :later => change_plan(dana, trip, plan(departs: "2027-04-09T06:00:00Z"))
      :earlier => change_plan(dana, trip, plan(departs: "2027-03-03T05:59:00Z"))
      :withdrawn => ann.send(Server.offers.withdraw(milk))
      :declined => dana.send(Server.decisions.decline(milk, :fit))
      :roomier => change_plan(dana, trip, plan(spaces: 12))
      :rival_accepted => accept(dana, [offer(joined("bo"), trip, terms("Wine"))])
    })

    if is_stopped {
      expect count_sent(ann, trip) == 0 and tab.screen().contains("has changed")
      tab.click("Send offer")
    }

    expect count_sent(ann, trip) == 1
  })
}

fn count_sent(ann: TestClient, trip: Str) -> Int {
  offers_seen_by(ann, trip).count(seen => seen.terms.price == 650 and seen.status is :waiting)
}
