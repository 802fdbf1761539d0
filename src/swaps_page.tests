// A shipper swaps their terms just as a dispatcher goes to press Accept.
import calls { Seen }
import test_tabs { BrowserTab, css }
import server/scenarios { becomes_true, TestClient, wait }
import ./account { joined }
import ./fixtures { dispatcher, offer, offers_seen_by, post, revise, terms }
import ./main { play }
import ./offers { Offer }

const cheap_milk = terms("Milk", price: 100)

fn withdraw(shipper: TestClient, made: Offer) {
  shipper.send(Server.offers.withdraw(Seen.of(made)))
}

fn withdraw_and_offer_for_less(ann: TestClient, trip: Str, milk: Offer, is_new: Bool) {
  withdraw(ann, milk)
  wait(500ms)
  if is_new {
    _ = offer(ann, trip, cheap_milk)
  } else {
    revise(ann, trip, Offer { ..milk, status: :withdrawn }, cheap_milk)
  }
}

fn on_board(dana: TestClient, trip: Str) -> List<Text> {
  offers_seen_by(dana, trip)
    .filter(seen => seen.status is :accepted)
    .map(seen => "{seen.terms.goods} {seen.terms.price}")
}

fn is_told(tab: BrowserTab) -> Bool { tab.screen().contains("has changed") }

test "Accept is stopped if the load was withdrawn and has just come back for less"
    with scenarios, test_tabs {
  is_new = each(false, true)
  play(() => {
    (dana, ann) = (dispatcher(), joined("ann"))
    trip = post(dana)
    milk = offer(ann, trip, terms("Milk", price: 900))
    tab = dana.open_tab("/trips/{trip}")
    tab.hover("Accept: Milk")
    withdraw_and_offer_for_less(ann, trip, milk, is_new)
    expect becomes_true(1s, () => tab.texts(css("#waiting .price")) == ["$100"])
    wait(100ms)
    tab.click("Accept: Milk")
    expect on_board(dana, trip).is_empty() and is_told(tab)
    wait(3s)
    tab.click("Accept: Milk")
    expect on_board(dana, trip) == ["Milk 100.00"] and not is_told(tab)
  })
}

test "so is a mix that has it" with scenarios, test_tabs {
  is_new = each(false, true)
  play(() => {
    (dana, ann) = (dispatcher(), joined("ann"))
    trip = post(dana)
    _ = offer(joined("bo"), trip, terms("Juice", price: 200))
    milk = offer(ann, trip, terms("Milk", price: 900))
    tab = dana.open_tab("/trips/{trip}")
    tab.hover("Accept this mix")
    withdraw_and_offer_for_less(ann, trip, milk, is_new)
    expect becomes_true(1s, () => tab.is_visible("Best-paying mix: $300"))
    wait(100ms)
    tab.click("Accept this mix")
    expect on_board(dana, trip).is_empty() and is_told(tab)
    wait(3s)
    tab.click("Accept this mix")
    expect on_board(dana, trip) == ["Juice 200.00", "Milk 100.00"] and not is_told(tab)
  })
}
