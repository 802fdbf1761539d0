// A shipper swaps their terms just as a dispatcher goes to press Accept.
import random
import test_tabs { BrowserTab, css }
import server/scenarios { TestClient, wait }
import ./account { joined }
import ./fixtures {
  accept, decline, dispatcher, offer, offers_seen_by, plan, post, revise, terms, withdraw,
}
import ./main { play }
import ./offers { Offer }
import ./state { Dollars, Goods, Price }

const cheap_milk = terms("Milk", price: 100)

fn withdraw_and_offer_for_less(ann: TestClient, trip: Str, milk: Offer, is_new: Bool) {
  withdraw(ann, milk)
  wait(500ms)
  if is_new {
    _ = offer(ann, trip, cheap_milk)
  } else {
    revise(ann, trip, Offer { ..milk, status: :withdrawn }, cheap_milk)
  }
}

fn on_board(dana: TestClient, trip: Str) -> List<Text> {
  offers_seen_by(dana, trip)
    .filter(seen => seen.status is :accepted)
    .map(seen => "{seen.terms.goods} {seen.terms.price}")
}

// This looks more often than `becomes_true`, so that a wait can be counted from the change's draw.
fn soon_shows(is_shown: fn() -> Bool) -> Bool {
  for _ in 0..100 {
    if is_shown() { return true }
    wait(10ms)
  }

  false
}

fn is_told(tab: BrowserTab) -> Bool { tab.screen().contains("has changed") }

test "Accept is stopped if the load was withdrawn and has just come back for less"
    with scenarios, test_tabs {
  is_new = each(false, true)
  play(() => {
    (dana, ann) = (dispatcher(), joined("ann"))
    trip = post(dana)
    milk = offer(ann, trip, terms("Milk", price: 900))
    tab = dana.open_tab("/trips/{trip}")
    tab.hover("Accept: Milk")
    withdraw_and_offer_for_less(ann, trip, milk, is_new)
    expect soon_shows(() => tab.texts(css("#waiting .price")) == ["$100"])
    wait(100ms)
    tab.click("Accept: Milk")
    expect on_board(dana, trip).is_empty() and is_told(tab)
    wait(3s)
    tab.click("Accept: Milk")
    expect on_board(dana, trip) == ["Milk 100.00"] and not is_told(tab)
  })
}

test "so is a mix that has it" with scenarios, test_tabs {
  is_new = each(false, true)
  play(() => {
    (dana, ann) = (dispatcher(), joined("ann"))
    trip = post(dana)
    _ = offer(joined("bo"), trip, terms("Juice", price: 200))
    milk = offer(ann, trip, terms("Milk", price: 900))
    tab = dana.open_tab("/trips/{trip}")
    tab.hover("Accept this mix")
    withdraw_and_offer_for_less(ann, trip, milk, is_new)
    expect soon_shows(() => tab.is_visible("Best-paying mix: $300"))
    wait(100ms)
    tab.click("Accept this mix")
    expect on_board(dana, trip).is_empty() and is_told(tab)
    wait(3s)
    tab.click("Accept this mix")
    expect on_board(dana, trip) == ["Juice 200.00", "Milk 100.00"] and not is_told(tab)
  })
}

// ## Any way of doing it

// In the last three, the cheap offer has long been somewhere else on the screen.
type Swap = changed | offered_again | offered_anew | after_decline | slid_up | no_longer_shut_out

test "however a cheap load gets under the pointer, the press is stopped for two seconds"
    with scenarios, test_tabs {
  set_time_limit(4m)
  swap = Swap.all[each(0..Swap.all.size)]
  (button, rivals) = each(("Accept: Milk", 0), ("Accept this mix", 1), ("Accept this mix", 2))
  play(() => {
    (dana, ann, bo) = (dispatcher(), joined("ann"), joined("bo"))
    trip = post(dana)
    for _ in 0..rivals { _ = offer(bo, trip, terms("Juice", pallets: 1, price: 200)) }
    dear = offer(ann, trip, terms("Cream", pallets: 5, price: 900))
    cheap = terms("Milk", pallets: 6, odor: :absorbs, price: 100)
    if swap is :after_decline | :slid_up | :no_longer_shut_out { _ = offer(ann, trip, cheap) }
    if swap is :after_decline { decline(dana, newest(ann, trip), :price) }

    spare = newest(ann, trip)
    if swap is :no_longer_shut_out {
      accept(dana, [offer(ann, trip, terms("Leeks", odor: :gives))])
    }

    tab = dana.open_tab("/trips/{trip}")
    wait(5s)

    if swap is not :changed { withdraw(ann, dear) }
    if swap is not :slid_up { wait(3s) }
    match swap {
      :changed => revise(ann, trip, dear, cheap)
      :offered_again => revise(ann, trip, newest(ann, trip), cheap)
      :offered_anew => _ = offer(ann, trip, cheap)
      :after_decline => revise(ann, trip, spare, cheap)
      :slid_up => {}
      :no_longer_shut_out => withdraw(ann, newest(ann, trip))
    }

    expect soon_shows(() => tab.texts(css("#waiting h3"))[rivals..] == ["Milk"])
    for delay in [100ms, 1700ms] {
      wait(delay)
      tab.click(button)
      expect on_board(dana, trip).is_empty() and is_told(tab)
    }

    wait(400ms)
    tab.click(button)
    expect on_board(dana, trip).size == rivals + 1 and not is_told(tab)
  })
}

fn newest(shipper: TestClient, trip: Str) -> Offer {
  copy (offers_seen_by(shipper, trip).last() else panic("they've made one"))
}

test "going Back to a trip doesn't hide a swap that was made meanwhile" with scenarios, test_tabs {
  play(() => {
    (dana, ann) = (dispatcher(), joined("ann"))
    trip = post(dana)
    milk = offer(ann, trip, terms("Milk", price: 900))
    tab = dana.open_tab("/trips/{trip}")
    tab.click("Board")
    withdraw_and_offer_for_less(ann, trip, milk, true)
    wait(5s)
    tab.back()
    expect soon_shows(() => tab.texts(css("#waiting .price")) == ["$100"])
    wait(100ms)
    tab.click("Accept: Milk")
    expect on_board(dana, trip).is_empty() and is_told(tab)
  })
}

// Each of these is one offer's goods, with how long ago its shipper last sent it.
type Ages = Map<Text, Duration>

fn pass(edit ages: Ages, time: Duration) {
  wait(time)
  for goods in ages.keys() { ages[goods] = ages[goods] + time }
}

test "whatever shippers do, no load goes on board until its terms have been shown for two seconds"
    with scenarios, test_tabs {
  set_time_limit(4m)
  seed = each(0..6)
  play(() => {
    (dana, shippers) = (dispatcher(), [joined("ann"), joined("bo")])
    trip = post(dana, plan(spaces: 66))
    tab = dana.open_tab("/trips/{trip}")
    var rng = random.new(u64(seed)), ages = Ages()
    for step in 0..24 {
      shipper = shippers[rng.below(2)]
      open = offers_seen_by(shipper, trip).filter(seen => seen.status is not :accepted)
      goods = Goods.of("Load {step}") else panic("that's short enough")
      sent = terms(goods, pallets: 1, price: Price(Dollars(900 - step)))
      ages[goods] = 0s
      match open.get(rng.below(open.size + 1)) {
        some(chosen) if chosen.status is :waiting and rng.below(2) == 0 => withdraw(shipper, chosen)
        some(chosen) => revise(shipper, trip, chosen, sent)
        none => _ = offer(shipper, trip, sent)
      }

      pass(edit ages, [200ms, 600ms, 1500ms, 3s][rng.below(4)])
      rows = tab.texts(css("#waiting h3"))
      if rows.is_empty() or rng.below(2) == 0 { continue }

      is_mix = rows.size > 1 and rng.below(3) == 0
      pressed = if is_mix { rows } else { [copy rows[rng.below(rows.size)]] }
      button: Text = if is_mix { "Accept this mix" } else { "Accept: {pressed[0]}" }
      count = on_board(dana, trip).size
      tab.click(button)
      if on_board(dana, trip).size > count {
        expect pressed.all(name => ages[name] >= 2s)
      } else {
        // Once she has been told, and has had time to look, she isn't stopped again.
        expect is_told(tab)
        pass(edit ages, 3s)
        tab.click(button)
      }

      expect on_board(dana, trip).size == count + pressed.size
      pass(edit ages, 600ms)
    }
  })
}

// ## Presses that go through

test "a shipper can't keep a rival's load from being accepted" with scenarios, test_tabs {
  play(() => {
    (dana, ann) = (dispatcher(), joined("ann"))
    trip = post(dana)
    milk = offer(ann, trip, terms("Milk", price: 900))
    _ = offer(joined("bo"), trip, terms("Juice", price: 200))
    tab = dana.open_tab("/trips/{trip}")
    withdraw_and_offer_for_less(ann, trip, milk, false)
    wait(1s)
    tab.click("Accept: Juice")
    expect on_board(dana, trip) == ["Juice 200.00"]
  })
}

test "a dispatcher's own decisions don't hold up their next press" with scenarios, test_tabs {
  play(() => {
    (dana, ann) = (dispatcher(), joined("ann"))
    trip = post(dana)
    accept(dana, [offer(ann, trip, terms("Wine", low: 10, high: 15))])
    for goods in [Goods("Milk"), "Ham", "Eggs", "Jam"] { _ = offer(ann, trip, terms(goods)) }
    tab = dana.open_tab("/trips/{trip}")
    for button in [
      "Take off: Wine", "Yes, take it off", "Accept: Milk", "Accept: Ham", "Accept this mix",
    ] {
      tab.click(button)
    }

    expect on_board(dana, trip).size == 4
  })
}

test "a stopped press leaves the keyboard on its button" with scenarios, test_tabs {
  play(() => {
    (dana, ann) = (dispatcher(), joined("ann"))
    trip = post(dana)
    milk = offer(ann, trip, terms("Milk", price: 900))
    tab = dana.open_tab("/trips/{trip}")
    tab.focus("Accept: Milk")
    revise(ann, trip, milk, cheap_milk)
    wait(1s)
    tab.press("enter")
    expect on_board(dana, trip).is_empty() and is_told(tab)
    wait(3s)
    tab.press("enter")
    expect on_board(dana, trip) == ["Milk 100.00"]
  })
}
