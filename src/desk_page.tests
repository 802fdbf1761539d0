// What a dispatcher does and sees on a trip's screen.
import test_tabs { BrowserTab, css }
import server/scenarios { anonymous, checkpoint, move_clock, wait }
import ./account { joined, mailed_code, signed_in }
import ./fixtures { accept, busy_trip, dispatcher, offer, post, revise, statuses, terms }
import ./main { play }
import ./offers { Terms }
import ./page_fixtures { shut_out_by }
import ./people { invited }
import ./reset
import ./state { Goods, UserName }

fn goods_in(tab: BrowserTab, list: Str) -> List<Text> { tab.texts(css("#{list} h3")) }

fn summary(tab: BrowserTab) -> List<Text> { tab.texts(css(".summary dd:first-of-type")) }

test "each offer says what it would leave, and which others it would shut out"
    with scenarios, test_tabs {
  play(() => {
    dana = dispatcher()
    tab = dana.open_tab("/trips/{busy_trip(dana, joined("ann"), joined("bo"))}")
    expect summary(tab) == ["0 to 10 °C", "9 of 12", "Any", "$620"]
    expect goods_in(tab, "waiting") == ["Butter", "Onions", "Wine", "Eggs", "Tulips"]
    expect tab.texts(css("#waiting .shipper"))
      == ["ann", "bo", "bo", "ann", "bo"].map(name => "{name} ({name}@example.com)")
    expect tab.texts(css(".leaves")) == [
      "Leaves 0 to 4 °C and 5 spaces.",
      "Leaves 0 to 5 °C and 4 spaces.",
      "Leaves 8 to 10 °C and 6 spaces.",
      "Leaves 3 to 7 °C and 6 spaces.",
      "Leaves 1 to 8 °C and 7 spaces.",
    ]
    expect shut_out_by(tab, 1) == ["Onions, $1,100 (odor)", "Wine, $750 (temperature)"]
    expect shut_out_by(tab, 2)
      == ["Butter, $980 (odor)", "Wine, $750 (temperature)", "Eggs, $540 (odor)"]
    expect shut_out_by(tab, 3).size == 3 and shut_out_by(tab, 5).is_empty()
    expect tab.texts(css("#blocked .verdict"))
      == ["It needs −25 to −18 °C, and the trailer has to stay at 0 to 10 °C."]

    tab.hover(css("#waiting h3", text: "Butter"))
    expect tab.texts(css(".dimmed h3")) == ["Onions", "Wine"]

    // The scale is the 51 degrees from −30 to 20, and Butter would leave five of them.
    expect tab.attribute(css("#aboard .preview"), "style") == "left: 58.82%; width: 9.8%;"
  })
}

test "accepting a load shuts others out, until it's taken off" with scenarios, test_tabs {
  play(() => {
    dana = dispatcher()
    tab = dana.open_tab("/trips/{busy_trip(dana, joined("ann"), joined("bo"))}")
    tab.click("Accept: Onions")
    expect summary(tab) == ["0 to 5 °C", "4 of 12", "No absorbers", "$1,720"]
    expect goods_in(tab, "aboard") == ["Orange juice", "Onions"]
      and goods_in(tab, "waiting") == ["Tulips"]
    expect goods_in(tab, "blocked") == ["Butter", "Wine", "Eggs", "Ice cream"]
    expect tab.is_visible("It absorbs odors, and goods on board give them off.")
    expect not tab.is_visible("Accept: Butter")

    tab.click("Decline: Wine")
    tab.click("It doesn't suit this trip's load")
    tab.click("Take off: Onions")
    tab.click("Yes, take it off")
    expect goods_in(tab, "waiting") == ["Butter", "Onions", "Eggs", "Tulips"]
    expect goods_in(tab, "closed") == ["Wine"] and summary(tab)[0] == "0 to 10 °C"
  })
}

test "a row has all of an offer, and the gauges follow what's accepted" with scenarios, test_tabs {
  play(() => {
    dana = dispatcher()
    trip = post(dana)
    leeks = terms("Leeks", pallets: 3, low: 0, high: 4, odor: :gives)
    _ = offer(joined("ann"), trip, Terms { ..leeks, note: "Dock 4, before noon" })
    tab = dana.open_tab("/trips/{trip}")
    expect tab.texts(css(".needs > span, .load .note, .price"))
      == ["0 to 4 °C", "3 pallets", "Gives off odors", "Dock 4, before noon", "$500"]
    expect tab.texts(css(".shipper")) == ["ann (ann@example.com)"]

    tab.click("Accept: Leeks")
    expect tab.count(css(".floor > span")) == 10 and tab.count(css(".floor > .taken")) == 3

    // The scale has 61 degrees, of which 30 are below 0.
    expect tab.attribute(css(".thermometer > span"), "style") == "left: 49.18%; width: 8.2%;"
  })
}

test "two shippers who give the same name can be told apart without a mouse"
    with scenarios, test_tabs {
  play(() => {
    (dana, since) = (dispatcher(), checkpoint())
    trip = post(dana)
    dana.send(Server.people.invite("ann", "mallory@example.com", :shipper))
    anonymous().send(Server.reset.set_password(mailed_code("mallory", since), "a-password"))
    for shipper in [joined("ann"), signed_in("mallory")] { _ = offer(shipper, trip, terms("Milk")) }
    expect dana.open_tab("/trips/{trip}").texts(css("#waiting .shipper"))
      == ["ann (ann@example.com)", "ann (mallory@example.com)"]
  })
}

test "wherever a dispatcher is given a shipper's name, the address is in plain sight"
    with scenarios, test_tabs {
  play(() => {
    dana = dispatcher()
    tab = dana.open_tab("/trips/{busy_trip(dana, joined("zelda"), joined("zeno"))}")
    tab.click("Decline: Wine")
    tab.click("The price is too low")
    for list in ["#aboard", ".suggestion", "#waiting", "#blocked", "#closed"] {
      expect tab.has_text(css(list), "@example.com")
    }

    for name in ["zelda", "zeno"] {
      rest = tab.texts(css("main"))[0].replace("{name} ({name}@example.com)", "")
      expect not rest.contains(name)
    }
  })
}

test "the best-paying mix is suggested, and accepted in one press" with scenarios, test_tabs {
  play(() => {
    dana = dispatcher()
    tab = dana.open_tab("/trips/{busy_trip(dana, joined("ann"), joined("bo"))}")

    // Onions pay the most, but with Tulips they only come to $1,510.
    expect tab.texts(css(".suggestion h2, .suggestion li, .suggestion p")) == [
      "Best-paying mix: $1,930",
      "Butter, $980 from ann (ann@example.com)",
      "Eggs, $540 from ann (ann@example.com)",
      "Tulips, $410 from bo (bo@example.com)",
      "Would leave 3 to 4 °C and no spaces.",
    ]
    tab.click("Accept this mix")
    expect summary(tab) == ["3 to 4 °C", "0 of 12", "No givers", "$2,550"]
    expect not tab.is_visible("Accept this mix")
      and tab.is_visible("No offers that fit are waiting.")
  })
}

test "a dispatcher accepts one load, and then the mix that's left" with scenarios, test_tabs {
  play(() => {
    dana = dispatcher()
    tab = dana.open_tab("/trips/{busy_trip(dana, joined("ann"), joined("bo"))}")
    tab.click("Accept: Tulips")
    tab.click("Accept this mix")
    expect goods_in(tab, "aboard") == ["Orange juice", "Butter", "Eggs", "Tulips"]
  })
}

// U+202E has a browser draw the rest of its line backward, so that $109 reads as 901$.
test "a shipper's goods can't turn their price around" with scenarios, test_tabs {
  play(() => {
    (dana, ann) = (dispatcher(), joined("ann"))
    trip = post(dana)
    _ = (offer(ann, trip, terms("Milk\u{202e}", price: 109)), offer(ann, trip, terms("Ham")))
    expect dana.open_tab("/trips/{trip}").texts(css(".suggestion li"))[0].starts_with("Milk, $109")
  })
}

test "nothing that a shipper types changes the direction of a dispatcher's text"
    with scenarios, test_tabs {
  set_time_limit(2m)

  // These are all of Unicode's embeddings, overrides and isolates.
  mark = Char(each(0x202a, 0x202b, 0x202c, 0x202d, 0x202e, 0x2066, 0x2067, 0x2068, 0x2069))
  play(() => {
    (dana, since) = (dispatcher(), checkpoint())
    name = UserName.of("Ann{mark}") else panic("that's short enough")
    dana.send(Server.people.invite(name, "ann@example.com", :shipper))
    anonymous().send(Server.reset.set_password(mailed_code("ann", since), "a-password"))
    (trip, ann) = (post(dana), signed_in("ann"))
    made = ["חלב", "Ham"].map(goods => {
      offer(ann, trip, terms(Goods.of("{goods}{mark}") else panic("so is that"), pallets: 6))
    })

    tab = dana.open_tab("/trips/{trip}")
    var screens = tab.texts(css("body"))
    tab.click(css("#waiting > ul > :first-child .accept"))
    tab.click(css("#aboard button"))
    screens.append(tab.texts(css("body")))
    for refused in made {
      expect accept(dana, [refused]) fails e and not e.message.contains("{mark}")
    }

    screens.append(dana.open_tab("/people").texts(css("body")))
    expect screens.all(text => not text.contains("{mark}"))
    expect screens[0].contains("חלב, $500") and screens[2].contains("Ann (ann@example.com)")
  })
}

test "an offer that would take another's spaces says so" with scenarios, test_tabs {
  play(() => {
    (dana, ann) = (dispatcher(), joined("ann"))
    trip = post(dana)
    for offered in [terms("Milk", pallets: 6), terms("Ham", pallets: 5), terms("Jam", pallets: 4)] {
      _ = offer(ann, trip, offered)
    }

    tab = dana.open_tab("/trips/{trip}")
    expect tab.is_visible("No loads have been accepted.")
    expect shut_out_by(tab, 1) == ["Ham, $500 (space)"] and shut_out_by(tab, 3).is_empty()
  })
}

test "a long list of offers that would be shut out opens on request" with scenarios, test_tabs {
  play(() => {
    (dana, ann) = (dispatcher(), joined("ann"))
    trip = post(dana)
    _ = offer(ann, trip, terms("Onions", odor: :gives))
    for _ in 0..6 { _ = offer(ann, trip, terms("Eggs", odor: :absorbs)) }
    tab = dana.open_tab("/trips/{trip}")
    expect tab.is_visible("Shuts out 6 offers:") and shut_out_by(tab, 1).size == 4
    tab.click("Show 2 more")
    expect shut_out_by(tab, 1).size == 6
  })
}

test "a dispatcher whose Accept arrives second is told why it's refused" with scenarios, test_tabs {
  play(() => {
    (dana, dev) = (dispatcher("dana"), dispatcher("dev"))
    trip = busy_trip(dana, joined("ann"), joined("bo"))
    (first, second) = (dana.open_tab("/trips/{trip}"), dev.open_tab("/trips/{trip}"))
    second.set_network(:late_request(3s))
    second.click("Accept: Butter")
    first.click("Accept: Onions")
    second.set_network(:ok)
    wait(10s)
    expect second.screen().contains("“Butter” can't go on board. It absorbs odors")
    expect goods_in(second, "aboard") == ["Orange juice", "Onions"]
  })
}

test "Accept is stopped once if the price has just changed" with scenarios, test_tabs {
  play(() => {
    (dana, ann) = (dispatcher(), joined("ann"))
    trip = post(dana)
    milk = offer(ann, trip, terms("Milk"))
    tab = dana.open_tab("/trips/{trip}")
    revise(ann, trip, milk, terms("Milk", price: 5))
    wait(3s)
    tab.click("Accept: Milk")
    expect tab.screen().contains("has changed") and statuses(ann, trip) == [:waiting]
    tab.click("Accept: Milk")
    expect summary(tab)[3] == "$5"
  })
}

test "a shipper who is made a dispatcher can accept her own offer, and has no button to change it"
    with scenarios, test_tabs {
  play(() => {
    (trip, (ann, ann_id)) = (post(dispatcher()), invited("ann"))
    _ = offer(ann, trip, terms("Milk"))
    signed_in("admin").send(Server.people.set_role(ann_id, :dispatcher))
    tab = signed_in("ann").open_tab("/trips/{trip}")
    for button in ["Offer a load", "Change: Milk", "Withdraw: Milk"] {
      expect not tab.is_visible(button)
    }

    tab.click("Accept: Milk")
    expect goods_in(tab, "aboard") == ["Milk"]
  })
}

test "a trip that has left shows what went, with nothing to press" with scenarios, test_tabs {
  play(() => {
    dana = dispatcher()
    trip = busy_trip(dana, joined("ann"), joined("bo"))
    move_clock(45h)
    tab = dana.open_tab("/trips/{trip}")
    expect goods_in(tab, "aboard") == ["Orange juice"] and goods_in(tab, "closed").size == 6
    expect tab.count(css("main button")) == 0
  })
}
