// Goods that both give off odors and absorb them, as apples do.
import tasks
import test_tabs { css }
import server/scenarios { power_loss, start }
import ../share/reefer { Odor }
import ./account { joined }
import ./fixtures {
  accept, as_accepted, change_plan, dispatcher, goes_through, grocers_offers, offer, plan, post,
  saved_plan, statuses, take_off, terms,
}
import ./main { play }

test "only juice can join apples, and anything can go on once they're off" with scenarios {
  play(() => {
    dana = dispatcher()
    trip = post(dana)
    made = grocers_offers(joined("ann"), trip)
    accept(dana, [made[0]])
    power_loss()
    start([])
    expect made[1..].map(it => goes_through(() => accept(dana, [copy it])))
      == [false, false, false, true]

    take_off(dana, as_accepted(made[0]))
    take_off(dana, as_accepted(made[4]))
    for next in made {
      accept(dana, [copy next])
      take_off(dana, as_accepted(next))
    }
  })
}

const it_gives = "It gives off odors, and goods on board absorb them."
const it_absorbs = "It absorbs odors, and goods on board give them off."
const it_does_both = "It gives off odors and absorbs them, and so do goods on board."

// Returns none if they can ride together.
table refusal_for(on_board: Odor, joining: Odor) -> Str? {
  :both    | :both    => it_does_both
  :both    | :gives   => it_gives
  :both    | :absorbs => it_absorbs
  :gives   | :both    => it_absorbs
  :gives   | :absorbs => it_absorbs
  :absorbs | :both    => it_gives
  :absorbs | :gives   => it_gives
  _        | _        => none
}

test "each odor is refused beside each other in words that are true of both" with scenarios {
  is_own_freight = each(true, false)
  play(() => {
    (dana, ann) = (dispatcher(), joined("ann"))
    for on_board in Odor.all {
      for joining in Odor.all {
        trip = post(dana, plan(odor: if is_own_freight { on_board } else { :neutral }))
        if not is_own_freight {
          accept(dana, [offer(ann, trip, terms("Ham", odor: on_board))])
        }

        jam = offer(ann, trip, terms("Jam", odor: joining))
        if refusal_for(on_board, joining) is some(why) {
          expect accept(dana, [jam]) fails e and e.message == "“Jam” can't go on board. {why}"
        } else {
          accept(dana, [jam])
        }
      }
    }
  })
}

test "a trip's own freight can't take on an odor beside apples, and can beside juice"
    with scenarios {
  edited = plan(odor: each(Odor.gives, :absorbs, :both))
  play(() => {
    (dana, ann) = (dispatcher(), joined("ann"))
    (with_apples, with_juice) = (post(dana), post(dana))
    accept(dana, [offer(ann, with_apples, terms("Apples", odor: :both))])
    accept(dana, [offer(ann, with_juice, terms("Juice"))])
    expect change_plan(dana, with_apples, edited) fails e
      and e.message.starts_with("That temperature range or odor wouldn't suit")
    change_plan(dana, with_juice, edited)
    expect saved_plan(dana, with_apples) == plan()
    expect saved_plan(dana, with_juice) == edited
  })
}

test "of apples and pears that are accepted at once, just one goes on board" with scenarios {
  set_time_limit(2m)
  play(() => {
    (deciders, ann) = ([dispatcher("dana"), dispatcher("dev")], joined("ann"))
    trip = post(deciders[0])
    made = grocers_offers(ann, trip)
    expect not goes_through(() => accept(deciders[0], made[..2]))
    went_on = simulate(only: [], () => {
      tasks.map_index(2, i => goes_through(() => accept(deciders[i], [made[i]])))
    })

    expect went_on[0] != went_on[1]
    expect statuses(ann, trip)[..2].map(status => status is :accepted) == went_on
  })
}

// ## On the page

test "apples shut out all but juice, and are suggested with it" with scenarios, test_tabs {
  play(() => {
    dana = dispatcher()
    trip = post(dana)
    _ = grocers_offers(joined("ann"), trip)
    tab = dana.open_tab("/trips/{trip}")
    expect tab.texts(css("#waiting .needs .badge")) == [
      "Gives off and absorbs odors",
      "Gives off and absorbs odors",
      "Absorbs odors",
      "Gives off odors",
    ]
    expect tab.texts(css("#waiting > ul > :first-child .shut-out li"))
      == ["Pears, $600 (odor)", "Butter, $500 (odor)", "Onions, $400 (odor)"]
    expect tab.texts(css(".suggestion h2, .suggestion li")) == [
      "Best-paying mix: $900",
      "Apples, $700 from ann (ann@example.com)",
      "Juice, $200 from ann (ann@example.com)",
    ]

    tab.click("Accept: Apples")
    expect tab.texts(css("#waiting h3")) == ["Juice"]
    expect tab.texts(css("#blocked .verdict")) == [it_does_both, it_absorbs, it_gives]
    expect tab.texts(css(".summary > :nth-child(3) dd"))
      == ["No givers or absorbers", "Goods on board give off and absorb odors"]

    tab.click("Take off: Apples")
    tab.click("Yes, take it off")
    expect tab.count(css("#waiting .accept")) == 5 and tab.is_visible("Nothing on board minds")
  })
}

test "Both can be chosen for the carrier's own freight, and for a load" with scenarios, test_tabs {
  play(() => {
    (dana, ann) = (dispatcher(), joined("ann"))
    trip = post(dana)
    desk = dana.open_tab("/trips/{trip}")
    desk.click("Edit trip")
    desk.click("Both")
    desk.click("Save")
    expect saved_plan(dana, trip) == plan(odor: :both)

    _ = offer(ann, trip, terms("Apples"))
    dock = ann.open_tab("/trips/{trip}")
    expect dock.is_visible("No givers or absorbers")
    dock.click("Change: Apples")
    expect dock.has_text(css("dialog"), "Apples do both.")
    dock.click("Both")
    dock.click("Send offer")
    expect dock.texts(css(".needs .badge, .load > .verdict"))
      == ["Gives off and absorbs odors", "It can't be accepted as things stand. {it_does_both}"]
  })
}
