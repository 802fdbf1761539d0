// Names that are written from right to left, or that have unseen marks, and the lines around them.
import test_tabs { BrowserTab, css }
import server/scenarios { anonymous, checkpoint }
import ../share/plans { Place }
import ../share/reefer { Pallets }
import ./account { joined, mailed_code, signed_in }
import ./fixtures { accept, cancel, dispatcher, offer, plan, plan_via, post, stop, terms }
import ./main { play }
import ./people
import ./reset
import ./state { Goods, UserName }
import ./trips { Plan }

// Whether the first is drawn to the left of the second, on the same line.
fn is_left_of(tab: BrowserTab, first: Str, second: Str) -> Bool {
  (a, b) = (tab.bounding_box(first), tab.bounding_box(second))
  a.x + a.width <= b.x and (a.y - b.y).abs() < a.height / 2.0
}

test "a price is drawn whole, to the right of its goods" with scenarios, test_tabs {
  play(() => {
    (dana, ann) = (dispatcher(), joined("ann"))
    trip = post(dana, Plan { ..plan(destination: "אילת"), origin: "חיפה" })
    for offered in [
      terms("Milk \u{200f}000", price: 109),
      terms("Ham\u{61c}", price: 109),
      terms("لبن", price: 90),
      terms("Wine", low: 10, high: 15, price: 50),
    ] {
      _ = offer(ann, trip, offered)
    }

    tab = dana.open_tab("/trips/{trip}")
    expect tab.is_visible("Best-paying mix: $308")
    for list in [".suggestion ul", "#waiting > ul > :last-child .shut-out"] {
      lines = tab.texts(css("{list} li"))
      for row, (goods, price) in [("Milk 000", "$109"), ("Ham", "$109"), ("لبن", "$90")] {
        expect lines[row].starts_with("{goods}, {price} ")
        in_row: Text = "{list} > :nth-child({row + 1}) *"
        expect is_left_of(tab, css(in_row, text: goods), css(in_row, text: price))
      }
    }
  })
}

test "an arrow points from the origin to the destination" with scenarios, test_tabs {
  play(() => {
    dana = dispatcher()
    trip = post(dana, Plan { ..plan(destination: "אילת"), origin: "חיפה" })
    for (address, route) in [(Text("/"), ".row-link"), ("/trips/{trip}", "h1")] {
      tab = dana.open_tab(address)
      expect tab.texts(css(route)) == ["חיפה → אילת"]
      expect is_left_of(tab, css("{route} *", text: "חיפה"), css("{route} *", text: "אילת"))
    }

    expect dana.open_tab("/trips/{trip}").title()
      == "\u{200e}חיפה\u{200e} → \u{200e}אילת\u{200e} · Cold Enough"
    expect dana.open_tab("/trips/{post(dana)}").title() == "Fresno → Denver · Cold Enough"
  })
}

// ## Any name, on every screen

// Each is what's typed after a name's first letters, and what's left of it to see.
const endings: List<(Text, Text)> = [
  ("", ""),
  (" 3%", " 3%"),
  (" \u{200f}000\u{61c}\u{200e}", " 000"),
  ("\u{2069}\u{202e}!", "!"),
  ("\u{2067}\u{202b}1", "1"),
  ("\u{2029}ש\u{85}ש\u{1c}ש\nש", " ש ש ש ש"),
]

// A browser orders what's in a <bdi> by itself, and puts it in its line as one piece. So wherever
// a name is shown it has to be in one, and the pieces of each line have to run from left to right.
fn check_screen(tab: BrowserTab, names: [Text], lines: [Str]) {
  shown = tab.texts(css("body"))[0]
  for name in names {
    times_shown = shown.split_text(name.first_bytes(6)).size - 1
    expect tab.texts(css("bdi", text: name)).size == times_shown
  }

  for line in lines {
    pieces = tab.bounding_boxes(css("{line} bdi"))
    expect pieces.size > 1
    for i in 1..pieces.size { expect pieces[i - 1].x + pieces[i - 1].width <= pieces[i].x }
  }
}

test "no name of goods, a place or a person can reorder a line on any screen"
    with scenarios, test_tabs {
  set_time_limit(3m)
  (typed, seen) = endings[each(0..endings.size)]
  words = ["חיפה", "عكا", "يافا", "אילת", "חלב", "لبن", "דנה"]
  given = words.map(word => Place.of("{word}{typed}") else panic("that's short enough"))
  names = words.map(word => Text("{word}{seen}"))
  play(() => {
    (dana, since) = (dispatcher(), checkpoint())
    dana.send(Server.people.invite(UserName(given[6]), "ann@example.com", :shipper))
    anonymous().send(Server.reset.set_password(mailed_code("ann", since), "a-password"))
    stops = [stop(given[1], "2027-03-03T14:00:00Z"), stop(given[2], "2027-03-04T02:00:00Z")]
    trip =
      post(dana, plan_via(stops, direct: Plan { ..plan(destination: given[3]), origin: given[0] }))
    ann = signed_in("ann")
    accept(dana, [offer(ann, trip, terms(Goods(given[4])))])
    for pallets in [5, 6] {
      _ = offer(ann, trip, terms(Goods(given[5]), pallets: Pallets(pallets)))
    }

    desk = dana.open_tab("/trips/{trip}")
    desk.resize(2400, 1200)
    check_screen(desk, names, ["h1", "#aboard .stretch", "#aboard .shipper", ".suggestion li"])
    check_screen(desk, names, ["#waiting > ul > :first-child .shut-out li"])
    desk.click("People")
    check_screen(desk, names, [])

    dock = ann.open_tab("/")
    check_screen(dock, names, [".row-link", ".lines small"])
    dock.click("My loads")
    check_screen(dock, names, ["tbody tr:first-child"])
    dock.visit("/trips/{trip}")
    check_screen(dock, names, ["h1", ".load:first-child .stretch"])
    dock.click("Offer a load")
    check_screen(dock, [], ["dialog form > p"])

    cancel(dana, trip)
    desk.click("Past trips")
    check_screen(desk, names, [".row-link", ".lines small"])
  })
}
