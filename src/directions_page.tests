// Names that are written from right to left, or that have unseen marks, and the lines around them.
import test_tabs { BrowserTab, css }
import server/scenarios
import ./account { joined }
import ./fixtures { dispatcher, offer, plan, post, terms }
import ./main { play }
import ./trips { Plan }

// Whether the first is drawn to the left of the second, on the same line.
fn is_left_of(tab: BrowserTab, first: Str, second: Str) -> Bool {
  (a, b) = (tab.bounding_box(first), tab.bounding_box(second))
  a.x + a.width <= b.x and (a.y - b.y).abs() < a.height / 2.0
}

test "a price is drawn whole, to the right of its goods" with scenarios, test_tabs {
  play(() => {
    (dana, ann) = (dispatcher(), joined("ann"))
    trip = post(dana, Plan { ..plan(destination: "אילת"), origin: "חיפה" })
    for offered in [
      terms("Milk \u{200f}000", price: 109),
      terms("Ham\u{61c}", price: 109),
      terms("لبن", price: 90),
      terms("Wine", low: 10, high: 15, price: 50),
    ] {
      _ = offer(ann, trip, offered)
    }

    tab = dana.open_tab("/trips/{trip}")
    expect tab.is_visible("Best-paying mix: $308")
    for list in [".suggestion ul", "#waiting > ul > :last-child .shut-out"] {
      lines = tab.texts(css("{list} li"))
      for row, (goods, price) in [("Milk 000", "$109"), ("Ham", "$109"), ("لبن", "$90")] {
        expect lines[row].starts_with("{goods}, {price} ")
        in_row: Text = "{list} > :nth-child({row + 1}) *"
        expect is_left_of(tab, css(in_row, text: goods), css(in_row, text: price))
      }
    }
  })
}

test "an arrow points from the origin to the destination" with scenarios, test_tabs {
  play(() => {
    dana = dispatcher()
    trip = post(dana, Plan { ..plan(destination: "אילת"), origin: "חיפה" })
    for (address, route) in [(Text("/"), ".row-link"), ("/trips/{trip}", "h1")] {
      tab = dana.open_tab(address)
      expect tab.texts(css(route)) == ["חיפה → אילת"]
      expect is_left_of(tab, css("{route} *", text: "חיפה"), css("{route} *", text: "אילת"))
    }
  })
}
