// The example in README.md, step by step.
import test_tabs { css, open_tab }
import server/scenarios { wait }
import ./account { join_by_form, sign_in_by_form }
import ./main { play }
import ./page_fixtures { fill_in_offer, fill_in_trip, shut_out_by }

test "the README's example shows what it says" with scenarios, test_tabs {
  play(() => {
    desk = open_tab("/")
    sign_in_by_form(desk, "admin", "a-password")
    fill_in_trip(desk, to: "Denver", spaces: 10)
    desk.click("Post trip")

    dock = open_tab("/", browser: "private")
    join_by_form(dock, "ann")
    dock.click("Fresno → Denver")
    fill_in_offer(dock, "Milk", pallets: 4, price: "600", range: :preset("Chilled"))
    dock.click("Send offer")
    fill_in_offer(dock, "Ice cream", pallets: 3, price: "900", range: :preset("Frozen"))
    dock.click("Send offer")

    wait(3s)
    expect desk.texts(css("#waiting h3")) == ["Milk", "Ice cream"]
    expect desk.texts(css("#waiting .warning"))[0] == "Shuts out 1 offer:"
    expect shut_out_by(desk, 1) == ["Ice cream, $900 (temperature)"]
    desk.click("Accept: Milk")

    wait(1s)
    for tab in [desk, dock] {
      expect tab.texts(css(".summary dd:first-of-type"))[..2] == ["0 to 4 °C", "6 of 10"]
    }

    expect desk.texts(css("#blocked :is(h3, .verdict)"))
      == ["Ice cream", "It needs −25 to −18 °C, and the trailer has to stay at 0 to 4 °C."]
  })
}
