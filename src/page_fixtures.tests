// Fills in the page's forms, and reads its lists. Each `fill_in` opens a form and leaves it unsent.
import test_tabs { BrowserTab, css }

// A range is given by pressing a preset's button, or by typing the lowest and the highest.
pub type RangeEntry = preset(Text) | typed(Text, Text)

// `odor` is a choice's label, or none to leave it unanswered.
pub fn fill_in_offer(
  tab: BrowserTab,
  goods: Str,
  pallets: Int = 2,
  price: Str = "500",
  range: RangeEntry = :preset("Chilled"),
  odor: Str? = "Neither",
) {
  tab.click("Offer a load")
  tab.type("Goods", goods)
  tab.type("Pallets", "{pallets}")
  tab.type("Price for the load ($)", price)
  enter_range(tab, range)
  if odor is some(label) { tab.click(label) }
}

// It leaves Fresno on March 4 at 06:30.
pub fn fill_in_trip(tab: BrowserTab, to: Str = "Denver", spaces: Int = 10) {
  tab.click("Post a trip")
  tab.type("From", "Fresno")
  tab.type("To", to)
  tab.type("Leaves", "2027-03-04T06:30")
  tab.type("Spare pallet spaces", "{spaces}")
}

pub fn fill_in_search(
  tab: BrowserTab,
  from: Str = "",
  to: Str = "",
  pallets: Int = 2,
  low: Int = 0,
  high: Int = 4,
  odor: Str = "Neither",
) {
  tab.click("Find room for a load")
  tab.type("From", from)
  tab.type("To", to)
  tab.type("Pallets", "{pallets}")
  enter_range(tab, :typed("{low}", "{high}"))
  tab.click(odor)
}

fn enter_range(tab: BrowserTab, range: RangeEntry) {
  match range {
    :preset(label) => tab.click(label)
    :typed(low, high) => {
      tab.type("Lowest (°C)", low)
      tab.type("Highest (°C)", high)
    }
  }
}

// Returns what a row of "Offers that fit" is said to shut out. The first row is 1.
pub fn shut_out_by(tab: BrowserTab, row: Int) -> List<Text> {
  tab.texts(css("#waiting > ul > :nth-child({row}) .shut-out li"))
}
