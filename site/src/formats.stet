// How the page writes routes, people, times and money.
import locale
import ../../share/reefer { Odor, Stretch }
import ../../share/wording
import ../../src/offers { Terms }
import ../../src/trips { Dollars, Plan }

pub fn route(plan: Plan) -> Text { "{plan.origin} → {plan.destination}" }

pub fn stretch(plan: Plan, ridden: Stretch) -> Text {
  "{plan.name_of(ridden.gets_on)} → {plan.name_of(ridden.gets_off)}"
}

// Anyone can join under any name, and only their address is confirmed.
pub fn person(name: Str, email: Str) -> Text { wording.inline("{name} ({email})") }

pub fn departure(at: Moment) -> Text {
  "{locale.moment_date(at, :short_weekday)}, {locale.date_time(at)}"
}

// Freight is mostly priced in whole dollars, so cents only show when there are some.
pub fn money(amount: Dollars) -> Text {
  locale.money(amount, "USD", decimals: if amount.units % 100 == 0 { 0 } else { 2 })
}

pub fn goods_and_price(terms: Terms) -> Text {
  "{wording.inline(terms.goods)}, {money(terms.price)}"
}

pub table odor(kind: Odor) -> Str {
  :neutral => "Neither"
  :gives   => "Gives off odors"
  :absorbs => "Absorbs odors"
  :both    => "Gives off and absorbs odors"
}
