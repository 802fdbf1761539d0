// How the page writes times, money, odors and spaces.
import locale
import ../../share/reefer { Odor }
import ../../src/trips { Dollars, TripCard }

pub fn departure(at: Moment) -> Text {
  "{locale.moment_date(at, :short_weekday)}, {locale.date_time(at)}"
}

// Freight is mostly priced in whole dollars, so cents only show when there are some.
pub fn money(amount: Dollars) -> Text {
  locale.money(amount, "USD", decimals: if amount.units % 100 == 0 { 0 } else { 2 })
}

pub table odor(kind: Odor) -> Str {
  :neutral => "Neither"
  :gives   => "Gives off odors"
  :absorbs => "Absorbs odors"
  :both    => "Gives off and absorbs odors"
}

// Which odors can still be taken, and why.
pub table odor_limit(on_board: Odor) -> (Str, Str) {
  :neutral => ("Any", "Nothing on board minds")
  :gives   => ("No absorbers", "Goods on board give off odors")
  :absorbs => ("No givers", "Goods on board absorb odors")
  :both    => ("No givers or absorbers", "Goods on board give off and absorb odors")
}

// Gives the fewest and the most, if the legs differ.
pub fn spaces_left(trip: TripCard) -> Text {
  most = trip.spaces_by_leg.max() else panic("every trip has a leg")
  left = if most == trip.spaces_left { "{most}" } else { "{trip.spaces_left} to {most}" }
  "{left} of {trip.plan.trailer.spaces}"
}
