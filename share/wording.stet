// Words that the page and the server's refusals have in common.
import ./reefer { Clash, Load, Range, Room }

// This has a true minus sign, which is harder to miss than a hyphen.
pub fn degrees(degree: Int) -> Text {
  if degree < 0 { "−{-degree}" } else { "{degree}" }
}

pub fn range(shared: Range) -> Text {
  if shared.low == shared.high { return "{degrees(shared.low)} °C" }
  "{degrees(shared.low)} to {degrees(shared.high)} °C"
}

pub fn spaces(count: Int) -> Text {
  if count == 0 { "no spaces" } else { count.with_noun("space", "spaces") }
}

// Says why a load can't join, in a sentence.
pub fn clash(reason: Clash, room: Room, load: Load) -> Text {
  match reason {
    :temperature =>
      "It needs {range(load.range)}, and the trailer has to stay at {range(room.range)}."
    :odor if load.odor is :gives => "It gives off odors, and goods on board absorb them."
    :odor => "It absorbs odors, and goods on board give them off."
    :space => "It needs {spaces(load.pallets)}, and the trailer has {spaces(room.spaces)} left."
  }
}

expect range(Range { low: -25, high: -18 }) == "−25 to −18 °C"
expect range(Range { low: 0, high: 0 }) == "0 °C"
