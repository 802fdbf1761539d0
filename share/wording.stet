// Words that the page and the server's refusals have in common.
import ./reefer { Clash, Load, Range, Room }

// This has a true minus sign, which is harder to miss than a hyphen.
pub fn degrees(degree: Int) -> Text {
  if degree < 0 { "−{-degree}" } else { "{degree}" }
}

pub fn range(shared: Range) -> Text {
  if shared.low == shared.high { return "{degrees(shared.low)} °C" }
  "{degrees(shared.low)} to {degrees(shared.high)} °C"
}

pub fn spaces(count: Int) -> Text {
  if count == 0 { "no spaces" } else { count.with_noun("space", "spaces") }
}

// Returns a shipper's goods or name, for a line that has other things on it. It leaves out the
// unseen marks that set the direction of what follows, with which $109 can be drawn as 901$.
pub fn inline(typed: Str) -> Text {
  var kept = Text("")
  for char in typed.chars {
    if char is not '\u{202a}'..='\u{202e}' | '\u{2066}'..='\u{2069}' { kept.push_char(char) }
  }

  kept
}

// Says why a load can't join, in a sentence.
pub fn clash(reason: Clash, room: Room, load: Load) -> Text {
  match reason {
    :temperature =>
      "It needs {range(load.range)}, and the trailer has to stay at {range(room.range)}."
    :odor => match (load.odor, room.odor) {
      (:both, :both) => "It gives off odors and absorbs them, and so do goods on board."
      (:gives, _) | (_, :absorbs) => "It gives off odors, and goods on board absorb them."
      else => "It absorbs odors, and goods on board give them off."
    }
    :space => "It needs {spaces(load.pallets)}, and the trailer has {spaces(room.spaces)} left."
  }
}

expect range(Range { low: -25, high: -18 }) == "−25 to −18 °C"
expect range(Range { low: 0, high: 0 }) == "0 °C"
