// Words that the page and the server's refusals have in common.
import unicode
import ./plans { Plan }
import ./reefer { Clash, Degrees, Load, Range, Room }

// This has a true minus sign, which is harder to miss than a hyphen.
pub fn degrees(degree: Int) -> Text {
  if degree < 0 { "−{-degree}" } else { "{degree}" }
}

// Reads a temperature as it's typed, or copied from this page or a product sheet. Returns none for
// anything that isn't a whole degree Celsius in range, and never skips a character to get one.
pub fn read_degrees(typed: Str) -> Degrees? {
  whole = unicode.trim(typed)
  var plain = Text("")
  for char in unicode.trim(whole.strip_suffix("°C") else whole).chars {
    match char {
      // These are the three hyphens, the en dash and the true minus.
      '-' | '\u{2010}' | '\u{2011}' | '\u{2013}' | '\u{2212}' => plain.push('-')
      '+' => plain.push('+')
      else => plain.add("{try unicode.digit_value(char)}")
    }
  }

  Degrees.of(try plain.to_int())
}

pub fn range(shared: Range) -> Text {
  if shared.low == shared.high { return "{degrees(shared.low)} °C" }
  "{degrees(shared.low)} to {degrees(shared.high)} °C"
}

pub fn spaces(count: Int) -> Text {
  if count == 0 { "no spaces" } else { count.with_noun("space", "spaces") }
}

// Says what's left on each leg, as in "3, 2 and 2 spaces by leg".
pub fn spaces_by_leg(counts: [Int]) -> Text {
  if counts is [only] { return spaces(only) }
  last = counts.size - 1
  "{counts[..last].map(count => "{count}").join(", ")} and {counts[last]} spaces by leg"
}

// Words to follow a count of spaces. There are none if the trip has only one leg.
pub fn on_leg(plan: Plan, leg: Int) -> Text {
  if plan.stops.is_empty() { return "" }
  " from {inline(plan.name_of(leg))} to {inline(plan.name_of(leg + 1))}"
}

// Returns a name that someone typed, for a line that has other things on it. It leaves out the
// unseen marks that set the direction of what follows, with which $109 can be drawn as 901$. A
// paragraph's end becomes a space, since it would also end whatever sets the name apart.
pub fn inline(typed: Str) -> Text {
  var kept = Text("")
  for char in typed.chars {
    match char {
      '\u{61c}' | '\u{200e}' | '\u{200f}' | '\u{202a}'..='\u{202e}' | '\u{2066}'..='\u{2069}' => {}
      '\n' | '\r' | '\u{1c}'..='\u{1e}' | '\u{85}' | '\u{2029}' => kept.push(' ')
      else => kept.push_char(char)
    }
  }

  kept
}

// Says why a load can't join, in a sentence.
pub fn clash(reason: Clash, room: Room, load: Load, plan: Plan) -> Text {
  match reason {
    :temperature =>
      "It needs {range(load.range)}, and the trailer has to stay at {range(room.range)}."
    :odor => odor_clash(room, load)
    :space => {
      leg = room.first_short_leg(load) else panic("that's the reason")
      left = spaces(room.legs[leg].spaces)
      "It needs {spaces(load.pallets)}, and the trailer has {left} left{on_leg(plan, leg)}."
    }
  }
}

fn odor_clash(room: Room, load: Load) -> Text {
  (gets_on, gets_off) = (load.stretch.gets_on, load.stretch.gets_off)
  if room.legs[gets_on..gets_off].first_where(leg => leg.riding.clashes_with(load.odor))
      is some(met) {
    return match (load.odor, met.riding) {
      (:both, :both) => "It gives off odors and absorbs them, and so do goods on board."
      (:gives, _) | (_, :absorbs) => "It gives off odors, and goods on board absorb them."
      else => "It absorbs odors, and goods on board give them off."
    }
  }

  if load.odor is :absorbs | :both and room.legs[gets_on].odor is :gives {
    "It absorbs odors, and the odor of goods that ride before it would linger."
  } else {
    "It gives off odors, and its odor would linger for later goods that absorb them."
  }
}

expect range(Range { low: -25, high: -18 }) == "−25 to −18 °C"
expect range(Range { low: 0, high: 0 }) == "0 °C"

test "a temperature that the page has written reads back as itself" {
  for degree in reefer.coldest..=reefer.warmest {
    expect read_degrees(degrees(degree)) == degree
    expect read_degrees(range(Range { low: degree, high: degree })) == degree
  }
}

test "a sign or a unit isn't a temperature by itself, and has to be in its place" {
  for typed in ["", " ", "−", "°C", "− °C", "− 20", "20−", "°C 20", "20 °C °C", "9".repeat(30)] {
    expect read_degrees(typed) is none
  }
}
