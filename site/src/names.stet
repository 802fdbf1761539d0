// How the page draws the names that people have typed, of goods, places and themselves. A name may
// run from right to left, and would take a price or an arrow along if they were in one text.
import ../../share/reefer { Stretch }
import ../../share/wording
import ../../src/offers { Terms }
import ../../src/trips { Plan }
import ./formats

pub view Name(typed: Str) { <bdi>{wording.inline(typed)}</bdi> }

pub view GoodsAndPrice(terms: Terms) {
  <Name typed={terms.goods}/> ", " <bdi>{formats.money(terms.price)}</bdi>
}

// Anyone can join under any name, and only their address is confirmed.
pub view NameAndEmail(name: Str, email: Str) { <Name typed={name}/> " (" <Name typed={email}/> ")" }

pub view Route(plan: Plan, stretch: Stretch = reefer.whole_way) {
  <Name typed={plan.name_of(stretch.gets_on)}/> " → " <Name typed={plan.name_of(stretch.gets_off)}/>
}

// A route for the window's title, which can't have markup. Left-to-right marks hold its places in
// order there.
pub fn route_title(plan: Plan) -> Text { "{fenced(plan.origin)} → {fenced(plan.destination)}" }

fn fenced(typed: Str) -> Text {
  name = wording.inline(typed)
  if name.chars.any(is_right_to_left) { "\u{200e}{name}\u{200e}" } else { name }
}

// These are the blocks that Unicode keeps for such scripts.
fn is_right_to_left(char: Char) -> Bool {
  char is '\u{590}'..='\u{8ff}' | '\u{fb1d}'..='\u{fdff}' | '\u{fe70}'..='\u{fefc}'
    | '\u{10800}'..='\u{10fff}' | '\u{1e800}'..='\u{1efff}'
}
