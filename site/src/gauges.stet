// Small drawings of a trailer's range and spaces. Each has its figure in words beside it, so screen
// readers skip them.
import ../../share/reefer { Range }

pub const full_scale = Range { low: reefer.coldest, high: reefer.warmest }

// Each degree is a cell of the scale, so that a range of one degree still has a width.
fn percent_of(scale: Range, degree_count: Int) -> F64 {
  (100.0 * F64(degree_count) / F64(scale.high - scale.low + 1)).round_to(2)
}

// Covers the part of its parent that `range` covers of `scale`.
pub view Span(range: Range, scale: Range, ...span) {
  shown = range.shared_with(scale) else return

  <span
    style.left="{percent_of(scale, shown.low - scale.low)}%"
    style.width="{percent_of(scale, shown.high - shown.low + 1)}%"
    ...
  ></span>
}

// The trade's usual classes, by which a range is colored.
pub fn climate(range: Range) -> Literal {
  if range.high < 0 { return "frozen" }
  if range.high - range.low > 20 { return "any-climate" }
  if range.low + range.high <= 12 { "chilled" } else { "cool" }
}

pub view Thermometer(range: Range) {
  <span class="thermometer" aria-hidden="true">
    <Span range={range} scale={full_scale} class={climate(range)}/>
  </span>
}

// A trailer's spare spaces from above, in two rows.
pub view Floor(spaces: Int, left: Int) {
  <span class="floor" aria-hidden="true">
    for space in 0..spaces { <span class.taken={space < spaces - left}></span> }
  </span>
}
