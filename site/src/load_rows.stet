// A list of loads, each with its range as a bar on one scale. The range that those on board share
// runs down the list as a band, so a bar that misses the band can't ride.
import icons { Icon }
import ../../share/reefer { Degrees, Range }
import ../../share/wording
import ../../src/offers { Offer, Status }
import ../../src/trips { Plan }
import ./formats
import ./gauges { Span }
import ./names { Name, Route }

// `preview` is what the band would narrow to, if the offer that's pointed at were accepted.
pub data Chart { scale: Range, band: Range, preview: Range? = none }

const tick_step = 5

// The scale takes in all of these, and the nearer end of the band, with a little to spare.
pub fn chart_for(shown: [Offer], band: Range) -> Chart {
  ranges = shown.map(offer => offer.terms.load.range)
  lowest = min(ranges.map(range => range.low).min() else band.low, band.high)
  highest = max(ranges.map(range => range.high).max() else band.high, band.low)
  low = max((lowest - 1).floor_div(tick_step) * tick_step, reefer.coldest)
  high = min((highest + 1).ceil_div(tick_step) * tick_step, reefer.warmest)
  Chart { scale: Range { low: Degrees(low), high: Degrees(high) }, band }
}

fn ticks(scale: Range) -> List<Range> {
  var found = List<Range>()
  step = if scale.high - scale.low > 40 { 2 * tick_step } else { tick_step }
  for degree in scale.low..=scale.high {
    if degree % step == 0 { found.push(Range { low: degree, high: degree }) }
  }

  found
}

// A list's heading, with the scale's numbers above the bars.
pub view ListHeading(title: Str, chart: Chart?) {
  <div class="load-heading">
    <h2>{title}</h2>
    if chart is some(shown) {
      <div class="axis" aria-hidden="true">
        for tick in ticks(shown.scale) key tick.low {
          <Span range={tick} scale={shown.scale} data-degree="{wording.degrees(tick.low)}°"/>
        }
      </div>
    }
  </div>
}

pub view Legend() {
  <p class="legend">
    "Each bar is a load's safe range. The band is what everything on board shares."
  </p>
}

// `byline` goes under the goods' name, `buttons` under the price, and `children` beside the bar.
pub view LoadRow(
  offer: Offer,
  plan: Plan,
  chart: Chart,
  byline: view(),
  buttons: view(),
  children: view(),
  ...li,
) {
  load = offer.terms.load

  <li class="load" tabindex="-1" ...>
    <div class="about">
      <h3><Name typed={offer.terms.goods}/></h3>
      byline()
      if not plan.stops.is_empty() {
        <p class="stretch"><Route plan={plan} stretch={load.stretch}/></p>
      }
      <p class="needs">
        <span class="range">{wording.range(load.range)}</span>
        <span>{load.pallets.with_noun("pallet", "pallets")}</span>
        match load.odor {
          :neutral => {}
          :gives => <span class="badge hue-2"><Icon name={icons.wind}/>{formats.odor(:gives)}</span>
          :absorbs => <span class="badge hue-4">
            <Icon name={icons.droplet}/>{formats.odor(:absorbs)}
          </span>
          :both => <span class="badge hue-3">
            <Icon name={icons.wind}/><Icon name={icons.droplet}/>{formats.odor(:both)}
          </span>
        }
      </p>
      if not offer.terms.note.is_blank() { <p class="note muted">{offer.terms.note}</p> }
    </div>
    <div class="track" aria-hidden="true">
      <Span range={chart.band} scale={chart.scale} class="band"/>
      if chart.preview is some(narrowed) {
        <Span range={narrowed} scale={chart.scale} class="preview"/>
      }
      <Span range={load.range} scale={chart.scale} class="bar {gauges.climate(load.range)}"/>
    </div>
    <div class="deal">
      <strong class="price">{formats.money(offer.terms.price)}</strong>
      <div class="row">buttons()</div>
    </div>
    children()
  </li>
}

// What an offer's status comes to, once its trip's stage is taken into account.
pub table Standing | label: Str      | tone: Literal {
  waiting          | "Waiting"       | "warning"
  accepted         | "Accepted"      | "success"
  declined         | "Declined"      | "danger"
  withdrawn        | "Withdrawn"     | "muted"
  shipped          | "Shipped"       | "success"
  missed           | "Not taken"     | "muted"
  canceled         | "Trip canceled" | "danger"
}

pub table standing(status: Status, stage: trips.Stage) -> Standing {
  :withdrawn   | _         => :withdrawn
  :declined(_) | _         => :declined
  _            | :canceled => :canceled
  :waiting     | :open     => :waiting
  :waiting     | :departed => :missed
  :accepted    | :open     => :accepted
  :accepted    | :departed => :shipped
}

pub view StandingBadge(shown: Standing) {
  <span class="badge standing {shown.tone}">{shown.label}</span>
}
