// The button that accepts loads, which takes no press until there has been time to read what a
// shipper has just put beside it. `calls.deciding_on` isn't enough for that, since it knows nothing
// of a row that has gone and come back, or of the one that was there before.
import calls { Seen }
import ../../src/offers { ListedOffer, Offer, Status }

const reading_time = 2s

// What a dispatcher's screen shows of a trip at one moment. Each is compared with the one before,
// to find what shippers have changed. `fitting` are the rows that have an Accept button, and `mix`
// is empty if none is suggested.
pub data Snapshot {
  trip_id: Text,
  offers: List<ListedOffer>,
  fitting: List<ListedOffer>,
  mix: List<ListedOffer>,
}

// Something on the screen that has its own wait: an offer, by its id, or the suggested mix.
type Part = offer(Text) | mix

// These are outside any view, since a screen starts over if it has changed when Back returns to it.
var last_shown: Snapshot? = none
var changed_at = Map<Part, MonotonicTime>()

// Starts the wait for each part that shippers have changed since the last call. The desk calls this
// whenever what it shows changes.
pub fn start_waits(shown: Snapshot) {
  if @last_shown is some(last) and last.trip_id == shown.trip_id {
    for part in changed_by_shippers(last, shown) { @changed_at[part] = Clock.monotonic() }
  }

  @last_shown = shown
}

// A dispatcher's decisions move rows too, but they're no trap, so they don't count by themselves.
fn changed_by_shippers(before: Snapshot, after: Snapshot) -> List<Part> {
  earlier = Map.of(before.offers, listed => (copy listed.offer.id, copy listed.offer))
  news =
    after.offers.filter(listed => is_shippers_doing(earlier.get(listed.offer.id), listed.offer))
  if news.is_empty() { return [] }

  var parts = news.map(listed => Part.offer(listed.offer.id))
  busy_shippers = Set.of(news.map(listed => copy listed.contact))
  old_rows = Set.of(before.fitting.map(listed => copy listed.offer.id))
  for row, listed in after.fitting {
    // If a rival's row counted whenever it slid, a shipper could keep it from being accepted.
    has_slid = before.fitting.get(row)?.offer.id != listed.offer.id
    if not old_rows.has(listed.offer.id) or (has_slid and busy_shippers.has(listed.contact)) {
      parts.push(:offer(listed.offer.id))
    }
  }

  if after.mix != before.mix { parts.push(:mix) }
  parts
}

// Only its shipper makes an offer or sets its terms.
fn is_shippers_doing(before: read Offer?, after: Offer) -> Bool {
  was = before else return true
  was.terms != after.terms or took_shippers_step(was.status, after.status)
}

// Whether an offer's shipper must have acted for its status to go from one to the other. The screen
// may have missed some steps between the two.
table took_shippers_step(before: Status, after: Status) -> Bool {
  // It's closed in the same way as it was.
  :withdrawn                 | :withdrawn   => false
  :declined(_)               | :declined(_) => false
  // Only its shipper offers it again, whatever has become of it since.
  :withdrawn or :declined(_) | _            => true
  // Only its shipper withdraws it.
  _                          | :withdrawn   => true
  // Dispatchers accept, decline and take off.
  _                          | _            => false
}

fn has_just_changed(part: Part) -> Bool {
  @changed_at.get(part) is some(at) and Clock.monotonic() - at < reading_time
}

// `on.accept` is given what to send.
pub view AcceptButton(
  offers: List<Offer>,
  is_mix: Bool = false,
  on.accept: Seen<List<Offer>>,
  children: view(),
  ...button,
) {
  var stopped_presses = 0

  // The key starts the decision over, or else the same change would stop the next press as well.
  <DecidingButton
    key={@stopped_presses}
    offers={offers}
    autofocus={@stopped_presses > 0}
    on.decide={
      if (is_mix and has_just_changed(:mix)) or offers.any(it => has_just_changed(:offer(it.id))) {
        @stopped_presses += 1
        fail calls.invalid(
          "Nothing was accepted, because this has changed just now. Look it over, and press again."
        )
      }

      await on.accept(value)
    }
    ...
  >
    children()
  </DecidingButton>
}

view DecidingButton(
  offers: List<Offer>,
  on.decide: Seen<List<Offer>>,
  children: view(),
  ...button,
) {
  live decision = calls.deciding_on(offers)

  <button on.click={await on.decide(@decision.seen)} ...>children()</button>
}
