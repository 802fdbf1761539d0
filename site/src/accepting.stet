// The button that accepts loads, which takes no press until there has been time to read what a
// shipper has just put beside it. `calls.deciding_on` isn't enough for that, since it knows nothing
// of a row that has gone and come back, or of the one that was there before.
import calls { Seen }
import ../../src/offers { ListedOffer, Offer }

const reading_time = 2s

// What a dispatcher's screen shows of a trip. `fitting` are the rows that have an Accept button,
// and `mix` is empty if none is suggested.
pub data Sight {
  trip_id: Text,
  offers: List<ListedOffer>,
  fitting: List<ListedOffer>,
  mix: List<ListedOffer>,
}

type Part = offer(Text) | mix

// These are outside any view, since a screen starts over if it has changed when Back returns to it.
var last_sight: Sight? = none
var changed_at = Map<Part, MonotonicTime>()

// The desk calls this with all that it draws.
pub fn notice(sight: Sight) {
  if @last_sight is some(last) and last.trip_id == sight.trip_id {
    for part in changed_by_shippers(last, sight) { @changed_at[part] = Clock.monotonic() }
  }

  @last_sight = sight
}

// A dispatcher's decisions move rows too, but they're no trap, so they don't count by themselves.
fn changed_by_shippers(before: Sight, after: Sight) -> List<Part> {
  earlier = Map.of(before.offers, listed => (copy listed.offer.id, copy listed.offer))
  news =
    after.offers.filter(listed => is_shippers_doing(earlier.get(listed.offer.id), listed.offer))
  if news.is_empty() { return [] }

  var parts = news.map(listed => Part.offer(listed.offer.id))
  busy_shippers = Set.of(news.map(listed => copy listed.contact))
  old_rows = Set.of(before.fitting.map(listed => copy listed.offer.id))
  for row, listed in after.fitting {
    // If a rival's row counted whenever it slid, a shipper could keep it from being accepted.
    has_slid = before.fitting.get(row)?.offer.id != listed.offer.id
    if not old_rows.has(listed.offer.id) or (has_slid and busy_shippers.has(listed.contact)) {
      parts.push(:offer(listed.offer.id))
    }
  }

  if after.mix != before.mix { parts.push(:mix) }
  parts
}

fn is_shippers_doing(before: read Offer?, after: Offer) -> Bool {
  was = before else return true
  was.terms != after.terms or match (was.status, after.status) {
    (:withdrawn, :withdrawn) | (:declined(_), :declined(_)) => false
    (:withdrawn | :declined(_), _) | (_, :withdrawn) => true
    else => false
  }
}

fn has_just_changed(part: Part) -> Bool {
  @changed_at.get(part) is some(at) and Clock.monotonic() - at < reading_time
}

// `on.accept` is given what to send.
pub view AcceptButton(
  offers: List<Offer>,
  is_mix: Bool = false,
  on.accept: Seen<List<Offer>>,
  children: view(),
  ...button,
) {
  var stopped_presses = 0

  // The key starts the decision over, or else the same change would stop the next press as well.
  <DecidingButton
    key={@stopped_presses}
    offers={offers}
    autofocus={@stopped_presses > 0}
    on.decide={
      if (is_mix and has_just_changed(:mix)) or offers.any(it => has_just_changed(:offer(it.id))) {
        @stopped_presses += 1
        fail calls.invalid(
          "Nothing was accepted, because this has changed just now. Look it over, and press again."
        )
      }

      await on.accept(value)
    }
    ...
  >
    children()
  </DecidingButton>
}

view DecidingButton(
  offers: List<Offer>,
  on.decide: Seen<List<Offer>>,
  children: view(),
  ...button,
) {
  live decision = calls.deciding_on(offers)

  <button on.click={await on.decide(@decision.seen)} ...>children()</button>
}
