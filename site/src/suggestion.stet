// Suggests the offers that would pay the most together, and accepts them in one press.
import calls
import icons { Icon }
import widgets/toasts
import ../../share/reefer { Room }
import ../../share/wording
import ../../src/decisions
import ../../src/offers { ListedOffer, Terms }
import ../../src/trips { Dollars }
import ./best_mix { Bid }
import ./formats

// `waiting` has the offers that fit.
pub view Suggestion(room: Room, waiting: List<ListedOffer>) {
  live mix = best_mix.find(room, waiting.map(listed => bid_of(listed.offer.terms)))
  live chosen = @mix.chosen.map(position => copy waiting[position])
  live decision = calls.deciding_on(@chosen.map(listed => copy listed.offer))

  left = room_after(room, @chosen)

  <aside class="suggestion" aria-label="Best-paying mix">
    <div>
      <h2>
        <Icon name={icons.sparkles}/>"Best-paying mix: {formats.money(Dollars.units(@mix.cents))}"
      </h2>
      <ul>
        for listed in @chosen key listed.offer.id {
          <li>
            "{listed.offer.terms.goods}, {formats.money(listed.offer.terms.price)} "
            <span class="muted">"({listed.shipper})"</span>
          </li>
        }
      </ul>
      <p class="muted">
        "Would leave {wording.range(left.range)} and {wording.spaces(left.spaces)}."
      </p>
    </div>
    <button
      class="primary"
      on.click={
        count = @chosen.size
        await Server.decisions.accept(@decision.seen)
        toasts.show("Accepted {count.with_noun("load", "loads")}.", kind: :success)
      }
    >
      "Accept this mix"
    </button>
  </aside>
}

fn bid_of(terms: Terms) -> Bid { Bid { load: terms.load, cents: terms.price.units } }

fn room_after(room: Room, chosen: [ListedOffer]) -> Room {
  var left = room
  for listed in chosen {
    left = left.after(listed.offer.terms.load) else panic("a mix rides together")
  }

  left
}
