// Suggests the offers that would pay the most together, and accepts them in one press.
import calls
import icons { Icon }
import locale
import widgets/toasts
import ../../share/reefer { Room }
import ../../share/wording
import ../../src/decisions
import ../../src/offers { Offer }
import ../../src/trips { Dollars }
import ./best_mix { Bid }
import ./formats

// `candidates` are the waiting offers that fit.
pub view Suggestion(room: Room, candidates: List<Offer>) {
  live mix = best_mix.find(room, candidates.map(offer => Bid {
    load: offer.terms.load,
    cents: offer.terms.price.units,
  }))

  live chosen = @mix.chosen.map(position => copy candidates[position])
  live decision = calls.deciding_on(@chosen)

  left = room_after(room, @chosen)

  <aside class="suggestion" aria-label="Best-paying mix">
    <Icon name={icons.sparkles}/>
    <div>
      <h2>"Best-paying mix: {formats.money(Dollars.units(@mix.cents))}"</h2>
      <p>
        "{locale.list(@chosen.map(offer => Text(offer.terms.goods)))}. "
        <span class="muted">
          "Would leave {wording.range(left.range)} and {wording.spaces(left.spaces)}."
        </span>
      </p>
    </div>
    <button
      class="primary"
      on.click={
        count = @chosen.size
        await Server.decisions.accept(@decision.seen)
        toasts.show("Accepted {count.with_noun("load", "loads")}.", kind: :success)
      }
    >
      "Accept this mix"
    </button>
  </aside>
}

fn room_after(room: Room, chosen: [Offer]) -> Room {
  var left = room
  for offer in chosen {
    left = left.after(offer.terms.load) else panic("a mix rides together")
  }

  left
}
