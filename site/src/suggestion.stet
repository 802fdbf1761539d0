// Suggests the offers that would pay the most together, and accepts them in one press.
import calls
import icons { Icon }
import widgets/toasts
import ../../share/reefer { Room }
import ../../share/wording
import ../../src/decisions
import ../../src/offers { ListedOffer }
import ../../src/trips { Dollars, Plan }
import ./best_mix
import ./formats
import ./weighing

// `waiting` has the offers that fit.
pub view Suggestion(plan: Plan, room: Room, waiting: List<ListedOffer>) {
  live mix = weighing.propose(room, waiting, plan.leg_count())
  live title = if best_mix.is_exact(plan.leg_count(), waiting.size) {
    "Best-paying mix"
  } else {
    "Suggested mix"
  }

  live decision = calls.deciding_on(@mix.chosen.map(listed => copy listed.offer))

  <aside class="suggestion" aria-label={@title}>
    <div>
      <h2>
        <Icon name={icons.sparkles}/>"{@title}: {formats.money(Dollars.units(@mix.cents))}"
      </h2>
      <ul>
        for listed in @mix.chosen key listed.offer.id {
          <li>
            "{formats.goods_and_price(listed.offer.terms)} "
            if not plan.stops.is_empty() {
              "({formats.stretch(plan, listed.offer.terms.load.stretch)}) "
            }
            <span class="muted">"from {formats.person(listed.shipper, listed.contact)}"</span>
          </li>
        }
      </ul>
      <p class="muted">
        "Would leave {wording.range(@mix.left.range)} and {wording.spaces_by_leg(plan.spaces_in(@mix.left))}."
      </p>
    </div>
    <button
      class="primary"
      on.click={
        count = @mix.chosen.size
        await Server.decisions.accept(@decision.seen)
        toasts.show("Accepted {count.with_noun("load", "loads")}.", kind: :success)
      }
    >
      "Accept this mix"
    </button>
  </aside>
}
