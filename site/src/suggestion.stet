// Suggests the offers that would pay the most together, and accepts them in one press.
import icons { Icon }
import widgets/toasts
import ../../share/wording
import ../../src/decisions
import ../../src/trips { Dollars, Plan }
import ./accepting { AcceptButton }
import ./best_mix
import ./formats
import ./names { GoodsAndPrice, NameAndEmail, Route }
import ./weighing { Proposal }

// `fitting_count` is how many offers the mix was chosen from.
pub view Suggestion(plan: Plan, mix: Proposal, fitting_count: Int) {
  live title = if best_mix.is_exact(plan.leg_count(), fitting_count) {
    "Best-paying mix"
  } else {
    "Suggested mix"
  }

  <aside class="suggestion" aria-label={@title}>
    <div>
      <h2>
        <Icon name={icons.sparkles}/>"{@title}: {formats.money(Dollars.units(mix.cents))}"
      </h2>
      <ul>
        for listed in mix.chosen key listed.offer.id {
          <li>
            <GoodsAndPrice terms={listed.offer.terms}/> " "
            if not plan.stops.is_empty() {
              "(" <Route plan={plan} stretch={listed.offer.terms.load.stretch}/> ") "
            }
            <span class="muted">
              "from " <NameAndEmail name={listed.shipper} email={listed.contact}/>
            </span>
          </li>
        }
      </ul>
      <p class="muted">
        "Would leave {wording.range(mix.left.range)} and {wording.spaces_by_leg(plan.spaces_in(mix.left))}."
      </p>
    </div>
    <AcceptButton
      offers={mix.chosen.map(listed => copy listed.offer)}
      is_mix
      class="primary"
      on.accept={
        count = mix.chosen.size
        await Server.decisions.accept(value)
        toasts.show("Accepted {count.with_noun("load", "loads")}.", kind: :success)
      }
    >
      "Accept this mix"
    </AcceptButton>
  </aside>
}
