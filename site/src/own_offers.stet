// A shipper's own offers on a trip.
import calls
import widgets/dialog
import ../../share/wording
import ../../src/offers { Offer }
import ../../src/trips { TripCard }
import ./load_rows { Chart, ListHeading, LoadRow, StandingBadge }
import ./offer_form { Prospect, ReviseOfferDialog }

pub view OwnOffers(trip: TripCard, offers: List<Offer>) {
  live chart = load_rows.chart_for(offers, trip.range)

  <section class="loads">
    <ListHeading title="Your offers" chart={if offers.is_empty() { none } else { @chart }}/>
    if offers.is_empty() {
      <p class="empty">"You haven't offered a load for this trip."</p>
    } else {
      <ul>
        for offer in offers {
          others = offers.filter(other => other.id != offer.id)
          <OwnOffer trip={trip} offer={offer} others={others} chart={@chart}/>
        }
      </ul>
      <load_rows.Legend/>
    }
  </section>
}

view OwnOffer(trip: TripCard, offer: Offer, others: List<Offer>, chart: Chart) {
  live decision = calls.deciding_on(offer)
  live goods = wording.inline(offer.terms.goods)
  live standing = load_rows.standing(offer.status, trip.stage)
  var is_revising = false

  fn withdraw() {
    is_sure = offer.status is not :accepted
      or await dialog.confirm(
        "Withdraw {@goods}?",
        detail: "It has been accepted. Its spaces will go back on the board.",
        accept: "Yes, withdraw it",
        decline: "Keep it",
        is_destructive: true,
      )
    if is_sure { await Server.offers.withdraw(@decision.seen) }
  }

  <LoadRow offer={offer} plan={trip.plan} chart={chart}>
    view byline() { <StandingBadge shown={@standing}/> }
    view buttons() {
      if trip.stage is :open and offer.status is not :accepted {
        verb = if offer.status is :waiting { "Change" } else { "Offer again" }
        <button class="small" aria-label="{verb}: {@goods}" on.click={@is_revising = true}>
          {verb}
        </button>
      }
      if @standing is :waiting | :accepted {
        <button class="small" aria-label="Withdraw: {@goods}" on.click={await withdraw()}>
          "Withdraw"
        </button>
      }
    }
    if @standing is :waiting {
      <Prospect trip={trip} others={others} load={offer.terms.load}/>
    }
    if @standing is :accepted {
      <p class="verdict">
        "The trailer will be kept at {wording.range(trip.range)}. Other loads may change that, but only within your range."
      </p>
    }
    if offer.status is :declined(reason) { <p class="verdict">"{reason.label()}."</p> }
    if @is_revising {
      <ReviseOfferDialog trip={trip} offer={offer} others={others} on.close={@is_revising = false}/>
    }
  </LoadRow>
}
