// The dialogs in which a shipper makes an offer and changes one.
import calls
import editing { Draft }
import widgets/dialog
import ../../share/reefer { Load, PlaceNumber, Stretch }
import ../../share/wording
import ../../src/offers { Offer, OfferOnTrip, Terms }
import ../../src/trips { Plan, TripCard }
import ./form_parts { FormButtons, OdorChoice, RangeFields }
import ./formats
import ./layout { Field }
import ./names { Route }

// In this file, `others` are the rest of this shipper's offers on the trip.
pub view NewOfferDialog(trip: TripCard, others: List<Offer>, on.close) {
  var draft = Draft<Terms>.blank()
  live decision = calls.deciding_on(trip.plan.journey(trip.id))

  <dialog.Dialog class="form-dialog" aria-label="Offer a load" on.close={on.close()}>
    <form
      edits={edit @draft}
      key={trip.id}
      on.submit={
        await Server.offers.make(@decision.seen, form)
        on.close()
      }
    >
      <h2>"Offer a load"</h2>
      <TermsFields trip={trip} others={others} terms={edit @draft}/>
      <FormButtons submit="Send offer" on.cancel={on.close()}/>
    </form>
  </dialog.Dialog>
}

pub view ReviseOfferDialog(trip: TripCard, offer: Offer, others: List<Offer>, on.close) {
  var draft = Draft.of(offer.terms)
  live decision = calls.deciding_on(OfferOnTrip {
    id: offer.id,
    status: offer.status,
    journey: trip.plan.journey(trip.id),
  })

  <dialog.Dialog class="form-dialog" aria-label="Change your offer" on.close={on.close()}>
    <form
      edits={edit @draft}
      key={offer.id}
      on.submit={
        await Server.offers.revise(@decision.seen, form)
        on.close()
      }
    >
      <h2>"Change your offer"</h2>
      if offer.status is :declined(_) | :withdrawn {
        <p>
          "This offer is {if offer.status is :withdrawn { "withdrawn" } else { "declined" }}. Sending it puts it back on offer."
        </p>
      }
      <TermsFields trip={trip} others={others} terms={edit @draft}/>
      <FormButtons submit="Send offer" on.cancel={on.close()}/>
    </form>
  </dialog.Dialog>
}

view TermsFields(trip: TripCard, others: List<Offer>, edit terms: Draft<Terms>) {
  <p class="muted"><Route plan={trip.plan}/> ", {formats.departure(trip.plan.departs)}"</p>
  <Field label="Goods" value={edit @terms.goods} required autofocus/>
  <div class="fields">
    <Field label="Pallets" inputmode="numeric" value={edit @terms.load.pallets} required/>
    <Field label="Price for the load ($)" inputmode="decimal" value={edit @terms.price} required/>
  </div>
  <StretchFields plan={trip.plan} stretch={edit @terms.load.stretch}/>
  <RangeFields legend="Safe temperature range" range={edit @terms.load.range}/>
  <OdorChoice legend="Odors" odor={edit @terms.load.odor}/>
  <label>"Note for the dispatcher" <textarea value={edit @terms.note}></textarea></label>
  <div role="status">
    if @terms.load.value() is some(load) and trip.plan.goes_by(load.stretch) {
      <Prospect trip={trip} others={others} load={load}/>
    }
  </div>
}

view StretchFields(plan: Plan, edit stretch: Draft<Stretch>) {
  var chosen_on = plan

  // A stop goes by its number, which may mean another place once the route has changed.
  task forget_stops {
    restart on plan

    if plan.has_route_of(@chosen_on) { return }
    @chosen_on = plan
    if @stretch.gets_on.value() != reefer.origin { editing.enter(edit @stretch.gets_on, "") }
    if @stretch.gets_off.value() != reefer.destination { editing.enter(edit @stretch.gets_off, "") }
  }

  if plan.stops.is_empty() and @stretch.value() == reefer.whole_way { return }

  places = plan.places()

  <fieldset form-part={edit @stretch}>
    <legend class="sr-only">"Where it gets on and off"</legend>
    <div class="fields">
      <PlaceChoice
        label="Gets on at"
        plan={plan}
        choices={places[..plan.leg_count()]}
        place={edit @stretch.gets_on}
      />
      <PlaceChoice
        label="Gets off at"
        plan={plan}
        choices={places[1..]}
        place={edit @stretch.gets_off}
      />
    </div>
  </fieldset>
}

view PlaceChoice(
  label: Str,
  plan: Plan,
  choices: List<PlaceNumber>,
  edit place: Draft<PlaceNumber>,
) {
  <div>
    <label>
      {label}
      <select value={edit @place} required>
        if @place.value() is none { <option value="">"Choose a place"</option> }
        for choice in choices { <option value="{choice}">{plan.name_of(choice)}</option> }
      </select>
    </label>
    if @place.value() is some(chosen) and plan.time_at(chosen) is some(at) {
      <small class="muted">{formats.departure(at)}</small>
    }
  </div>
}

// Tells a shipper how a load that isn't on board would fare, as far as they may know.
pub view Prospect(trip: TripCard, others: List<Offer>, load: Load) {
  own_aboard = others.filter(offer => offer.status is :accepted).map(offer => offer.terms.load)
  room = trip.plan.room_for_shipper(trip.range, trip.spaces_by_leg, own_aboard)

  if room.after(load) is some(left) {
    <p class="verdict">
      "If it's accepted now, the trailer will be kept at {wording.range(left.range)}."
    </p>
  } else {
    reasons = room.clashes(load).map(clash => wording.clash(clash, room, load, trip.plan))
    <p class="verdict warning">"It can't be accepted as things stand. {reasons.join(" ")}"</p>
  }
}
