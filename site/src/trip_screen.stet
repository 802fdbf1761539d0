// One trip, as a dispatcher or a shipper sees it.
import calls
import icons { Icon }
import widgets/dialog
import ../../share/reefer { Room }
import ../../share/wording
import ../../src/offers { Offer }
import ../../src/trips { Commitment, TripCard }
import ./desk { Desk }
import ./formats
import ./gauges { Floor, Thermometer }
import ./itinerary { Itinerary }
import ./layout { Shell }
import ./names { Route }
import ./offer_form { NewOfferDialog }
import ./own_offers { OwnOffers }
import ./trip_form { EditTripDialog }

view TripScreen(id: Text) at "/trips/{id}" in Shell {
  live page = await Server.trips.one(id)
  live disabled_ids = await Server.offers.of_disabled_shippers(id)
  live trip = @page.trip
  live offers = @page.offers.map(listed => copy listed.offer)

  <title>"{names.route_title(@trip.plan)} · Cold Enough"</title>
  <header>
    <hgroup>
      <h1><Route plan={@trip.plan}/></h1>
      <p>{formats.departure(@trip.plan.departs)}</p>
    </hgroup>
    if @trip.stage is :open {
      if @page.room is none {
        <OfferButton trip={@trip} offers={@offers}/>
      } else {
        <TripButtons trip={@trip} offers={@offers}/>
      }
    }
  </header>
  match @trip.stage {
    :open => {}
    :departed => <p class="alert">"This trip has left, so nothing about it can change."</p>
    :canceled => <p class="alert danger">
      "This trip has been canceled. None of its loads will go."
    </p>
  }
  if not @trip.plan.note.is_blank() { <p class="note">{@trip.plan.note}</p> }
  <Summary trip={@trip} room={@page.room}/>
  if not @trip.plan.stops.is_empty() {
    <Itinerary trip={@trip} room={@page.room} offers={@offers}/>
  }
  if @page.room is some(room) {
    <Desk trip={@trip} room={room} offers={@page.offers} disabled_ids={@disabled_ids}/>
  } else {
    <OwnOffers trip={@trip} offers={@offers}/>
  }
}

view OfferButton(trip: TripCard, offers: List<Offer>) {
  var is_offering = false

  <button class="primary" on.click={@is_offering = true}>
    <Icon name={icons.plus}/>"Offer a load"
  </button>
  if @is_offering {
    <NewOfferDialog trip={trip} others={offers} on.close={@is_offering = false}/>
  }
}

view TripButtons(trip: TripCard, offers: List<Offer>) {
  live aboard = offers.filter(offer => offer.status is :accepted)
  live decision = calls.deciding_on(Commitment { id: trip.id, plan: trip.plan, aboard: @aboard })
  var is_editing = false

  <div class="row">
    <button on.click={@is_editing = true}><Icon name={icons.pencil}/>"Edit trip"</button>
    <button
      class="ghost"
      on.click={
        is_sure = await dialog.confirm(
          "Cancel this trip?",
          detail: "None of its loads will go. This can't be undone.",
          accept: "Yes, cancel it",
          decline: "Keep it",
          is_destructive: true,
        )
        if is_sure { await Server.trips.cancel(@decision.seen) }
      }
    >
      "Cancel trip"
    </button>
  </div>
  if @is_editing {
    <EditTripDialog id={trip.id} plan={trip.plan} on.close={@is_editing = false}/>
  }
}

// The `room` has the odors of everything on board, which only a dispatcher is told.
view Summary(trip: TripCard, room: Room?) {
  trailer = trip.plan.trailer
  legs = (room else trailer.empty_room()).legs
  (odor_limit, reason) = if legs.all(leg => leg.odor == legs[0].odor) {
    formats.odor_limit(legs[0].odor)
  } else {
    ("Varies by leg", "Odors linger until the trip ends")
  }

  <dl class="stats summary">
    <div>
      <dt>"Shared range"</dt>
      <dd>{wording.range(trip.range)}</dd>
      <dd><Thermometer range={trip.range}/></dd>
    </div>
    <div>
      <dt>"Spaces left"</dt>
      <dd>{formats.spaces_left(trip)}</dd>
      <dd><Floor spaces={trailer.spaces} left={trip.spaces_left}/></dd>
    </div>
    if room is not none or trailer.odor is not :neutral {
      <div>
        <dt>"Odors"</dt>
        <dd>{odor_limit}</dd>
        <dd>{reason}</dd>
      </div>
    }
    <div>
      <dt>
        if room is none { "You've booked" } else { "Booked" }
      </dt>
      <dd>{formats.money(trip.booked)}</dd>
    </div>
  </dl>
}
