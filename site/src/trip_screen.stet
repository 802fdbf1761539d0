// One trip, as a dispatcher or a shipper sees it.
import calls
import icons { Icon }
import widgets/dialog
import ../../share/reefer { Odor }
import ../../share/wording
import ../../src/offers { Offer }
import ../../src/trips { Commitment, TripCard }
import ./desk { Desk }
import ./formats
import ./gauges { Floor, Thermometer }
import ./layout { Shell }
import ./offer_form { NewOfferDialog }
import ./own_offers { OwnOffers }
import ./trip_form { EditTripDialog }

view TripScreen(id: Text) at "/trips/{id}" in Shell {
  live page = await Server.trips.one(id)
  live disabled_ids = await Server.offers.of_disabled_shippers(id)
  live trip = @page.trip
  live offers = @page.offers.map(listed => copy listed.offer)

  <title>"{formats.route(@trip.plan)} · Cold Enough"</title>
  <header>
    <hgroup>
      <h1>{formats.route(@trip.plan)}</h1>
      <p>{formats.departure(@trip.plan.departs)}</p>
    </hgroup>
    if @trip.stage is :open {
      if @page.room is none {
        <OfferButton trip={@trip}/>
      } else {
        <TripButtons trip={@trip} offers={@offers}/>
      }
    }
  </header>
  match @trip.stage {
    :open => {}
    :departed => <p class="alert">"This trip has left, so nothing about it can change."</p>
    :canceled => <p class="alert danger">
      "This trip has been canceled. None of its loads will go."
    </p>
  }
  if not @trip.plan.note.is_blank() { <p class="note">{@trip.plan.note}</p> }
  <Summary trip={@trip} odor={@page.room.map(room => room.legs[0].odor)}/>
  if @page.room is some(room) {
    <Desk trip={@trip} room={room} offers={@page.offers} disabled_ids={@disabled_ids}/>
  } else {
    <OwnOffers trip={@trip} offers={@offers}/>
  }
}

view OfferButton(trip: TripCard) {
  var is_offering = false

  <button class="primary" on.click={@is_offering = true}>
    <Icon name={icons.plus}/>"Offer a load"
  </button>
  if @is_offering {
    <NewOfferDialog trip={trip} on.close={@is_offering = false}/>
  }
}

view TripButtons(trip: TripCard, offers: List<Offer>) {
  live aboard = offers.filter(offer => offer.status is :accepted)
  live decision = calls.deciding_on(Commitment { id: trip.id, plan: trip.plan, aboard: @aboard })
  var is_editing = false

  <div class="row">
    <button on.click={@is_editing = true}><Icon name={icons.pencil}/>"Edit trip"</button>
    <button
      class="ghost"
      on.click={
        is_sure = await dialog.confirm(
          "Cancel this trip?",
          detail: "None of its loads will go. This can't be undone.",
          accept: "Yes, cancel it",
          decline: "Keep it",
          is_destructive: true,
        )
        if is_sure { await Server.trips.cancel(@decision.seen) }
      }
    >
      "Cancel trip"
    </button>
  </div>
  if @is_editing {
    <EditTripDialog id={trip.id} plan={trip.plan} on.close={@is_editing = false}/>
  }
}

// `odor` is that of everything on board, which only a dispatcher is told.
view Summary(trip: TripCard, odor: Odor?) {
  trailer = trip.plan.trailer

  <dl class="stats summary">
    <div>
      <dt>"Shared range"</dt>
      <dd>{wording.range(trip.range)}</dd>
      <dd><Thermometer range={trip.range}/></dd>
    </div>
    <div>
      <dt>"Spaces left"</dt>
      <dd>"{trip.spaces_left} of {trailer.spaces}"</dd>
      <dd><Floor spaces={trailer.spaces} left={trip.spaces_left}/></dd>
    </div>
    if odor is not none or trailer.odor is not :neutral {
      <div>
        <dt>"Odors"</dt>
        <dd>{odor_limit(odor else trailer.odor).0}</dd>
        <dd>{odor_limit(odor else trailer.odor).1}</dd>
      </div>
    }
    <div>
      <dt>
        if odor is none { "You've booked" } else { "Booked" }
      </dt>
      <dd>{formats.money(trip.booked)}</dd>
    </div>
  </dl>
}

table odor_limit(on_board: Odor) -> (Str, Str) {
  :neutral => ("Any", "Nothing on board minds")
  :gives   => ("No absorbers", "Goods on board give off odors")
  :absorbs => ("No givers", "Goods on board absorb odors")
  :both    => ("No givers or absorbers", "Goods on board give off and absorb odors")
}
