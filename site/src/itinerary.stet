// The places and the legs of a trip that has stops.
import ../../share/reefer { PlaceNumber, Room }
import ../../share/wording
import ../../src/offers { Offer }
import ../../src/trips { TripCard }
import ./formats
import ./gauges { Floor }
import ./names { Name }

// Only a dispatcher has the `room`, and only they are shown the odors and who gets off and on.
pub view Itinerary(trip: TripCard, room: Room?, offers: List<Offer>) {
  live going = offers.filter(offer => offer.status is :accepted and trip.stage is not :canceled)

  <section class="itinerary">
    <h2>"Legs"</h2>
    <ol>
      for place in trip.plan.places() {
        <li>
          <div class="place">
            <h3><Name typed={trip.plan.name_of(place)}/></h3>
            if trip.plan.time_at(place) is some(at) {
              <p class="muted">"Leaves {formats.departure(at)}"</p>
            }
          </div>
          if room is not none {
            <dl class="moves">
              <Moves
                title="Off"
                loads={@going.filter(offer => offer.terms.load.stretch.gets_off == place)}
              />
              <Moves
                title="On"
                loads={@going.filter(offer => offer.terms.load.stretch.gets_on == place)}
              />
            </dl>
          }
          if place != reefer.destination { <LegFrom place={place} trip={trip} room={room}/> }
        </li>
      }
    </ol>
  </section>
}

view Moves(title: Str, loads: List<Offer>) {
  if loads.is_empty() { return }

  <dt>{title}</dt>
  for offer in loads {
    <dd>
      <Name typed={offer.terms.goods}/> " "
      <span class="muted">"({offer.terms.load.pallets.with_noun("pallet", "pallets")})"</span>
    </dd>
  }
}

view LegFrom(place: PlaceNumber, trip: TripCard, room: Room?) {
  (spaces, left) = (trip.plan.trailer.spaces, trip.spaces_by_leg[place])

  <div class="leg">
    <p class="muted">"To " <Name typed={trip.plan.name_of(place + 1)}/></p>
    <strong>"{left} of {wording.spaces(spaces)} left"</strong>
    <Floor spaces={spaces} left={left}/>
    if room is some(known) {
      <p class="odors">"Odors: {formats.odor_limit(known.legs[place].odor).0}"</p>
    }
  </div>
}
