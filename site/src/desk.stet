// Where a dispatcher weighs a trip's offers.
import ../../share/reefer { Room }
import ../../src/offers { ListedOffer }
import ../../src/trips { TripCard }
import ./accepting { Snapshot }
import ./desk_rows { AboardRow, BlockedRow, ClosedRow, FittingRow, HeldRow }
import ./load_rows { Chart, ListHeading }
import ./suggestion { Suggestion }
import ./weighing

// `disabled_ids` are those of the offers whose shippers are disabled.
pub view Desk(trip: TripCard, room: Room, offers: List<ListedOffer>, disabled_ids: Set<Text>) {
  var pointed_id: Text? = none
  var accepted_here = 0
  live aboard = weighing.in_group(offers, disabled_ids, :aboard, trip.stage, room)
  live fitting = weighing.in_group(offers, disabled_ids, :fitting, trip.stage, room)
  live blocked = weighing.in_group(offers, disabled_ids, :blocked, trip.stage, room)
  live held = weighing.in_group(offers, disabled_ids, :held, trip.stage, room)
  live closed = weighing.in_group(offers, disabled_ids, :closed, trip.stage, room)
  live mix = if @fitting.size > 1 {
    weighing.propose(room, @fitting, trip.plan.leg_count())
  } else {
    none
  }

  live snapshot = Snapshot {
    trip_id: trip.id,
    offers,
    fitting: @fitting,
    mix: @mix?.chosen else [],
  }

  live pointed =
    @fitting.first_where(listed => @pointed_id == listed.offer.id).map(listed => copy listed.offer)
  live chart = Chart {
    ..load_rows.chart_for(offers.map(listed => copy listed.offer), room.range),
    preview: if @pointed is some(offer) { room.after(offer.terms.load)?.range } else { none },
  }

  task watch_for_swaps {
    restart on @snapshot

    accepting.start_waits(@snapshot)
  }

  <LoadList
    id="aboard"
    title={if trip.stage is :canceled { "Had been accepted" } else { "On board" }}
    count={@aboard.size}
    chart={@chart}
    empty="No loads have been accepted."
  >
    for listed in @aboard key listed.offer.id {
      <AboardRow
        listed={listed}
        is_shipper_disabled={disabled_ids.has(listed.offer.id)}
        trip={trip}
        chart={@chart}
      />
    }
  </LoadList>

  // The key starts it over after this dispatcher's own Accept. `deciding_on` would otherwise take
  // the new mix for someone else's change.
  if @mix is some(mix) {
    <Suggestion key={@accepted_here} plan={trip.plan} mix={mix} fitting_count={@fitting.size}/>
  }
  if trip.stage is :open {
    <LoadList
      id="waiting"
      title="Offers that fit"
      count={@fitting.size}
      chart={@chart}
      empty="No offers that fit are waiting."
    >
      for listed in @fitting key listed.offer.id {
        <FittingRow
          listed={listed}
          plan={trip.plan}
          room={room}
          fitting={@fitting}
          pointed={@pointed}
          chart={@chart}
          on.point={@pointed_id = if value { some(copy listed.offer.id) } else { none }}
          on.accepted={@accepted_here += 1}
        />
      }
    </LoadList>
  }
  if not @blocked.is_empty() {
    <LoadList id="blocked" title="Shut out" count={@blocked.size} chart={@chart}>
      for listed in @blocked key listed.offer.id {
        <BlockedRow listed={listed} plan={trip.plan} room={room} chart={@chart}/>
      }
    </LoadList>
  }
  if not @held.is_empty() {
    <LoadList id="held" title="On hold" count={@held.size} chart={@chart}>
      for listed in @held key listed.offer.id {
        <HeldRow listed={listed} plan={trip.plan} chart={@chart}/>
      }
    </LoadList>
  }
  if not @closed.is_empty() {
    <LoadList id="closed" title="Not going" count={@closed.size} chart={@chart}>
      for listed in @closed key listed.offer.id {
        <ClosedRow listed={listed} trip={trip} chart={@chart}/>
      }
    </LoadList>
  }
  if not offers.is_empty() { <load_rows.Legend/> }
}

view LoadList(title: Str, count: Int, chart: Chart, empty: Str = "", children: view(), ...section) {
  <section class="loads" tabindex="-1" ...>
    if count == 0 {
      <ListHeading title={title} chart={none}/>
      <p class="empty">{empty}</p>
    } else {
      <ListHeading title="{title} ({count})" chart={chart}/>
      <ul>children()</ul>
    }
  </section>
}
