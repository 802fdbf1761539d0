// The rows of a dispatcher's lists, with their buttons. Each button passes the offer that was
// shown, so nobody decides on terms that they haven't seen.
import calls
import icons { Icon }
import widgets/dialog
import widgets/floating
import widgets/menus
import widgets/toasts
import ../../share/declining { Reason }
import ../../share/reefer { Room }
import ../../share/wording
import ../../src/decisions
import ../../src/offers { ListedOffer, Offer }
import ../../src/trips { Plan, TripCard }
import ./accepting { AcceptButton }
import ./load_rows { Chart, LoadRow, StandingBadge }
import ./names { GoodsAndPrice, NameAndEmail }
import ./weighing { clashes_after }

pub view AboardRow(listed: ListedOffer, is_shipper_disabled: Bool, trip: TripCard, chart: Chart) {
  live decision = calls.deciding_on(listed.offer)
  live goods = wording.inline(listed.offer.terms.goods)

  fn take_off() {
    is_sure = await dialog.confirm(
      "Take {@goods} off this trip?",
      detail: "It will go back to waiting, and its shipper will no longer have a place.",
      accept: "Yes, take it off",
      decline: "Keep it",
    )
    if is_sure { await Server.decisions.take_off(@decision.seen) }
  }

  <LoadRow offer={listed.offer} plan={trip.plan} chart={chart}>
    view byline() {
      <Shipper listed={listed}/>
      if is_shipper_disabled and trip.stage is :open { <DisabledBadge/> }
    }
    view buttons() {
      if trip.stage is :open {
        <button class="small" aria-label="Take off: {@goods}" on.click={await take_off()}>
          "Take off"
        </button>
      }
    }
  </LoadRow>
}

// `fitting` has all the offers that fit. While one is `pointed` at, those that it would shut out
// are dimmed.
pub view FittingRow(
  listed: ListedOffer,
  plan: Plan,
  room: Room,
  fitting: List<ListedOffer>,
  pointed: Offer?,
  chart: Chart,
  on.point: Bool,
  on.accepted,
) {
  live offer = listed.offer
  live is_dimmed = pointed is some(chosen) and not clashes_after(room, chosen, @offer).is_empty()

  <LoadRow
    offer={@offer}
    plan={plan}
    chart={chart}
    class.dimmed={@is_dimmed}
    on.pointerenter={on.point(true)}
    on.pointerleave={on.point(false)}
    on.focusin={on.point(true)}
    on.focusout={on.point(false)}
  >
    view byline() { <Shipper listed={listed}/> }
    view buttons() {
      <DeclineMenu offer={@offer}/>
      <AcceptButton
        offers={[@offer]}
        class="small accept"
        aria-label="Accept: {@offer.terms.goods}"
        on.accept={
          goods = wording.inline(@offer.terms.goods)
          on.point(false)
          await Server.decisions.accept(value)
          toasts.show("“{goods}” is on board.", kind: :success)
          await on.accepted()
        }
      >
        "Accept"
      </AcceptButton>
    }
    <Consequences plan={plan} room={room} offer={@offer} fitting={fitting}/>
  </LoadRow>
}

const short_list_size = 4

// What accepting an offer would leave, and which other offers it would shut out.
view Consequences(plan: Plan, room: Room, offer: Offer, fitting: List<ListedOffer>) {
  var shows_all = false
  live shut_out = weighing.shut_out_by(room, offer, fitting)

  left = room.after(offer.terms.load) else return

  <div class="verdict">
    <p class="leaves muted">
      "Leaves {wording.range(left.range)} and {wording.spaces_by_leg(plan.spaces_in(left))}."
    </p>
    if @shut_out.is_empty() {
      <p class="success"><Icon name={icons.check}/>"Shuts out no other offer"</p>
    } else {
      <p class="warning">
        <Icon name={icons.ban}/>"Shuts out {@shut_out.size.with_noun("offer", "offers")}:"
      </p>
      shown_count = if @shows_all { @shut_out.size } else { min(@shut_out.size, short_list_size) }
      <ul class="shut-out">
        for listed in @shut_out[..shown_count] key listed.offer.id {
          other = listed.offer
          reasons = clashes_after(room, offer, other).map(clash => clash.name).join(", ")
          <li>
            <GoodsAndPrice terms={other.terms}/> " "
            <span class="muted">"({reasons})"</span>
          </li>
        }
      </ul>
      if shown_count < @shut_out.size {
        <button class="link" on.click={@shows_all = true}>
          "Show {@shut_out.size - shown_count} more"
        </button>
      }
    }
  </div>
}

pub view BlockedRow(listed: ListedOffer, plan: Plan, room: Room, chart: Chart) {
  load = listed.offer.terms.load

  <LoadRow offer={listed.offer} plan={plan} chart={chart}>
    view byline() { <Shipper listed={listed}/> }
    view buttons() { <DeclineMenu offer={listed.offer}/> }
    <p class="verdict danger">
      {room.clashes(load).map(clash => wording.clash(clash, room, load, plan)).join(" ")}
    </p>
  </LoadRow>
}

pub view HeldRow(listed: ListedOffer, plan: Plan, chart: Chart) {
  <LoadRow offer={listed.offer} plan={plan} chart={chart}>
    view byline() { <Shipper listed={listed}/> <DisabledBadge/> }
    view buttons() { <DeclineMenu offer={listed.offer}/> }
    <p class="verdict muted">"It can't be accepted until its shipper is enabled again."</p>
  </LoadRow>
}

pub view ClosedRow(listed: ListedOffer, trip: TripCard, chart: Chart) {
  <LoadRow offer={listed.offer} plan={trip.plan} chart={chart}>
    view byline() { <Shipper listed={listed}/> }
    view buttons() {
      <StandingBadge shown={load_rows.standing(listed.offer.status, trip.stage)}/>
    }
    if listed.offer.status is :declined(reason) { <p class="verdict muted">"{reason.label()}."</p> }
  </LoadRow>
}

view Shipper(listed: ListedOffer) {
  <a class="shipper" href="mailto:{listed.contact}">
    <NameAndEmail name={listed.shipper} email={listed.contact}/>
  </a>
}

view DisabledBadge() { <span class="badge danger">"Shipper disabled"</span> }

view DeclineMenu(offer: Offer) {
  live decision = calls.deciding_on(offer)

  <menus.Menu
    class="small"
    placement={floating.Placement { align: :end }}
    aria-label="Decline: {offer.terms.goods}"
  >
    view label() { "Decline" <Icon name={icons.chevron_down}/> }
    for reason in Reason.all {
      <menus.MenuItem on.click={await Server.decisions.decline(@decision.seen, reason)}>
        {reason.label()}
      </menus.MenuItem>
    }
  </menus.Menu>
}
