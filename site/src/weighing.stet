// What a dispatcher is told about a trip's offers. The views only draw these answers.
import ../../share/reefer { Clash, Load, Room, Trailer }
import ../../src/offers { ListedOffer, Offer }
import ../../src/trips { Stage }
import ./best_mix { Bid }
import ./load_rows

// ## The lists

// On an open trip, an offer whose status is `waiting` is in one of three lists. It's `held` while
// its shipper is disabled, and otherwise `fitting` or `blocked`, by whether it can go on board now.
pub type Group = aboard | fitting | blocked | held | closed

// `disabled_ids` are those of the offers whose shippers are disabled.
pub fn in_group(
  offers: [ListedOffer],
  disabled_ids: Set<Text>,
  group: Group,
  stage: Stage,
  room: Room,
) -> List<ListedOffer> {
  offers.filter(listed => group_of(listed.offer, disabled_ids, stage, room) == group)
}

fn group_of(offer: Offer, disabled_ids: Set<Text>, stage: Stage, room: Room) -> Group {
  match load_rows.standing(offer.status, stage) {
    :accepted | :shipped => :aboard
    :canceled if offer.status is :accepted => :aboard
    :waiting if disabled_ids.has(offer.id) => :held
    :waiting => if room.fits(offer.terms.load) { :fitting } else { :blocked }
    else => :closed
  }
}

// Returns why accepting `chosen` would shut out `other`, or nothing if it wouldn't.
pub fn clashes_after(room: Room, chosen: Offer, other: Offer) -> List<Clash> {
  if chosen.id == other.id { [] } else { room.shuts_out(chosen.terms.load, other.terms.load) }
}

// Returns the offers that accepting `chosen` would shut out. Every row asks this about every other,
// so for speed it doesn't call `clashes_after`, which would work out what's left and build a list
// for each pair. The claim keeps the two in step.
pub fn shut_out_by(room: Room, chosen: Offer, fitting: [ListedOffer]) -> List<ListedOffer> {
  claim every other: ListedOffer {
    result.has(other)
      == (fitting.has(other) and not clashes_after(room, chosen, other.offer).is_empty())
  }

  left = room.after(chosen.terms.load) else return []
  fitting.filter(other => {
    load = other.offer.terms.load
    not left.fits(load) and room.fits(load) and other.offer.id != chosen.id
  })
}

// On an open trip, a waiting offer is on hold if its shipper is disabled. Any other is listed as
// fitting if it can ride with what's on board, and as shut out if it can't. Just the accepted
// offers are listed as on board.
pub proof fn groups_are_exact(
  room: Room,
  trailer: Trailer,
  aboard: [Load],
  offers: [ListedOffer],
  disabled_ids: Set<Text>,
  listed: ListedOffer,
) {
  require reefer.is_room_left(room, trailer, aboard)

  spec is_waiting = offers.has(listed) and listed.offer.status is :waiting
  spec fits = reefer.can_ride_together(trailer, aboard + [listed.offer.terms.load])
  spec is_disabled = disabled_ids.has(listed.offer.id)
  claim in_group(offers, disabled_ids, :held, :open, room).has(listed)
    == (is_waiting and is_disabled)
  claim in_group(offers, disabled_ids, :fitting, :open, room).has(listed)
    == (is_waiting and not is_disabled and fits)
  claim in_group(offers, disabled_ids, :blocked, :open, room).has(listed)
    == (is_waiting and not is_disabled and not fits)
  claim in_group(offers, disabled_ids, :aboard, :open, room).has(listed)
    == (offers.has(listed) and listed.offer.status is :accepted)

  reefer.after_is_exact(room, trailer, aboard, listed.offer.terms.load)
}

// Beside an offer that fits are just the other waiting offers that fit now, but not along with it.
// None of them is a disabled shipper's.
pub proof fn shut_out_list_is_exact(
  room: Room,
  trailer: Trailer,
  aboard: [Load],
  offers: [ListedOffer],
  disabled_ids: Set<Text>,
  chosen: Offer,
  other: ListedOffer,
) {
  require reefer.is_room_left(room, trailer, aboard)
  require reefer.can_ride_together(trailer, aboard + [chosen.terms.load])
  claim shut_out_by(room, chosen, in_group(offers, disabled_ids, :fitting, :open, room)).has(other)
    == (offers.has(other)
      and other.offer.status is :waiting
      and not disabled_ids.has(other.offer.id)
      and other.offer.id != chosen.id
      and reefer.can_ride_together(trailer, aboard + [other.offer.terms.load])
      and not reefer.can_ride_together(
        trailer,
        aboard + [chosen.terms.load] + [other.offer.terms.load],
      ))

  groups_are_exact(room, trailer, aboard, offers, disabled_ids, other)
  reefer.after_is_exact(room, trailer, aboard, chosen.terms.load)
  reefer.after_is_exact(room, trailer, aboard, other.offer.terms.load)
  if room.after(chosen.terms.load) is some(left) {
    reefer.after_is_exact(left, trailer, aboard + [chosen.terms.load], other.offer.terms.load)
  }
}

// ## The suggested mix

// `cents` is what the chosen offers pay in all, and `left` is the room once they're on board.
pub data Proposal { chosen: List<ListedOffer>, cents: Int, left: Room }

// Returns the offers among `fitting` that would pay the most together, or else a good mix.
pub fn propose(room: Room, fitting: [ListedOffer], leg_count: Int) -> Proposal {
  require room.is_within_spaces()
  claim room.can_take(result.chosen.map(listed => listed.offer.terms.load))
  claim every listed in result.chosen { fitting.has(listed) }
  claim if has_no_repeats(fitting) { has_no_repeats(result.chosen) }
  claim result.cents == result.chosen.sum(listed => listed.offer.terms.price.units)

  bids = fitting.map(listed => Bid {
    load: listed.offer.terms.load,
    cents: listed.offer.terms.price.units,
  })

  mix = best_mix.find(room, bids, leg_count)
  chosen = mix.chosen.map(position => copy fitting[position])
  loads = chosen.map(listed => listed.offer.terms.load)
  prove identical(loads, best_mix.loads_of(mix, bids))
  Proposal { chosen, cents: mix.cents, left: room_after(room, loads) }
}

spec fn has_no_repeats(offers: [ListedOffer]) -> Bool {
  every j in 0..offers.size {
    every i in 0..j { offers[i].offer.id != offers[j].offer.id }
  }
}

fn room_after(room: Room, loads: [Load]) -> Room {
  proved require room.after_all(loads) is not none

  room.after_all(loads) else panic("it's proved that a mix rides together")
}
