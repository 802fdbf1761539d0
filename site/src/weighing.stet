// What a dispatcher is told about a trip's offers. The views only draw these answers.
import ../../share/reefer { Load, Room }
import ../../src/offers { ListedOffer }
import ./best_mix { Bid }

// `cents` is what the chosen offers pay in all, and `left` is the room once they're on board.
pub data Proposal { chosen: List<ListedOffer>, cents: Int, left: Room }

// Returns the offers among `waiting` that would pay the most together.
pub fn propose(room: Room, waiting: [ListedOffer]) -> Proposal {
  require room.spaces >= 0
  claim room.can_take(result.chosen.map(listed => listed.offer.terms.load))
  claim every listed in result.chosen { waiting.has(listed) }
  claim if has_no_repeats(waiting) { has_no_repeats(result.chosen) }
  claim result.cents == result.chosen.sum(listed => listed.offer.terms.price.units)

  bids = waiting.map(listed => Bid {
    load: listed.offer.terms.load,
    cents: listed.offer.terms.price.units,
  })

  mix = best_mix.find(room, bids)
  chosen = mix.chosen.map(position => copy waiting[position])
  loads = chosen.map(listed => listed.offer.terms.load)
  prove identical(loads, best_mix.loads_of(mix, bids))
  Proposal { chosen, cents: mix.cents, left: room_after(room, loads) }
}

spec fn has_no_repeats(offers: [ListedOffer]) -> Bool {
  every j in 0..offers.size {
    every i in 0..j { offers[i].offer.id != offers[j].offer.id }
  }
}

fn room_after(room: Room, loads: [Load]) -> Room {
  proved require room.after_all(loads) is not none

  room.after_all(loads) else panic("it's proved that a mix rides together")
}
