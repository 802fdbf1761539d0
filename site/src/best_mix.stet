// Finds the waiting offers that would pay the most together. It only suggests, and the server
// checks whatever is accepted.
import ../../share/reefer { Load, Odor, Room }

pub data Bid { load: Load, cents: Int }

// `chosen` has positions in the list of bids, in order.
pub data Mix { chosen: List<Int> = [], cents: Int = 0 }

// Loads that ride together all suit the highest of their lowest temperatures, and have no givers or
// no absorbers. So this tries each such degree with each odor left out, and only space is left to
// settle.
pub fn find(room: Room, bids: [Bid]) -> Mix {
  var best = Mix {}
  for degree in Set.of(bids.map(bid => max(bid.load.range.low, room.range.low))) {
    for left_out in [Odor.gives, Odor.absorbs] {
      mix = fill(room.spaces, bids, load => {
        load.range.low <= degree <= min(load.range.high, room.range.high)
          and load.odor != left_out
          and not room.odor.clashes_with(load.odor)
      })

      if mix.cents > best.cents { best = mix }
    }
  }

  best
}

// This is the knapsack problem. `best[n]` is the best mix so far that takes up to n spaces.
fn fill(spaces: Int, bids: [Bid], is_allowed: fn(Load) -> Bool) -> Mix {
  var best = List.filled(spaces + 1, Mix {})
  for position, bid in bids {
    if not is_allowed(bid.load) { continue }

    // Going down keeps a bid from being added to a mix that already has it.
    for used in reverse bid.load.pallets..=spaces {
      rest = used - bid.load.pallets
      cents = best[rest].cents + bid.cents
      if cents > best[used].cents {
        best[used] = Mix { chosen: best[rest].chosen + [position], cents }
      }
    }
  }

  best[spaces]
}
