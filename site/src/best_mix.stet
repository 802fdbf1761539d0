// Finds the waiting offers that would pay the most together. It only suggests, and the server
// checks whatever is accepted.
import ../../share/reefer { Load, Odor, Room }

pub data Bid { load: Load, cents: Int }

// `chosen` has positions in the list of bids, in order.
pub data Mix { chosen: List<Int> = [], cents: Int = 0 }

// Loads that ride together all suit the highest of their lowest temperatures, and have no givers or
// no absorbers. So this tries each such degree with each odor left out, and only space is left to
// settle.
pub fn find(room: Room, bids: [Bid]) -> Mix {
  require room.spaces >= 0
  claim is_mix_of(result, bids) and room.can_take(loads_of(result, bids))

  var best = Mix {}
  prove room.suits_with(room.range.low, loads_of(best, bids))
  for degree in Set.of(bids.map(bid => max(bid.load.range.low, room.range.low))) {
    invariant is_mix_of(best, bids) and room.can_take(loads_of(best, bids))
    invariant best.cents >= 0

    for left_out in [Odor.gives, Odor.absorbs] {
      invariant is_mix_of(best, bids) and room.can_take(loads_of(best, bids))
      invariant best.cents >= 0

      mix = fill(room.spaces, bids, load => {
        load.range.low <= degree <= min(load.range.high, room.range.high)
          and load.odor != left_out
          and not room.odor.clashes_with(load.odor)
      })

      if mix.cents > best.cents {
        prove mix.chosen.size > 0 and room.range.low <= degree <= room.range.high
        prove room.suits_with(degree, loads_of(mix, bids))
        best = mix
      }
    }
  }

  best
}

// This is the knapsack problem. `best[n]` is the best mix so far that takes up to n spaces.
fn fill(spaces: Int, bids: [Bid], is_allowed: fn(Load) -> Bool) -> Mix {
  require spaces >= 0
  claim is_packed(result, bids, bids.size, spaces, is_allowed)

  var best = List.filled(spaces + 1, Mix {})
  for position, bid in bids {
    invariant best.size == spaces + 1
    invariant every n in 0..=spaces { is_packed(best[n], bids, position, n, is_allowed) }

    if not is_allowed(bid.load) { continue }

    // Going down keeps a bid from being added to a mix that already has it.
    for used in reverse Int(bid.load.pallets)..spaces + 1 {
      invariant best.size == spaces + 1
      invariant every n in 0..=spaces { is_packed(best[n], bids, position + 1, n, is_allowed) }
      invariant every n in 0..min(used, spaces + 1) {
        is_packed(best[n], bids, position, n, is_allowed)
      }

      rest = used - bid.load.pallets
      cents = best[rest].cents + bid.cents
      if cents > best[used].cents {
        best[used] = Mix { chosen: best[rest].chosen + [position], cents }
      }
    }
  }

  best[spaces]
}

// Whether it has no bid twice, and its price is theirs added up.
pub spec fn is_mix_of(mix: Mix, bids: [Bid]) -> Bool {
  (every position in mix.chosen { 0 <= position < bids.size })
    and (every j in 0..mix.chosen.size {
      every i in 0..j { mix.chosen[i] < mix.chosen[j] }
    })
    and mix.cents == mix.chosen.sum(position => bids[position].cents)
}

pub spec fn loads_of(mix: Mix, bids: [Bid]) -> [Load] {
  require every position in mix.chosen { 0 <= position < bids.size }
  claim result.size == mix.chosen.size

  mix.chosen.map(position => bids[position].load)
}

// Whether it's a mix of allowed loads from the first `count` bids, which takes up to `spaces`.
spec fn is_packed(
  mix: Mix,
  bids: [Bid],
  count: Int,
  spaces: Int,
  is_allowed: fn(Load) -> Bool,
) -> Bool {
  is_mix_of(mix, bids)
    and (every position in mix.chosen { position < count and is_allowed(bids[position].load) })
    and mix.chosen.sum(position => bids[position].load.pallets) <= spaces
}
