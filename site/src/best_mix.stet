// Finds the waiting offers that would pay the most together. It only suggests, and the server
// checks whatever is accepted.
import ../../share/reefer { Degrees, Load, Odor, Room }

pub data Bid { load: Load, cents: Int }

// `chosen` has positions in the list of bids.
pub data Mix { chosen: List<Int> = [], cents: Int = 0 }

const most_bids_to_try_all = 15

// Whether `find` is sure to pay the most.
pub fn is_exact(leg_count: Int, bid_count: Int) -> Bool {
  leg_count == 1 or bid_count <= most_bids_to_try_all
}

// `bids` are those that fit, oldest first.
pub fn find(room: Room, bids: [Bid], leg_count: Int) -> Mix {
  require room.is_within_spaces()
  claim is_mix_of(result, bids) and room.can_take(loads_of(result, bids))

  proposed = if leg_count == 1 {
    best_for_one_leg(room, bids)
  } else if is_exact(leg_count, bids.size) {
    best_from(0, room, bids)
  } else {
    best_guess(room, bids, leg_count)
  }

  mix_of(room, bids, proposed.chosen)
}

// Takes each wanted bid that fits. Every answer goes through this, so a mistake in a search can
// make a mix pay less, but can't suggest loads that don't ride together.
fn mix_of(room: Room, bids: [Bid], wanted: [Int]) -> Mix {
  require room.is_within_spaces()
  claim is_mix_of(result, bids) and room.can_take(loads_of(result, bids))

  var mix = Mix {}, left = room
  for position, bid in bids {
    invariant is_mix_of(mix, bids) and every it in mix.chosen { it < position }
    invariant room.leaves(left, loads_of(mix, bids))

    if not wanted.has(position) { continue }
    left = left.after(bid.load) else continue
    mix = mix.plus(position, bid)
  }

  prove room.suits_with(left.range.low, loads_of(mix, bids))
  mix
}

fn Mix.plus(take self, position: Int, bid: Bid) -> Mix {
  Mix { chosen: @chosen + [position], cents: @cents + bid.cents }
}

// ## A trip with stops

// Tries every set of the bids from this position on that can ride together.
fn best_from(position: Int, room: Room, bids: [Bid]) -> Mix {
  bid = bids.get(position) else return Mix {}
  without_it = best_from(position + 1, room, bids)
  left = room.after(bid.load) else return without_it
  with_it = best_from(position + 1, left, bids).plus(position, bid)
  if with_it.cents >= without_it.cents { with_it } else { without_it }
}

// This begins from taking the dearest bid that fits, again and again, and tries to beat that by
// taking first those that pay the most for their space. It does so at each degree, and for each leg
// from which the trailer could be given over to odors.
fn best_guess(room: Room, bids: [Bid], leg_count: Int) -> Mix {
  positions = List.filled_by(bids.size, i => i)
  var best = take_in_turn(room, bids, positions.sorted_by(i => -bids[i].cents))
  by_rate = positions.sorted_by(i => -bids[i].rate(leg_count))
  for degree in degrees_to_try(room, bids) {
    suited = by_rate.filter(i => bids[i].load.range.low <= degree <= bids[i].load.range.high)
    for tainted_from in 0..=leg_count {
      mix = take_in_turn(room, bids, suited.filter(i => match bids[i].load.odor {
        :neutral => true
        :absorbs => bids[i].last_leg(leg_count) < tainted_from
        :gives | :both => bids[i].load.stretch.gets_on >= tainted_from
      }))

      if mix.cents > best.cents { best = mix }
    }
  }

  best
}

fn take_in_turn(room: Room, bids: [Bid], positions: [Int]) -> Mix {
  var mix = Mix {}, left = room
  for position in positions {
    left = left.after(bids[position].load) else continue
    mix = mix.plus(position, bids[position])
  }

  mix
}

fn Bid.last_leg(self, leg_count: Int) -> Int { min(@load.stretch.gets_off, leg_count) - 1 }

// What it pays for one space on one leg.
fn Bid.rate(self, leg_count: Int) -> F64 {
  legs = @last_leg(leg_count) - @load.stretch.gets_on + 1
  F64(@cents) / F64(@load.pallets * legs)
}

// ## A trip without stops

// Loads that ride together all suit the highest of their lowest temperatures, and have no givers or
// no absorbers, or else one load that does both. So this tries each such degree with each of those,
// and only space is left to settle.
fn best_for_one_leg(room: Room, bids: [Bid]) -> Mix {
  spaces = room.legs[0].spaces
  var best = Mix {}
  for degree in degrees_to_try(room, bids) {
    for left_out in [Odor.gives, Odor.absorbs] {
      mix = fill(spaces, bids, load => {
        may_join(room, degree, load) and load.odor != left_out and load.odor is not :both
      })[spaces]

      if mix.cents > best.cents { best = mix }
    }

    with_both = best_with_both(room, degree, bids)
    if with_both.cents > best.cents { best = with_both }
  }

  best
}

fn degrees_to_try(room: Room, bids: [Bid]) -> Set<Degrees> {
  Set.of(bids.map(bid => max(bid.load.range.low, room.range.low)))
}

// Returns the best mix at this degree that has one load that does both, and only neutral ones
// beside it. It's empty if there's none.
fn best_with_both(room: Room, degree: Int, bids: [Bid]) -> Mix {
  spaces = room.legs[0].spaces
  var best = Mix {}
  if not bids.any(bid => bid.load.odor is :both) { return best }
  neutral = fill(spaces, bids, load => may_join(room, degree, load) and load.odor is :neutral)
  for position, bid in bids {
    if bid.load.odor is not :both or not may_join(room, degree, bid.load) { continue }
    beside = neutral.get(spaces - bid.load.pallets) else continue
    if beside.cents + bid.cents > best.cents { best = beside.plus(position, bid) }
  }

  best
}

// Whether this load can ride with what's on board at that degree, if there's space.
fn may_join(room: Room, degree: Int, load: Load) -> Bool {
  load.range.low <= degree <= min(load.range.high, room.range.high)
    and not room.legs[0].odor.clashes_with(load.odor)
}

// This is the knapsack problem. It returns the best mix that takes up to n spaces, for each n.
//
// Its claims guard what the mix pays. A mix that was too large, or had a bid twice, could beat the
// best one, and `mix_of` would then cut it down without a word.
fn fill(spaces: Int, bids: [Bid], is_allowed: fn(Load) -> Bool) -> List<Mix> {
  require spaces >= 0
  claim result.size == spaces + 1
  claim every n in 0..=spaces { is_packed(result[n], bids, bids.size, n, is_allowed) }

  var best = List.filled(spaces + 1, Mix {})
  for position, bid in bids {
    invariant best.size == spaces + 1
    invariant every n in 0..=spaces { is_packed(best[n], bids, position, n, is_allowed) }

    if not is_allowed(bid.load) { continue }

    // Going down keeps a bid from being added to a mix that already has it.
    for used in reverse Int(bid.load.pallets)..spaces + 1 {
      invariant best.size == spaces + 1
      invariant every n in 0..=spaces { is_packed(best[n], bids, position + 1, n, is_allowed) }
      invariant every n in 0..min(used, spaces + 1) {
        is_packed(best[n], bids, position, n, is_allowed)
      }

      rest = used - bid.load.pallets
      cents = best[rest].cents + bid.cents
      if cents > best[used].cents {
        best[used] = Mix { chosen: best[rest].chosen + [position], cents }
      }
    }
  }

  best
}

// Whether it's a mix of allowed loads from the first `count` bids, which takes up to `spaces`.
spec fn is_packed(
  mix: Mix,
  bids: [Bid],
  count: Int,
  spaces: Int,
  is_allowed: fn(Load) -> Bool,
) -> Bool {
  is_mix_of(mix, bids)
    and (every position in mix.chosen { position < count and is_allowed(bids[position].load) })
    and mix.chosen.sum(position => bids[position].load.pallets) <= spaces
}

// ## What a mix is, for the claims

// Whether it has no bid twice, and its price is theirs added up.
pub spec fn is_mix_of(mix: Mix, bids: [Bid]) -> Bool {
  (every position in mix.chosen { 0 <= position < bids.size })
    and (every j in 0..mix.chosen.size {
      every i in 0..j { mix.chosen[i] < mix.chosen[j] }
    })
    and mix.cents == mix.chosen.sum(position => bids[position].cents)
}

pub spec fn loads_of(mix: Mix, bids: [Bid]) -> [Load] {
  require every position in mix.chosen { 0 <= position < bids.size }
  claim result.size == mix.chosen.size

  mix.chosen.map(position => bids[position].load)
}
