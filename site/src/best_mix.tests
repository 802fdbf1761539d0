import random
import ../../share/reefer { Pallets, Range, Trailer }

fn bid(pallets: Pallets, low: Degrees, high: Degrees, cents: Int, odor: Odor = :neutral) -> Bid {
  Bid { load: Load { pallets, range: Range { low, high }, odor }, cents }
}

const six_spaces = Trailer { spaces: 6, range: Range { low: 0, high: 10 }, odor: :neutral }
const room = six_spaces.empty_room()
const full_room = room.after(bid(6, 0, 10, 1).load) else panic("it fits")

expect find(room, []) == Mix {}
expect find(full_room, [bid(1, 0, 4, 100)]) == Mix {}

test "two smaller loads can beat the one that pays the most" {
  bids = [bid(5, 0, 4, 900, :gives), bid(3, 2, 8, 500, :absorbs), bid(3, 8, 12, 450)]
  expect find(room, bids) == Mix { chosen: [1, 2], cents: 950 }
}

test "a mix has at most one load that does both, and only neutral ones beside it" {
  (apples, pears) = (bid(2, 0, 4, 700, :both), bid(2, 0, 4, 600, :both))
  bids = [bid(2, 0, 4, 500, :absorbs), apples, pears, bid(2, 0, 4, 400, :gives), bid(2, 0, 4, 200)]
  expect find(room, bids) == Mix { chosen: [1, 4], cents: 900 }
  expect find(Trailer { ..six_spaces, odor: :both }.empty_room(), bids)
    == Mix { chosen: [4], cents: 200 }
}

test "a cheaper load that does both is chosen if it leaves space for more" {
  bids = [bid(4, 0, 4, 300), bid(5, 0, 4, 700, :both), bid(2, 0, 4, 600, :both)]
  expect find(room, bids + [bid(7, 0, 4, 5_000, :both)]) == Mix { chosen: [0, 2], cents: 900 }
}

fn random_bid(edit rng: random.Rng) -> Bid {
  (low, high) = (Degrees(rng.below(8) - 7), Degrees(rng.below(8)))
  shift = rng.below(7) - 3
  pallets = Pallets(1 + rng.below(5))
  bid(
    pallets,
    Degrees(low + shift),
    Degrees(high + shift),
    1 + rng.below(9),
    Odor.all[rng.below(Odor.all.size)],
  )
}

test "no subset that can ride together pays more" (seed: u64, odor: Odor) {
  var rng = random.new(seed), bids = List<Bid>()
  for _ in 0..rng.below(9) { bids.push(random_bid(edit rng)) }
  range = random_bid(edit rng).load.range
  trailer = Trailer { spaces: Pallets(1 + rng.below(12)), range, odor }

  var subsets: List<List<Bid>> = [[]]
  for next in bids { subsets += subsets.map(subset => subset + [next]) }
  safe = subsets.filter(subset => trailer.room_left(subset.map(it => it.load)) is not none)

  mix = find(trailer.empty_room(), bids)
  expect mix.cents == safe.map(subset => subset.sum(it => it.cents)).max()
  expect mix.cents == mix.chosen.sum(position => bids[position].cents)
  expect safe.has(mix.chosen.map(position => bids[position]))
}
