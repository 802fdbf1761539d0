import random
import ../../share/reefer { Pallets, PlaceNumber, Range, Stretch, Trailer }

fn bid(pallets: Pallets, low: Degrees, high: Degrees, cents: Int, odor: Odor = :neutral) -> Bid {
  Bid { load: Load { pallets, range: Range { low, high }, odor }, cents }
}

const six_spaces = Trailer { spaces: 6, range: Range { low: 0, high: 10 }, odor: :neutral }
const room = six_spaces.empty_room()
const full_room = room.after(bid(6, 0, 10, 1).load) else panic("it fits")

expect find(room, [], 1) == Mix {}
expect find(full_room, [bid(1, 0, 4, 100)], 1) == Mix {}

test "two smaller loads can beat the one that pays the most" {
  bids = [bid(5, 0, 4, 900, :gives), bid(3, 2, 8, 500, :absorbs), bid(3, 8, 12, 450)]
  expect find(room, bids, 1) == Mix { chosen: [1, 2], cents: 950 }
}

test "a mix has at most one load that does both, and only neutral ones beside it" {
  (apples, pears) = (bid(2, 0, 4, 700, :both), bid(2, 0, 4, 600, :both))
  bids = [bid(2, 0, 4, 500, :absorbs), apples, pears, bid(2, 0, 4, 400, :gives), bid(2, 0, 4, 200)]
  expect find(room, bids, 1) == Mix { chosen: [1, 4], cents: 900 }
  expect find(Trailer { ..six_spaces, odor: :both }.empty_room(), bids, 1)
    == Mix { chosen: [4], cents: 200 }
}

test "a cheaper load that does both is chosen if it leaves space for more" {
  bids = [bid(4, 0, 4, 300), bid(5, 0, 4, 700, :both), bid(2, 0, 4, 600, :both)]
  expect find(room, bids + [bid(7, 0, 4, 5_000, :both)], 1) == Mix { chosen: [0, 2], cents: 900 }
}

fn random_bid(edit rng: random.Rng) -> Bid {
  (low, high) = (Degrees(rng.below(8) - 7), Degrees(rng.below(8)))
  shift = rng.below(7) - 3
  pallets = Pallets(1 + rng.below(5))
  bid(
    pallets,
    Degrees(low + shift),
    Degrees(high + shift),
    1 + rng.below(9),
    Odor.all[rng.below(Odor.all.size)],
  )
}

test "no subset that can ride together pays more" (seed: u64, odor: Odor) {
  var rng = random.new(seed), bids = List<Bid>()
  for _ in 0..rng.below(9) { bids.push(random_bid(edit rng)) }
  range = random_bid(edit rng).load.range
  trailer = Trailer { spaces: Pallets(1 + rng.below(12)), range, odor }

  var subsets: List<List<Bid>> = [[]]
  for next in bids { subsets += subsets.map(subset => subset + [next]) }
  safe = subsets.filter(subset => trailer.room_left(subset.map(it => it.load)) is not none)

  mix = find(trailer.empty_room(), bids, 1)
  expect mix.cents == safe.map(subset => subset.sum(it => it.cents)).max()
  expect mix.cents == mix.chosen.sum(position => bids[position].cents)
  expect safe.has(mix.chosen.map(position => bids[position]))
}

// ## Stops

fn between(gets_on: Int, gets_off: Int, whole: Bid) -> Bid {
  stretch = Stretch { gets_on: PlaceNumber(gets_on), gets_off: PlaceNumber(gets_off) }
  Bid { ..whole, load: Load { ..whole.load, stretch } }
}

// Returns a trailer that may have a load on board, and this many bids that fit it.
fn random_trip(
  edit rng: random.Rng,
  leg_count: Int,
  count: Int,
  spaces: Pallets,
) -> (Room, List<Bid>) {
  odor = if rng.below(4) == 0 { Odor.all[rng.below(Odor.all.size)] } else { :neutral }
  var left = Trailer { spaces, range: Range { low: -30, high: 30 }, odor }.empty_room()
  var bids = List<Bid>(), to_accept = rng.below(2)
  while bids.size < count {
    gets_on = rng.below(leg_count)
    gets_off = gets_on + 1 + rng.below(leg_count - gets_on)
    next = between(gets_on, if gets_off == leg_count { 5 } else { gets_off }, random_bid(edit rng))
    after = left.after(next.load) else continue
    if to_accept > 0 { (left, to_accept) = (after, 0) } else { bids.push(next) }
  }

  (left, bids)
}

fn rides(left: Room, bids: [Bid]) -> Bool { left.after_all(bids.map(it => it.load)) is not none }

test "with stops and up to 15 bids, no subset that can ride together pays more" (seed: u64) {
  set_time_limit(2m)
  var rng = random.new(seed)
  (leg_count, count) = (2 + rng.below(4), each(6, 15))
  (left, bids) = random_trip(edit rng, leg_count, count, Pallets(6 + rng.below(9)))

  var safe: List<List<Bid>> = [[]]
  for next in bids {
    safe += safe.map(subset => subset + [next]).filter(it => rides(left, it))
  }

  mix = find(left, bids, leg_count)
  expect mix.cents == safe.map(subset => subset.sum(it => it.cents)).max()
  expect safe.has(mix.chosen.map(position => bids[position]))
}

// What a dispatcher would book by accepting the dearest that fits, again and again.
fn by_dearest(left: Room, bids: [Bid]) -> Int {
  var dearest: Int? = none
  for i, it in bids {
    if left.fits(it.load) and it.cents > (dearest.map(j => bids[j].cents) else 0) { dearest = i }
  }

  i = dearest else return 0
  after = left.after(bids[i].load) else panic("it fits")
  bids[i].cents + by_dearest(after, bids[..i] + bids[i + 1..])
}

test "with more bids, a mix pays at least what taking the dearest would" (seed: u64) {
  set_time_limit(2m)
  var rng = random.new(seed)
  (count, spaces) = each((16, Pallets(8)), (40, Pallets(12)), (200, Pallets(66)))
  leg_count = 2 + rng.below(4)
  (left, bids) = random_trip(edit rng, leg_count, count, spaces)
  mix = find(left, bids, leg_count)
  expect mix.cents >= by_dearest(left, bids)
  expect rides(left, mix.chosen.map(position => bids[position]))
}

test "of two bids that are the dearest, the older is taken first" {
  (older, newer) = (between(0, 1, bid(6, 0, 4, 900)), between(0, 5, bid(2, 0, 4, 900)))
  bids = [older, newer, between(1, 5, bid(6, 0, 4, 800))] + List.filled(13, bid(6, 0, 4, 1))
  expect find(room, bids, 2) == Mix { chosen: [0, 2], cents: 1_700 }
}

test "with more bids, short loads can still beat a dearer one that rides the whole way" {
  short = [between(0, 1, bid(6, 0, 4, 600)), between(1, 5, bid(6, 0, 4, 600))]
  expect find(room, List.filled(14, bid(6, 0, 4, 900)) + short, 2)
    == Mix { chosen: [14, 15], cents: 1_200 }
}
