const trailer = Trailer { spaces: 10, range: Range { low: -25, high: 20 }, odor: :neutral }

fn load(pallets: Pallets, low: Degrees, high: Degrees, odor: Odor = :neutral) -> Load {
  Load { pallets, range: Range { low, high }, odor }
}

fn spaces_in(room: Room?) -> List<Int> { (room else panic("they fit")).legs.map(leg => leg.spaces) }

fn has_odor(room: Room?, odor: Odor) -> Bool {
  room is some(left) and left.legs.all(leg => leg.odor == odor)
}

test "an empty trailer has all that it was posted with" {
  leg = Leg { spaces: 10, odor: :neutral, riding: :neutral }
  expect trailer.room_left([]) == Room { range: trailer.range, legs: [leg; max_legs] }
}

test "one shared degree is enough, and neighboring degrees aren't" {
  expect trailer.room_left([load(1, 2, 4), load(1, 4, 8)])?.range == Range { low: 4, high: 4 }
  expect trailer.room_left([load(1, 2, 4), load(1, 5, 8)]) is none
}

test "a load has to suit all the others, and the trailer too" {
  expect trailer.room_left([load(1, 0, 4), load(1, 3, 9), load(1, 7, 12)]) is none
  expect trailer.room_left([load(1, -30, -26)]) is none
}

test "the last space can be filled, and no more" {
  expect spaces_in(trailer.room_left([load(6, 0, 4), load(4, 0, 4)])) == [0, 0, 0, 0, 0]
  expect trailer.room_left([load(6, 0, 4), load(5, 0, 4)]) is none
}

test "givers ride with givers and absorbers with absorbers, but never with each other" {
  (onions, butter, water) = (load(1, 0, 4, :gives), load(1, 0, 4, :absorbs), load(1, 0, 4))
  expect has_odor(trailer.room_left([onions, water, onions]), :gives)
  expect has_odor(trailer.room_left([butter, butter, water]), :absorbs)
  expect trailer.room_left([onions, water, butter]) is none
  expect trailer.room_left([butter, water, onions]) is none
  expect Trailer { ..trailer, odor: :gives }.room_left([butter]) is none
}

test "goods that do both ride only with goods that do neither" {
  (apples, water) = (load(1, 0, 4, :both), load(1, 0, 4))
  other = load(1, 0, 4, each(Odor.gives, :absorbs, :both))
  expect has_odor(trailer.room_left([water, apples, water]), :both)
  expect trailer.room_left([apples, water, other]) is none
  expect trailer.room_left([other, water, apples]) is none
  expect has_odor(Trailer { ..trailer, odor: :both }.room_left([water]), :both)
  expect Trailer { ..trailer, odor: :both }.room_left([other]) is none
  expect Trailer { ..trailer, odor: other.odor }.room_left([apples]) is none
}

test "every reason for a clash is given" {
  room = Trailer { spaces: 2, range: Range { low: 0, high: 4 }, odor: :gives }.empty_room()
  expect room.clashes(load(3, 5, 9, :absorbs)) == [:temperature, :odor, :space]
  expect room.clashes(load(2, 4, 9, :absorbs)) == [:odor]
  expect room.clashes(load(2, -9, 0, :gives)).is_empty()
}

test "an offer shuts out only those that could have gone on board" {
  room = Trailer { spaces: 6, range: Range { low: 0, high: 10 }, odor: :neutral }.empty_room()
  onions = load(4, 0, 4, :gives)
  expect room.shuts_out(onions, load(3, 5, 9, :absorbs)) == [:temperature, :odor, :space]
  expect room.shuts_out(onions, load(2, 4, 9)).is_empty()
  expect room.shuts_out(onions, load(1, 11, 15)).is_empty()
  expect room.shuts_out(load(7, 0, 4), onions).is_empty()
}

// ## Stops

fn between(
  gets_on: PlaceNumber,
  gets_off: PlaceNumber,
  pallets: Pallets = 1,
  odor: Odor = :neutral,
) -> Load {
  Load { ..load(pallets, 0, 4, odor), stretch: Stretch { gets_on, gets_off } }
}

test "a space is free again where its load gets off" {
  (milk, juice) = (between(0, 1, pallets: 7), between(1, 4, pallets: 8))
  expect spaces_in(trailer.room_left([milk, juice])) == [3, 2, 2, 2, 10]
  expect trailer.room_left([milk, juice, between(0, 2, pallets: 3)]) is none
  expect trailer.room_left([milk, juice])?.first_short_leg(between(0, 5, pallets: 3)) == 1
}

test "loads that never meet still share a degree" {
  expect trailer.room_left([
    between(0, 1),
    Load { ..between(4, 5), range: Range { low: 5, high: 9 } },
  ]) is none
}

fn every_load() -> List<Load> {
  var all = List<Load>()
  for gets_off in 1..=5 {
    for gets_on in 0..gets_off {
      all += Odor.all.map(odor => between(PlaceNumber(gets_on), PlaceNumber(gets_off), odor: odor))
    }
  }

  all
}

test "goods that absorb odors get off by the place where others that give them off get on" {
  own = each(Odor.neutral, :gives, :absorbs, :both)
  for first in every_load() {
    for second in every_load() {
      goods = [first, second, between(0, 5, odor: own)]
      is_tainted = any i in 0..3 {
        any j in 0..3 {
          i != j
            and goods[i].odor is :gives | :both
            and goods[j].odor is :absorbs | :both
            and goods[j].stretch.gets_off > goods[i].stretch.gets_on
        }
      }

      expect (Trailer { ..trailer, odor: own }.room_left([first, second]) is none) == is_tainted
    }
  }
}
