const trailer = Trailer { spaces: 10, range: Range { low: -25, high: 20 }, odor: :neutral }

fn load(pallets: Pallets, low: Degrees, high: Degrees, odor: Odor = :neutral) -> Load {
  Load { pallets, range: Range { low, high }, odor }
}

test "an empty trailer has all that it was posted with" {
  expect trailer.room_left([]) == Room { spaces: 10, range: trailer.range, odor: :neutral }
}

test "one shared degree is enough, and neighboring degrees aren't" {
  expect trailer.room_left([load(1, 2, 4), load(1, 4, 8)])?.range == Range { low: 4, high: 4 }
  expect trailer.room_left([load(1, 2, 4), load(1, 5, 8)]) is none
}

test "a load has to suit all the others, and the trailer too" {
  expect trailer.room_left([load(1, 0, 4), load(1, 3, 9), load(1, 7, 12)]) is none
  expect trailer.room_left([load(1, -30, -26)]) is none
}

test "the last space can be filled, and no more" {
  expect trailer.room_left([load(6, 0, 4), load(4, 0, 4)])?.spaces == 0
  expect trailer.room_left([load(6, 0, 4), load(5, 0, 4)]) is none
}

test "givers ride with givers and absorbers with absorbers, but never with each other" {
  (onions, butter, water) = (load(1, 0, 4, :gives), load(1, 0, 4, :absorbs), load(1, 0, 4))
  expect trailer.room_left([onions, water, onions])?.odor == :gives
  expect trailer.room_left([butter, butter, water])?.odor == :absorbs
  expect trailer.room_left([onions, water, butter]) is none
  expect trailer.room_left([butter, water, onions]) is none
  expect Trailer { ..trailer, odor: :gives }.room_left([butter]) is none
}

test "goods that do both ride only with goods that do neither" {
  (apples, water) = (load(1, 0, 4, :both), load(1, 0, 4))
  other = load(1, 0, 4, each(Odor.gives, :absorbs, :both))
  expect trailer.room_left([water, apples, water])?.odor == :both
  expect trailer.room_left([apples, water, other]) is none
  expect trailer.room_left([other, water, apples]) is none
  expect Trailer { ..trailer, odor: :both }.room_left([water])?.odor == :both
  expect Trailer { ..trailer, odor: :both }.room_left([other]) is none
  expect Trailer { ..trailer, odor: other.odor }.room_left([apples]) is none
}

test "every reason for a clash is given" {
  room = Room { spaces: 2, range: Range { low: 0, high: 4 }, odor: :gives }
  expect room.clashes(load(3, 5, 9, :absorbs)) == [:temperature, :odor, :space]
  expect room.clashes(load(2, 4, 9, :absorbs)) == [:odor]
  expect room.clashes(load(2, -9, 0, :gives)).is_empty()
}

test "an offer shuts out only those that could have gone on board" {
  room = Room { spaces: 6, range: Range { low: 0, high: 10 }, odor: :neutral }
  onions = load(4, 0, 4, :gives)
  expect room.shuts_out(onions, load(3, 5, 9, :absorbs)) == [:temperature, :odor, :space]
  expect room.shuts_out(onions, load(2, 4, 9)).is_empty()
  expect room.shuts_out(onions, load(1, 11, 15)).is_empty()
  expect room.shuts_out(load(7, 0, 4), onions).is_empty()
}
