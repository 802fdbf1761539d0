// What can ride together in one refrigerated trailer. The server decides by this file, and the page
// explains by it.

pub const coldest = -30
pub const warmest = 30

// That's a double-decked trailer of Euro pallets.
pub const max_pallets = 66

pub const max_stops = 4

// A form shows the message that follows each `where`.
pub type Degrees = Int where coldest <= it <= warmest, "Enter a whole degree from −30 to 30."
pub type Pallets = Int where 1 <= it <= max_pallets, "Enter a whole number from 1 to 66."

// Both ends are included, so 2 to 4 and 4 to 8 share one degree.
pub data Range { low: Degrees, high: Degrees }
  where low <= high, "The lowest temperature can't be above the highest."

// `both` is for goods that give off odors and absorb them, as apples do.
pub type Odor = neutral | gives | absorbs | both

// A trailer as its dispatcher posts it. The range and the odor allow for the carrier's own freight,
// which fills the rest of it.
pub data Trailer { spaces: Pallets, range: Range, odor: Odor }

// What a load needs from a trailer.
pub data Load { pallets: Pallets, range: Range, odor: Odor }

// What a trailer has left for the next load. `odor` is that of whatever on board isn't neutral.
// Those all have the same one, since no two kinds can ride together.
pub data Room { spaces: Int, range: Range, odor: Odor }

// A reason why a load can't join those on board.
pub type Clash = temperature | odor | space

// The brief's rule, in its own terms. No code calls this, and the claims below hold the code to it.
pub spec fn can_ride_together(trailer: Trailer, loads: [Load]) -> Bool {
  (any degree in coldest..=warmest { suits_all(degree, trailer, loads) })
    and loads.sum(load => load.pallets) <= trailer.spaces
    and keeps_odors_apart(trailer.odor, loads)
}

pub spec fn suits_all(degree: Int, trailer: Trailer, loads: [Load]) -> Bool {
  trailer.range.low <= degree <= trailer.range.high
    and every load in loads { load.range.low <= degree <= load.range.high }
}

// Givers never ride with absorbers. Goods that do both count as each, though not toward themselves,
// so they have to be the only ones that aren't neutral. `first` is what was there before the loads.
pub spec fn keeps_odors_apart(first: Odor, loads: [Load]) -> Bool {
  givers = how_many(:gives, first, loads)
  absorbers = how_many(:absorbs, first, loads)
  both = how_many(:both, first, loads)
  if both == 0 { givers == 0 or absorbers == 0 } else { givers + absorbers + both == 1 }
}

pub spec fn how_many(odor: Odor, first: Odor, loads: [Load]) -> Int {
  Int(first == odor) + loads.count(load => load.odor == odor)
}

// Whether `shared` is the odor of all of these that aren't neutral, and no two do both.
pub spec fn is_odor_of(shared: Odor, first: Odor, loads: [Load]) -> Bool {
  (shared == :gives) == (how_many(:gives, first, loads) > 0)
    and (shared == :absorbs) == (how_many(:absorbs, first, loads) > 0)
    and Int(shared == :both) == how_many(:both, first, loads)
}

// Returns what's left once all of these are on board, or none if they can't ride together.
pub fn Trailer.room_left(self, loads: [Load]) -> Room? {
  claim (result is not none) == can_ride_together(self, loads)
  claim if result is some(room) { is_room_left(room, self, loads) }

  var room = Room { spaces: @spaces, range: @range, odor: @odor }
  for load in loads { room = try room.after(load) }
  prove suits_all(room.range.low, self, loads)
  room
}

// The range has every degree that suits everything on board, and no other.
pub spec fn is_room_left(room: Room, trailer: Trailer, loads: [Load]) -> Bool {
  (every degree: Int {
    (room.range.low <= degree <= room.range.high) == suits_all(degree, trailer, loads)
  })
    and room.spaces == trailer.spaces - loads.sum(load => load.pallets)
    and room.spaces >= 0
    and is_odor_of(room.odor, trailer.odor, loads)
}

// Returns what's left with this load on board too, or none if it can't join.
pub fn Room.after(self, load: Load) -> Room? {
  claim (result is none) == not @clashes(load).is_empty()

  if load.pallets > @spaces or @odor.clashes_with(load.odor) { return none }
  Room {
    spaces: @spaces - load.pallets,
    range: try @range.shared_with(load.range),
    odor: if load.odor is :neutral { @odor } else { load.odor },
  }
}

// Returns what's left with all of these on board too, or none if they can't all join.
pub fn Room.after_all(self, loads: [Load]) -> Room? {
  claim if @spaces >= 0 { (result is not none) == @can_take(loads) }

  var room = self
  for done, load in loads {
    invariant every degree: Int {
      (room.range.low <= degree <= room.range.high) == @suits_with(degree, loads[..done])
    }

    invariant room.spaces == @spaces - loads[..done].sum(it => it.pallets)
    invariant room.spaces >= 0 or done == 0
    invariant is_odor_of(room.odor, @odor, loads[..done])

    room = try room.after(load)
  }

  prove @suits_with(room.range.low, loads)
  room
}

// The brief's rule again, for someone who only knows the room that's left.
pub spec fn Room.can_take(self, loads: [Load]) -> Bool {
  (any degree in coldest..=warmest { @suits_with(degree, loads) })
    and loads.sum(load => load.pallets) <= @spaces
    and keeps_odors_apart(@odor, loads)
}

pub spec fn Room.suits_with(self, degree: Int, loads: [Load]) -> Bool {
  @range.low <= degree <= @range.high
    and every load in loads { load.range.low <= degree <= load.range.high }
}

pub proof fn can_take_is_exact(room: Room, trailer: Trailer, aboard: [Load], loads: [Load]) {
  require is_room_left(room, trailer, aboard)
  claim room.can_take(loads) == can_ride_together(trailer, aboard + loads)

  prove every degree in coldest..=warmest {
    room.suits_with(degree, loads) == suits_all(degree, trailer, aboard + loads)
  }
}

// Returns every reason why this load can't join.
pub fn Room.clashes(self, load: Load) -> List<Clash> {
  var found = List<Clash>()
  if @range.shared_with(load.range) is none { found.push(:temperature) }
  if @odor.clashes_with(load.odor) { found.push(:odor) }
  if load.pallets > @spaces { found.push(:space) }
  found
}

// Returns why accepting `chosen` would shut out `other`, or nothing if it wouldn't. A load that
// already can't join isn't shut out by it.
pub fn Room.shuts_out(self, chosen: Load, other: Load) -> List<Clash> {
  left = @after(chosen) else return []
  if @after(other) is none { [] } else { left.clashes(other) }
}

// One offer is said to shut out another just when either could go on board, but not both.
pub proof fn shut_out_is_exact(trailer: Trailer, aboard: [Load], chosen: Load, other: Load) {
  claim if trailer.room_left(aboard) is some(room) {
    room.shuts_out(chosen, other).is_empty()
      != (can_ride_together(trailer, aboard + [chosen])
        and can_ride_together(trailer, aboard + [other])
        and not can_ride_together(trailer, aboard + [chosen] + [other]))
  }

  room = trailer.room_left(aboard) else return
  after_is_exact(room, trailer, aboard, chosen)
  after_is_exact(room, trailer, aboard, other)
  if room.after(chosen) is some(left) { after_is_exact(left, trailer, aboard + [chosen], other) }
}

// A load is let on just when it can ride with those on board.
pub proof fn after_is_exact(room: Room, trailer: Trailer, aboard: [Load], load: Load) {
  require is_room_left(room, trailer, aboard)
  claim (room.after(load) is not none) == can_ride_together(trailer, aboard + [load])
  claim if room.after(load) is some(left) { is_room_left(left, trailer, aboard + [load]) }

  if room.after(load) is some(left) {
    prove suits_all(left.range.low, trailer, aboard)
    prove suits_all(left.range.low, trailer, aboard + [load])
  }
}

pub fn Range.shared_with(self, other: Range) -> Range? {
  (low, high) = (max(@low, other.low), min(@high, other.high))
  if low <= high { Range { low, high } } else { none }
}

pub table Odor.clashes_with(self, other: Odor) -> Bool {
  :gives or :both   | :absorbs or :both => true
  :absorbs or :both | :gives or :both   => true
  _                 | _                 => false
}
