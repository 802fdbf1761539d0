// What can ride together in one refrigerated trailer. The server decides by this file, and the page
// explains by it. The code comes first, and begins at `Room.fits`. The rule that its claims hold it
// to is at the end, and the lemmas for their proofs are in reefer_lemmas.stet.
part reefer_lemmas

// ## Trailers and loads

pub const coldest = -30
pub const warmest = 30

// That's a double-decked trailer of Euro pallets.
pub const max_pallets = 66

pub const max_stops = 4
pub const max_legs = max_stops + 1

// A trip's places are numbered, with its stops from 1, and a leg has the number of the place that
// it leaves. The destination's number is the same on every trip, so nothing here has to know how
// many stops there are. If there are fewer than four, the spare legs just repeat the last.
pub const origin = 0
pub const destination = max_legs
pub type PlaceNumber = Int where origin <= it <= destination

// A form shows the message that follows each `where`.
pub type Degrees = Int where coldest <= it <= warmest, "Enter a whole degree from −30 to 30."
pub type Pallets = Int where 1 <= it <= max_pallets, "Enter a whole number from 1 to 66."

// Both ends are included, so 2 to 4 and 4 to 8 share one degree.
pub data Range { low: Degrees, high: Degrees }
  where low <= high, "The lowest temperature can't be above the highest."

// `both` is for goods that give off odors and absorb them, as apples do.
pub type Odor = neutral | gives | absorbs | both

// A trailer as its dispatcher posts it. The range and the odor allow for the carrier's own freight,
// which fills the rest of it.
pub data Trailer { spaces: Pallets, range: Range, odor: Odor }

// Where a load gets on, and where it gets off.
pub data Stretch { gets_on: PlaceNumber, gets_off: PlaceNumber }
  where gets_on < gets_off, "A load has to get off at a later place than it gets on."

pub const whole_way = Stretch { gets_on: origin, gets_off: destination }

// What a load needs from a trailer.
pub data Load { pallets: Pallets, range: Range, odor: Odor, stretch: Stretch = whole_way }

// What's left on one leg. `odor` is that of whatever counts there and isn't neutral, by
// `Load.odor_on`. Those all have the same one, since no two kinds can ride together. `riding`
// leaves out the loads that aren't on board there, and is only for explaining a refusal.
pub data Leg { spaces: Int, odor: Odor, riding: Odor }

// What a trailer has left for the next load. It keeps one temperature for the whole trip.
pub data Room { range: Range, legs: [Leg; max_legs] }

// A reason why a load can't join those on board.
pub type Clash = temperature | odor | space

// ## Whether a load can join

// A dispatcher's page asks this about every pair of offers, so it builds nothing.
pub fn Room.fits(self, load: Load) -> Bool {
  max(@range.low, load.range.low) <= min(@range.high, load.range.high)
    and not @has_odor_clash(load)
    and @first_short_leg(load) is none
}

// Returns every reason why this load can't join.
pub fn Room.clashes(self, load: Load) -> List<Clash> {
  var found = List<Clash>()
  if @range.shared_with(load.range) is none { found.push(:temperature) }
  if @has_odor_clash(load) { found.push(:odor) }
  if @first_short_leg(load) is not none { found.push(:space) }
  found
}

// Returns why accepting `chosen` would shut out `other`, or nothing if it wouldn't. A load that
// already can't join isn't shut out by it.
pub fn Room.shuts_out(self, chosen: Load, other: Load) -> List<Clash> {
  left = @after(chosen) else return []
  if @fits(other) { left.clashes(other) } else { [] }
}

pub fn Range.shared_with(self, other: Range) -> Range? {
  (low, high) = (max(@low, other.low), min(@high, other.high))
  if low <= high { Range { low, high } } else { none }
}

pub fn Room.first_short_leg(self, load: Load) -> Int? {
  claim every leg in 0..(result else max_legs) { load.pallets_on(leg) <= @legs[leg].spaces }
  claim if result is some(leg) {
    0 <= leg < max_legs and load.pallets_on(leg) > @legs[leg].spaces
  }

  for leg in 0..max_legs {
    if load.pallets_on(leg) > @legs[leg].spaces { return leg }
  }

  none
}

fn Room.has_odor_clash(self, load: Load) -> Bool {
  any leg in 0..max_legs { @legs[leg].odor.clashes_with(load.odor_on(leg)) }
}

pub table Odor.clashes_with(self, other: Odor) -> Bool {
  :gives or :both   | :absorbs or :both => true
  :absorbs or :both | :gives or :both   => true
  _                 | _                 => false
}

// ## What a load takes from one leg

pub fn Stretch.has(self, leg: Int) -> Bool { @gets_on <= leg < @gets_off }

pub fn Load.pallets_on(self, leg: Int) -> Int {
  if @stretch.has(leg) { @pallets } else { 0 }
}

// Odors linger. So goods that give them off still count once they've got off, and goods that absorb
// them count before they get on.
pub fn Load.odor_on(self, leg: Int) -> Odor {
  if @stretch.has(leg) { return @odor }
  if leg >= @stretch.gets_off and @odor is :gives | :both { return :gives }
  if leg < @stretch.gets_on and @odor is :absorbs | :both { :absorbs } else { :neutral }
}

// ## The room that's left

pub fn Trailer.empty_room(self) -> Room {
  Room { range: @range, legs: [Leg { spaces: @spaces, odor: @odor, riding: @odor }; max_legs] }
}

// Returns what's left once all of these are on board, or none if they can't ride together.
pub fn Trailer.room_left(self, loads: [Load]) -> Room? {
  claim (result is not none) == can_ride_together(self, loads)
  claim if result is some(room) { is_room_left(room, self, loads) }

  @empty_room().after_all(loads)
}

// Returns what's left with this load on board too, or none if it can't join.
pub fn Room.after(self, load: Load) -> Room? {
  claim (result is none) == not @clashes(load).is_empty()
  claim if result is some(left) {
    left.range == @range.shared_with(load.range)
      and every leg in 0..max_legs { left.legs[leg] == @legs[leg].after(leg, load) }
  }

  if not @fits(load) { return none }
  var legs = @legs
  for leg in 0..max_legs { legs[leg] = @legs[leg].after(leg, load) }
  Room { range: try @range.shared_with(load.range), legs }
}

fn Leg.after(self, leg: Int, load: Load) -> Leg {
  odor = load.odor_on(leg)
  Leg {
    spaces: @spaces - load.pallets_on(leg),
    odor: if odor is :neutral { @odor } else { odor },
    riding: if odor is not :neutral and load.stretch.has(leg) { odor } else { @riding },
  }
}

// Returns what's left with all of these on board too, or none if they can't all join.
pub fn Room.after_all(self, loads: [Load]) -> Room? {
  claim if @is_within_spaces() { (result is not none) == @can_take(loads) }
  claim if @is_within_spaces() and result is some(left) { @leaves(left, loads) }

  var room = self
  for done, load in loads {
    invariant if @is_within_spaces() { @leaves(room, loads[..done]) }

    proof stays_takeable(self, loads, done + 1)
    room = try room.after(load)
  }

  prove if @is_within_spaces() { @suits_with(room.range.low, loads) }
  room
}

pub fn Room.is_within_spaces(self) -> Bool {
  every leg in 0..max_legs { @legs[leg].spaces >= 0 }
}

// ## Counting odors alone

// Returns this room with the odors of these loads counted too. They're on board, so it already
// allows for their spaces and their ranges.
pub fn Room.with_odors_of(self, loads: [Load]) -> Room {
  claim every next: Load {
    result.fits(next)
      == (@fits(next) and every load in loads { not (taints(load, next) or taints(next, load)) })
  }

  claim result.range == @range

  var legs = @legs
  for leg in 0..max_legs { legs[leg] = @legs[leg].with_odors_of(leg, loads) }
  Room { range: @range, legs }
}

fn Leg.with_odors_of(self, leg: Int, loads: [Load]) -> Leg {
  claim result.spaces == @spaces
  claim every odor: Odor {
    result.odor.clashes_with(odor)
      == (@odor.clashes_with(odor) or any load in loads { load.odor_on(leg).clashes_with(odor) })
  }

  var left = self
  for done, load in loads {
    invariant left.spaces == @spaces
    invariant every odor: Odor {
      left.odor.clashes_with(odor)
        == (@odor.clashes_with(odor)
          or any it in loads[..done] { it.odor_on(leg).clashes_with(odor) })
    }

    left.odor = left.odor.mixed_with(load.odor_on(leg))
    if load.stretch.has(leg) { left.riding = left.riding.mixed_with(load.odor) }
  }

  left
}

// Returns the odor that clashes with whatever either of these does.
table Odor.mixed_with(self, other: Odor) -> Odor {
  :neutral | _        => other
  _        | :neutral => self
  :gives   | :gives   => :gives
  :absorbs | :absorbs => :absorbs
  _        | _        => :both
}

// ## The rule, in the brief's terms
// These never run. The claims above hold the code to them, so don't merge the two.

pub spec fn can_ride_together(trailer: Trailer, loads: [Load]) -> Bool {
  (any degree in coldest..=warmest { suits_all(degree, trailer, loads) })
    and every leg in 0..max_legs { can_share_leg(leg, trailer.spaces, trailer.odor, loads) }
}

pub spec fn suits_all(degree: Int, trailer: Trailer, loads: [Load]) -> Bool {
  trailer.range.low <= degree <= trailer.range.high
    and every load in loads { load.range.low <= degree <= load.range.high }
}

// `spaces` and `first` are what the leg had before the loads.
pub spec fn can_share_leg(leg: Int, spaces: Int, first: Odor, loads: [Load]) -> Bool {
  loads.sum(load => load.pallets_on(leg)) <= spaces and keeps_odors_apart(leg, first, loads)
}

// Givers never share a leg with absorbers. Goods that do both count as each, though not toward
// themselves, so they have to be the only ones that aren't neutral.
pub spec fn keeps_odors_apart(leg: Int, first: Odor, loads: [Load]) -> Bool {
  givers = how_many(:gives, leg, first, loads)
  absorbers = how_many(:absorbs, leg, first, loads)
  both = how_many(:both, leg, first, loads)
  if both == 0 { givers == 0 or absorbers == 0 } else { givers + absorbers + both == 1 }
}

pub spec fn how_many(odor: Odor, leg: Int, first: Odor, loads: [Load]) -> Int {
  Int(first == odor) + loads.count(load => load.odor_on(leg) == odor)
}

// The rule on odors in the owner's words: goods that absorb odors get off before, or at, the place
// where other goods that give them off get on.
pub spec fn taints(source: Load, target: Load) -> Bool {
  source.odor is :gives | :both
    and target.odor is :absorbs | :both
    and target.stretch.gets_off > source.stretch.gets_on
}

pub spec fn has_no_taint(own: Odor, loads: [Load]) -> Bool {
  (every load in loads { not own.clashes_with(load.odor) }) and every i in 0..loads.size {
    every j in 0..loads.size { i == j or not taints(loads[i], loads[j]) }
  }
}

// The range has every degree that suits everything on board, and no other.
pub spec fn is_room_left(room: Room, trailer: Trailer, loads: [Load]) -> Bool {
  (every degree: Int {
    (room.range.low <= degree <= room.range.high) == suits_all(degree, trailer, loads)
  })
    and every leg in 0..max_legs {
      is_leg_left(room.legs[leg], leg, trailer.spaces, trailer.odor, loads)
    }
}

// Whether `left` has just the spaces that these loads leave on the leg, and the odor of all that
// aren't neutral there, of which no two do both.
pub spec fn is_leg_left(left: Leg, leg: Int, spaces: Int, first: Odor, loads: [Load]) -> Bool {
  left.spaces == spaces - loads.sum(load => load.pallets_on(leg))
    and left.spaces >= 0
    and (left.odor == :gives) == (how_many(:gives, leg, first, loads) > 0)
    and (left.odor == :absorbs) == (how_many(:absorbs, leg, first, loads) > 0)
    and Int(left.odor == :both) == how_many(:both, leg, first, loads)
}

// ## The rule again, for someone who only knows the room that's left

pub spec fn Room.can_take(self, loads: [Load]) -> Bool {
  (any degree in coldest..=warmest { @suits_with(degree, loads) }) and every leg in 0..max_legs {
    can_share_leg(leg, @legs[leg].spaces, @legs[leg].odor, loads)
  }
}

pub spec fn Room.suits_with(self, degree: Int, loads: [Load]) -> Bool {
  @range.low <= degree <= @range.high
    and every load in loads { load.range.low <= degree <= load.range.high }
}

pub spec fn Room.leaves(self, left: Room, loads: [Load]) -> Bool {
  (every degree: Int {
    (left.range.low <= degree <= left.range.high) == @suits_with(degree, loads)
  })
    and every leg in 0..max_legs {
      is_leg_left(left.legs[leg], leg, @legs[leg].spaces, @legs[leg].odor, loads)
    }
}
