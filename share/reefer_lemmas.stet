// Lemmas about what can ride together. They never run, and are only there for the prover.
part of reefer

// ## Odors

// `Load.odor_on` is shared by the code and its claims, so this holds it to the owner's words.
pub proof fn odors_by_leg_are_exact(own: Odor, loads: [Load]) {
  claim (every leg in 0..max_legs { keeps_odors_apart(leg, own, loads) })
    == has_no_taint(own, loads)

  last = loads.last() else return
  rest = loads[..loads.size - 1]
  odors_by_leg_are_exact(own, rest)
  prove every leg in 0..max_legs {
    keeps_odors_apart(leg, own, loads)
      == (keeps_odors_apart(leg, own, rest)
        and not own.clashes_with(last.odor_on(leg))
        and every other in rest { not other.odor_on(leg).clashes_with(last.odor_on(leg)) })
  }

  prove every other in rest {
    (taints(other, last) or taints(last, other))
      == any leg in 0..max_legs { other.odor_on(leg).clashes_with(last.odor_on(leg)) }
  } by {
    clash_is_taint(other, last)
  }

  prove own.clashes_with(last.odor) == own.clashes_with(last.odor_on(last.stretch.gets_on))
}

proof fn clash_is_taint(a: Load, b: Load) {
  claim (taints(a, b) or taints(b, a))
    == any leg in 0..max_legs { a.odor_on(leg).clashes_with(b.odor_on(leg)) }
}

// ## Adding loads

// A load is let on just when it can ride with those on board.
pub proof fn after_is_exact(room: Room, trailer: Trailer, aboard: [Load], load: Load) {
  require is_room_left(room, trailer, aboard)
  claim (room.after(load) is not none) == can_ride_together(trailer, aboard + [load])
  claim if room.after(load) is some(left) { is_room_left(left, trailer, aboard + [load]) }

  if room.after(load) is some(left) {
    prove suits_all(left.range.low, trailer, aboard)
    prove suits_all(left.range.low, trailer, aboard + [load])
  }
}

// One offer is said to shut out another just when either could go on board, but not both.
pub proof fn shut_out_is_exact(trailer: Trailer, aboard: [Load], chosen: Load, other: Load) {
  claim if trailer.room_left(aboard) is some(room) {
    room.shuts_out(chosen, other).is_empty()
      != (can_ride_together(trailer, aboard + [chosen])
        and can_ride_together(trailer, aboard + [other])
        and not can_ride_together(trailer, aboard + [chosen] + [other]))
  }

  room = trailer.room_left(aboard) else return
  after_is_exact(room, trailer, aboard, chosen)
  after_is_exact(room, trailer, aboard, other)
  if room.after(chosen) is some(left) { after_is_exact(left, trailer, aboard + [chosen], other) }
}

pub proof fn can_take_is_exact(room: Room, trailer: Trailer, aboard: [Load], loads: [Load]) {
  require is_room_left(room, trailer, aboard)
  claim room.can_take(loads) == can_ride_together(trailer, aboard + loads)

  prove every degree in coldest..=warmest {
    room.suits_with(degree, loads) == suits_all(degree, trailer, aboard + loads)
  }
}

// If all the loads can be taken, so can the first few.
proof fn stays_takeable(room: Room, loads: [Load], count: Int) {
  require 0 <= count <= loads.size
  claim if room.can_take(loads) { room.can_take(loads[..count]) }
}
