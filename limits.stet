// The proof that no slot is filled more often than it allows. None of this is compiled. The
// notation gives each slot as much room in the pattern as its count says, and nothing that fits a
// pattern takes more room than it has.
import ./meaning { fits, fits_in_any_order, fits_starting_with, weight }
import ./pattern { Count, Pattern, Place }
import ./slot { Slot }

// No list is this long.
const unlimited = 1 << 56

// How many words the slot at `index` was declared to take at most.
pub spec fn limit_of(index: Size, slots: [Slot]) -> Int {
  if index < slots.size { slots[index].count.max else unlimited } else { 0 }
}

// How many words all of a slot's places in the pattern could take together.
pub spec fn room_for(index: Size, pattern: Pattern) -> Int {
  claim result >= 0

  match pattern {
    :impossible | :empty => 0
    :slot(own, count) => if own == index { count.max else unlimited } else { 0 }
    :then(first, second) | :either(first, second) =>
      room_for(index, first) + room_for(index, second)
    :all_of(parts) | :some_of(parts) => parts.sum(part => room_for(index, part))
    :rounds(_, _) => unlimited
    :in_round(rest, _) => room_for(index, rest)
    :shared(inner) => room_for(index, inner)
  }
}

pub spec fn total_room_for(index: Size, parts: [Pattern]) -> Int {
  parts.sum(part => room_for(index, part))
}

// The parts have just the room that's declared by the slots that were added to `before`.
pub spec fn declares(parts: [Pattern], before: [Slot], after: [Slot]) -> Bool {
  every index: Size {
    total_room_for(index, parts) == limit_of(index, after) - limit_of(index, before)
  }
}

pub spec fn uses_of(index: Size, places: [Place], from: Int, to: Int) -> Int {
  if 0 <= from <= to <= places.size {
    places[from..to].count(place => place.slot == index)
  } else {
    0
  }
}

pub proof fn stays_in_room(index: Size, pattern: Pattern, places: List<Place>, from: Int, to: Int) {
  require places.size <= unlimited, fits(pattern, places, from, to)
  claim uses_of(index, places, from, to) <= room_for(index, pattern)
  decreases (max(to - from, 0), weight(pattern), 0)

  match pattern {
    :impossible | :empty | :slot(_, _) | :rounds(_, _) => {}
    :then(first, second) => {
      prove every cut in from..=to {
        if fits(first, places, from, cut) and fits(second, places, cut, to) {
          uses_of(index, places, from, to) <= room_for(index, pattern)
        }
      } by {
        stays_in_room(index, first, places, from, cut)
        stays_in_room(index, second, places, cut, to)
      }
    }
    :either(first, second) => {
      stays_in_room(
        index,
        if fits(first, places, from, to) { first } else { second },
        places,
        from,
        to,
      )
    }
    :all_of(parts) => parts_stay_in_room(index, parts, true, places, from, to)
    :some_of(parts) => parts_stay_in_room(index, parts, false, places, from, to)
    :in_round(rest, _) => stays_in_room(index, rest, places, from, to)
    :shared(inner) => stays_in_room(index, inner, places, from, to)
  }
}

proof fn parts_stay_in_room(
  index: Size,
  parts: [Pattern],
  needs_all: Bool,
  places: List<Place>,
  from: Int,
  to: Int,
) {
  require 0 <= from <= to <= places.size <= unlimited,
    fits_in_any_order(parts, needs_all, places, from, to)
  claim uses_of(index, places, from, to) <= total_room_for(index, parts)
  decreases (max(to - from, 0), parts.sum(part => weight(part)), 1)

  prove every first in 0..parts.size {
    every cut in from + 1..=to {
      if fits(parts[first], places, from, cut)
          and (cut == to or fits_in_any_order(parts.without(first), needs_all, places, cut, to)) {
        uses_of(index, places, from, to) <= total_room_for(index, parts)
      }
    }
  } by {
    stays_in_room(index, parts[first], places, from, cut)
    if cut < to {
      parts_stay_in_room(index, parts.without(first), needs_all, places, cut, to)
    }
  }
}
