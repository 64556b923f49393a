// The proof that no slot or group is used more or less often than it allows. None of this is
// compiled. The notation puts each slot in the pattern once, so all the words of a slot or a group
// stand together, and fit the part of the pattern that has its count.
part cuts, together

import ../meaning {
  allows, fits, fits_in_any_order, fits_later_rounds, fits_rounds, is_round, weight,
}
import ../pattern { Count, Pattern, Place }
import ../scope { NamedGroup, Scope, is_unused_or_allowed, uses_of }
import ../slot { Slot }

// How often the pattern has the slot at `index`.
pub spec fn mentions(index: Size, pattern: Pattern) -> Int {
  claim result >= 0

  match pattern {
    :impossible | :empty => 0
    :slot(own, _) => if own == index { 1 } else { 0 }
    :then(first, second) | :either(first, second) =>
      mentions(index, first) + mentions(index, second)
    :all_of(parts) | :some_of(parts) => parts.sum(part => mentions(index, part))
    :rounds(contents, rounds) => mentions(index, contents)
      + if rounds.comma == index { 1 } else { 0 }
    :in_round(rest, _) => mentions(index, rest)
    :shared(inner) => mentions(index, inner)
  }
}

pub spec fn total_mentions(index: Size, parts: [Pattern]) -> Int {
  parts.sum(part => mentions(index, part))
}

// The parts have each of the slots in first..end once, and no others.
pub spec fn declares(parts: [Pattern], first: Int, end: Int) -> Bool {
  first <= end and every index: Size {
    total_mentions(index, parts) == if first <= index < end { 1 } else { 0 }
  }
}

// The pattern has this slot or named group, outside any other named group.
pub spec fn has_member(pattern: Pattern, member: Pattern) -> Bool {
  match pattern {
    :slot(_, _) | :rounds(_, _) => pattern == member
    :then(first, second) | :either(first, second) =>
      has_member(first, member) or has_member(second, member)
    :all_of(parts) | :some_of(parts) => any part in parts { has_member(part, member) }
    :impossible | :empty | :in_round(_, _) | :shared(_) => false
  }
}

pub proof fn stays_within_limits(
  scope: Scope,
  pattern: Pattern,
  slots: [Slot],
  places: List<Place>,
  from: Int,
  to: Int,
) {
  require scope.is_sound(slots), scope.describes(pattern), fits(pattern, places, from, to)
  claim scope.is_within_limits(slots, places, from, to)

  prove every index, slot in slots {
    if scope.owns(index) and scope.members.has(:slot(index, slot.count)) {
      is_unused_or_allowed(slot.count, uses_of(index, places, from, to))
    }
  } by {
    slot_is_within_limits(index, slot.count, pattern, places, from, to)
  }

  prove every group in scope.groups { group.is_within_limits(slots, places, from, to) } by {
    if group.pattern is :rounds(contents, _) {
      group_is_cut(group, contents, pattern, slots, places, from, to)
      prove every start in from..to {
        every end in start..=to {
          if group.has_round(start, end, places, to) {
            group.inside.is_within_limits(slots, places, start, end)
          }
        }
      } by {
        stays_within_limits(group.inside, contents, slots, places, start, end)
      }
    }
  }
}

proof fn slot_is_within_limits(
  index: Size,
  count: Count,
  pattern: Pattern,
  places: List<Place>,
  from: Int,
  to: Int,
) {
  require has_member(pattern, :slot(index, count)), fits(pattern, places, from, to)
  require every slot: Size { mentions(slot, pattern) <= 1 }
  claim is_unused_or_allowed(count, uses_of(index, places, from, to))

  stays_together(:slot(index, count), pattern, places, from, to)
  prove every start in from..=to {
    every end in start..=to {
      if takes_just(:slot(index, count), start, end, places, from, to) {
        uses_of(index, places, from, to) == end - start
      }
    }
  } by {
    prove uses_of(index, places, start, end) == end - start
  }
}
