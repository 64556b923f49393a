// The proof that all the words of a slot or a group stand together.
part of limits

// Of the words in from..to, the member has just those in start..end. They fit it, if there are any.
spec fn takes_just(
  member: Pattern,
  start: Int,
  end: Int,
  places: [Place],
  from: Int,
  to: Int,
) -> Bool {
  0 <= from <= start <= end <= to <= places.size
    and (start == end or fits(member, places, start, end))
    and every at in from..to {
      (mentions(places[at].slot, member) > 0) == (start <= at < end)
    }
}

spec fn is_together(member: Pattern, places: [Place], from: Int, to: Int) -> Bool {
  opaque

  any start in from..=to {
    any end in start..=to { takes_just(member, start, end, places, from, to) }
  }
}

spec fn is_absent(member: Pattern, places: [Place], from: Int, to: Int) -> Bool {
  0 <= from <= to <= places.size and every at in from..to { mentions(places[at].slot, member) == 0 }
}

proof fn other_words_change_nothing(
  member: Pattern,
  places: List<Place>,
  from: Int,
  cut: Int,
  to: Int,
) {
  claim if is_absent(member, places, from, to) { is_together(member, places, from, to) }
  claim if is_together(member, places, from, cut) and is_absent(member, places, cut, to) {
    is_together(member, places, from, to)
  }

  claim if is_absent(member, places, from, cut) and is_together(member, places, cut, to) {
    is_together(member, places, from, to)
  }
}

proof fn stays_together(
  member: Pattern,
  pattern: Pattern,
  places: List<Place>,
  from: Int,
  to: Int,
) {
  require has_member(pattern, member), fits(pattern, places, from, to)
  require every index: Size { mentions(index, pattern) <= 1 }
  claim is_together(member, places, from, to)
  decreases (max(to - from, 0), weight(pattern), 0)

  match pattern {
    :slot(_, _) | :rounds(_, _) => { uses_its_own_slots(pattern, places, from, to) }
    :then(first, second) => {
      prove every cut in from..=to {
        if fits(first, places, from, cut) and fits(second, places, cut, to) {
          is_together(member, places, from, to)
        }
      } by {
        other_words_change_nothing(member, places, from, cut, to)
        if has_member(first, member) {
          stays_together(member, first, places, from, cut)
          stays_away(member, first, second, places, cut, to)
        } else {
          stays_away(member, second, first, places, from, cut)
          stays_together(member, second, places, cut, to)
        }
      }
    }
    :either(first, second) => {
      (chosen, other) = if fits(first, places, from, to) {
        (first, second)
      } else {
        (second, first)
      }

      if has_member(chosen, member) {
        stays_together(member, chosen, places, from, to)
      } else {
        stays_away(member, other, chosen, places, from, to)
      }
    }
    :all_of(parts) => stays_together_in_parts(member, parts, true, places, from, to)
    :some_of(parts) => stays_together_in_parts(member, parts, false, places, from, to)
    :impossible | :empty | :in_round(_, _) | :shared(_) => {}
  }
}

proof fn stays_together_in_parts(
  member: Pattern,
  parts: [Pattern],
  needs_all: Bool,
  places: List<Place>,
  from: Int,
  to: Int,
) {
  require 0 <= from <= to <= places.size, fits_in_any_order(parts, needs_all, places, from, to)
  require any part in parts { has_member(part, member) }
  require every index: Size { total_mentions(index, parts) <= 1 }
  claim is_together(member, places, from, to)
  decreases (max(to - from, 0), parts.sum(part => weight(part)), 1)

  prove every first in 0..parts.size {
    every cut in from + 1..=to {
      if fits(parts[first], places, from, cut)
          and (cut == to or fits_in_any_order(parts.without(first), needs_all, places, cut, to)) {
        is_together(member, places, from, to)
      }
    }
  } by {
    others = parts.without(first)

    other_words_change_nothing(member, places, from, cut, to)
    if has_member(parts[first], member) {
      stays_together(member, parts[first], places, from, cut)
      has_its_members_slots(parts[first], member)
      if cut < to {
        parts_use_their_own_slots(others, needs_all, places, cut, to)
      }
    } else {
      prove every part in others {
        if has_member(part, member) { is_absent(member, places, from, cut) }
      } by {
        stays_away(member, part, parts[first], places, from, cut)
      }

      if cut < to {
        stays_together_in_parts(member, others, needs_all, places, cut, to)
      }
    }
  }
}

proof fn stays_away(
  member: Pattern,
  owner: Pattern,
  other: Pattern,
  places: List<Place>,
  from: Int,
  to: Int,
) {
  require has_member(owner, member), fits(other, places, from, to)
  require every index: Size { mentions(index, owner) + mentions(index, other) <= 1 }
  claim is_absent(member, places, from, to)

  has_its_members_slots(owner, member)
  uses_its_own_slots(other, places, from, to)
}

proof fn has_its_members_slots(pattern: Pattern, member: Pattern) {
  claim if has_member(pattern, member) {
    every index: Size { mentions(index, member) <= mentions(index, pattern) }
  }

  if pattern is :then(first, second) | :either(first, second) {
    has_its_members_slots(first, member)
    has_its_members_slots(second, member)
  }

  if pattern is :all_of(parts) | :some_of(parts) {
    prove every part in parts {
      if has_member(part, member) {
        every index: Size { mentions(index, member) <= mentions(index, part) }
      }
    } by {
      has_its_members_slots(part, member)
    }
  }
}

proof fn uses_its_own_slots(pattern: Pattern, places: List<Place>, from: Int, to: Int) {
  require fits(pattern, places, from, to)
  claim every at in from..to { mentions(places[at].slot, pattern) > 0 }
  decreases (max(to - from, 0), weight(pattern), 0)

  match pattern {
    :impossible | :empty | :slot(_, _) => {}
    :then(first, second) => {
      prove every cut in from..=to {
        if fits(first, places, from, cut) and fits(second, places, cut, to) {
          every at in from..to { mentions(places[at].slot, pattern) > 0 }
        }
      } by {
        uses_its_own_slots(first, places, from, cut)
        uses_its_own_slots(second, places, cut, to)
      }
    }
    :either(first, second) => uses_its_own_slots(
      if fits(first, places, from, to) { first } else { second },
      places,
      from,
      to,
    )
    :all_of(parts) => parts_use_their_own_slots(parts, true, places, from, to)
    :some_of(parts) => parts_use_their_own_slots(parts, false, places, from, to)
    :rounds(contents, rounds) => {
      prove every number in 0..=to - from {
        if fits_rounds(number, contents, rounds.depth, rounds.comma, places, from, to) {
          every at in from..to { mentions(places[at].slot, pattern) > 0 }
        }
      } by {
        rounds_use_their_own_slots(number, contents, rounds.depth, rounds.comma, places, from, to)
      }
    }
    :in_round(rest, _) => uses_its_own_slots(rest, places, from, to)
    :shared(inner) => uses_its_own_slots(inner, places, from, to)
  }
}

proof fn parts_use_their_own_slots(
  parts: [Pattern],
  needs_all: Bool,
  places: List<Place>,
  from: Int,
  to: Int,
) {
  require 0 <= from <= to <= places.size, fits_in_any_order(parts, needs_all, places, from, to)
  claim every at in from..to { total_mentions(places[at].slot, parts) > 0 }
  decreases (max(to - from, 0), parts.sum(part => weight(part)), 1)

  prove every first in 0..parts.size {
    every cut in from + 1..=to {
      if fits(parts[first], places, from, cut)
          and (cut == to or fits_in_any_order(parts.without(first), needs_all, places, cut, to)) {
        every at in from..to { total_mentions(places[at].slot, parts) > 0 }
      }
    }
  } by {
    uses_its_own_slots(parts[first], places, from, cut)
    if cut < to {
      parts_use_their_own_slots(parts.without(first), needs_all, places, cut, to)
    }
  }
}

proof fn rounds_use_their_own_slots(
  number: Int,
  contents: Pattern,
  depth: Size,
  comma: Size?,
  places: List<Place>,
  from: Int,
  to: Int,
) {
  require fits_rounds(number, contents, depth, comma, places, from, to)
  claim every at in from..to {
    mentions(places[at].slot, contents) > 0 or comma == places[at].slot
  }

  decreases (max(to - from, 0), weight(contents), 1)

  prove every cut in from + 1..=to {
    if fits(contents, places, from, cut)
        and fits_later_rounds(number - 1, contents, depth, comma, places, cut, to) {
      every at in from..to {
        mentions(places[at].slot, contents) > 0 or comma == places[at].slot
      }
    }
  } by {
    next = if number > 1 and comma is not none { cut + 1 } else { cut }
    uses_its_own_slots(contents, places, from, cut)
    rounds_use_their_own_slots(number - 1, contents, depth, comma, places, next, to)
  }
}
