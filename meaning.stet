// What a pattern means, for the claims to refer to. None of this is compiled, and it's written with
// no thought for how the search works.
import ./pattern { Pattern }

// Whether the words in from..to make up the whole pattern, where `slots` has the slot of each word.
pub spec fn fits(pattern: Pattern, slots: [Size], from: Int, to: Int) -> Bool {
  decreases (max(to - from, 0), weight(pattern), 0)

  if not 0 <= from <= to <= slots.size { return false }
  match pattern {
    :impossible => false
    :empty => from == to
    :slot(slot, count) => (every at in from..to { slots[at] == slot })
      and count.min <= to - from
      and if count.max is some(most) { to - from <= most }
    :then(first, second) => any cut in from..=to {
      fits(first, slots, from, cut) and fits(second, slots, cut, to)
    }
    :either(first, second) => fits(first, slots, from, to) or fits(second, slots, from, to)
    :all_of(parts) => fits_in_any_order(parts, true, slots, from, to)
    :some_of(parts) => fits_in_any_order(parts, false, slots, from, to)
    :shared(inner) => fits(inner, slots, from, to)
  }
}

// Any one of the parts takes the first few words, and the others share the rest.
pub spec fn fits_in_any_order(
  parts: [Pattern],
  needs_all: Bool,
  slots: [Size],
  from: Int,
  to: Int,
) -> Bool {
  decreases (max(to - from, 0), parts.sum(part => weight(part)), 2)

  if from >= to {
    if needs_all {
      every part in parts { fits(part, slots, from, to) }
    } else {
      any part in parts { fits(part, slots, from, to) }
    }
  } else {
    any first in 0..parts.size { fits_starting_with(first, parts, needs_all, slots, from, to) }
  }
}

pub spec fn fits_starting_with(
  first: Int,
  parts: [Pattern],
  needs_all: Bool,
  slots: [Size],
  from: Int,
  to: Int,
) -> Bool {
  decreases (max(to - from, 0), parts.sum(part => weight(part)), 1)

  0 <= first < parts.size and any cut in from + 1..=to {
    fits(parts[first], slots, from, cut)
      and ((cut == to and not needs_all)
        or fits_in_any_order(parts.without(first), needs_all, slots, cut, to))
  }
}

// A pattern weighs more than its parts, which shows that a recursion over it ends.
pub spec fn weight(pattern: Pattern) -> Int {
  claim result >= 1

  match pattern {
    :impossible | :empty | :slot(_, _) => 1
    :then(first, second) | :either(first, second) => 1 + weight(first) + weight(second)
    :all_of(parts) | :some_of(parts) => 1 + parts.sum(part => weight(part))
    :shared(inner) => 1 + weight(inner)
  }
}

// Giving the next word to `slot` turns `pattern` into `rest`.
pub spec fn leaves(pattern: Pattern, slot: Size, rest: Pattern) -> Bool {
  every slots: List<Size> {
    every to in 0..=slots.size {
      every from in 0..to {
        if slots[from] == slot {
          fits(pattern, slots, from, to) == fits(rest, slots, from + 1, to)
        }
      }
    }
  }
}

// Whatever fits the pattern gives its first word to one of the slots in `firsts`.
pub spec fn starts_among(pattern: Pattern, firsts: [Size]) -> Bool {
  every slots: List<Size> {
    every to in 0..=slots.size {
      every from in 0..to {
        if fits(pattern, slots, from, to) { firsts.has(slots[from]) }
      }
    }
  }
}

// Whether `slots` places the words from `from` on, each in a slot that accepts it, so that they
// make up the pattern. `accepts` has a row for each word, which says which slots would take it.
pub spec fn solves(slots: [Size], pattern: Pattern, accepts: [List<Bool>], from: Int) -> Bool {
  0 <= from
    and slots.size == accepts.size
    and (every at in from..slots.size { slots[at] < accepts[at].size and accepts[at][slots[at]] })
    and fits(pattern, slots, from, slots.size)
}

// Whether `slots` makes up the pattern from `from` on, and suits the words as far as `to`. After
// that it may be for any other words, and any number of them.
pub spec fn gets_to(
  slots: [Size],
  pattern: Pattern,
  accepts: [List<Bool>],
  from: Int,
  to: Int,
) -> Bool {
  0 <= from <= to <= min(slots.size, accepts.size)
    and (every at in from..to { slots[at] < accepts[at].size and accepts[at][slots[at]] })
    and fits(pattern, slots, from, slots.size)
}

// The tie rule: at the first word that two assignments place differently, `slots` has the slot that
// was declared earlier.
pub spec fn wins_tie(slots: [Size], other: [Size]) -> Bool {
  every at in 0..min(slots.size, other.size) {
    if (every earlier in 0..at { slots[earlier] == other[earlier] }) { slots[at] <= other[at] }
  }
}

// How many steps it would take to try every slot for each of the words, whatever the earlier ones
// were given.
pub spec fn every_try(slots: Int, words: Int) -> Int {
  claim result >= 0

  if words <= 0 or slots <= 0 { 0 } else { slots * (1 + every_try(slots, words - 1)) }
}
