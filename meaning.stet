// What a pattern means, for the claims to refer to. None of this is compiled, and it's written with
// no thought for how the search works.
import ./pattern { Count, Pattern, Place }
import ./search { Candidates }

// Whether the words in from..to make up the whole pattern, where `places` has the place of each
// word.
pub spec fn fits(pattern: Pattern, places: [Place], from: Int, to: Int) -> Bool {
  decreases (max(to - from, 0), weight(pattern), 0)

  if not 0 <= from <= to <= places.size { return false }
  match pattern {
    :impossible => false
    :empty => from == to
    :slot(slot, count) =>
      (every at in from..to { places[at].slot == slot }) and allows(count, to - from)
    :then(first, second) => any cut in from..=to {
      fits(first, places, from, cut) and fits(second, places, cut, to)
    }
    :either(first, second) => fits(first, places, from, to) or fits(second, places, from, to)
    :all_of(parts) => fits_in_any_order(parts, true, places, from, to)
    :some_of(parts) => fits_in_any_order(parts, false, places, from, to)
    :rounds(contents, rounds) => any number in 0..=to - from {
      allows(rounds.count, number)
        and fits_rounds(number, contents, rounds.depth, rounds.comma, places, from, to)
    }
    :in_round(rest, depth) =>
      stays_in_round(depth, places, from, to) and fits(rest, places, from, to)
    :shared(inner) => fits(inner, places, from, to)
  }
}

pub spec fn allows(count: Count, number: Int) -> Bool {
  count.min <= number and if count.max is some(most) { number <= most }
}

// The words make just this many rounds. Each has a word, and fits the contents afresh.
pub spec fn fits_rounds(
  number: Int,
  contents: Pattern,
  depth: Size,
  comma: Size?,
  places: [Place],
  from: Int,
  to: Int,
) -> Bool {
  claim if result { 0 <= number <= to - from }
  decreases (max(to - from, 0), weight(contents), 3)

  if not 0 <= from <= to <= places.size { return false }
  if number <= 0 { return number == 0 and from == to }
  any cut in from + 1..=to {
    is_round(depth, places, from, cut)
      and fits(contents, places, from, cut)
      and fits_later_rounds(number - 1, contents, depth, comma, places, cut, to)
  }
}

// The same, for the rounds after the first. They start with the comma, if the group has one.
pub spec fn fits_later_rounds(
  number: Int,
  contents: Pattern,
  depth: Size,
  comma: Size?,
  places: [Place],
  from: Int,
  to: Int,
) -> Bool {
  claim if result { 0 <= number <= to - from }
  decreases (max(to - from, 0), weight(contents), 4)

  if number > 0 and comma is some(slot) {
    0 <= from < to <= places.size
      and places[from].slot == slot
      and fits_rounds(number, contents, depth, comma, places, from + 1, to)
  } else {
    fits_rounds(number, contents, depth, comma, places, from, to)
  }
}

// The first word starts a round of the group at this depth, and the others continue it.
pub spec fn is_round(depth: Size, places: [Place], from: Int, to: Int) -> Bool {
  0 <= from < to <= places.size
    and places[from].continued <= depth
    and stays_in_round(depth, places, from + 1, to)
}

// Each of the words continues the round of the group at this depth.
pub spec fn stays_in_round(depth: Size, places: [Place], from: Int, to: Int) -> Bool {
  0 <= from <= to <= places.size and every at in from..to { places[at].continued > depth }
}

// Any one of the parts takes the first few words, and the others share the rest.
pub spec fn fits_in_any_order(
  parts: [Pattern],
  needs_all: Bool,
  places: [Place],
  from: Int,
  to: Int,
) -> Bool {
  decreases (max(to - from, 0), parts.sum(part => weight(part)), 2)

  if from >= to {
    if needs_all {
      every part in parts { fits(part, places, from, to) }
    } else {
      any part in parts { fits(part, places, from, to) }
    }
  } else {
    any first in 0..parts.size {
      fits_starting_with(first, parts, needs_all, places, from, to)
    }
  }
}

pub spec fn fits_starting_with(
  first: Int,
  parts: [Pattern],
  needs_all: Bool,
  places: [Place],
  from: Int,
  to: Int,
) -> Bool {
  decreases (max(to - from, 0), parts.sum(part => weight(part)), 1)

  0 <= first < parts.size and any cut in from + 1..=to {
    fits(parts[first], places, from, cut)
      and ((cut == to and not needs_all)
        or fits_in_any_order(parts.without(first), needs_all, places, cut, to))
  }
}

// A pattern weighs more than its parts, which shows that a recursion over it ends.
pub spec fn weight(pattern: Pattern) -> Int {
  claim result >= 1

  match pattern {
    :impossible | :empty | :slot(_, _) => 1
    :then(first, second) | :either(first, second) => 1 + weight(first) + weight(second)
    :all_of(parts) | :some_of(parts) => 1 + parts.sum(part => weight(part))
    :rounds(inner, _) | :in_round(inner, _) => 1 + weight(inner)
    :shared(inner) => 1 + weight(inner)
  }
}

// Giving the next word to `place` turns `pattern` into `rest`.
pub spec fn leaves(pattern: Pattern, place: Place, rest: Pattern) -> Bool {
  every places: List<Place> {
    every to in 0..=places.size {
      every from in 0..to {
        if places[from] == place {
          fits(pattern, places, from, to) == fits(rest, places, from + 1, to)
        }
      }
    }
  }
}

// Whatever fits `other` fits the pattern too.
pub spec fn includes(pattern: Pattern, other: Pattern) -> Bool {
  every places: List<Place> {
    every to in 0..=places.size {
      every from in 0..=to {
        if fits(other, places, from, to) { fits(pattern, places, from, to) }
      }
    }
  }
}

pub spec fn means_the_same(pattern: Pattern, other: Pattern) -> Bool {
  includes(pattern, other) and includes(other, pattern)
}

// Whatever fits the pattern gives its first word to one of the slots in `firsts`.
pub spec fn starts_among(pattern: Pattern, firsts: [Size]) -> Bool {
  every places: List<Place> {
    every to in 0..=places.size {
      every from in 0..to {
        if fits(pattern, places, from, to) { firsts.has(places[from].slot) }
      }
    }
  }
}

// The slot accepts the word at `at`, and is in as many groups as the word continues the rounds of.
pub spec fn suits(place: Place, candidates: Candidates, at: Int) -> Bool {
  0 <= at < candidates.accepts.size
    and place.slot < min(candidates.accepts[at].size, candidates.depths.size)
    and candidates.accepts[at][place.slot]
    and place.continued <= candidates.depths[place.slot]
}

// Whether `places` puts each of the words from `from` on in a slot that accepts it, so that they
// make up the pattern.
pub spec fn solves(places: [Place], pattern: Pattern, candidates: Candidates, from: Int) -> Bool {
  0 <= from
    and places.size == candidates.accepts.size
    and (every at in from..places.size { suits(places[at], candidates, at) })
    and fits(pattern, places, from, places.size)
}

// Whether `places` makes up the pattern from `from` on, and suits the words as far as `to`. After
// that it may be for any other words, and any number of them.
pub spec fn gets_to(
  places: [Place],
  pattern: Pattern,
  candidates: Candidates,
  from: Int,
  to: Int,
) -> Bool {
  0 <= from <= to <= min(places.size, candidates.accepts.size)
    and (every at in from..to { suits(places[at], candidates, at) })
    and fits(pattern, places, from, places.size)
}

// The tie rule: at the first word that two assignments give different slots, `places` has the slot
// that was declared earlier. If there's none, then at the first word that they cut differently,
// `places` continues more rounds, and so starts fewer.
pub spec fn wins_tie(places: [Place], other: [Place]) -> Bool {
  size = min(places.size, other.size)
  (every at in 0..size {
    if have_same_slots(places, other, at) { places[at].slot <= other[at].slot }
  })
    and every at in 0..size {
      if have_same_slots(places, other, size)
          and (every earlier in 0..at { places[earlier] == other[earlier] }) {
        places[at].continued >= other[at].continued
      }
    }
}

pub spec fn have_same_slots(places: [Place], other: [Place], count: Int) -> Bool {
  count <= min(places.size, other.size)
    and every at in 0..count { places[at].slot == other[at].slot }
}

// How many places a word could have: one for each slot, and one more for each group around it.
pub spec fn place_count(depths: [Size]) -> Int {
  claim result >= depths.size

  depths.size + depths.sum()
}

// How many steps it would take to try every place for each of the words, whatever the earlier ones
// were given.
pub spec fn every_try(places: Int, words: Int) -> Int {
  claim result >= 0

  if words <= 0 or places <= 0 { 0 } else { places * (1 + every_try(places, words - 1)) }
}
