// The shape of a definition: which slots may come after which. A slot is known by its position in
// the definition, and nothing here knows about words or types.
part proofs/sharing

import ./meaning {
  allows, fits, fits_in_any_order, fits_later_rounds, fits_rounds, is_round, fits_starting_with,
  includes, leaves, means_the_same, starts_among, stays_in_round,
}

// How many words a slot takes, or how many rounds a group has. It has no upper limit if max is
// none.
pub data Count { min: Size, max: Size? }

pub spec fn Count.is_limited(self) -> Bool { @min > 0 or @max is not none }

// How a named group repeats. `depth` is how many named groups are around it, and `comma` is the
// slot that takes a word between each two rounds.
pub data Rounds { count: Count, depth: Size, comma: Size? }

// Where a word goes. It continues the present round of the outermost `continued` groups around its
// slot, and starts a new round of each of the others.
pub data Place { slot: Size, continued: Size = 0 }

pub type Pattern =
  | impossible
  | empty
  | slot(Size, Count)
  | then(Pattern, Pattern)
  | either(Pattern, Pattern)
  | all_of(List<Pattern>)
  | some_of(List<Pattern>)
  | rounds(Pattern, Box<Rounds>)  // Without the box, every pattern would be larger.
  | in_round(Pattern, Size)       // What's left of a round, of the group at this depth.
  // This means the same as what it holds. Only the search makes one, since a definition that had
  // one couldn't be a constant.
  | shared(Frozen<Pattern>)

pub fn optional(take part: Pattern) -> Pattern { :either(part, :empty) }

// Returns a pattern that means the same. Each round leaves a pattern with the group's contents in
// it, for the next one, and with this they don't each take a copy.
pub fn Pattern.with_shared_groups(self) -> Pattern {
  claim means_the_same(result, self) by { same_parts_mean_the_same(result, self) }

  match self {
    :then(first, second) => :then(first.with_shared_groups(), second.with_shared_groups())
    :either(first, second) => :either(first.with_shared_groups(), second.with_shared_groups())
    :all_of(parts) => :all_of(parts.map(part => part.with_shared_groups()))
    :some_of(parts) => :some_of(parts.map(part => part.with_shared_groups()))
    :rounds(contents, rounds) => :rounds(:shared(Frozen.of(contents.with_shared_groups())), rounds)
    :impossible | :empty | :slot(_, _) | :in_round(_, _) | :shared(_) => self
  }
}

// Whether the pattern is satisfied with no more words.
pub fn Pattern.can_end(self) -> Bool {
  claim every places: List<Place> {
    every at in 0..=places.size { result == fits(self, places, at, at) }
  }

  match self {
    :impossible => false
    :empty => true
    :slot(_, count) => count.min == 0
    :then(first, second) => first.can_end() and second.can_end()
    :either(first, second) => first.can_end() or second.can_end()
    :all_of(parts) => parts.all(part => part.can_end())
    :some_of(parts) => parts.any(part => part.can_end())
    :rounds(_, rounds) => rounds.count.min == 0
    :in_round(rest, _) => rest.can_end()
    :shared(inner) => inner.can_end()
  }
}

// Returns the slots that the next word could go to. It's much quicker than trying each with
// `after`.
pub fn Pattern.next_slots(self) -> List<Size> {
  claim starts_among(self, result)

  match self {
    :impossible | :empty => []
    :slot(slot, count) => if count.max == 0 { [] } else { [slot] }
    :then(first, second) => if first.can_end() {
      first.next_slots() + second.next_slots()
    } else {
      first.next_slots()
    }
    :either(first, second) => first.next_slots() + second.next_slots()
    :all_of(parts) | :some_of(parts) => {
      next = parts.flat_map(part => part.next_slots())
      prove every part in parts { starts_among(part, next) }
      next
    }
    :rounds(contents, rounds) => if rounds.count.max == 0 { [] } else { contents.next_slots() }
    :in_round(rest, _) => rest.next_slots()
    :shared(inner) => inner.next_slots()
  }
}

// Returns the pattern that the remaining words have to fit, once the next word has gone to `place`.
// This is Brzozowski's derivative.
pub fn Pattern.after(self, place: Place) -> Pattern {
  claim leaves(self, place, result)

  match self {
    :impossible | :empty => :impossible
    :slot(own, count) => if own == place.slot { after_one_word(own, count) } else { :impossible }
    :then(first, second) => {
      skipping_first: Pattern = if first.can_end() { second.after(place) } else { :impossible }
      either(then(first.after(place), second), skipping_first)
    }
    :either(first, second) => either(first.after(place), second.after(place))
    :all_of(parts) => after_any_part(parts, place, needs_all: true)
    :some_of(parts) => after_any_part(parts, place, needs_all: false)
    :rounds(contents, rounds) => after_starting_round(contents, rounds, place)
    :in_round(rest, depth) => if place.continued > depth {
      in_round(rest.after(place), depth)
    } else {
      :impossible
    }
    :shared(inner) => inner.after(place)
  }
}

// Whether everything that fits `other` fits this pattern too. It only sees that if the two are the
// same apart from their counts.
pub fn Pattern.covers(self, other: Pattern) -> Bool {
  claim if result { includes(self, other) }

  match self {
    :slot(slot, count) =>
      other is :slot(other_slot, other_count) and slot == other_slot and count.covers(other_count)
    :then(first, second) => other is :then(other_first, other_second)
      and first.covers(other_first)
      and second.covers(other_second)
    :either(first, second) => other is :either(other_first, other_second)
      and first.covers(other_first)
      and second.covers(other_second)
    :rounds(contents, rounds) => other is :rounds(other_contents, other_rounds)
      and rounds.count.covers(other_rounds.count)
      and rounds.depth == other_rounds.depth
      and rounds.comma == other_rounds.comma
      and contents == other_contents
    :in_round(rest, depth) => other is :in_round(other_rest, other_depth)
      and depth == other_depth
      and rest.covers(other_rest)
    :shared(inner) => other is :shared(other_inner) and inner.covers(other_inner)
    :impossible | :empty | :all_of(_) | :some_of(_) => self == other
  }
}

fn Count.covers(self, other: Count) -> Bool {
  if @min > other.min { return false }
  most = @max else return true
  other.max is some(other_most) and other_most <= most
}

fn after_one_word(slot: Size, count: Count) -> Pattern {
  fewest = max(count.min - 1, 0)
  most = count.max else return :slot(slot, Count { min: fewest, max: none })
  if most == 0 { return :impossible }
  if most == 1 and fewest == 0 { return :empty }
  :slot(slot, Count { min: fewest, max: most - 1 })
}

// The round that takes the word has to finish before another one starts.
fn after_starting_round(contents: Pattern, rounds: Rounds, place: Place) -> Pattern {
  claim every places: List<Place> {
    every to in 0..=places.size {
      every from in 0..to {
        if places[from] == place {
          fits(result, places, from + 1, to) == any number in 0..=to - from {
            allows(rounds.count, number)
              and fits_rounds(number, contents, rounds.depth, rounds.comma, places, from, to)
          }
        }
      }
    }
  }

  if place.continued > rounds.depth or rounds.count.max == 0 { return :impossible }
  rest = contents.after(place)
  if rest is :impossible { return :impossible }
  then(in_round(rest, rounds.depth), after_one_round(contents, rounds))
}

fn after_one_round(contents: Pattern, rounds: Rounds) -> Pattern {
  require rounds.count.max != 0
  claim every places: List<Place> {
    every to in 0..=places.size {
      every from in 0..=to {
        fits(result, places, from, to) == any number in 0..=to - from {
          allows(rounds.count, number + 1)
            and fits_later_rounds(number, contents, rounds.depth, rounds.comma, places, from, to)
        }
      }
    }
  }

  fewest = max(rounds.count.min - 1, 0)
  most: Size? = if rounds.count.max is some(limit) { limit - 1 } else { none }
  if most == 0 and fewest == 0 { return :empty }

  // A comma has to have a round after it.
  var more = Pattern.rounds(contents, Box.of(Rounds {
    ..rounds,
    count: Count { min: max(fewest, 1), max: most },
  }))

  if rounds.comma is some(comma) { more = :then(one_word_in(comma), more) }
  if fewest == 0 { optional(more) } else { more }
}

fn one_word_in(slot: Size) -> Pattern {
  claim every places: List<Place> {
    every at, place in places { fits(result, places, at, at + 1) == (place.slot == slot) }
  }

  :slot(slot, Count { min: 1, max: 1 })
}

// The part that takes the word has to finish before another one starts.
fn after_any_part(parts: [Pattern], place: Place, needs_all: Bool) -> Pattern {
  claim every places: List<Place> {
    every to in 0..=places.size {
      every from in 0..to {
        if places[from] == place {
          fits(result, places, from + 1, to)
            == fits_in_any_order(parts, needs_all, places, from, to)
        }
      }
    }
  }

  var ways = Pattern.impossible
  for at, part in parts {
    invariant every places: List<Place> {
      every to in 0..=places.size {
        every from in 0..to {
          if places[from] == place {
            fits(ways, places, from + 1, to) == any first in 0..at {
              fits_starting_with(first, parts, needs_all, places, from, to)
            }
          }
        }
      }
    }

    rest = part.after(place)
    if rest is :impossible { continue }
    others = parts[..at] + parts[at + 1..]
    later: Pattern = if needs_all { :all_of(others) } else { optional(:some_of(others)) }
    ways = either(ways, then(rest, later))
  }

  ways
}

// These three drop the parts that are finished or ruled out. That keeps a pattern from growing with
// each word, and gives the same pattern whatever order its slots were filled in.
fn then(take first: Pattern, second: Pattern) -> Pattern {
  claim every places: List<Place> {
    every to in 0..=places.size {
      every from in 0..=to {
        fits(result, places, from, to) == any cut in from..=to {
          fits(old first, places, from, cut) and fits(second, places, cut, to)
        }
      }
    }
  }

  // The search keeps a pattern for each word that it has placed, so those of a run of words share
  // what comes after the run.
  match first {
    :impossible => :impossible
    :empty => if second is :shared(inner) { inner.value } else { second }
    else => :then(first, if second is :shared(_) { second } else { :shared(Frozen.of(second)) })
  }
}

fn either(take first: Pattern, take second: Pattern) -> Pattern {
  claim every places: List<Place> {
    every to in 0..=places.size {
      every from in 0..=to {
        fits(result, places, from, to)
          == (fits(old first, places, from, to) or fits(old second, places, from, to))
      }
    }
  }

  if first is :impossible { return second }
  if second is :impossible { return first }
  :either(first, second)
}

fn in_round(take rest: Pattern, depth: Size) -> Pattern {
  claim every places: List<Place> {
    every to in 0..=places.size {
      every from in 0..=to {
        fits(result, places, from, to)
          == (stays_in_round(depth, places, from, to) and fits(old rest, places, from, to))
      }
    }
  }

  if rest is :impossible | :empty { rest } else { :in_round(rest, depth) }
}
