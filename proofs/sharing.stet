// The proof that a pattern's meaning only depends on what its parts mean.
part of pattern

proof fn same_parts_mean_the_same(pattern: Pattern, other: Pattern) {
  claim if pattern is :all_of(parts) and other is :all_of(others) and are_alike(parts, others) {
    means_the_same(pattern, other)
  }

  claim if pattern is :some_of(parts) and other is :some_of(others) and are_alike(parts, others) {
    means_the_same(pattern, other)
  }

  claim if pattern is :rounds(contents, rounds)
      and other is :rounds(other_contents, other_rounds)
      and rounds == other_rounds
      and means_the_same(contents, other_contents) {
    means_the_same(pattern, other)
  }

  if pattern is :all_of(parts) | :some_of(parts)
      and other is :all_of(others) | :some_of(others)
      and are_alike(parts, others) {
    needs_all = pattern is :all_of(_)
    prove every places: List<Place> {
      every to in 0..=places.size {
        every from in 0..=to {
          fits_in_any_order(parts, needs_all, places, from, to)
            == fits_in_any_order(others, needs_all, places, from, to)
        }
      }
    } by {
      same_in_any_order(parts, others, needs_all, places, from, to)
    }
  }

  if pattern is :rounds(contents, rounds)
      and other is :rounds(other_contents, _)
      and means_the_same(contents, other_contents) {
    prove every places: List<Place> {
      every to in 0..=places.size {
        every from in 0..=to {
          every number in 0..=to - from {
            fits_rounds(number, contents, rounds.depth, rounds.comma, places, from, to)
              == fits_rounds(number, other_contents, rounds.depth, rounds.comma, places, from, to)
          }
        }
      }
    } by {
      same_rounds(number, contents, other_contents, rounds, places, from, to)
    }
  }
}

spec fn are_alike(parts: [Pattern], others: [Pattern]) -> Bool {
  parts.size == others.size and every at, part in parts { means_the_same(part, others[at]) }
}

proof fn same_in_any_order(
  parts: [Pattern],
  others: [Pattern],
  needs_all: Bool,
  places: List<Place>,
  from: Int,
  to: Int,
) {
  require 0 <= from <= to <= places.size <= Size.max_items(), are_alike(parts, others)
  claim fits_in_any_order(parts, needs_all, places, from, to)
    == fits_in_any_order(others, needs_all, places, from, to)
  decreases to - from

  prove every first in 0..parts.size {
    every cut in from + 1..=to {
      fits_in_any_order(parts.without(first), needs_all, places, cut, to)
        == fits_in_any_order(others.without(first), needs_all, places, cut, to)
    }
  } by {
    same_in_any_order(parts.without(first), others.without(first), needs_all, places, cut, to)
  }
}

proof fn same_rounds(
  number: Int,
  contents: Pattern,
  other: Pattern,
  rounds: Rounds,
  places: List<Place>,
  from: Int,
  to: Int,
) {
  require means_the_same(contents, other), places.size <= Size.max_items()
  claim fits_rounds(number, contents, rounds.depth, rounds.comma, places, from, to)
    == fits_rounds(number, other, rounds.depth, rounds.comma, places, from, to)
  decreases max(number, 0)

  if number > 0 {
    prove every cut in from + 1..=to {
      fits_later_rounds(number - 1, contents, rounds.depth, rounds.comma, places, cut, to)
        == fits_later_rounds(number - 1, other, rounds.depth, rounds.comma, places, cut, to)
    } by {
      same_rounds(number - 1, contents, other, rounds, places, cut, to)
      same_rounds(number - 1, contents, other, rounds, places, cut + 1, to)
    }
  }
}
