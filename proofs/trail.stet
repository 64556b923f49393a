// The proof that a trail that reaches the last word has the assignment that wins every tie.
part of search

spec fn starts_from(pattern: Pattern, ways: [Way]) -> Bool {
  ways.size == 1 and means_the_same(ways[0].rest, pattern)
}

spec fn is_trail(trail: [Choice], ways: [Way], candidates: Candidates) -> Bool {
  every at, choice in trail {
    suits(Place { slot: choice.slot }, candidates, at)
      and are_one_word_on(
        ways_at(trail, ways, at + 1),
        choice.before,
        choice.slot,
        candidates.depths[choice.slot],
      )
  }
}

// A search that has placed every word. `best` is the first of its ways that can end.
spec fn is_finished(
  trail: [Choice],
  ways: [Way],
  best: Size,
  dead_ends: Set<DeadEnd>,
  candidates: Candidates,
) -> Bool {
  trail.size == candidates.accepts.size
    and is_trail(trail, ways, candidates)
    and misses_nothing(trail, ways, dead_ends, candidates)
    and are_dead(dead_ends, candidates)
    and best < ways.size
    and every index in 0..=best {
      every places: List<Place> {
        fits(ways[index].rest, places, places.size, places.size) == (index == best)
      }
    }
}

proof fn is_best(
  places: List<Place>,
  trail: [Choice],
  ways: [Way],
  best: Size,
  pattern: Pattern,
  dead_ends: Set<DeadEnd>,
  candidates: Candidates,
) {
  require is_finished(trail, ways, best, dead_ends, candidates)
  require starts_from(pattern, ways_at(trail, ways, 0)), is_traced_back(best, places, trail, ways)
  claim solves(places, pattern, candidates, 0)
  claim every other: List<Place> {
    if solves(other, pattern, candidates, 0) { wins_tie(places, other) }
  }

  fits_along_trail(places, places, trail, ways, best, candidates, trail.size)

  prove every other: List<Place> {
    if solves(other, pattern, candidates, 0) { wins_tie(places, other) }
  } by {
    prove every at in 0..trail.size {
      if have_same_slots(places, other, at) { places[at].slot <= other[at].slot }
    } by {
      has_a_way(other, trail, ways, best, dead_ends, candidates, at)
      stays_recorded(other, at + 1, other.size, dead_ends, candidates)
    }

    prove every at in 0..trail.size {
      if have_same_slots(places, other, trail.size)
          and (every earlier in 0..at { places[earlier] == other[earlier] }) {
        places[at].continued >= other[at].continued
      }
    } by {
      fits_along_trail(other, places, trail, ways, best, candidates, at)
      stays_recorded(other, at + 1, other.size, dead_ends, candidates)
      has_no_better_way(other, trail, ways, best, dead_ends, candidates, at + 1)
      prove carry_on(ways_at(trail, ways, at + 1), index_at(best, trail, ways, at), other, at)
    }
  }
}

proof fn is_on_trail(best: Size, trail: [Choice], ways: [Way], candidates: Candidates, count: Int) {
  require 0 <= count <= trail.size, best < ways.size, is_trail(trail, ways, candidates)
  claim index_at(best, trail, ways, count) < ways_at(trail, ways, count).size
  decreases trail.size - count

  if count < trail.size { is_on_trail(best, trail, ways, candidates, count + 1) }
}

// An assignment that starts with the first few of the places that were found fits just if its other
// words fit what those leave.
proof fn fits_along_trail(
  other: List<Place>,
  places: List<Place>,
  trail: [Choice],
  ways: [Way],
  best: Size,
  candidates: Candidates,
  count: Int,
) {
  require 0 <= count <= trail.size == other.size, best < ways.size
  require is_trail(trail, ways, candidates), is_traced_back(best, places, trail, ways)
  require every at in 0..count { other[at] == places[at] }
  claim fits(way_at(best, trail, ways, 0).rest, other, 0, other.size)
    == fits(way_at(best, trail, ways, count).rest, other, count, other.size)
  claim index_at(best, trail, ways, 0) < ways_at(trail, ways, 0).size

  is_on_trail(best, trail, ways, candidates, count)
  if count > 0 {
    fits_along_trail(other, places, trail, ways, best, candidates, count - 1)
  }
}

// A solution that starts with the trail's first few slots goes on by one of the ways that they
// have.
proof fn has_a_way(
  other: List<Place>,
  trail: [Choice],
  ways: [Way],
  best: Size,
  dead_ends: Set<DeadEnd>,
  candidates: Candidates,
  count: Int,
) {
  require 0 <= count <= trail.size == other.size,
    is_finished(trail, ways, best, dead_ends, candidates)
  require every at, place in other { suits(place, candidates, at) }
  require every at in 0..count { other[at].slot == trail[at].slot }
  require any way in ways_at(trail, ways, 0) { fits(way.rest, other, 0, other.size) }
  claim any way in ways_at(trail, ways, count) { fits(way.rest, other, count, other.size) }

  if count > 0 {
    has_a_way(other, trail, ways, best, dead_ends, candidates, count - 1)
    stays_recorded(other, count, other.size, dead_ends, candidates)
  }
}

// A solution with all of the trail's slots never takes a way before the one that was found.
proof fn has_no_better_way(
  other: List<Place>,
  trail: [Choice],
  ways: [Way],
  best: Size,
  dead_ends: Set<DeadEnd>,
  candidates: Candidates,
  count: Int,
) {
  require 0 <= count <= trail.size == other.size,
    is_finished(trail, ways, best, dead_ends, candidates)
  require every at, place in other {
    suits(place, candidates, at) and place.slot == trail[at].slot
  }

  claim every index, way in ways_at(trail, ways, count) {
    if fits(way.rest, other, count, other.size) { index >= index_at(best, trail, ways, count) }
  }

  decreases trail.size - count

  if count < trail.size {
    has_no_better_way(other, trail, ways, best, dead_ends, candidates, count + 1)
    stays_recorded(other, count + 1, other.size, dead_ends, candidates)

    // A way that takes this slot is either a dead end or carried on.
    prove all_handed_on(
      trail[count].slot,
      dead_ends,
      trail[count].before,
      ways_at(trail, ways, count + 1),
      candidates,
      count,
    )
  }
}
