// The proof that the search misses nothing. Whatever it has passed over fits one of its dead ends,
// and those only lead to each other.
part of search

spec fn are_dead(dead_ends: Set<DeadEnd>, candidates: Candidates) -> Bool {
  opaque

  every places: List<Place> {
    every at in 0..=places.size {
      if is_recorded(places, at, dead_ends) {
        if at == places.size {
          at != candidates.accepts.size
        } else if suits(places[at], candidates, at) {
          is_recorded(places, at + 1, dead_ends)
        } else {
          true
        }
      }
    }
  }
}

// After any of the ways, it's a dead end to give the word at `at` to a slot before this one.
spec fn all_recorded_below(
  slot: Int,
  dead_ends: Set<DeadEnd>,
  ways: [Way],
  candidates: Candidates,
  at: Int,
) -> Bool {
  every places: List<Place> {
    every way in ways {
      if 0 <= at < places.size
          and fits(way.rest, places, at, places.size)
          and suits(places[at], candidates, at)
          and places[at].slot < slot {
        is_recorded(places, at + 1, dead_ends)
      }
    }
  }
}

// Giving it to this slot is a dead end too, or else leads to one of the `next` ways.
spec fn all_handed_on(
  slot: Int,
  dead_ends: Set<DeadEnd>,
  ways: [Way],
  next: [Way],
  candidates: Candidates,
  at: Int,
) -> Bool {
  every places: List<Place> {
    every previous, way in ways {
      if 0 <= at < places.size
          and fits(way.rest, places, at, places.size)
          and suits(places[at], candidates, at)
          and places[at].slot == slot {
        is_recorded(places, at + 1, dead_ends) or carry_on(next, previous, places, at)
      }
    }
  }
}

spec fn misses_nothing(
  trail: [Choice],
  ways: [Way],
  dead_ends: Set<DeadEnd>,
  candidates: Candidates,
) -> Bool {
  every at, choice in trail {
    all_recorded_below(choice.slot, dead_ends, choice.before, candidates, at)
      and all_handed_on(
        choice.slot,
        dead_ends,
        choice.before,
        ways_at(trail, ways, at + 1),
        candidates,
        at,
      )
  }
}

// What's known once all of a word's tries in a slot are made.
proof fn hands_on(
  tries: Tries,
  ways: [Way],
  slot: Size,
  next: [Way],
  dead_ends: Set<DeadEnd>,
  candidates: Candidates,
  at: Size,
) {
  require at < candidates.accepts.size,
    slot < candidates.depths.size,
    slot < candidates.accepts[at].size
  require tries.way == ways.size, are_worth_trying(next, tries.found, at + 1, dead_ends)
  require if candidates.accepts[at][slot] {
    tries.is_sound(ways, slot, candidates.depths[slot])
      and tries.is_complete(ways, slot, candidates.depths[slot])
  } else {
    tries.found.size == 0
  }

  claim are_one_word_on(next, ways, slot, candidates.depths[slot])
  claim all_handed_on(slot, dead_ends, ways, next, candidates, at)
}

// Ways that have had every slot tried after them are dead ends.
proof fn goes_back(
  trail: [Choice],
  ways: [Way],
  slot: Size,
  before: Set<DeadEnd>,
  after: Set<DeadEnd>,
  candidates: Candidates,
) {
  require trail.size <= candidates.accepts.size, are_added(ways, trail.size, before, after)
  require are_dead(before, candidates), misses_nothing(trail, ways, before, candidates)
  require all_recorded_below(slot, before, ways, candidates, trail.size)
  require if trail.size == candidates.accepts.size {
    every way in ways { not way.rest.can_end() }
  } else {
    slot >= candidates.depths.size
  }

  claim are_dead(after, candidates)
  claim if trail.last() is some(choice) {
    misses_nothing(trail[..trail.size - 1], choice.before, after, candidates)
      and all_recorded_below(choice.slot + 1, after, choice.before, candidates, trail.size - 1)
  }
}

spec fn is_dead_end(pattern: Pattern, dead_ends: Set<DeadEnd>) -> Bool {
  any dead_end in dead_ends {
    dead_end.placed == 0 and means_the_same(dead_end.rest, pattern)
  }
}

proof fn nothing_escapes(
  pattern: Pattern,
  furthest: Size,
  dead_ends: Set<DeadEnd>,
  candidates: Candidates,
) {
  require are_dead(dead_ends, candidates),
    every dead_end in dead_ends { dead_end.placed <= furthest }

  spec size = candidates.accepts.size
  claim if is_dead_end(pattern, dead_ends) {
    none_past(furthest, pattern, candidates, 0)
      and (every places: List<Place> { not solves(places, pattern, candidates, 0) })
      and every places: List<Place> {
        if gets_to(places, pattern, candidates, 0, size) { is_recorded(places, size, dead_ends) }
      }
  }

  if is_dead_end(pattern, dead_ends) {
    prove every places: List<Place> {
      every to in 0..=size {
        if gets_to(places, pattern, candidates, 0, to) { is_recorded(places, to, dead_ends) }
      }
    } by {
      stays_recorded(places, 0, to, dead_ends, candidates)
    }
  }
}

proof fn stays_recorded(
  places: List<Place>,
  from: Int,
  to: Int,
  dead_ends: Set<DeadEnd>,
  candidates: Candidates,
) {
  require 0 <= from <= to <= places.size <= Size.max_items(), are_dead(dead_ends, candidates)
  require every at in from..to { suits(places[at], candidates, at) }
  claim if is_recorded(places, from, dead_ends) {
    is_recorded(places, to, dead_ends) and not to == places.size == candidates.accepts.size
  }

  if from < to { stays_recorded(places, from, to - 1, dead_ends, candidates) }
}
