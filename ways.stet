// The same slots can often be cut into rounds in several ways. The search keeps all of those
// together, so that no choice of a cut can cost a later word its slot. A list of ways is kept in
// the order that the tie rule prefers them. Without named groups, there's only ever one.
import ./meaning { fits, includes, leaves }
import ./pattern { Count, Pattern, Place, Rounds }

// A way of placing the words so far. It's the way at `previous`, among those for one word fewer,
// and then a word that continues `continued` rounds. The later words have to fit `rest`.
pub data Way { rest: Pattern, previous: Size = 0, continued: Size = 0 }

// The tries of one word in one slot. The next is after the way at `way`, with the word starting
// `new_rounds` rounds.
pub data Tries { way: Size = 0, new_rounds: Size = 0, found: List<Way> = [] }

// One step, which makes the next of the tries. `depth` is how many named groups are around the
// slot.
pub fn try_slot(edit tries: Tries, ways: [Way], slot: Size, depth: Size, is_accepted: Bool) {
  require tries.way < ways.size, tries.new_rounds <= depth
  claim tries.new_rounds <= depth and tries.way <= ways.size
  claim if is_accepted {
    tries.made(depth) == (old tries).made(depth) + 1
      and tries.found.size <= (old tries).found.size + 1
      and (tries.way < ways.size or tries.new_rounds == 0)
  } else {
    tries.way == ways.size and tries.found == (old tries).found
  }

  claim if is_accepted and (old tries).is_sound(ways, slot, depth) {
    tries.is_sound(ways, slot, depth)
  }

  claim if is_accepted and (old tries).is_complete(ways, slot, depth) {
    tries.is_complete(ways, slot, depth)
  }

  // No cut can help a word that the slot doesn't accept.
  if not is_accepted {
    tries.way = ways.size
    return
  }

  continued = depth - tries.new_rounds
  rest = ways[tries.way].rest.after(Place { slot, continued })
  if rest is not :impossible {
    // The search keeps this list for each word, so the usual single way gets no spare room.
    if tries.found.is_empty() { tries.found.reserve_exact(1) }
    tries.found.push(Way { rest, previous: tries.way, continued })
  }

  if tries.new_rounds < depth {
    tries.new_rounds += 1
  } else {
    tries.way += 1
    tries.new_rounds = 0
  }
}

// A way can never win a tie if an earlier one leaves room for all that it does. If those were kept,
// the ways could double with each word.
pub fn contenders(take ways: List<Way>) -> List<Way> {
  claim result.size <= (old ways).size and every way in result { (old ways).has(way) }
  claim if are_in_order(old ways) {
    are_in_order(result) and every way in old ways { stands_in_for(result, way) }
  }

  if ways.size <= 1 { return ways }

  var kept = List<Way>(), by_outline = Map<Pattern, List<Size>>()
  for at, way in take ways {
    invariant every own in kept {
      any done in 0..at { (old ways)[done] == own }
    }

    invariant every _, indexes in by_outline {
      every index in indexes { index < kept.size }
    }

    invariant if are_in_order(old ways) {
      are_in_order(kept) and every done in 0..at { stands_in_for(kept, (old ways)[done]) }
    }

    edit alike = by_outline.get_or_insert(outline(way.rest), [])
    if alike.any(index => kept[index].rest.covers(way.rest)) { continue }
    alike.push(kept.size)
    kept.push(way)
  }

  kept
}

// Leaves out a pattern's upper limits, and the contents of its groups. Only ways with the same
// outline are compared, since there may be too many to compare each pair.
fn outline(pattern: Pattern) -> Pattern {
  match pattern {
    :slot(slot, count) => :slot(slot, Count { ..count, max: none })
    :then(first, second) => :then(outline(first), outline(second))
    :either(first, second) => :either(outline(first), outline(second))
    :rounds(_, rounds) =>
      :rounds(:empty, Box.of(Rounds { ..rounds.value, count: Count { ..rounds.count, max: none } }))
    :in_round(rest, depth) => :in_round(outline(rest), depth)
    :shared(inner) => outline(inner)
    :impossible | :empty | :all_of(_) | :some_of(_) => pattern
  }
}

// The rest of this file is for the proof.

// The tie rule likes this way at least as well as one that's made from `previous` and `continued`.
pub spec fn Way.ranks_with(self, previous: Int, continued: Int) -> Bool {
  @previous < previous or (@previous == previous and @continued >= continued)
}

pub spec fn are_in_order(ways: [Way]) -> Bool {
  every later, way in ways {
    every earlier in 0..later {
      not way.ranks_with(ways[earlier].previous, ways[earlier].continued)
    }
  }
}

// One of the ways is as good as this one for the tie rule, and leaves room for all that it does.
pub spec fn stands_in_for(ways: [Way], way: Way) -> Bool {
  any own in ways {
    own.ranks_with(way.previous, way.continued) and includes(own.rest, way.rest)
  }
}

// Each of the ways gives one more word to the slot, after one of those `before`.
pub spec fn are_one_word_on(ways: [Way], before: [Way], slot: Size, depth: Size) -> Bool {
  are_in_order(ways) and every way in ways {
    way.previous < before.size
      and way.continued <= depth
      and leaves(before[way.previous].rest, Place { slot, continued: way.continued }, way.rest)
  }
}

// An assignment that took the way at `previous` as far as `at` can go on by one of these ways, and
// lose nothing in a tie.
pub spec fn carry_on(ways: [Way], previous: Int, places: [Place], at: Int) -> Bool {
  0 <= at < places.size and any way in ways {
    way.ranks_with(previous, places[at].continued) and fits(way.rest, places, at + 1, places.size)
  }
}

pub spec fn Tries.made(self, depth: Size) -> Int { @way * (depth + 1) + @new_rounds }

spec fn Tries.has_made(self, previous: Int, new_rounds: Int) -> Bool {
  previous < @way or (previous == @way and new_rounds < @new_rounds)
}

// What was found comes from the tries so far.
pub spec fn Tries.is_sound(self, ways: [Way], slot: Size, depth: Size) -> Bool {
  are_one_word_on(@found, ways, slot, depth)
    and every way in @found { @has_made(way.previous, depth - way.continued) }
}

// The tries so far have missed nothing.
pub spec fn Tries.is_complete(self, ways: [Way], slot: Size, depth: Size) -> Bool {
  every places: List<Place> {
    every at, place in places {
      every previous, way in ways {
        if fits(way.rest, places, at, places.size)
            and place.slot == slot
            and place.continued <= depth
            and @has_made(previous, depth - place.continued) {
          carry_on(@found, previous, places, at)
        }
      }
    }
  }
}
