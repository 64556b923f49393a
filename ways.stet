// The same slots can often be cut into rounds in several ways. The search follows all of those
// together, so that no choice of a cut can cost a later word its slot. A list of ways is kept in
// the order that the tie rule prefers them. Without named groups, there's only ever one.
import ./pattern { Count, Pattern, Place, Rounds }

// A way of placing the words so far. It's the way at `previous`, among those for one word fewer,
// and then a word that continues `continued` rounds. The later words have to fit `rest`.
pub data Way { rest: Pattern, previous: Size = 0, continued: Size = 0 }

// The tries of one word in one slot. The next is after the way at `way`, with the word starting
// `new_rounds` rounds.
pub data Tries { way: Size = 0, new_rounds: Size = 0, found: List<Way> = [] }

// One step, which makes the next of the tries. `depth` is how many named groups are around the
// slot.
pub fn try_slot(edit tries: Tries, ways: [Way], slot: Size, depth: Size, is_accepted: Bool) {
  require tries.way < ways.size, tries.new_rounds <= depth

  // No cut can help a word that the slot doesn't accept.
  if not is_accepted {
    tries.way = ways.size
    return
  }

  continued = depth - tries.new_rounds
  rest = ways[tries.way].rest.after(Place { slot, continued })
  if rest is not :impossible {
    // The search keeps this list for each word, so the usual single way gets no spare room.
    if tries.found.is_empty() { tries.found.reserve_exact(1) }
    tries.found.push(Way { rest, previous: tries.way, continued })
  }

  if tries.new_rounds < depth {
    tries.new_rounds += 1
  } else {
    tries.way += 1
    tries.new_rounds = 0
  }
}

// A way can never win a tie if an earlier one leaves room for all that it does. If those were kept,
// the ways could double with each word.
pub fn contenders(take ways: List<Way>) -> List<Way> {
  if ways.size <= 1 { return ways }

  var kept = List<Way>(), by_outline = Map<Pattern, List<Size>>()
  for way in take ways {
    edit alike = by_outline.get_or_insert(outline(way.rest), [])
    if alike.any(index => kept[index].rest.covers(way.rest)) { continue }
    alike.push(kept.size)
    kept.push(way)
  }

  kept
}

// Leaves out a pattern's upper limits, and the contents of its groups. Only ways with the same
// outline are compared, since there may be too many to compare each pair.
fn outline(pattern: Pattern) -> Pattern {
  match pattern {
    :slot(slot, count) => :slot(slot, Count { ..count, max: none })
    :then(first, second) => :then(outline(first), outline(second))
    :either(first, second) => :either(outline(first), outline(second))
    :rounds(_, rounds) =>
      :rounds(:empty, Box.of(Rounds { ..rounds.value, count: Count { ..rounds.count, max: none } }))
    :in_round(rest, depth) => :in_round(outline(rest), depth)
    :shared(inner) => outline(inner)
    :impossible | :empty | :all_of(_) | :some_of(_) => pattern
  }
}
