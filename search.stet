// Assigns words to slots by a depth-first search. The words are taken from left to right, and each
// tries the slots in the order they were declared, so the first assignment found is the one that
// the tie rule asks for. Each choice of slots comes with all its ways of being cut into rounds.
part proofs/dead_ends, proofs/more_steps, proofs/trail, proofs/tries

import ./meaning {
  every_try, fits, gets_to, have_same_slots, leaves, means_the_same, place_count, solves,
  starts_among, suits, wins_tie,
}
import ./pattern { Pattern, Place }
import ./ways { Tries, Way, are_in_order, carry_on, contenders, are_one_word_on, try_slot }

// Where the words could go. `accepts` has a row for each word, which says which slots would take
// it, and `depths` says how many named groups are around each slot.
pub data Candidates { accepts: List<List<Bool>>, depths: List<Size> }
  where every row in accepts { row.size == depths.size }

pub type Outcome =
  | found(List<Place>)  // The place of each word.
  | no_fit(NoFit)
  | out_of_steps

// The most words that could be placed, and the slots that could take one more once all of them are.
pub data NoFit { placed: Size, next_slots: Set<Size> }

// A point that the search can't finish from: how many words were placed, and what the rest would
// have to fit.
type DeadEnd { placed: Size, rest: Pattern }

// The slot that a word was given, and the ways to go back to if that was a mistake.
type Choice { before: List<Way>, slot: Size }

// A step is one try of one word in one slot, with one way of cutting the words into rounds.
pub fn assign(pattern: Pattern, candidates: Candidates, max_steps: Size) -> Outcome {
  spec size = candidates.accepts.size

  claim if result is :found(places) {
    solves(places, pattern, candidates, 0) and every other: List<Place> {
      if solves(other, pattern, candidates, 0) { wins_tie(places, other) }
    }
  }

  claim if result is :no_fit(_) {
    every places: List<Place> { not solves(places, pattern, candidates, 0) }
  }

  claim if result is :no_fit(no_fit) { none_past(no_fit.placed, pattern, candidates, 0) }
  claim if result is :no_fit(no_fit) {
    every places: List<Place> {
      if gets_to(places, pattern, candidates, 0, size) and size < places.size {
        no_fit.next_slots.has(places[size].slot)
      }
    }
  }

  // It never gives up when it has steps enough to try everything.
  claim if result is :out_of_steps { max_steps < every_try(place_count(candidates.depths), size) }
  claim terminates
  claim never panics except ["deep recursion", "deep values"]

  // It stops at its budget, and not before.
  claim try_slot.calls.size <= max_steps
  claim if result is :out_of_steps { try_slot.calls.size == max_steps }

  Candidates { accepts, depths } = candidates
  var trail = List<Choice>(), ways: List<Way> = [Way { rest: pattern.with_shared_groups() }]
  var slot: Size = 0, tries = Tries {}, steps_left = max_steps, furthest: Size = 0

  // Without this, n slots of one type would be tried in each of their n! orders.
  var dead_ends = Set<DeadEnd>()

  proof tries_from_the_start(1, depths, size)
  loop {
    // The trail leads from the whole pattern to the present ways.
    invariant trail.size <= size and starts_from(pattern, ways_at(trail, ways, 0))
    invariant is_trail(trail, ways, candidates)
    invariant misses_nothing(trail, ways, dead_ends, candidates)
    invariant all_recorded_below(slot, dead_ends, ways, candidates, trail.size)
    invariant are_dead(dead_ends, candidates)
    invariant every dead_end in dead_ends { dead_end.placed <= furthest }

    invariant every choice in trail { choice.before.size > 0 and choice.slot < depths.size }
    invariant tries.way < ways.size and slot <= depths.size
    invariant tries == Tries {}
      or (trail.size < size
        and slot < depths.size
        and accepts[trail.size][slot]
        and tries.new_rounds <= depths[slot]
        and tries.found.size <= tries.made(depths[slot])
        and tries.is_sound(ways, slot, depths[slot])
        and tries.is_complete(ways, slot, depths[slot]))

    invariant max_steps
        - steps_left
        - tries.made(depths.get(slot) else 0)
        + tries_from(slot, ways.size, depths, size - trail.size)
        + tries_put_off(trail, depths, size)
      <= every_try(place_count(depths), size)

    invariant try_slot.calls.size == max_steps - steps_left

    // Going back isn't a step, but it undoes one, so there are at most two passes for each.
    decreases 2 * steps_left + trail.size

    placed = trail.size
    if placed == accepts.size and ways.find_where(way => way.rest.can_end()) is some(best) {
      places = trace_back(trail, ways, best)
      proof is_best(places, trail, ways, best, pattern, dead_ends, candidates)
      return :found(places)
    }

    if placed < accepts.size and slot < depths.size {
      proof pays_for_slot(slot, ways.size, 0, depths, size - placed)
      prove tries.made(depths[slot]) < ways.size * (depths[slot] + 1)
      if steps_left == 0 { return :out_of_steps }
      steps_left -= 1

      try_slot(edit tries, ways, slot, depths[slot], accepts[placed][slot])
      if tries.way < ways.size { continue }

      spec finished = tries
      next = worth_trying(replace(edit tries, Tries {}).found, placed + 1, dead_ends)
      proof hands_on(finished, ways, slot, next, dead_ends, candidates, placed)
      proof pays_for_slot(slot, ways.size, next.size, depths, size - placed)
      if next.is_empty() {
        slot += 1
      } else {
        trail.push(Choice { before: ways, slot })
        ways = next
        slot = 0
      }
    } else {
      furthest = max(furthest, placed)
      spec known = dead_ends
      spec failed = ways
      add_dead_ends(edit dead_ends, placed, ways)
      proof goes_back(trail, failed, slot, known, dead_ends, candidates)
      proof nothing_escapes(pattern, furthest, dead_ends, candidates)

      choice = trail.pop() else return :no_fit(NoFit {
        placed: furthest,
        next_slots: slots_after(accepts.size, dead_ends),
      })

      ways = choice.before
      slot = choice.slot + 1
    }
  }
}

fn worth_trying(take found: List<Way>, placed: Size, dead_ends: Set<DeadEnd>) -> List<Way> {
  claim result.size <= (old found).size
  claim are_worth_trying(result, old found, placed, dead_ends)

  var next = contenders(found)
  next.retain(way => not dead_ends.has(DeadEnd { placed, rest: way.rest }))
  next
}

fn add_dead_ends(edit dead_ends: Set<DeadEnd>, placed: Size, take ways: List<Way>) {
  claim are_added(old ways, placed, old dead_ends, dead_ends)

  for at, way in take ways {
    invariant are_added((old ways)[..at], placed, old dead_ends, dead_ends)

    dead_ends.add(DeadEnd { placed, rest: way.rest })
  }
}

// Returns the places that led to the way at `last`, where `ways` are those of the whole trail.
fn trace_back(trail: [Choice], ways: [Way], last: Size) -> List<Place> {
  claim is_traced_back(last, result, trail, ways)

  var places = trail.map(choice => Place { slot: choice.slot }), index = last
  for at in reverse 0..trail.size {
    invariant index == index_at(last, trail, ways, at)

    way = if at + 1 < trail.size { trail[at + 1].before[index] } else { ways[index] }
    places[at].continued = way.continued
    index = way.previous
  }

  places
}

// Returns the slots that could take another word after `placed` of them. A search that fails has
// met every way of placing the words as a dead end, so this takes no more steps.
fn slots_after(placed: Size, dead_ends: Set<DeadEnd>) -> Set<Size> {
  claim every places: List<Place> {
    if is_recorded(places, placed, dead_ends) and placed < places.size {
      result.has(places[placed].slot)
    }
  }

  var next_slots = Set<Size>()
  for dead_end in dead_ends {
    invariant every done in dead_ends {
      if done.placed == placed and not _rest.has(done) {
        starts_among(done.rest, next_slots.keys())
      }
    }

    if dead_end.placed == placed { next_slots.extend(dead_end.rest.next_slots()) }
  }

  next_slots
}

// However the value went on, no more than `most` of its words could be placed.
pub spec fn none_past(most: Int, pattern: Pattern, candidates: Candidates, from: Int) -> Bool {
  every places: List<Place> {
    every to in from..=candidates.accepts.size {
      if gets_to(places, pattern, candidates, from, to) { to <= most }
    }
  }
}

// There's a dead end after `placed` words that the rest of this assignment fits.
spec fn is_recorded(places: [Place], placed: Int, dead_ends: Set<DeadEnd>) -> Bool {
  any dead_end in dead_ends {
    dead_end.placed == placed and fits(dead_end.rest, places, placed, places.size)
  }
}

// `next` has some of the ways that were found, in order. What fits any of the others fits one of
// those that's no worse in a tie, or a dead end.
spec fn are_worth_trying(next: [Way], found: [Way], placed: Int, dead_ends: Set<DeadEnd>) -> Bool {
  (every way in next { found.has(way) })
    and if are_in_order(found) {
      are_in_order(next) and every places: List<Place> {
        every way in found {
          if fits(way.rest, places, placed, places.size)
              and not is_recorded(places, placed, dead_ends) {
            any own in next {
              own.ranks_with(way.previous, way.continued)
                and fits(own.rest, places, placed, places.size)
            }
          }
        }
      }
    }
}

spec fn are_added(ways: [Way], placed: Size, before: Set<DeadEnd>, after: Set<DeadEnd>) -> Bool {
  (every dead_end in before { after.has(dead_end) })
    and (every way in ways { after.has(DeadEnd { placed, rest: way.rest }) })
    and every dead_end in after {
      before.has(dead_end)
        or (dead_end.placed == placed and any way in ways { way.rest == dead_end.rest })
    }
}

// The ways of placing the first `count` words, given the choices of slots for them.
spec fn ways_at(trail: [Choice], ways: [Way], count: Int) -> [Way] {
  if 0 <= count < trail.size { trail[count].before } else { ways }
}

// Which of the ways of placing the first `count` words led to the one at `last`.
spec fn index_at(last: Size, trail: [Choice], ways: [Way], count: Int) -> Size {
  decreases max(trail.size - count, 0)

  if count >= trail.size { return last }
  ways_at(trail, ways, count + 1).get(index_at(last, trail, ways, count + 1))?.previous else 0
}

spec fn way_at(last: Size, trail: [Choice], ways: [Way], count: Int) -> Way {
  ways_at(trail, ways, count).get(index_at(last, trail, ways, count)) else Way { rest: :impossible }
}

spec fn is_traced_back(last: Size, places: [Place], trail: [Choice], ways: [Way]) -> Bool {
  places.size == trail.size and every at, place in places {
    place.slot == trail[at].slot and place.continued == way_at(last, trail, ways, at + 1).continued
  }
}
