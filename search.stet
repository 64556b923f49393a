// Assigns words to slots by a depth-first search. The words are taken from left to right, and each
// tries the slots in the order they were declared, so the first assignment found is the one that
// the tie rule asks for. Each choice of slots comes with all its ways of being cut into rounds.
part proofs/more_steps

import ./meaning { every_try, fits, gets_to, leaves, place_count, solves, starts_among, wins_tie }
import ./pattern { Pattern, Place }
import ./ways { Tries, Way, contenders, try_slot }

// Where the words could go. `accepts` has a row for each word, which says which slots would take
// it, and `depths` says how many named groups are around each slot.
pub data Candidates { accepts: List<List<Bool>>, depths: List<Size> }

pub type Outcome =
  | found(List<Place>)  // The place of each word.
  | no_fit(NoFit)
  | out_of_steps

// The most words that could be placed, and the slots that could take one more once all of them are.
pub data NoFit { placed: Size, next_slots: Set<Size> }

// A point that the search can't finish from: how many words were placed, and what the rest would
// have to fit.
type DeadEnd { placed: Size, rest: Pattern }

// The slot that a word was given, and the ways to go back to if that was a mistake.
type Choice { before: List<Way>, slot: Size }

// A step is one try of one word in one slot, with one way of cutting the words into rounds.
pub fn assign(pattern: Pattern, candidates: Candidates, max_steps: Size) -> Outcome {
  proved require every row in candidates.accepts { row.size == candidates.depths.size }
  spec size = candidates.accepts.size

  claim if result is :found(places) {
    solves(places, pattern, candidates, 0) and every other: List<Place> {
      if solves(other, pattern, candidates, 0) { wins_tie(places, other) }
    }
  }

  claim if result is :no_fit(_) {
    every places: List<Place> { not solves(places, pattern, candidates, 0) }
  }

  claim if result is :no_fit(no_fit) { none_past(no_fit.placed, pattern, candidates, 0) }
  claim if result is :no_fit(no_fit) {
    every places: List<Place> {
      if gets_to(places, pattern, candidates, 0, size) and size < places.size {
        no_fit.next_slots.has(places[size].slot)
      }
    }
  }

  // It never gives up when it has steps enough to try everything.
  claim if result is :out_of_steps { max_steps < every_try(place_count(candidates.depths), size) }
  claim terminates

  // It stops at its budget, and not before.
  claim try_slot.calls.size <= max_steps
  claim if result is :out_of_steps { try_slot.calls.size == max_steps }

  Candidates { accepts, depths } = candidates
  var trail = List<Choice>(), ways: List<Way> = [Way { rest: pattern.with_shared_groups() }]
  var slot: Size = 0, tries = Tries {}, steps_left = max_steps, furthest: Size = 0

  // Without this, n slots of one type would be tried in each of their n! orders.
  var dead_ends = Set<DeadEnd>()

  loop {
    invariant try_slot.calls.size == max_steps - steps_left

    // Going back isn't a step, but it undoes one, so there are at most two passes for each.
    decreases 2 * steps_left + trail.size

    placed = trail.size
    if placed == accepts.size and ways.find_where(way => way.rest.can_end()) is some(best) {
      return :found(trace_back(trail, ways, best))
    }

    if placed < accepts.size and slot < depths.size {
      if steps_left == 0 { return :out_of_steps }
      steps_left -= 1

      try_slot(edit tries, ways, slot, depths[slot], accepts[placed][slot])
      if tries.way < ways.size { continue }

      next = worth_following(replace(edit tries, Tries {}).found, placed + 1, dead_ends)
      if next.is_empty() {
        slot += 1
      } else {
        trail.push(Choice { before: ways, slot })
        ways = next
        slot = 0
      }
    } else {
      furthest = max(furthest, placed)
      for way in take ways { dead_ends.add(DeadEnd { placed, rest: way.rest }) }

      choice = trail.pop() else return :no_fit(NoFit {
        placed: furthest,
        next_slots: slots_after(accepts.size, dead_ends),
      })

      ways = choice.before
      slot = choice.slot + 1
    }
  }
}

fn worth_following(take found: List<Way>, placed: Size, dead_ends: Set<DeadEnd>) -> List<Way> {
  var next = contenders(found)
  next.retain(way => not dead_ends.has(DeadEnd { placed, rest: way.rest }))
  next
}

// Returns the places that led to the way at `last`.
fn trace_back(trail: [Choice], ways: [Way], last: Size) -> List<Place> {
  var places = trail.map(choice => Place { slot: choice.slot }), index = last
  for at in reverse 0..trail.size {
    way = ways_at(trail, ways, at + 1)[index]
    places[at].continued = way.continued
    index = way.previous
  }

  places
}

// Returns the ways of placing the first `count` words, where `ways` are those of the whole trail.
fn ways_at(trail: [Choice], ways: [Way], count: Size) -> [Way] {
  if count < trail.size { trail[count].before } else { ways }
}

// Returns the slots that could take another word after `placed` of them. A search that fails has
// met every way of placing the words as a dead end, so this takes no more steps.
fn slots_after(placed: Size, dead_ends: Set<DeadEnd>) -> Set<Size> {
  claim every places: List<Place> {
    if is_recorded(places, placed, dead_ends) and placed < places.size {
      result.has(places[placed].slot)
    }
  }

  var next_slots = Set<Size>()
  for dead_end in dead_ends {
    invariant every done in dead_ends {
      if done.placed == placed and not _rest.has(done) {
        starts_among(done.rest, next_slots.keys())
      }
    }

    if dead_end.placed == placed { next_slots.extend(dead_end.rest.next_slots()) }
  }

  next_slots
}

// However the value went on, no more than `most` of its words could be placed.
pub spec fn none_past(most: Int, pattern: Pattern, candidates: Candidates, from: Int) -> Bool {
  every places: List<Place> {
    every to in from..=candidates.accepts.size {
      if gets_to(places, pattern, candidates, from, to) { to <= most }
    }
  }
}

// There's a dead end after `placed` words that the rest of this assignment fits.
spec fn is_recorded(places: [Place], placed: Int, dead_ends: Set<DeadEnd>) -> Bool {
  any dead_end in dead_ends {
    dead_end.placed == placed and fits(dead_end.rest, places, placed, places.size)
  }
}
