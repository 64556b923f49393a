// Assigns words to slots by a depth-first search. The words are taken from left to right, and each
// tries the slots in the order they were declared, so the first assignment found is the one that
// the tie rule asks for.
part proofs/more_steps

import ./meaning { every_try, fits, gets_to, leaves, solves, starts_among, wins_tie }
import ./pattern { Pattern, Place }

pub type Outcome =
  | found(List<Place>)  // The place of each word.
  | no_fit(NoFit)
  | out_of_steps

// The most words that could be placed, and the slots that could take one more once all of them are.
pub data NoFit { placed: Size, next_slots: Set<Size> }

// A point that the search can't finish from: how many words were placed, and what the rest would
// have to fit.
type DeadEnd { placed: Size, rest: Pattern }

// The slot that a word was given, and the pattern to go back to if that was a mistake.
type Choice { before: Pattern, slot: Size }

// `accepts` has a row for each word, which says which slots would take it. A step is one try of one
// word in one slot.
pub fn assign(pattern: Pattern, accepts: [List<Bool>], max_steps: Size) -> Outcome {
  claim if result is :found(places) {
    solves(places, pattern, accepts, 0) and every other: List<Place> {
      if solves(other, pattern, accepts, 0) { wins_tie(places, other) }
    }
  }

  claim if result is :no_fit(_) {
    every places: List<Place> { not solves(places, pattern, accepts, 0) }
  }

  claim if result is :no_fit(no_fit) { none_past(no_fit.placed, pattern, accepts, 0) }
  claim if result is :no_fit(no_fit) {
    every places: List<Place> {
      if gets_to(places, pattern, accepts, 0, accepts.size) and accepts.size < places.size {
        no_fit.next_slots.has(places[accepts.size].slot)
      }
    }
  }

  // It never gives up when it has steps enough to try everything.
  spec width = accepts.first()?.size else 0
  spec is_even = every row in accepts { row.size == width }
  claim if result is :out_of_steps and is_even { max_steps < every_try(width, accepts.size) }
  claim terminates

  // It stops at its budget, and not before.
  claim try_slot.calls.size <= max_steps
  claim if result is :out_of_steps { try_slot.calls.size == max_steps }

  var trail = List<Choice>(), rest = pattern, slot: Size = 0, steps_left = max_steps
  var furthest: Size = 0

  // Without this, n slots of one type would be tried in each of their n! orders.
  var dead_ends = Set<DeadEnd>()

  loop {
    invariant trail.size <= accepts.size and pattern_at(trail, rest, 0) == pattern
    invariant every at, choice in trail {
      choice.slot < accepts[at].size
        and accepts[at][choice.slot]
        and leaves(choice.before, Place { slot: choice.slot }, pattern_at(trail, rest, at + 1))
        and none_below(choice.slot, choice.before, accepts, at)
    }

    invariant none_below(slot, rest, accepts, trail.size)
    invariant every dead_end in dead_ends { is_hopeless(dead_end.rest, accepts, dead_end.placed) }
    invariant every at, choice in trail {
      none_past_below(choice.slot, furthest, choice.before, accepts, at)
    }

    invariant none_past_below(slot, furthest, rest, accepts, trail.size)
    invariant every dead_end in dead_ends {
      none_past(furthest, dead_end.rest, accepts, dead_end.placed)
    }

    invariant every at, choice in trail {
      all_recorded_below(choice.slot, dead_ends, choice.before, accepts, at)
    }

    invariant all_recorded_below(slot, dead_ends, rest, accepts, trail.size)
    invariant every dead_end in dead_ends {
      all_recorded(dead_ends, dead_end.rest, accepts, dead_end.placed)
    }

    invariant if is_even {
      slot <= width
        and max_steps
            - steps_left
            + tries_from(slot, width, accepts.size - trail.size)
            + tries_put_off(trail, width, accepts.size)
          <= every_try(width, accepts.size)
    }

    invariant try_slot.calls.size == max_steps - steps_left

    // Going back isn't a step, but it undoes one, so there are at most two passes for each.
    decreases 2 * steps_left + trail.size

    placed = trail.size
    if placed == accepts.size and rest.can_end() {
      places = trail.map(choice => Place { slot: choice.slot })
      proof follows_trail(places, trail, rest, placed)
      prove every other: List<Place> {
        if solves(other, pattern, accepts, 0) { wins_tie(places, other) }
      } by {
        prove every at in 0..placed {
          if (every earlier in 0..at { places[earlier].slot == other[earlier].slot }) {
            places[at].slot <= other[at].slot
          }
        } by {
          follows_trail(other, trail, rest, at)
          prove solves(other, trail[at].before, accepts, at)
        }
      }

      return :found(places)
    }

    if placed < accepts.size and slot < accepts[placed].size {
      if steps_left == 0 { return :out_of_steps }
      steps_left -= 1

      next = try_slot(rest, slot, accepts[placed])
      if next is :impossible or dead_ends.has(DeadEnd { placed: placed + 1, rest: next }) {
        slot += 1
      } else {
        trail.push(Choice { before: rest, slot })
        rest = next
        slot = 0
      }
    } else {
      furthest = max(furthest, placed)
      dead_ends.add(DeadEnd { placed, rest })

      choice = trail.pop() else return :no_fit(NoFit {
        placed: furthest,
        next_slots: slots_after(accepts.size, dead_ends),
      })

      rest = choice.before
      slot = choice.slot + 1
    }
  }
}

// One step. Returns what the later words have to fit if this one goes to the slot.
pub fn try_slot(rest: Pattern, slot: Size, accepts: [Bool]) -> Pattern {
  if accepts[slot] { rest.after(Place { slot }) } else { :impossible }
}

// Returns the slots that could take another word after `placed` of them. A search that fails has
// met every way of placing the words as a dead end, so this takes no more steps.
fn slots_after(placed: Size, dead_ends: Set<DeadEnd>) -> Set<Size> {
  claim every places: List<Place> {
    if is_recorded(places, placed, dead_ends) and placed < places.size {
      result.has(places[placed].slot)
    }
  }

  var next_slots = Set<Size>()
  for dead_end in dead_ends {
    invariant every done in dead_ends {
      if done.placed == placed and not _rest.has(done) {
        starts_among(done.rest, next_slots.keys())
      }
    }

    if dead_end.placed == placed { next_slots.extend(dead_end.rest.next_slots()) }
  }

  next_slots
}

// The rest of this file is for the proof.

// What the words from `at` on have to fit, given the choices before them.
spec fn pattern_at(trail: [Choice], rest: Pattern, at: Int) -> Pattern {
  if 0 <= at < trail.size { trail[at].before } else { rest }
}

// No solution puts the word at `at` in a slot before this one.
spec fn none_below(slot: Int, pattern: Pattern, accepts: [List<Bool>], at: Int) -> Bool {
  every places: List<Place> {
    if solves(places, pattern, accepts, at) and at < places.size { places[at].slot >= slot }
  }
}

spec fn is_hopeless(pattern: Pattern, accepts: [List<Bool>], from: Int) -> Bool {
  every places: List<Place> { not solves(places, pattern, accepts, from) }
}

// However the value went on, no more than `most` of its words could be placed.
pub spec fn none_past(most: Int, pattern: Pattern, accepts: [List<Bool>], from: Int) -> Bool {
  every places: List<Place> {
    every to in from..=accepts.size {
      if gets_to(places, pattern, accepts, from, to) { to <= most }
    }
  }
}

// The same, if the word at `at` goes to a slot before this one.
spec fn none_past_below(
  slot: Int,
  most: Int,
  pattern: Pattern,
  accepts: [List<Bool>],
  at: Int,
) -> Bool {
  every places: List<Place> {
    every to in at + 1..=accepts.size {
      if gets_to(places, pattern, accepts, at, to) and places[at].slot < slot { to <= most }
    }
  }
}

// There's a dead end after `placed` words that the rest of this assignment fits.
spec fn is_recorded(places: [Place], placed: Int, dead_ends: Set<DeadEnd>) -> Bool {
  any dead_end in dead_ends {
    dead_end.placed == placed and fits(dead_end.rest, places, placed, places.size)
  }
}

// Every way of placing all of the words is among the dead ends.
spec fn all_recorded(
  dead_ends: Set<DeadEnd>,
  pattern: Pattern,
  accepts: [List<Bool>],
  from: Int,
) -> Bool {
  every places: List<Place> {
    if gets_to(places, pattern, accepts, from, accepts.size) {
      is_recorded(places, accepts.size, dead_ends)
    }
  }
}

// The same, if the word at `at` goes to a slot before this one.
spec fn all_recorded_below(
  slot: Int,
  dead_ends: Set<DeadEnd>,
  pattern: Pattern,
  accepts: [List<Bool>],
  at: Int,
) -> Bool {
  every places: List<Place> {
    if gets_to(places, pattern, accepts, at, accepts.size)
        and at < accepts.size
        and places[at].slot < slot {
      is_recorded(places, accepts.size, dead_ends)
    }
  }
}

// An assignment that starts with the trail's first few choices fits just if its other words fit
// what those leave.
proof fn follows_trail(places: List<Place>, trail: [Choice], rest: Pattern, count: Int) {
  require 0 <= count <= trail.size <= places.size
  require every at, choice in trail {
    leaves(choice.before, Place { slot: choice.slot }, pattern_at(trail, rest, at + 1))
  }

  require every at in 0..count { places[at].slot == trail[at].slot }
  claim fits(pattern_at(trail, rest, 0), places, 0, places.size)
    == fits(pattern_at(trail, rest, count), places, count, places.size)

  if count > 0 { follows_trail(places, trail, rest, count - 1) }
}

// The most steps that are left for a word, and those after it, when it's about to try this slot.
spec fn tries_from(slot: Int, width: Int, words_left: Int) -> Int {
  claim result >= 0

  if words_left <= 0 or slot >= width {
    0
  } else {
    (width - slot) * (1 + every_try(width, words_left - 1))
  }
}

// The most steps that are left for the choices that the search may go back to.
spec fn tries_put_off(trail: [Choice], width: Int, words: Int) -> Int {
  claim result >= 0

  last = trail.last() else return 0
  tries_put_off(trail[..trail.size - 1], width, words)
    + tries_from(last.slot + 1, width, words - trail.size + 1)
}
