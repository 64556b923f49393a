// Assigns words to slots by a depth-first search. The words are taken from left to right, and each
// tries the slots in the order they were declared, so the first assignment found is the one that
// the tie rule asks for.
import ./pattern { Pattern }

pub type Outcome =
  | found(List<Size>)  // The slot of each word.
  | no_fit(DeadEnd)
  | out_of_steps

// A point that the search can't finish from: how many words were placed, and what the rest would
// have to fit.
pub data DeadEnd { placed: Size, rest: Pattern }

// The slot that a word was given, and the pattern to go back to if that was a mistake.
type Choice { before: Pattern, slot: Size }

// `accepts` has a row for each word, which says which slots would take it. A step is one try of one
// word in one slot. If nothing fits, the outcome has the dead end that placed the most words.
pub fn assign(pattern: Pattern, accepts: [List<Bool>], max_steps: Size) -> Outcome {
  var trail = List<Choice>(), rest = pattern, slot: Size = 0, steps_left = max_steps
  var furthest = DeadEnd { placed: 0, rest: pattern }

  // Without this, n slots of one type would be tried in each of their n! orders.
  var dead_ends = Set<DeadEnd>()

  loop {
    placed = trail.size
    if placed == accepts.size and rest.can_end() { return :found(trail.map(choice => choice.slot)) }

    if placed < accepts.size and slot < accepts[placed].size {
      if steps_left == 0 { return :out_of_steps }
      steps_left -= 1

      next: Pattern = if accepts[placed][slot] { rest.after(slot) } else { :impossible }
      if next is :impossible or dead_ends.has(DeadEnd { placed: placed + 1, rest: next }) {
        slot += 1
      } else {
        trail.push(Choice { before: rest, slot })
        rest = next
        slot = 0
      }
    } else {
      dead_end = DeadEnd { placed, rest }
      if placed > furthest.placed { furthest = dead_end }
      dead_ends.add(dead_end)

      choice = trail.pop() else return :no_fit(furthest)
      rest = choice.before
      slot = choice.slot + 1
    }
  }
}
