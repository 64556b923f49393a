import ./pattern { Count, optional }
import ./pattern_helpers { one, rounds }

fn any_subset(slots: Size) -> Pattern { :some_of(List.filled_by(slots, slot => one(slot))) }

fn all_accepted(words: Size, slots: Size) -> List<List<Bool>> {
  List.filled(words, List.filled(slots, true))
}

fn assign_flat(pattern: Pattern, accepts: [List<Bool>], max_steps: Size) -> Outcome {
  assign(pattern, Candidates { accepts, depths: List.filled(accepts[0].size, Size(0)) }, max_steps)
}

fn found(slots: [Size]) -> Outcome { :found(slots.map(slot => Place { slot })) }

test "the earlier slot gets the earlier word" {
  expect assign_flat(any_subset(3), all_accepted(2, 3), 100) == found([0, 1])
}

test "a choice is undone if it leaves a later word with no slot" {
  expect assign_flat(any_subset(2), [[true, true], [true, false]], 100) == found([1, 0])
}

test "a failure says how far the best attempt got" {
  outcome = assign_flat(:then(one(0), one(1)), [[true, false], [true, false]], 100)
  expect outcome == :no_fit(NoFit { placed: 1, next_slots: Set() })
}

test "a failure has the next slots of every way of placing all the words, and of no other" {
  outcome =
    assign_flat(:all_of([one(0), one(1), one(2)]), [[true, true, false], [false, false, true]], 100)
  expect outcome == :no_fit(NoFit { placed: 2, next_slots: Set.of([0, 1]) })
}

test "running out of steps isn't taken for a failure to fit" {
  // The first word tries one slot, and the second tries two.
  expect assign_flat(any_subset(2), all_accepted(2, 2), 3) == found([0, 1])
  expect assign_flat(any_subset(2), all_accepted(2, 2), 2) == :out_of_steps
}

test "steps aren't given back when a choice is undone" {
  // The first word tries a slot, the second tries both, and then each word tries one more.
  accepts: List<List<Bool>> = [[true, true], [true, false]]
  expect assign_flat(any_subset(2), accepts, each(0..5)) == :out_of_steps
  expect assign_flat(any_subset(2), accepts, each(5, 6, 1 << 56)) == found([1, 0])
}

test "a failure to fit is only reported once every choice has been tried" {
  // Both slots are tried with none filled, with each one filled, and with both filled.
  expect assign_flat(any_subset(2), all_accepted(3, 2), each(0..8)) == :out_of_steps
  expect assign_flat(any_subset(2), all_accepted(3, 2), 8) is :no_fit(NoFit { placed: 2, .. })
}

test "each subset of like slots is tried once, and not in every order" {
  expect assign_flat(any_subset(10), all_accepted(11, 10), 10 * 1024) is :no_fit(_)
  expect assign_flat(any_subset(10), all_accepted(11, 10), 10 * 1024 - 1) == :out_of_steps
}

test "a long run of words needs no deep recursion" {
  outcome = assign_flat(:slot(0, Count { min: 0, max: none }), all_accepted(200_000, 1), 200_000)
  expect outcome == found(List.filled(200_000, Size(0)))
}

fn run_of(fewest: Size, most: Size?) -> Pattern { :slot(0, Count { min: fewest, max: most }) }

fn in_groups(words: Size, depths: [Size]) -> Candidates {
  Candidates { accepts: all_accepted(words, depths.size), depths }
}

// The first slot has all of the words, and each continues this many rounds.
fn cut_as(counts: [Size]) -> Outcome {
  :found(counts.map(continued => Place { slot: 0, continued }))
}

test "a word takes the earlier slot, even if that starts a round" {
  pattern = rounds(:then(one(0), optional(one(1))), 1, none)
  expect assign(pattern, in_groups(3, [1, 1]), 100) == cut_as([0, 0, 0])
}

test "a word starts a round only if the words couldn't fit otherwise" {
  pattern = rounds(run_of(2, 3), 1, none)
  expect assign(pattern, in_groups(5, [1]), 100) == cut_as([0, 1, 1, 0, 1])
  expect assign(pattern, in_groups(4, [1]), 100) == cut_as([0, 1, 0, 1])
}

test "no choice of a cut costs a later word its slot" {
  // If the second word stayed in the first round, the third would need the second slot.
  pattern = rounds(:either(:then(run_of(2, 2), one(1)), run_of(1, 1)), 1, none)
  expect assign(pattern, in_groups(3, [1, 1]), 100) == cut_as([0, 0, 0])
}

test "each cut that's tried is a step, and only one is kept of those that leave the same pattern" {
  pattern = rounds(rounds(run_of(1, none), 1, none, depth: 1), 1, none)
  expect assign(pattern, in_groups(200, [2]), 600) is :found(_)
  expect assign(pattern, in_groups(200, [2]), 599) == :out_of_steps
}
