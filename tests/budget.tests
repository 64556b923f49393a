// The budget of steps.
import shorthand { Definition, Mismatch, OutOfSteps }
import ./helpers { border }

test "running out of steps is reported apart from a mismatch" {
  definition = Definition(border)
  expect definition.parse("red thin", max_steps: 3) fails OutOfSteps { max_steps: 3 }
  expect definition.parse("red thin", max_steps: 4).is_written("width")
  expect definition.parse("red oops", max_steps: 0) fails Mismatch.unknown_word(_)
}

test "the budget counts the tries that were undone" {
  definition = Definition("<name> || <curve: 'ease'>")
  expect definition.parse("ease fade", max_steps: 4) fails OutOfSteps { max_steps: 4 }
  expect "{definition.parse("ease fade", max_steps: 5)}" == "name: fade; curve: ease"
  expect definition.parse_words(["fade", "fade"], max_steps: 3) fails OutOfSteps { max_steps: 3 }
  expect definition.parse_words(["fade", "fade"], max_steps: 4) fails Mismatch.misplaced_word(_)
  expect "{OutOfSteps { max_steps: 4 }}" == "gave up on placing the words after 4 steps (max_steps)"
}

test "the default budget stops a search that would take years" {
  slots = List.filled_by(60, n => "<n{n}: integer>").join(" || ")
  expect Definition(slots).parse("1 ".repeat(61)) fails OutOfSteps { max_steps: 100_000 }
}
