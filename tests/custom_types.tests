// Types of the caller's own.
import shorthand { CustomType, Definition, Mismatch, Word }
import ./helpers { is_anything }

fn is_between(word: Str, low: Int, high: Int) -> Bool {
  word.to_int() is some(number) and low <= number <= high
}

test "a caller can add a type, or replace a built-in one" {
  name = each("weight", "number")
  custom = CustomType { name, accepts: is_between(_, 100, 900) }
  definition = Definition("<weight: {name}> || <size: integer>", [custom])
  record = definition.parse("12 700")
  expect record.value("weight") == :text("700") and record.value("size") == :integer(12)
  expect definition.parse("12 13") fails Mismatch.misplaced_word(Word { index: 1, text: "13" })
}

fn is_shouted(word: Str) -> Bool { word == word.upper_ascii() }

test "a custom type is found by its exact name, and sees a word as it was written" {
  definition = Definition("<loud>", [
    CustomType { name: "LOUD", accepts: is_anything },
    CustomType { name: "loud", accepts: is_shouted },
    CustomType { name: "loud", accepts: is_anything },
  ])
  expect definition.parse("HEY").value("loud") == :text("HEY")
  expect definition.parse("hey") fails Mismatch.unknown_word(_)
}
