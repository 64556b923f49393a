// Parses shorthand values whose parts may come in any order, like "2px dashed red".
//
//     border = shorthand.Definition("<width: length> || <style: 'solid' | 'dashed'> || <color>")
//     record = border.parse("red 2px")
//     expect record.value("width") == :length(2.0, "px") and not record.is_written("style")
//
// README.md describes the notation, and NOTES.md has its finer rules.

pub module

part answers, assigning, proofs/laws

import scan
import ./building
import ./grammar { Grammar }
import ./notation
import ./record
import ./types
import ./ways { try_slot }
import ./wording { is_unclosed_at }
import ./words { Unclosed, split }

pub type Record = record.Record
pub type Field = record.Field
pub type Group = record.Group
pub type Value = types.Value
pub type CustomType = types.CustomType

// A mistake in a definition, with a message, an offset, a line and a column.
pub type DefinitionError = scan.ParseError

// A step is one try of one word in one slot. Ordinary values take a few dozen.
pub const default_max_steps = 100_000

// One of a value's words. The first has index 0.
pub data Word { index: Size, text: Text }

// The value is wrong, and more steps wouldn't help.
pub type Mismatch =
  | unclosed(Size)  // The word at this byte offset has a quote or a parenthesis that never closes.
  | unknown_word(Word)  // No slot accepts the word.
  | misplaced_word(Word)  // No way of placing the words before it leaves room for this one.
  | too_few_words(List<Text>)  // These are the slots that could have come next.

// The search gave up, so the value may or may not fit.
pub data OutOfSteps { max_steps: Size }

Mismatch is Shown {
  fn text(self) -> LogLine {
    match self {
      :unclosed(offset) => "the word at byte {offset} has an unclosed quote or parenthesis"
      :unknown_word(word) => "word {word.index + 1} ({word.text}) isn't accepted by any slot"
      :misplaced_word(word) => "word {word.index + 1} ({word.text}) has no place at that point"
      :too_few_words(next) => "the value ends too soon, and could go on with {next.join(" or ")}"
    }
  }
}

OutOfSteps is Shown {
  fn text(self) -> LogLine {
    "gave up on placing the words after {@max_steps} steps (max_steps)"
  }
}

// Make a definition once, and parse any number of values with it.
pub type Definition { grammar: Grammar }

pub fn Definition.new(text: Str, custom_types: [CustomType] = []) -> Definition
    fails DefinitionError {
  Definition { grammar: notation.read(text, custom_types) }
}

// Splits the text into words, and assigns each to a slot.
pub fn Definition.parse(self, text: Str, max_steps: Size = default_max_steps) -> Record
    fails Mismatch | OutOfSteps {
  claim if split(text, @grammar.separators) returns words {
    (if succeeds { @is_answer(result, words) })
      and (if fails Mismatch(mismatch) { @nothing_fits(words) and @is_true_of(mismatch, words) })
      and (if @has_unknown(words) { fails Mismatch })
      and (if fails OutOfSteps(_) { max_steps < @steps_to_try_everything(words) })
  }

  claim if split(text, @grammar.separators) fails Unclosed(error) {
    fails Mismatch(:unclosed(offset)) and offset == error.offset
  }

  claim if fails Mismatch(:unclosed(offset)) { is_unclosed_at(text, @grammar.separators, offset) }
  claim try_slot.calls.size <= max_steps
  claim if fails OutOfSteps(error) { try_slot.calls.size == max_steps == error.max_steps }

  claim never panics except ["deep recursion", "deep values"]
  claim terminates

  words = split(text, @grammar.separators) catch error { fail Mismatch.unclosed(error.offset) }
  @parse_words(words, max_steps)
}

// Parses words that are already split, such as a command's arguments.
pub fn Definition.parse_words(self, words: [Text], max_steps: Size = default_max_steps) -> Record
    fails Mismatch | OutOfSteps {
  claim if succeeds { @is_answer(result, words) }
  claim if fails Mismatch(mismatch) { @nothing_fits(words) and @is_true_of(mismatch, words) }
  claim if @has_unknown(words) { fails Mismatch }
  claim if fails OutOfSteps(_) { max_steps < @steps_to_try_everything(words) }

  // The search stops at its budget, and not before.
  claim try_slot.calls.size <= max_steps
  claim if fails OutOfSteps(error) { try_slot.calls.size == max_steps == error.max_steps }

  // Only patterns and groups recurse, and the notation limits how deep those are.
  claim never panics except ["deep recursion", "deep values"]
  claim terminates

  building.build(@grammar, words, @assign(words, max_steps))
}
