// Parses shorthand values whose parts may come in any order, like "2px dashed red".
//
//     border = shorthand.Definition("<width: length> || <style: 'solid' | 'dashed'> || <color>")
//     record = border.parse("red 2px")
//     expect record.value("width") == :length(2.0, "px") and not record.is_written("style")
//
// README.md describes the notation.

pub module

import scan
import ./notation
import ./pattern { Pattern }
import ./record
import ./search { DeadEnd }
import ./slot { Slot }
import ./types
import ./words { split }

pub type Record = record.Record
pub type Field = record.Field
pub type Value = types.Value
pub type CustomType = types.CustomType

// A mistake in a definition, with a message, an offset, a line and a column.
pub type DefinitionError = scan.ParseError

// A step is one try of one word in one slot. Ordinary values take a few dozen.
pub const default_max_steps = 100_000

// One of a value's words. The first has index 0.
pub data Word { index: Size, text: Text }

// The value is wrong, and more steps wouldn't help.
pub type Mismatch =
  | unclosed(Size)  // The word at this byte offset has a quote or a parenthesis that never closes.
  | unknown_word(Word)  // No slot accepts the word.
  | misplaced_word(Word)  // No way of placing the words before it leaves room for this one.
  | too_few_words(List<Text>)  // These are some slots that could have come next.

// The search gave up, so the value may or may not fit.
pub data OutOfSteps { max_steps: Size }

Mismatch is Shown {
  fn text(self) -> LogLine {
    match self {
      :unclosed(offset) => "the word at byte {offset} has an unclosed quote or parenthesis"
      :unknown_word(word) => "word {word.index + 1} ({word.text}) isn't accepted by any slot"
      :misplaced_word(word) => "word {word.index + 1} ({word.text}) has no place at that point"
      :too_few_words(next) => "the value ends too soon, and could go on with {next.join(" or ")}"
    }
  }
}

OutOfSteps is Shown {
  fn text(self) -> LogLine {
    "gave up on placing the words after {@max_steps} steps (max_steps)"
  }
}

// Make a definition once, and parse any number of values with it.
pub type Definition { pattern: Pattern, slots: List<Slot>, separators: List<u8> }

pub fn Definition.new(text: Str, custom_types: [CustomType] = []) -> Definition
    fails DefinitionError {
  grammar = notation.read(text, custom_types)
  Definition { pattern: grammar.pattern, slots: grammar.slots, separators: grammar.separators }
}

// Splits the text into words, and assigns each to a slot.
pub fn Definition.parse(self, text: Str, max_steps: Size = default_max_steps) -> Record
    fails Mismatch | OutOfSteps {
  words = split(text, @separators) catch error { fail Mismatch.unclosed(error.offset) }
  @parse_words(words, max_steps)
}

// Parses words that are already split, such as a command's arguments.
pub fn Definition.parse_words(self, words: [Text], max_steps: Size = default_max_steps) -> Record
    fails Mismatch | OutOfSteps {
  @record(words, @assign(words, max_steps))
}

// Returns the slot of each word.
fn Definition.assign(self, words: [Text], max_steps: Size) -> List<Size> {
  accepts = words.map(word => @slots.map(slot => slot.accepts(word)))

  // A misspelled word is the usual mistake, and takes no search to find.
  if accepts.find_where(row => not row.has(true)) is some(index) {
    fail Mismatch.unknown_word(Word { index, text: words[index] })
  }

  match take search.assign(@pattern, accepts, max_steps) {
    :found(assignment) => assignment
    :no_fit(dead_end) => fail @explain(words, dead_end)
    :out_of_steps => fail OutOfSteps { max_steps }
  }
}

fn Definition.explain(self, words: [Text], dead_end: DeadEnd) -> Mismatch {
  if words.get(dead_end.placed) is some(text) {
    return :misplaced_word(Word { index: dead_end.placed, text })
  }

  var next = List<Text>()
  for index, slot in @slots {
    if dead_end.rest.after(index) is not :impossible { next.push_unique(slot.label()) }
  }

  :too_few_words(next)
}

fn Definition.record(self, words: [Text], assignment: [Size]) -> Record {
  var fields = List<Field>()
  for index, slot in @slots {
    name = slot.name else continue
    fields.push(slot.field(name, words_in(index, words, assignment)))
  }

  Record { fields }
}

fn words_in(slot: Size, words: [Text], assignment: [Size]) -> List<Text> {
  var found = List<Text>()
  for at, word in words {
    if assignment[at] == slot { found.push(word) }
  }

  found
}
