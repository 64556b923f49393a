// Parses shorthand values whose parts may come in any order, like "2px dashed red".
//
//     border = shorthand.Definition("<width: length> || <style: 'solid' | 'dashed'> || <color>")
//     record = border.parse("red 2px")
//     expect record.value("width") == :length(2.0, "px") and not record.is_written("style")
//
// README.md describes the notation.

pub module

part proofs/laws

import scan
import ./building { build_record }
import ./following { Shared }
import ./proofs/limits { stays_within_limits }
import ./meaning { every_try, fits, gets_to, place_count, solves, wins_tie }
import ./notation
import ./pattern { Place }
import ./record
import ./reporting { reports }
import ./scope { Span }
import ./search { Candidates, NoFit }
import ./slot { Slot }
import ./types
import ./ways { try_slot }
import ./wording { is_unclosed_at }
import ./words { Unclosed, split }

pub type Record = record.Record
pub type Field = record.Field
pub type Group = record.Group
pub type Value = types.Value
pub type CustomType = types.CustomType

// A mistake in a definition, with a message, an offset, a line and a column.
pub type DefinitionError = scan.ParseError

// A step is one try of one word in one slot. Ordinary values take a few dozen.
pub const default_max_steps = 100_000

// One of a value's words. The first has index 0.
pub data Word { index: Size, text: Text }

// The value is wrong, and more steps wouldn't help.
pub type Mismatch =
  | unclosed(Size)  // The word at this byte offset has a quote or a parenthesis that never closes.
  | unknown_word(Word)  // No slot accepts the word.
  | misplaced_word(Word)  // No way of placing the words before it leaves room for this one.
  | too_few_words(List<Text>)  // These are the slots that could have come next.

// The search gave up, so the value may or may not fit.
pub data OutOfSteps { max_steps: Size }

Mismatch is Shown {
  fn text(self) -> LogLine {
    match self {
      :unclosed(offset) => "the word at byte {offset} has an unclosed quote or parenthesis"
      :unknown_word(word) => "word {word.index + 1} ({word.text}) isn't accepted by any slot"
      :misplaced_word(word) => "word {word.index + 1} ({word.text}) has no place at that point"
      :too_few_words(next) => "the value ends too soon, and could go on with {next.join(" or ")}"
    }
  }
}

OutOfSteps is Shown {
  fn text(self) -> LogLine {
    "gave up on placing the words after {@max_steps} steps (max_steps)"
  }
}

// Make a definition once, and parse any number of values with it.
pub type Definition { grammar: notation.Grammar }

pub fn Definition.new(text: Str, custom_types: [CustomType] = []) -> Definition
    fails DefinitionError {
  Definition { grammar: notation.read(text, custom_types) }
}

// Splits the text into words, and assigns each to a slot.
pub fn Definition.parse(self, text: Str, max_steps: Size = default_max_steps) -> Record
    fails Mismatch | OutOfSteps {
  claim if split(text, @grammar.separators) returns words {
    (if succeeds { @is_answer(result, words) })
      and (if fails Mismatch(mismatch) { @nothing_fits(words) and @is_true_of(mismatch, words) })
      and (if @has_unknown(words) { fails Mismatch })
      and (if fails OutOfSteps(_) { max_steps < @steps_to_try_everything(words) })
  }

  claim if split(text, @grammar.separators) fails Unclosed(error) {
    fails Mismatch(:unclosed(offset)) and offset == error.offset
  }

  claim if fails Mismatch(:unclosed(offset)) { is_unclosed_at(text, @grammar.separators, offset) }
  claim try_slot.calls.size <= max_steps
  claim if fails OutOfSteps(error) { try_slot.calls.size == max_steps == error.max_steps }

  claim never panics except ["deep recursion", "deep values"]
  claim terminates

  words = split(text, @grammar.separators) catch error { fail Mismatch.unclosed(error.offset) }
  @parse_words(words, max_steps)
}

// Parses words that are already split, such as a command's arguments.
pub fn Definition.parse_words(self, words: [Text], max_steps: Size = default_max_steps) -> Record
    fails Mismatch | OutOfSteps {
  claim if succeeds { @is_answer(result, words) }
  claim if fails Mismatch(mismatch) { @nothing_fits(words) and @is_true_of(mismatch, words) }
  claim if @has_unknown(words) { fails Mismatch }
  claim if fails OutOfSteps(_) { max_steps < @steps_to_try_everything(words) }

  // The search stops at its budget, and not before.
  claim try_slot.calls.size <= max_steps
  claim if fails OutOfSteps(error) { try_slot.calls.size == max_steps == error.max_steps }

  // Only patterns and groups recurse, and the notation limits how deep those are.
  claim never panics except ["deep recursion", "deep values"]
  claim terminates

  var shared = List<Shared>()
  assignment = @assign(words, max_steps)
  build_record(
    @grammar,
    @grammar.scope,
    words,
    assignment,
    Span { from: 0, to: words.size },
    [],
    edit shared,
  )
}

// Returns the place of each word.
fn Definition.assign(self, words: [Text], max_steps: Size) -> List<Place> {
  claim if succeeds { @is_best(result, words) and @is_within_limits(result) }
  claim if fails Mismatch(mismatch) { @nothing_fits(words) and @is_true_of(mismatch, words) }
  claim if @has_unknown(words) { fails Mismatch }
  claim if fails OutOfSteps(_) { max_steps < @steps_to_try_everything(words) }

  candidates = @candidates(words)
  prove every places: List<Place> {
    @is_valid(places, words) == solves(places, @grammar.pattern, candidates, 0)
  }

  prove every at, row in candidates.accepts { row.has(true) == not @is_unknown(words[at]) }

  // A misspelled word is the usual mistake, and takes no search to find.
  if candidates.accepts.find_where(row => not row.has(true)) is some(index) {
    fail Mismatch.unknown_word(Word { index, text: words[index] })
  }

  match take search.assign(@grammar.pattern, candidates, max_steps) {
    :found(assignment) => {
      proof stays_within_limits(
        @grammar.scope,
        @grammar.pattern,
        @grammar.slots,
        assignment,
        0,
        words.size,
      )
      assignment
    }
    :no_fit(no_fit) => {
      prove every places: List<Place> {
        if no_fit.placed < words.size and @could_start(places, words, no_fit.placed + 1) {
          gets_to(places, @grammar.pattern, candidates, 0, no_fit.placed + 1)
        }
      }

      fail @explain(words, no_fit)
    }
    :out_of_steps => fail OutOfSteps { max_steps }
  }
}

fn Definition.candidates(self, words: [Text]) -> Candidates {
  Candidates {
    accepts: words.map(word => @grammar.slots.map(slot => slot.accepts(word, @grammar.separators))),
    depths: @grammar.slots.map(slot => slot.depth),
  }
}

fn Definition.explain(self, words: [Text], no_fit: NoFit) -> Mismatch {
  if words.get(no_fit.placed) is some(text) {
    return :misplaced_word(Word { index: no_fit.placed, text })
  }

  :too_few_words(@labels(no_fit.next_slots))
}

// Returns what the slots are called, in the order they were declared.
fn Definition.labels(self, indexes: Set<Size>) -> List<Text> {
  claim every label in result { result.count(other => other == label) == 1 }
  claim every index, slot in @grammar.slots {
    if indexes.has(index) {
      any label in result { slot.is_called(label) }
    }
  }

  var labels = Set<Text>()
  for index, slot in @grammar.slots {
    invariant every done in 0..index {
      if indexes.has(done) {
        any label in labels { @grammar.slots[done].is_called(label) }
      }
    }

    if indexes.has(index) { labels.add(slot.label()) }
  }

  labels.keys()
}

// The claims above are written in terms of these definitions, which are never compiled. An
// assignment has the place of each word.

// Each word is in a slot that accepts it, and together they make up the definition's pattern.
spec fn Definition.is_valid(self, assignment: [Place], words: [Text]) -> Bool {
  assignment.size == words.size
    and (every at, place in assignment { @suits(place, words[at]) })
    and fits(@grammar.pattern, assignment, 0, words.size)
}

spec fn Definition.suits(self, place: Place, word: Str) -> Bool {
  slot = @grammar.slots.get(place.slot) else return false
  slot.should_accept(word, @grammar.separators) and place.continued <= slot.depth
}

pub spec fn Definition.steps_to_try_everything(self, words: [Text]) -> Int {
  every_try(place_count(@grammar.slots.map(slot => slot.depth)), words.size)
}

pub spec fn Definition.nothing_fits(self, words: [Text]) -> Bool {
  every assignment: List<Place> { not @is_valid(assignment, words) }
}

// What the mismatch says about the words is so.
pub spec fn Definition.is_true_of(self, mismatch: Mismatch, words: [Text]) -> Bool {
  match mismatch {
    :unclosed(_) => false  // Words that are already split are never looked at for quotes.
    :unknown_word(word) =>
      is_among(word, words) and @is_unknown(word.text) and not @has_unknown(words[..word.index])
    :misplaced_word(word) => is_among(word, words)
      and not @has_unknown(words)
      and every assignment: List<Place> { not @could_start(assignment, words, word.index + 1) }
    :too_few_words(labels) => not @has_unknown(words)
      and (every label in labels { labels.count(other => other == label) == 1 })
      and every index, slot in @grammar.slots {
        if @could_come_next(index, words) {
          any label in labels { slot.is_called(label) }
        }
      }
  }
}

spec fn is_among(word: Word, words: [Text]) -> Bool {
  word.index < words.size and words[word.index] == word.text
}

spec fn Definition.is_unknown(self, word: Str) -> Bool {
  every slot in @grammar.slots { not slot.should_accept(word, @grammar.separators) }
}

pub spec fn Definition.has_unknown(self, words: [Text]) -> Bool {
  any word in words { @is_unknown(word) }
}

// The assignment makes up the definition's pattern, and suits the first `count` words. It may be
// for a value that goes on in any other way.
spec fn Definition.could_start(self, assignment: [Place], words: [Text], count: Int) -> Bool {
  count <= min(assignment.size, words.size)
    and (every at in 0..count { @suits(assignment[at], words[at]) })
    and fits(@grammar.pattern, assignment, 0, assignment.size)
}

// Some way of placing all of the words gives one more to the slot at `index`.
spec fn Definition.could_come_next(self, index: Int, words: [Text]) -> Bool {
  any assignment: List<Place> {
    @could_start(assignment, words, words.size)
      and words.size < assignment.size
      and assignment[words.size].slot == index
  }
}

spec fn Definition.is_best(self, assignment: [Place], words: [Text]) -> Bool {
  @is_valid(assignment, words) and every other: List<Place> {
    if @is_valid(other, words) { wins_tie(assignment, other) }
  }
}

// No slot or group is used more or less often than it allows, in the value or in any round.
spec fn Definition.is_within_limits(self, assignment: [Place]) -> Bool {
  @grammar.scope.is_within_limits(@grammar.slots, assignment, 0, assignment.size)
}

pub spec fn Definition.is_answer(self, record: Record, words: [Text]) -> Bool {
  any assignment: List<Place> {
    @is_best(assignment, words)
      and @is_within_limits(assignment)
      and reports(
        @grammar,
        record,
        @grammar.scope,
        assignment,
        words,
        Span { from: 0, to: words.size },
        [],
      )
  }
}
