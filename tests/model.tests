// Compares the package with a slow model that's written from the spec. The model lists every
// assignment that a definition allows, and takes the least one that suits the words.
import random
import shorthand { Definition, Mismatch, OutOfSteps, Word }

const most_words = 4

// An assignment is cut off at this size. One more word than a value has shows what may come next.
const longest = most_words + 1
const vocabulary: List<Text> = ["a", "b", "c"]

// These are in order from the loosest to the tightest.
table Operator | symbol: Str {
  one_of       | " | "
  some_of      | " || "
  all_of       | " && "
  sequence     | " "
}

table Repeat   | symbol: Str | fewest: Int | most: Int {
  once         | ""          | 1           | 1
  maybe        | "?"         | 0           | 1
  any_number   | "*"         | 0           | longest
  at_least_one | "+"         | 1           | longest
  up_to_two    | `{0,2}`     | 0           | 2
  two_or_three | `{2,3}`     | 2           | 3
}

data ModelSlot { keywords: List<Text>, repeat: Repeat, default: List<Text> }

type Shape = slot(Int) | optional(Shape) | group(Operator, List<Shape>)

fn random_shape(edit rng: random.Rng, edit slots: List<ModelSlot>, size: Int) -> Shape {
  if size == 1 {
    slots.push(random_slot(edit rng))
    return :slot(slots.size - 1)
  }

  var parts = List<Shape>(), left = size
  while left > 0 {
    part_size = 1 + rng.below(min(left, size - 1))
    parts.push(random_shape(edit rng, edit slots, part_size))
    left -= part_size
  }

  group = Shape.group(Operator.all[rng.below(4)], parts)
  if rng.below(4) == 0 { :optional(group) } else { group }
}

fn random_slot(edit rng: random.Rng) -> ModelSlot {
  var keywords = copy vocabulary
  rng.shuffle(edit keywords)
  keywords.truncate(1 + rng.below(3))
  repeat = if rng.below(2) == 0 { Repeat.once } else { Repeat.all[rng.below(Repeat.all.size)] }
  default = List.filled(rng.below(2) * max(repeat.fewest, 1), keywords[0])
  ModelSlot { keywords, repeat, default }
}

// Writes only the brackets that are needed, so that precedence is tested too.
fn notation(shape: Shape, slots: [ModelSlot], parent: Operator? = none) -> Text {
  match shape {
    :slot(index) => {
      slot = slots[index]
      types = slot.keywords.map(keyword => "'{keyword}'").join(" | ")
      default = if slot.default.is_empty() { "" } else { " = {slot.default.join(" ")}" }
      "<s{index}: {types}{default}>{slot.repeat.symbol}"
    }
    :optional(part) => "[{notation(part, slots)}]?"
    :group(operator, parts) => {
      text = parts.map(part => notation(part, slots, operator)).join(operator.symbol)
      if parent is some(outer) and Int(outer) >= Int(operator) { "[{text}]" } else { text }
    }
  }
}

// The slot of each word.
type Assignment = List<Int>

fn allowed(shape: Shape, slots: [ModelSlot]) -> List<Assignment> {
  match shape {
    :slot(index) => {
      repeat = slots[index].repeat
      List.filled_by(repeat.most - repeat.fewest + 1, n => List.filled(repeat.fewest + n, index))
    }
    :optional(part) => allowed(part, slots) + [Assignment()]
    :group(operator, parts) => {
      each_part = parts.map(part => allowed(part, slots))
      all = orders(operator, parts.size).flat_map(order => joined(order.map(at => each_part[at])))
      Set.of(all).keys()
    }
  }
}

// Returns each list of a group's parts that may be written.
fn orders(operator: Operator, parts: Int) -> List<List<Int>> {
  arrangements(List.filled_by(parts, at => Int(at))).filter(order => match operator {
    :one_of => order.size == 1
    :some_of => order.size >= 1
    :all_of => order.size == parts
    :sequence => order.size == parts and order.is_sorted()
  })
}

// Returns every subset of the items, in every order.
fn arrangements(items: [Int]) -> List<List<Int>> {
  var all: List<List<Int>> = [[]]
  for first in items {
    for rest in arrangements(items.filter(item => item != first)) { all.push([first] + rest) }
  }

  all
}

fn joined(parts: [List<Assignment>]) -> List<Assignment> {
  var all: List<Assignment> = [[]]
  for part in parts {
    all = Set.of(all.flat_map(start => part.map(end => copy (start + end).first_items(longest))))
      .keys()
  }

  all
}

// Returns how many words the assignment places, before one that doesn't suit it.
fn placed(assignment: Assignment, words: [Text], slots: [ModelSlot]) -> Int {
  var at = 0
  while at < min(assignment.size, words.size) and slots[assignment[at]].keywords.has(words[at]) {
    at += 1
  }

  at
}

fn suits(assignment: Assignment, words: [Text], slots: [ModelSlot]) -> Bool {
  assignment.size == words.size and placed(assignment, words, slots) == words.size
}

fn expect_mismatch(
  mismatch: Mismatch,
  words: [Text],
  assignments: [Assignment],
  slots: [ModelSlot],
) {
  if words.find_where(word => not slots.any(slot => slot.keywords.has(word))) is some(index) {
    expect mismatch == :unknown_word(Word { index, text: words[index] })
    return
  }

  index = assignments.map(assignment => placed(assignment, words, slots)).max() else 0
  if index < words.size {
    expect mismatch == :misplaced_word(Word { index, text: words[index] })
    return
  }

  could_follow = assignments
    .filter(assignment => placed(assignment, words, slots) == words.size)
    .map(assignment => "s{assignment[words.size]}")
  expect mismatch is :too_few_words(next)
    and next.size > 0
    and next.all(label => could_follow.has(label))
}

fn mismatch_of(definition: Definition, value: Str) -> Mismatch {
  record = definition.parse(value) catch Mismatch(mismatch) { return mismatch }
  panic("{value} should have been refused, but gave {record}")
}

fn every_value() -> List<List<Text>> {
  var all: List<List<Text>> = [[]]
  for _ in 0..most_words {
    all = [List<Text>()] + all.flat_map(start => vocabulary.map(word => start + [word]))
  }

  all
}

test "every short value of a random definition is parsed as the model says" {
  set_time_limit(120s)
  seed = each(0..400)
  var rng = random.new(seed), slots = List<ModelSlot>()
  shape = random_shape(edit rng, edit slots, 1 + seed % 6)
  definition = Definition(notation(shape, slots))
  assignments = allowed(shape, slots).sorted()

  for words in every_value() {
    value = words.join(" ")
    best = assignments.first_where(assignment => suits(assignment, words, slots)) else {
      expect_mismatch(mismatch_of(definition, value), words, assignments, slots)
      continue
    }

    record = definition.parse(value)
    expect record.fields.size == slots.size
    for index, slot in slots {
      var written = List<Text>()
      for at, word in words {
        if best[at] == index { written.push(word) }
      }

      field = record.field("s{index}")
      expect field.is_written == best.has(index) and written.size <= slot.repeat.most
      expect field.words == if best.has(index) { written } else { slot.default }
      expect field.values == field.words.map(word => shorthand.Value.keyword(word))
    }

    // A small budget may stop the search, but can't change its answer.
    hurried = definition.parse(value, max_steps: rng.below(20)) catch OutOfSteps(_) { continue }
    expect hurried == record
  }
}
