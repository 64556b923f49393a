// Compares the package with a slow model that's written from the spec. The model lists every
// assignment that a definition allows, and takes the least one that suits the words.
import random
import shorthand { Definition, Mismatch, OutOfSteps, Record, Word }
import ./definitions {
  Model, ModelSlot, Operator, Shape, TypeName, custom_types, longest, most_words, written,
}

// The slot of each word.
type Assignment = List<Int>

fn allowed(shape: Shape, slots: [ModelSlot]) -> List<Assignment> {
  match shape {
    :slot(index) => {
      repeat = slots[index].repeat
      List.filled_by(repeat.most - repeat.fewest + 1, n => List.filled(repeat.fewest + n, index))
    }
    :optional(part) => allowed(part, slots) + [Assignment()]
    :group(operator, parts) => {
      each_part = parts.map(part => allowed(part, slots))
      all = orders(operator, parts.size).flat_map(order => joined(order.map(at => each_part[at])))
      Set.of(all).keys()
    }
  }
}

// Returns each list of a group's parts that may be written.
fn orders(operator: Operator, parts: Int) -> List<List<Int>> {
  arrangements(List.filled_by(parts, at => Int(at))).filter(order => match operator {
    :one_of => order.size == 1
    :some_of => order.size >= 1
    :all_of => order.size == parts
    :sequence => order.size == parts and order.is_sorted()
  })
}

// Returns every subset of the items, in every order.
fn arrangements(items: [Int]) -> List<List<Int>> {
  var all: List<List<Int>> = [[]]
  for first in items {
    for rest in arrangements(items.filter(item => item != first)) { all.push([first] + rest) }
  }

  all
}

fn joined(parts: [List<Assignment>]) -> List<Assignment> {
  var all: List<Assignment> = [[]]
  for part in parts {
    all = Set.of(all.flat_map(start => part.map(end => copy (start + end).first_items(longest))))
      .keys()
  }

  all
}

// Returns how many words the assignment places, before one that doesn't suit it.
fn placed(assignment: Assignment, words: [Text], slots: [ModelSlot]) -> Int {
  var at = 0
  while at < min(assignment.size, words.size) and slots[assignment[at]].takes.has(words[at]) {
    at += 1
  }

  at
}

fn suits(assignment: Assignment, words: [Text], slots: [ModelSlot]) -> Bool {
  assignment.size == words.size and placed(assignment, words, slots) == words.size
}

fn expect_mismatch(
  mismatch: Mismatch,
  words: [Text],
  assignments: [Assignment],
  slots: [ModelSlot],
) {
  if words.find_where(word => not slots.any(slot => slot.takes.has(word))) is some(index) {
    expect mismatch == :unknown_word(Word { index, text: words[index] })
    return
  }

  index = assignments.map(assignment => placed(assignment, words, slots)).max() else 0
  if index < words.size {
    expect mismatch == :misplaced_word(Word { index, text: words[index] })
    return
  }

  could_follow = assignments
    .filter(assignment => placed(assignment, words, slots) == words.size)
    .map(assignment => assignment[words.size])
  var labels = List<Text>()
  for slot in could_follow.sorted() { labels.push_unique(slots[slot].label()) }
  expect mismatch == :too_few_words(labels) and labels.size > 0
}

fn mismatch_of(definition: Definition, value: Str) -> Mismatch {
  record = definition.parse(value) catch Mismatch(mismatch) { return mismatch }
  panic("{value} should have been refused, but gave {record}")
}

fn every_value(vocabulary: [Text]) -> List<List<Text>> {
  var all: List<List<Text>> = [[]]
  for _ in 0..most_words {
    all = [List<Text>()] + all.flat_map(start => vocabulary.map(word => start + [word]))
  }

  all
}

fn expect_record(record: Record, words: [Text], best: Assignment, slots: [ModelSlot]) {
  expect record.fields.map(field => field.name) == slots.filter_map(slot => slot.name)
  for index, slot in slots {
    name = slot.name else continue
    var given = List<Text>()
    for at, word in words {
      if best[at] == index { given.push(word) }
    }

    field = record.field(name)
    expect field.is_written == best.has(index) and given.size <= slot.repeat.most
    expect field.words == if best.has(index) { given } else { slot.default }
    expect field.values == field.words.filter_map(word => slot.value_of(word))
    expect record.is_written(name) == field.is_written
    expect record.value(name) == field.values.first()
  }
}

fn expect_agreement(edit rng: random.Rng, model: Model) {
  text = model.notation(edit rng)
  definition = Definition(text, custom_types())
  assignments = allowed(model.shape, model.slots).sorted()

  for words in every_value(model.vocabulary) {
    value = written(edit rng, words, model.separators)
    best = assignments.first_where(assignment => suits(assignment, words, model.slots)) else {
      mismatch = mismatch_of(definition, value)
      expect_mismatch(mismatch, words, assignments, model.slots)
      expect definition.parse_words(words) fails Mismatch(same) and same == mismatch
      continue
    }

    record = definition.parse(value)
    expect_record(record, words, best, model.slots)
    expect definition.parse_words(words) == record

    // A small budget may stop the search, but can't change its answer.
    hurried = definition.parse(value, max_steps: rng.below(20)) catch OutOfSteps(_) { continue }
    expect hurried == record
  }
}

// With so few words, the slots compete for them and the search often has to go back.
test "every short value of a random definition of keywords is parsed as the model says" {
  set_time_limit(120s)
  seed = each(0..400)
  var rng = random.new(seed)
  expect_agreement(edit rng, Model.of_keywords(edit rng, 1 + seed % 6))
}

test "so is every short value of a definition that may use all of the notation" {
  set_time_limit(120s)
  seed = each(0..1000)
  var rng = random.new(seed)
  expect_agreement(edit rng, Model.of_anything(edit rng, 1 + seed % 6))
}

test "the random definitions do use all of the notation" {
  var text = ""
  for seed in 0..1000 {
    var rng = random.new(seed)
    text.add(Model.of_anything(edit rng, 1 + seed % 6).notation(edit rng))
  }

  packed = text.words().list().join("")
  features: List<Text> = [
    `{2}`,
    `{2,}`,
    "'/'",
    "','",
    `"a"`,
    "]?",
    "<color>",
    "=/",
    "'a'*",
    "|short",
  ]
  expect features.filter(feature => not packed.contains(feature)).is_empty()
  expect TypeName.all.filter(kind => not packed.contains(":{kind.name}")).is_empty()
}
