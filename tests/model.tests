// Compares the package with a slow model that's written from the spec. The model lists every
// assignment that a definition allows, and takes the least one that suits the words.
import random
import shorthand { Definition, DefinitionError, Mismatch, OutOfSteps, Record, Word }
import ./random_definitions {
  Model, ModelGroup, ModelSlot, Operator, Shape, custom_types, longest, most_words, separators_of,
  written,
}

// A word's slot, and the groups that it starts a round of.
data Placement { slot: Int, starts: List<Text> = [] }

type Assignment = List<Placement>

fn allowed(shape: Shape, slots: [ModelSlot]) -> List<Assignment> {
  match shape {
    :slot(index) => {
      repeat = slots[index].repeat
      List.filled_by(
        repeat.most - repeat.fewest + 1,
        n => List.filled(repeat.fewest + n, Placement { slot: index }),
      )
    }
    :optional(part) => allowed(part, slots) + [Assignment()]
    :named(contents, group) => in_rounds(allowed(contents, slots), group)
    :group(operator, parts) => {
      each_part = parts.map(part => allowed(part, slots))
      all = orders(operator, parts.size).flat_map(order => joined(order.map(at => each_part[at])))
      Set.of(all).keys()
    }
  }
}

fn in_rounds(contents: [Assignment], group: ModelGroup) -> List<Assignment> {
  var first = contents.filter(round => not round.is_empty())
  for edit round in first { round[0].starts.push(group.name) }

  comma: Assignment = if group.comma is some(slot) { [Placement { slot }] } else { [] }
  later = first.map(round => comma + round)

  var all = Set<Assignment>(), so_far: List<Assignment> = [[]]
  for rounds in 0..=group.repeat.most {
    if rounds > 0 {
      so_far = each_then_each(so_far, if rounds == 1 { first } else { later })
    }

    if rounds >= group.repeat.fewest { all.extend(so_far) }
  }

  all.keys()
}

// Returns each list of a group's parts that may be written.
fn orders(operator: Operator, parts: Int) -> List<List<Int>> {
  arrangements(List.filled_by(parts, at => Int(at))).filter(order => match operator {
    :one_of => order.size == 1
    :some_of => order.size >= 1
    :all_of => order.size == parts
    :sequence => order.size == parts and order.is_sorted()
  })
}

// Returns every subset of the items, in every order.
fn arrangements(items: [Int]) -> List<List<Int>> {
  var all: List<List<Int>> = [[]]
  for first in items {
    for rest in arrangements(items.filter(item => item != first)) { all.push([first] + rest) }
  }

  all
}

fn joined(parts: [List<Assignment>]) -> List<Assignment> {
  var all: List<Assignment> = [[]]
  for part in parts { all = each_then_each(all, part) }
  all
}

fn each_then_each(starts: [Assignment], ends: [Assignment]) -> List<Assignment> {
  cut_to = List.filled_by(longest + 1, size => Set.of(ends.map(end => copy end.first_items(size))))
  Set.of(starts.flat_map(start => cut_to[longest - start.size].map(end => start + end))).keys()
}

// Returns how many words the assignment places, before one that doesn't suit it.
fn placed(assignment: Assignment, words: [Text], slots: [ModelSlot]) -> Int {
  var at = 0
  while at < min(assignment.size, words.size) and slots[assignment[at].slot].takes.has(words[at]) {
    at += 1
  }

  at
}

fn suits(assignment: Assignment, words: [Text], slots: [ModelSlot]) -> Bool {
  assignment.size == words.size and placed(assignment, words, slots) == words.size
}

fn expect_mismatch(
  mismatch: Mismatch,
  words: [Text],
  assignments: [Assignment],
  slots: [ModelSlot],
) {
  if words.find_where(word => not slots.any(slot => slot.takes.has(word))) is some(index) {
    expect mismatch == :unknown_word(Word { index, text: words[index] })
    return
  }

  index = assignments.map(assignment => placed(assignment, words, slots)).max() else 0
  if index < words.size {
    expect mismatch == :misplaced_word(Word { index, text: words[index] })
    return
  }

  next_slots = assignments
    .filter(assignment => placed(assignment, words, slots) == words.size)
    .map(assignment => assignment[words.size].slot)
  var labels = List<Text>()
  for slot in next_slots.sorted() { labels.push_unique(slots[slot].label()) }
  expect mismatch == :too_few_words(labels) and labels.size > 0
}

fn mismatch_of(definition: Definition, value: Str) -> Mismatch {
  record = definition.parse(value) catch Mismatch(mismatch) { return mismatch }
  panic("{value} should have been refused, but gave {record}")
}

fn every_value(vocabulary: [Text]) -> List<List<Text>> {
  var all: List<List<Text>> = [[]]
  for _ in 0..most_words {
    all = [List<Text>()] + all.flat_map(start => vocabulary.map(word => start + [word]))
  }

  all
}

// The words that each slot was given, in one record and those around it.
type Given = Map<Text, List<Text>>

// After as many links as there are slots, a chain is going round in a circle.
fn held_by(name: Str, given: Given, slots: [ModelSlot], links: Int = 0) -> List<Text> {
  own = given.get(name) else panic("a slot only follows one in reach")
  if not own.is_empty() or links > slots.size { return own }

  slot = slots.first_where(other => other.name == name) else panic("there's such a slot")
  if slot.follows is some(leader) { held_by(leader, given, slots, links + 1) } else { slot.default }
}

fn expect_record(
  record: Record,
  words: [Text],
  best: Assignment,
  shape: Shape,
  slots: [ModelSlot],
  take in_reach: Given,
) {
  for member in members(shape) {
    :slot(index) = member else continue
    name = slots[index].name else continue
    edit given = in_reach.get_or_insert(name, [])
    for at, word in words {
      if best[at].slot == index { given.push(word) }
    }
  }

  var field_names = List<Text>(), group_names = List<Text>()
  for member in members(shape) {
    if member is :named(contents, group) {
      expect record.groups[group_names.size].fields_before == field_names.size
      expect_rounds(record, words, best, contents, group, slots, in_reach)
      group_names.push(group.name)
    }

    :slot(index) = member else continue
    slot = slots[index]
    name = slot.name else continue
    field_names.push(name)

    given = in_reach.get(name) else panic("it was added above")
    field = record.field(name)
    expect field.is_written == (given.size > 0) and given.size <= slot.repeat.most
    expect field.words == held_by(name, in_reach, slots)
    expect field.values.size == field.words.size <= slot.repeat.most
    expect field.values == field.words.filter_map(word => slot.value_of(word))
    expect record.is_written(name) == field.is_written
    expect record.value(name) == field.values.first()
  }

  expect record.fields.map(field => field.name) == field_names
  expect record.groups.map(group => group.name) == group_names
}

fn expect_rounds(
  record: Record,
  words: [Text],
  best: Assignment,
  contents: Shape,
  group: ModelGroup,
  slots: [ModelSlot],
  in_reach: Given,
) {
  var positions = List<List<Int>>()
  for at, word in best {
    if word.starts.has(group.name) { positions.push([]) }
    if has_slot(contents, word.slot) { positions[positions.size - 1].push(at) }
  }

  rounds = record.rounds(group.name)
  expect rounds.size == positions.size and record.is_written(group.name) == (rounds.size > 0)
  for index, own in positions {
    expect_record(
      rounds[index],
      own.map(at => words[at]),
      own.map(at => best[at]),
      contents,
      slots,
      in_reach,
    )
  }
}

// Returns the slots and named groups that aren't inside another named group.
fn members(shape: Shape) -> List<Shape> {
  match shape {
    :slot(_) | :named(_, _) => [shape]
    :optional(part) => members(part)
    :group(_, parts) => parts.flat_map(part => members(part))
  }
}

fn has_slot(shape: Shape, index: Int) -> Bool {
  members(shape).any(
    member => member == :slot(index)
      or (member is :named(contents, _) and has_slot(contents, index))
  )
}

fn expect_agreement(edit rng: random.Rng, model: Model) {
  text = model.notation(edit rng)
  definition = Definition(text, custom_types())
  assignments = allowed(model.shape, model.slots).sorted_by(
    assignment => (assignment.map(word => word.slot), assignment.map(word => word.starts.size))
  )

  for words in every_value(model.vocabulary) {
    value = written(edit rng, words, separators_of(model.slots))
    best = assignments.first_where(assignment => suits(assignment, words, model.slots)) else {
      mismatch = mismatch_of(definition, value)
      expect_mismatch(mismatch, words, assignments, model.slots)
      expect definition.parse_words(words) fails Mismatch(same) and same == mismatch
      continue
    }

    record = definition.parse(value)
    expect_record(record, words, best, model.shape, model.slots, Given())
    expect definition.parse_words(words) == record

    // A small budget may stop the search, but can't change its answer.
    hurried = definition.parse(value, max_steps: rng.below(20)) catch OutOfSteps(_) { continue }
    expect hurried == record
  }
}

// With so few words, the slots compete for them and the search often has to go back.
test "every short value of a random definition of keywords is parsed as the model says" {
  set_time_limit(120s)
  seed = each(0..400)
  var rng = random.new(seed)
  expect_agreement(edit rng, Model.of_keywords(edit rng, 1 + seed % 6))
}

test "every short value of a definition that may use all of the notation is parsed as the model says" {
  set_time_limit(120s)
  seed = each(0..1000)
  var rng = random.new(seed)
  expect_agreement(edit rng, Model.of_anything(edit rng, 1 + seed % 6))
}

test "every short value of a definition with named groups is parsed as the model says" {
  set_time_limit(120s)
  seed = each(0..600)
  var rng = random.new(seed)
  expect_agreement(edit rng, Model.of_named_groups(edit rng, seed))
}

test "every short value of a definition whose defaults follow slots is parsed as the model says" {
  set_time_limit(120s)
  seed = each(0..600)
  var rng = random.new(seed)
  expect_agreement(edit rng, Model.of_followers(edit rng, seed))
}

fn written_parts(record: Record) -> Text {
  fields = record.fields.filter(field => field.is_written).map(field => (field.name, field.words))
  "{fields} {record.groups.map(group => group.rounds.map(round => written_parts(round)))}"
}

// Returns none if the steps run out.
fn outcome(definition: Definition, words: [Text], max_steps: Size) -> Text? {
  written_parts(definition.parse_words(words, max_steps) catch error {
    return if error is Mismatch(mismatch) { "{mismatch}" } else { none }
  })
}

test "following never changes whether a value fits, where its words go or the steps that it takes" {
  set_time_limit(120s)
  seed = each(0..200)
  var rng = random.new(seed)
  model = Model.of_followers(edit rng, seed)
  plain_model = Model {
    ..model,
    slots: model.slots.map(slot => ModelSlot { ..slot, follows: none }),
  }

  following = Definition(model.notation(edit rng), custom_types())
  plain = Definition(plain_model.notation(edit rng), custom_types())

  for words in every_value(model.vocabulary) {
    var needed: Size = 0
    while outcome(plain, words, needed) is none { needed += 1 }
    expect outcome(following, words, needed) == outcome(plain, words, needed)
    expect needed == 0 or outcome(following, words, needed - 1) is none
  }
}

// The vocabulary has a > in quotes, which is just part of a word.
test "a random definition is refused if any one of its > is left out" {
  seed = each(0..1000)
  var rng = random.new(seed)
  model = if seed % 2 == 0 {
    Model.of_anything(edit rng, 1 + seed % 5)
  } else {
    Model.of_followers(edit rng, seed / 2)
  }

  text = model.notation(edit rng)
  for at, byte in text.bytes {
    if byte != '>' or text[at..].starts_with(`> y/"`) { continue }
    expect Definition(text[..at] + text[at + 1..], custom_types()) fails DefinitionError { .. }
  }
}
