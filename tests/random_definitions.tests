// Random definitions for model.tests. Each is made as a structure and then written in the notation,
// so what it should mean is known without reading it. Nothing here calls the package.
import colors
import random
import shorthand { CustomType, Value }

pub const most_words = 4

// An assignment is cut off at this size. One more word than a value has shows what may come next.
pub const longest = most_words + 1

// These are in order from the loosest to the tightest.
pub table Operator | symbol: Str {
  one_of           | "|"
  some_of          | "||"
  all_of           | "&&"
  sequence         | ""
}

pub table Repeat | symbol: Str | fewest: Int | most: Int {
  once           | ""          | 1           | 1
  maybe          | "?"         | 0           | 1
  any_number     | "*"         | 0           | longest
  at_least_one   | "+"         | 1           | longest
  up_to_two      | `{0,2}`     | 0           | 2
  two_or_three   | `{2,3}`     | 2           | 3
  two            | `{2}`       | 2           | 2
  two_or_more    | `{ 2 , }`   | 2           | longest
}

// The last is a custom type.
type TypeName =
  | integer
  | number
  | length
  | percentage
  | duration
  | color
  | name
  | string
  | word
  | short

pub type ModelType = keyword(Text) | named(TypeName)

const quoted = `"x, y/"`
const option = `k="x, > y/"`

const all_words: List<Text> = [
  "a",
  "A",
  "b",
  "0",
  "1",
  "1.5",
  "2px",
  "50%",
  "1s",
  "1M",
  "2e3ms",
  "P2D",
  "red",
  quoted,
  option,
]

const possible_separators: List<Text> = ["/", ","]

fn is_short(word: Str) -> Bool { word.size == 1 }

pub fn custom_types() -> List<CustomType> { [CustomType { name: "short", accepts: is_short }] }

// This only knows the words above.
fn ModelType.value_of(self, word: Str) -> Value? {
  match self {
    :keyword(keyword) => if word.lower_ascii() == keyword.lower_ascii() {
      :keyword(keyword)
    } else {
      none
    }
    :named(kind) => match (kind, word) {
      (:integer, "0") => :integer(0)
      (:integer, "1") => :integer(1)
      (:number, "0") => :number(0.0)
      (:number, "1") => :number(1.0)
      (:number, "1.5") => :number(1.5)
      (:length, "0") => :length(0.0, "px")
      (:length, "2px") => :length(2.0, "px")
      (:percentage, "50%") => :percentage(50.0)
      (:duration, "0") => :duration(0s)
      (:duration, "1s") => :duration(1s)
      (:duration, "2e3ms") => :duration(2s)
      (:duration, "1M") => :duration(60s)
      (:color, "red") => :color(colors.rgb(255, 0, 0))
      (:string, `"x, y/"`) => :text("x, y/")
      (:name, "a" | "A" | "b" | "P2D" | "red") | (:word, _) => :text(word)
      (:short, "a" | "A" | "b" | "0" | "1" | "/" | ",") => :text(word)
      else => none
    }
  }
}

pub data ModelSlot {
  name: Text?,  // A bare keyword has none.
  types: List<ModelType>,
  repeat: Repeat,
  takes: List<Text> = [],  // The words of the vocabulary that it may be given.
  default: List<Text> = [],
  follows: Text? = none,
}

pub fn ModelSlot.value_of(self, word: Str) -> Value? {
  @types.filter_map(slot_type => slot_type.value_of(word)).first()
}

pub fn ModelSlot.label(self) -> Text {
  if @name is some(name) { return name }
  :keyword(keyword) = @types[0] else panic("a slot with no name is a keyword")
  "'{keyword}'"
}

pub type Shape =
  | slot(Int)
  | optional(Shape)
  | group(Operator, List<Shape>)
  | named(Shape, ModelGroup)

// `comma` is the slot that a # stands for.
pub data ModelGroup { name: Text, repeat: Repeat, comma: Int? }

pub data Model { shape: Shape, slots: List<ModelSlot>, vocabulary: List<Text> }

pub fn Model.of_keywords(edit rng: random.Rng, size: Int) -> Model {
  vocabulary: List<Text> = ["a", "b", "c"]
  keywords = vocabulary.map(word => ModelType.keyword(word))
  var slots = List<ModelSlot>()
  for index in 0..size {
    slots.push(ModelSlot {
      name: "s{index}",
      types: some_of(edit rng, keywords),
      repeat: random_repeat(edit rng),
    })
  }

  finish_slots(edit rng, edit slots, vocabulary)
  Model { shape: random_shape(edit rng, 0, size), slots, vocabulary }
}

pub fn Model.of_anything(edit rng: random.Rng, size: Int) -> Model {
  var vocabulary = copy all_words
  rng.shuffle(edit vocabulary)
  vocabulary.truncate(3)
  for at, separator in possible_separators {
    if rng.below(3) == 0 { vocabulary[at] = separator }
  }

  keywords = vocabulary.filter(word => not word.has('"')).map(word => ModelType.keyword(word))
  useful = (keywords + TypeName.all.map(kind => ModelType.named(kind))).filter(
    slot_type => vocabulary.any(word => slot_type.value_of(word) is not none)
  )

  var slots = List<ModelSlot>()
  for index in 0..size {
    repeat = random_repeat(edit rng)
    if rng.below(4) == 0 {
      slots.push(ModelSlot { name: none, types: [keywords[rng.below(keywords.size)]], repeat })
      continue
    }

    // A slot with one type is named for it, if that name is free.
    types = some_of(edit rng, useful)
    var name = "s{index}"
    if types is [:named(kind)] and slots.all(slot => slot.name != kind.name) { name = kind.name }
    slots.push(ModelSlot { name, types, repeat })
  }

  finish_slots(edit rng, edit slots, vocabulary)
  Model { shape: random_shape(edit rng, 0, size), slots, vocabulary }
}

pub fn Model.of_named_groups(edit rng: random.Rng, seed: Int) -> Model {
  size = 1 + seed % 3
  plain = if seed % 2 == 0 {
    Model.of_keywords(edit rng, size)
  } else {
    Model.of_anything(edit rng, size)
  }

  plain.with_named_groups(edit rng)
}

// Half of these have named groups.
pub fn Model.of_followers(edit rng: random.Rng, seed: Int) -> Model {
  loop {
    plain = if seed % 2 == 0 {
      Model.of_anything(edit rng, 2 + seed % 3)
    } else {
      Model.of_named_groups(edit rng, rng.below(6))
    }

    model = plain.with_followers(edit rng)
    if model.slots.any(slot => slot.follows is not none) { return model }
  }
}

// Puts some of the definition's parts in named groups.
fn Model.with_named_groups(self, edit rng: random.Rng) -> Model {
  var slots = List<ModelSlot>(), group_count = 0
  shape = @named_here_and_there(edit rng, @shape, edit slots, edit group_count)
  if group_count == 0 { return @with_named_groups(edit rng) }

  var vocabulary = @vocabulary
  if slots.size > @slots.size { vocabulary[1] = "," }
  finish_slots(edit rng, edit slots, vocabulary)
  Model { shape, slots, vocabulary }
}

// The slots are numbered again, since each # declares one.
fn Model.named_here_and_there(
  self,
  edit rng: random.Rng,
  shape: Shape,
  edit slots: List<ModelSlot>,
  edit group_count: Int,
) -> Shape {
  var named: Shape = match shape {
    :slot(index) => {
      slots.push(ModelSlot { ..@slots[index], default: [] })
      :slot(slots.size - 1)
    }
    :optional(part) =>
      :optional(@named_here_and_there(edit rng, part, edit slots, edit group_count))
    :group(operator, parts) => :group(
      operator,
      parts.map(part => @named_here_and_there(edit rng, part, edit slots, edit group_count)),
    )
    :named(_, _) => panic("the definition has no named groups yet")
  }

  while group_count < 3 and rng.below(3) == 0 {
    repeat = Repeat.all[rng.below(Repeat.all.size)]
    comma: Int? = if rng.below(3) == 0 { slots.size } else { none }
    if comma is not none {
      slots.push(ModelSlot { name: none, types: [:keyword(",")], repeat: :once })
    }

    named = :named(named, ModelGroup { name: "g{group_count}", repeat, comma })
    group_count += 1
  }

  named
}

// Has some slots follow another in their own record, or in one around it.
fn Model.with_followers(self, edit rng: random.Rng) -> Model {
  var slots = @slots, links = List<(Int, Int)>()
  named = List.filled_by(slots.size, at => Int(at)).filter(at => @slots[at].name is not none)
  for follower in named {
    own_groups = groups_around(@shape, follower) else panic("every slot is in the shape")
    leaders = named.filter(
      leader => leader != follower
        and groups_around(@shape, leader) is some(groups)
        and groups.all(group => own_groups.has(group))
    )
    if leaders.is_empty() or rng.below(3) == 0 { continue }
    links.push((follower, leaders[rng.below(leaders.size)]))
  }

  // A follower has to take all that its leader does, and each pass carries that one link further.
  for _ in links {
    for (follower, leader) in links {
      slots[follower].follows = slots[leader].name
      for slot_type in copy slots[leader].types { slots[follower].types.push_unique(slot_type) }

      (own, needed) = (slots[follower].repeat, slots[leader].repeat)
      if own.fewest > max(needed.fewest, 1) or own.most < needed.most {
        slots[follower].repeat = :any_number
      }
    }
  }

  for edit slot in slots { slot.default = [] }
  finish_slots(edit rng, edit slots, @vocabulary)
  Model { ..self, slots }
}

// Returns none if the slot isn't in the shape.
fn groups_around(shape: Shape, slot: Int) -> List<Text>? {
  match shape {
    :slot(index) => if index == slot { List<Text>() } else { none }
    :optional(part) => groups_around(part, slot)
    :group(_, parts) => parts.filter_map(part => groups_around(part, slot)).first()
    :named(contents, group) => (try groups_around(contents, slot)) + [group.name]
  }
}

// Returns up to three of the types, in any order.
fn some_of(edit rng: random.Rng, types: [ModelType]) -> List<ModelType> {
  var chosen = copy types
  rng.shuffle(edit chosen)
  chosen.truncate(1 + rng.below(3))
  chosen
}

fn random_repeat(edit rng: random.Rng) -> Repeat {
  if rng.below(2) == 0 { :once } else { Repeat.all[rng.below(Repeat.all.size)] }
}

pub fn separators_of(slots: [ModelSlot]) -> List<Text> {
  possible_separators.filter(word => slots.any(slot => slot.types.has(:keyword(word))))
}

// Works out what each slot may be given, and draws its default. That depends on the separators,
// which depend on all of the slots.
fn finish_slots(edit rng: random.Rng, edit slots: List<ModelSlot>, vocabulary: [Text]) {
  separators = separators_of(slots)
  for edit slot in slots {
    slot.takes = vocabulary.filter(word => if separators.has(word) {
      slot.types.has(:keyword(word))
    } else {
      slot.value_of(word) is not none
    })

    if slot.follows is not none { continue }
    if slot.name is none or slot.takes.is_empty() or rng.below(2) == 0 { continue }
    for _ in 0..min(max(slot.repeat.fewest, 1) + rng.below(2), slot.repeat.most) {
      slot.default.push(slot.takes[rng.below(slot.takes.size)])
    }
  }
}

// Arranges `size` slots, from the one at `first` on.
fn random_shape(edit rng: random.Rng, first: Int, size: Int) -> Shape {
  if size == 1 { return :slot(first) }

  var parts = List<Shape>(), used = 0
  while used < size {
    part_size = 1 + rng.below(min(size - used, size - 1))
    parts.push(random_shape(edit rng, first + used, part_size))
    used += part_size
  }

  group = Shape.group(Operator.all[rng.below(4)], parts)
  if rng.below(4) == 0 { :optional(group) } else { group }
}

fn gap(edit rng: random.Rng, needs_space: Bool) -> Text {
  gaps: List<Text> = [" ", " ", "\t", " \r\n"]
  if needs_space or rng.below(2) == 0 { gaps[rng.below(gaps.size)] } else { "" }
}

// Writes a value or a default. A separator needs no spaces around it.
pub fn written(edit rng: random.Rng, words: [Text], separators: [Text]) -> Text {
  var text = ""
  for at, word in words {
    needs_space = at > 0 and not separators.has(word) and not separators.has(words[at - 1])
    text.add(gap(edit rng, needs_space) + word)
  }

  text + gap(edit rng, false)
}

pub fn Model.notation(self, edit rng: random.Rng) -> Text {
  var text = ""
  for token in @tokens(edit rng, @shape) { text.add(token + gap(edit rng, false)) }
  text
}

// Writes only the brackets that are needed, so that precedence is tested too.
fn Model.tokens(self, edit rng: random.Rng, shape: Shape, parent: Operator? = none) -> List<Text> {
  match shape {
    :slot(index) => @slots[index].tokens(edit rng, separators_of(@slots))
    :optional(part) => bracketed(@tokens(edit rng, part)) + [Text("?")]
    :named(contents, group) =>
      bracketed([group.name, Text(":")] + @tokens(edit rng, contents)) + group.count_tokens()
    :group(operator, parts) => {
      var tokens = List<Text>()
      for at, part in parts {
        if at > 0 { tokens.push(operator.symbol) }
        tokens += @tokens(edit rng, part, operator)
      }

      if parent is some(outer) and Int(outer) >= Int(operator) { bracketed(tokens) } else { tokens }
    }
  }
}

fn ModelGroup.count_tokens(self) -> List<Text> {
  if @comma is none { return [@repeat.symbol] }
  match @repeat {
    :once => ["#", `{1}`]
    :maybe => ["#", `{0,1}`]
    :any_number => ["#", `{0,}`]
    :at_least_one => ["#"]
    else => ["#", @repeat.symbol]
  }
}

fn bracketed(tokens: List<Text>) -> List<Text> { [Text("[")] + tokens + [Text("]")] }

fn ModelSlot.tokens(self, edit rng: random.Rng, separators: [Text]) -> List<Text> {
  quote = if rng.below(4) == 0 { `"` } else { "'" }
  types = @types.map(slot_type => match slot_type {
    :keyword(keyword) => "{quote}{keyword}{quote}"
    :named(kind) => Text(kind.name)
  })

  name = @name else return [types[0], @repeat.symbol]
  var tokens: List<Text> = ["<", name]
  if types != [name] {
    for at, slot_type in types {
      tokens += [if at == 0 { ":" } else { "|" }, slot_type]
    }
  }

  if not @default.is_empty() { tokens += ["=", written(edit rng, @default, separators)] }
  if @follows is some(leader) { tokens += ["=", "<", leader, ">"] }
  tokens + [">", @repeat.symbol]
}

test "the random named groups nest, and have every form of count" {
  var text = ""
  for seed in 0..600 {
    var rng = random.new(seed)
    text.add(Model.of_named_groups(edit rng, seed).notation(edit rng))
  }

  packed = text.words().list().join("")
  features: List<Text> = [
    "[g2:[g1:[g0:",
    "]#]#",
    "]+]*",
    `]{2,3}`,
    `]#{0,}`,
    `]#{2}`,
    "]#&&",
    "]+||",
  ]
  expect features.filter(feature => not packed.contains(feature)).is_empty()
}

test "the random definitions do use all of the notation" {
  var text = ""
  for seed in 0..1000 {
    var rng = random.new(seed)
    text.add(Model.of_anything(edit rng, 1 + seed % 6).notation(edit rng))
  }

  packed = text.words().list().join("")
  features: List<Text> = [
    `{2}`,
    `{2,}`,
    "'/'",
    "','",
    `"a"`,
    "]?",
    "<color>",
    "=/",
    "'a'*",
    "|short",
  ]
  expect features.filter(feature => not packed.contains(feature)).is_empty()
  expect TypeName.all.filter(kind => not packed.contains(":{kind.name}")).is_empty()
}
