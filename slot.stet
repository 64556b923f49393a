// A slot, as a definition declares it.
import ./meaning { allows }
import ./pattern { Count }
import ./record { Field }
import ./types { CustomType, Type, Value, reads_what_it_covers }
import ./wording { is_word }
import ./words { is_one_word }

pub type FixedWords = List<Text> where it.size > 0

pub type Default = fixed(FixedWords) | follows(Text)

// A keyword that stands outside any <slot> is a slot with no name. `depth` is how many named groups
// are around it.
pub data Slot {
  name: Text?,
  types: List<Type>,
  count: Count,
  default: Default? = none,
  depth: Size = 0,
}

pub spec fn has_distinct_names(slots: [Slot]) -> Bool {
  every index, slot in slots {
    every earlier in 0..index { slot.name is none or slots[earlier].name != slot.name }
  }
}

pub spec fn have_labels(slots: [Slot]) -> Bool {
  every slot in slots { slot.name is not none or slot.types is [:keyword(_)] }
}

// Returns the word's value by the first of the slot's types that can read it.
pub fn Slot.read(self, word: Str) -> Value? {
  claim (result is none) == every slot_type in @types { slot_type.read(word) is none }
  claim if @types.first_where(slot_type => slot_type.read(word) is not none) is some(first) {
    identical(result, first.read(word))
  }

  for slot_type in @types {
    if slot_type.read(word) is some(value) { return value }
  }

  none
}

// A slot accepts a word that it can read, but a separator only if it lists that as a keyword.
// Otherwise a run of words would swallow the comma that ends it. A separator's value still comes
// from the first type that can read it.
pub inline fn Slot.accepts(self, word: Str, separators: [u8]) -> Bool {
  claim result == @should_accept(word, separators)

  if word.bytes is [byte] and separators.has(byte) and not @types.has(:keyword(word)) {
    return false
  }

  @read(word) is not none
}

// The rule for `accepts`. This asks each type by itself, so it has an answer even where a caller's
// own type would panic on the word, and what's proved with it holds in every program.
pub spec fn Slot.should_accept(self, word: Str, separators: [u8]) -> Bool {
  @any_type_reads(word)
    and if word.size == 1 and separators.has(word[0]) {
      any slot_type in @types { slot_type is :keyword(keyword) and keyword == word }
    }
}

// This only asks the types, and so is true of a separator that the slot may not accept.
pub spec fn Slot.any_type_reads(self, word: Str) -> Bool {
  any slot_type in @types {
    slot_type.read(word) returns _ and slot_type.read(word) is not none
  }
}

// Returns the words that the slot has when it's left out, unless it follows another.
fn Slot.fixed_words(self) -> [Text] {
  if @default is some(:fixed(words)) { words } else { [] }
}

// A fixed default has to be something that could have been written in the slot.
pub spec fn Slot.could_take_default(self, separators: [u8]) -> Bool {
  some(:fixed(default)) = @default else return true
  (every word in default {
    is_word(word, separators, 0, word.size) and @should_accept(word, separators)
  })
    and @count.min <= default.size
    and if @count.max is some(most) { default.size <= most }
}

pub fn Slot.problem_with_default(self, separators: [u8]) -> Text? {
  claim (result is none) == @could_take_default(separators)

  some(:fixed(default)) = @default else return none
  if default.first_where(word => not is_one_word(word, separators)) is some(word) {
    return "the slot doesn't accept the separator in its default, {word}"
  }

  if default.first_where(word => not @accepts(word, separators)) is some(word) {
    return "the slot doesn't accept its default, {word}"
  }

  if default.size < @count.min { return "the default needs at least {@count.min} words" }
  if @count.max is some(most) and default.size > most {
    return "the default can have at most {most.with_noun("word", "words")}"
  }

  none
}

// The slot could have been given these words, or there are none.
pub spec fn Slot.could_hold(self, words: [Text], separators: [u8]) -> Bool {
  (every word in words { @should_accept(word, separators) })
    and (words.size == 0 or allows(@count, words.size))
}

pub spec fn Slot.can_follow(self, leader: Slot, separators: [u8]) -> Bool {
  (every word: Text {
    if leader.should_accept(word, separators) { @should_accept(word, separators) }
  })
    and every size: Int {
      if size > 0 and allows(leader.count, size) { allows(@count, size) }
    }
}

pub spec fn Slot.has_types_from(self, custom_types: [CustomType]) -> Bool {
  every slot_type in @types { slot_type.is_from(custom_types) }
}

pub spec fn Slot.agrees_on_types(self, other: Slot) -> Bool {
  every own in @types {
    every theirs in other.types { own != theirs or identical(own, theirs) }
  }
}

// A slot can only follow one whose words it could always take, so that following never has to
// refuse a value.
internal fn Slot.problem_with_following(self, leader: Slot, separators: [u8]) -> Text? {
  proved require @agrees_on_types(leader)
  claim if result is none { @can_follow(leader, separators) }

  if leader.types.first_where(other => not @takes_all_of(other, separators)) is some(missing) {
    return "the slot has to accept {missing.label()}, as {leader.label()} does"
  }

  prove every word: Text {
    if leader.should_accept(word, separators) { @should_accept(word, separators) }
  } by {
    accepts_as_much(self, leader, separators, word)
  }

  if max(leader.count.min, 1) < @count.min {
    return "the default needs at least {@count.min} words, and {leader.label()} may have fewer"
  }

  if @count.max is some(most) and not (leader.count.max is some(limit) and limit <= most) {
    words = most.with_noun("word", "words")
    return "the default can have at most {words}, and {leader.label()} may have more"
  }

  none
}

fn Slot.takes_all_of(self, other: Type, separators: [u8]) -> Bool {
  if other is :keyword(keyword) and not @accepts(keyword, separators) { return false }
  @types.any(own => own.covers(other))
}

// Returns the slot's field, given the words that were assigned to it.
internal fn Slot.field(self, name: Str, take written: List<Text>) -> Field {
  proved require every word in written { @any_type_reads(word) }
  proved require every word in @fixed_words() { @any_type_reads(word) }
  claim @reads_as(result.words, result.values)
  claim never panics

  is_written = not written.is_empty()
  words = if is_written { written } else { copy @fixed_words() }
  values = @values(words)
  Field { name, is_written, words, values }
}

// Returns the slot's field when it's left out, and the slot that it follows has these words.
internal fn Slot.default_field(self, words: [Text]) -> Field {
  proved require @name is not none, every word in words { @any_type_reads(word) }

  name = @name else panic("a slot with a default has a name")
  Field { name, is_written: false, words, values: @values(words) }
}

pub spec fn Slot.reads_as(self, words: [Text], values: [Value]) -> Bool {
  values.size == words.size and every at, value in values {
    @read(words[at]) returns _ and identical(some(value), @read(words[at]))
  }
}

fn Slot.values(self, words: [Text]) -> List<Value> {
  proved require every word in words { @any_type_reads(word) }
  claim @reads_as(words, result)

  words.map(word => @read(word) else panic("a slot only gets words that it accepts"))
}

// A slot is called by its name, and a bare keyword by itself in quotes.
pub spec fn Slot.is_called(self, label: Text) -> Bool {
  if @name is some(name) { return label == name }
  @types is [:keyword(keyword)] and label.bytes == ['\''] + keyword.bytes + ['\'']
}

// Returns what to call the slot in a message.
pub fn Slot.label(self) -> Text {
  claim @is_called(result)

  if @name is some(name) { return name }
  [:keyword(keyword)] = @types else panic("a slot with no name is one keyword")
  "'{keyword}'"
}

// Listing a separator is all that a slot needs in order to accept it.
pub proof fn reads_its_own_keywords(slot: Slot, word: Text) {
  require slot.types.has(:keyword(word))
  claim slot.any_type_reads(word)
}

proof fn accepts_as_much(slot: Slot, leader: Slot, separators: [u8], word: Str) {
  require slot.agrees_on_types(leader), leader.should_accept(word, separators)
  require every other in leader.types { slot.takes_all_of(other, separators) }
  claim slot.should_accept(word, separators)

  if word.size == 1 and separators.has(word[0]) {
    // The leader lists this separator, so the slot does too.
    prove slot.takes_all_of(:keyword(word), separators)
  } else if leader.types.first_where(other => other.read(word) is not none) is some(other) {
    // One of the slot's types covers the one that reads the word.
    prove slot.takes_all_of(other, separators)
    if slot.types.first_where(own => own.covers(other)) is some(own) {
      reads_what_it_covers(own, other, word)
    }
  }
}
