// A slot, as a definition declares it.
import ./pattern { Count }
import ./record { Field }
import ./types { Type, Value }

// A keyword that stands outside any <slot> is a slot with no name.
pub data Slot { name: Text?, types: List<Type>, count: Count }

// Returns the word's value by the first of the slot's types that can read it.
pub fn Slot.read(self, word: Str) -> Value? {
  for slot_type in @types {
    if slot_type.read(word) is some(value) { return value }
  }

  none
}

pub fn Slot.accepts(self, word: Str) -> Bool { @read(word) is not none }

// Returns the slot's field, given the words that were assigned to it.
pub fn Slot.field(self, name: Str, take words: List<Text>) -> Field {
  values = words.map(word => @read(word) else panic("a slot only gets words that it accepts"))
  Field { name, is_written: not words.is_empty(), words, values }
}

// Returns what to call the slot in a message.
pub fn Slot.label(self) -> Text {
  if @name is some(name) { return name }
  [:keyword(keyword)] = @types else panic("a slot with no name is one keyword")
  "'{keyword}'"
}
