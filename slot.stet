// A slot, as a definition declares it.
import ./pattern { Count }
import ./types { Type, Value }

// A keyword that stands outside any <slot> is a slot with no name.
pub data Slot { name: Text?, types: List<Type>, count: Count }

// Returns the word's value by the first of the slot's types that can read it.
pub fn Slot.read(self, word: Str) -> Value? {
  for slot_type in @types {
    if slot_type.read(word) is some(value) { return value }
  }

  none
}
