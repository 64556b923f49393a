// The proof that a slot's name finds that slot's field, and no other.
part of shorthand

proof fn lookups_agree(definition: Definition, record: Record, assignment: [Place], words: [Text]) {
  require assignment.size == words.size, definition.reports(record, assignment, words)
  claim definition.answers_by_name(record, assignment, words)

  slots = definition.grammar.slots
  names_in_order(slots, record.fields, assignment, words, slots.size)
  prove every index, slot in slots {
    if slot.name is some(name) {
      shows(record, name, slot, given_to(index, assignment, words))
    }
  } by {
    finds_its_field(definition, record, assignment, words, index)
  }
}

proof fn finds_its_field(
  definition: Definition,
  record: Record,
  assignment: [Place],
  words: [Text],
  index: Size,
) {
  require assignment.size == words.size, definition.reports(record, assignment, words)
  require index < definition.grammar.slots.size

  spec slot = definition.grammar.slots[index]
  claim if slot.name is some(name) {
    shows(record, name, slot, given_to(index, assignment, words))
  }

  names_in_order(definition.grammar.slots, record.fields, assignment, words, index)
}

// The first few slots' fields come first.
proof fn names_in_order(
  slots: [Slot],
  fields: [Field],
  assignment: [Place],
  words: [Text],
  count: Int,
) {
  require 0 <= count <= slots.size,
    every index in 0..count { is_field_of(index, slots, fields, assignment, words) }
  claim named_count(slots[..count]) <= fields.size
  claim every at in 0..named_count(slots[..count]) {
    any index in 0..count { slots[index].name == fields[at].name }
  }

  if count > 0 { names_in_order(slots, fields, assignment, words, count - 1) }
}
