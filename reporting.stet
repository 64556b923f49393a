// What a record has to show of an assignment, for the claims to refer to. None of this is compiled.
// An assignment has the place of each word.
import ./following { follow_their_leaders, suits_slot }
import ./grammar { Grammar }
import ./pattern { Place }
import ./record { Field, Group, Record }
import ./scope { NamedGroup, Scope, Span, is_unused_or_allowed }
import ./slot { Slot }

// The record is that of the words in `span`. It has the scope's own named slots and groups, in
// order, and no others.
pub spec fn reports(
  grammar: Grammar,
  record: Record,
  scope: Scope,
  assignment: [Place],
  words: [Text],
  span: Span,
  around: [[Frozen<Field>]],
) -> Bool {
  Span { from, to } = span
  from <= to <= words.size == assignment.size
    and are_fields_of(grammar, scope, record.fields, assignment[from..to], words[from..to])
    and follow_their_leaders(record.fields, around, scope, grammar.slots)
    and answers_by_name(grammar, record, scope, assignment[from..to], words[from..to])
    and record.groups.size == scope.groups.size
    and every at, group in scope.groups {
      reports_rounds(
        grammar,
        record.groups[at],
        group,
        assignment,
        words,
        span,
        around + [record.fields[..]],
      )
    }
}

// There's a record for each of the group's rounds, which is made from just that round's words.
pub spec fn reports_rounds(
  grammar: Grammar,
  shown: Group,
  group: NamedGroup,
  assignment: [Place],
  words: [Text],
  span: Span,
  around: [[Frozen<Field>]],
) -> Bool {
  shown.name == group.name
    and is_unused_or_allowed(group.count, shown.rounds.size)
    and any rounds: List<Span> {
      group.has_rounds(rounds, assignment, span.from, span.to)
        and shown.rounds.size == rounds.size
        and every at, round in rounds {
          reports(grammar, shown.rounds[at], group.inside, assignment, words, round, around)
        }
    }
}

pub spec fn are_fields_of(
  grammar: Grammar,
  scope: Scope,
  fields: [Frozen<Field>],
  assignment: [Place],
  words: [Text],
) -> Bool {
  fields.size == scope.named_slots.size and every at, index in scope.named_slots {
    suits_slot(fields[at], index, grammar)
      and is_field_of(index, grammar.slots, fields[at], assignment, words)
  }
}

pub spec fn is_field_of(
  index: Int,
  slots: [Slot],
  field: Field,
  assignment: [Place],
  words: [Text],
) -> Bool {
  slot = slots.get(index) else return false
  field.is_written == (any place in assignment { place.slot == index })
    and if field.is_written {
      field.words == given_to(index, assignment, words)
    } else {
      has_default(field, slot)
    }
}

// `follow_their_leaders` says which words the other kind of default gives.
spec fn has_default(field: Field, slot: Slot) -> Bool {
  match slot.default {
    none => field.words.size == 0
    some(:fixed(words)) => field.words == words
    some(:follows(_)) => true
  }
}

// The record knows the scope's own names and no others, and each gives what its own slot or group
// holds.
pub spec fn answers_by_name(
  grammar: Grammar,
  record: Record,
  scope: Scope,
  assignment: [Place],
  words: [Text],
) -> Bool {
  (every index, slot in grammar.slots {
    if scope.owns(index) and slot.name is some(name) {
      shows(record, name, slot, given_to(index, assignment, words))
    }
  })
    and (every group in record.groups { shows_rounds(record, group) })
    and every name: Text {
      if record.has(name) {
        (any index, slot in grammar.slots { scope.owns(index) and slot.name == name })
          or any group in scope.groups { group.name == name }
      }
    }
}

// What a caller sees of a group.
spec fn shows_rounds(record: Record, group: Group) -> Bool {
  record.has(group.name)
    and record.has_group(group.name)
    and not record.has_field(group.name)
    and identical(record.rounds(group.name), group.rounds)
    and record.is_written(group.name) == (group.rounds.size > 0)
}

// What a caller sees of a slot that was given these words.
spec fn shows(record: Record, name: Str, slot: Slot, written: [Text]) -> Bool {
  if not record.has(name) or not record.has_field(name) or record.has_group(name) { return false }
  field = record.field(name)
  held = field.words
  field.name == name
    and (if written.size > 0 { held == written } else { has_default(field, slot) })
    and (every other in record.fields {
      if other.name == name { identical(other.value, field) }
    })
    and slot.reads_as(held, field.values)
    and field.is_written == (written.size > 0)
    and record.is_written(name) == (written.size > 0)
    and identical(record.value(name), if held.size > 0 { some(field.values[0]) } else { none })
}

// The words that a slot is given, in the order they were written.
pub spec fn given_to(slot: Int, assignment: [Place], words: [Text]) -> [Text] {
  claim if assignment.size == words.size {
    result.size == assignment.count(place => place.slot == slot)
  }

  if assignment.size == 0 or words.size == 0 { return [] }
  earlier = given_to(slot, assignment[..assignment.size - 1], words[..words.size - 1])
  if assignment[assignment.size - 1].slot == slot {
    earlier + [words[words.size - 1]]
  } else {
    earlier
  }
}
