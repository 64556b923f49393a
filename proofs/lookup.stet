// The proof that a name finds its own slot's field or its own group's rounds, and no other.
part of building

// The record has the scope's names, in the same order.
spec fn has_names_of(record: Record, scope: Scope, slots: [Slot]) -> Bool {
  scope.lists_its_names(slots)
    and record.fields.size == scope.named_slots.size
    and (every at, field in record.fields { slots[scope.named_slots[at]].name == field.name })
    and record.groups.size == scope.groups.size
    and every at, group in record.groups { scope.groups[at].name == group.name }
}

proof fn lookups_agree(
  grammar: Grammar,
  record: Record,
  scope: Scope,
  assignment: [Place],
  words: [Text],
) {
  require assignment.size == words.size, has_names_of(record, scope, grammar.slots)
  require are_fields_of(grammar, scope, record.fields, assignment, words)
  claim answers_by_name(grammar, record, scope, assignment, words)
}

proof fn is_reported(
  grammar: Grammar,
  record: Record,
  scope: Scope,
  assignment: [Place],
  words: [Text],
  span: Span,
  around: [[Frozen<Field>]],
) {
  require span.from <= span.to <= words.size == assignment.size,
    scope.lists_its_names(grammar.slots)
  require are_fields_of(
    grammar,
    scope,
    record.fields,
    assignment[span.from..span.to],
    words[span.from..span.to],
  )
  require follow_their_leaders(record.fields, around, scope, grammar.slots)
  require record.groups.size == scope.groups.size and every at, group in scope.groups {
    reports_rounds(
      grammar,
      record.groups[at],
      group,
      assignment,
      words,
      span,
      around + [record.fields[..]],
    )
  }

  claim reports(grammar, record, scope, assignment, words, span, around) by {
    // The requirements and `lookups_agree` give each of its parts.
    unfold reports(grammar, record, scope, assignment, words, span, around)
  }

  // The fields and groups were built in the order that the scope lists them.
  prove has_names_of(record, scope, grammar.slots)

  lookups_agree(grammar, record, scope, assignment[span.from..span.to], words[span.from..span.to])
}
