// Builds the record, once every word has its place.
part proofs/lookup

import ./following {
  Enclosing, fields_of, fill_followers, follow_their_leaders, has_outer_leaders, is_following,
  outer_records_still_share, reaches_its_groups, share_rightly, starts_sharing, still_enclose,
  suits_slot,
}
import ./grammar { Grammar }
import ./pattern { Place }
import ./record { Field, Group, Record }
import ./reporting {
  answers_by_name, are_fields_of, given_to, is_field_of, reports, reports_rounds,
}
import ./scope { NamedGroup, Scope, Span, is_unused_or_allowed }
import ./slot { Slot }

// Returns the record of the whole value.
internal fn build(grammar: Grammar, words: [Text], assignment: [Place]) -> Record {
  proved require are_accepted(grammar, assignment, words)
  proved require grammar.scope.is_within_limits(grammar.slots, assignment, 0, words.size)
  claim never panics except ["deep recursion"]
  claim reports(
    grammar,
    result,
    grammar.scope,
    assignment,
    words,
    Span { from: 0, to: words.size },
    [],
  )

  var enclosing = List<Enclosing>()
  build_record(
    grammar,
    grammar.scope,
    words,
    assignment,
    Span { from: 0, to: words.size },
    edit enclosing,
  )
}

// Returns the record of the words in `span`, which are the whole value or one round. `enclosing`
// has the records around it, from the outermost in.
fn build_record(
  grammar: Grammar,
  scope: Scope,
  words: [Text],
  assignment: [Place],
  span: Span,
  edit enclosing: List<Enclosing>,
) -> Record {
  require span.from <= span.to <= words.size == assignment.size
  proved require scope.is_sound(grammar.slots), are_accepted(grammar, assignment, words)
  proved require scope.is_within_limits(grammar.slots, assignment, span.from, span.to)
  proved require scope.has_its_leaders(grammar.slots, grammar.addresses)
  proved require has_outer_leaders(fields_of(enclosing), scope, grammar),
    share_rightly(enclosing, grammar)

  spec around = fields_of(old enclosing)
  claim still_enclose(enclosing, around, grammar)
  claim never panics except ["deep recursion"]
  claim reports(grammar, result, scope, assignment, words, span, around) by {
    is_reported(grammar, result, scope, assignment, words, span, around)
  }

  var fields =
    build_fields(grammar, scope, words[span.from..span.to], assignment[span.from..span.to])
  origins = fill_followers(edit fields, edit enclosing, scope, grammar)
  if scope.groups.is_empty() { return Record { fields } }

  spec own = fields
  spec inside = around + [fields[..]]
  proof reaches_its_groups(fields, around, inside, scope, grammar)
  record = Enclosing { fields, origins }
  proof starts_sharing(record, enclosing, grammar)
  enclosing.push(record)

  var groups = List<Group>()
  for at, group in scope.groups {
    invariant still_enclose(enclosing, inside, grammar)
    invariant groups.size == at and every done in 0..at {
      reports_rounds(grammar, groups[done], scope.groups[done], assignment, words, span, inside)
    }

    groups.push(build_group(grammar, group, words, assignment, span, edit enclosing))
  }

  proof outer_records_still_share(enclosing, around, own, grammar)
  finished = enclosing.pop() else panic("it was pushed above")
  Record { fields: finished.fields, groups }
}

fn build_group(
  grammar: Grammar,
  group: NamedGroup,
  words: [Text],
  assignment: [Place],
  span: Span,
  edit enclosing: List<Enclosing>,
) -> Group {
  require span.from <= span.to <= words.size == assignment.size
  proved require group.is_sound(grammar.slots), are_accepted(grammar, assignment, words)
  proved require group.is_within_limits(grammar.slots, assignment, span.from, span.to)
  proved require group.inside.has_its_leaders(grammar.slots, grammar.addresses)
  proved require has_outer_leaders(fields_of(enclosing), group.inside, grammar),
    share_rightly(enclosing, grammar)

  spec around = fields_of(old enclosing)
  claim still_enclose(enclosing, around, grammar)
  claim never panics except ["deep recursion"]
  claim reports_rounds(grammar, result, group, assignment, words, span, around)

  rounds = group.rounds(assignment, span)
    .map(round => build_record(grammar, group.inside, words, assignment, round, edit enclosing))
  Group { name: group.name, rounds, fields_before: group.fields_before }
}

fn build_fields(
  grammar: Grammar,
  scope: Scope,
  words: [Text],
  assignment: [Place],
) -> List<Frozen<Field>> {
  require assignment.size == words.size
  proved require scope.lists_its_names(grammar.slots)
  proved require are_accepted(grammar, assignment, words)
  proved require every index in scope.named_slots {
    is_unused_or_allowed(grammar.slots[index].count, assignment.count(place => place.slot == index))
  }

  claim never panics
  claim are_fields_of(grammar, scope, result, assignment, words)
  claim every at, index in scope.named_slots {
    if is_following(result[at], grammar.slots[index]) { result[at].words.size == 0 }
  }

  prove every at, place in assignment {
    grammar.slots[place.slot].should_accept(words[at], grammar.separators)
  }

  scope.named_slots.map(index => {
    slot = grammar.slots[index]
    name = slot.name else panic("a scope only lists slots that have names")
    written = words_in(index, words, assignment)
    prove slot.could_hold(written, grammar.separators)
    field = slot.field(name, written)
    prove suits_slot(field, index, grammar)
    prove is_field_of(index, grammar.slots, field, assignment, words)
    Frozen.of(field)
  })
}

fn words_in(slot: Size, words: [Text], assignment: [Place]) -> List<Text> {
  require assignment.size == words.size
  claim result == given_to(slot, assignment, words)
  claim every word in result {
    any at in 0..words.size { assignment[at].slot == slot and words[at] == word }
  }

  var found = List<Text>()
  for at, word in words {
    if assignment[at].slot == slot { found.push(word) }
  }

  found
}

// Each word is in a slot that accepts it.
pub spec fn are_accepted(grammar: Grammar, assignment: [Place], words: [Text]) -> Bool {
  assignment.size == words.size and every at, place in assignment {
    grammar.slots.get(place.slot) is some(slot)
      and slot.should_accept(words[at], grammar.separators)
  }
}
