// Rules that take more than one call to state. Only the prover uses this file.
part of shorthand

import ../slot { Slot }

// How a call ends, as a value, so that two calls can be compared.
type Answer = parsed(Record) | refused(Mismatch) | gave_up

fn Definition.answer_to_words(self, words: [Text], max_steps: Size) -> Answer {
  :parsed(@parse_words(words, max_steps) catch error {
    return if error is Mismatch(mismatch) { :refused(mismatch) } else { :gave_up }
  })
}

fn Definition.answer_to_text(self, text: Str, max_steps: Size) -> Answer {
  :parsed(@parse(text, max_steps) catch error {
    return if error is Mismatch(mismatch) { :refused(mismatch) } else { :gave_up }
  })
}

// A larger budget never loses or changes an answer, be it a record or a mismatch.
pub proof fn more_steps_keep_the_answer(
  definition: Definition,
  words: [Text],
  few: Size,
  more: Size,
) {
  require few <= more
  claim if definition.answer_to_words(words, few) returns first
      and definition.answer_to_words(words, more) returns second {
    first is :gave_up or identical(second, first)
  }

  search.more_steps_change_nothing(
    definition.grammar.pattern,
    definition.candidates(words),
    few,
    more,
  )
}

pub proof fn more_steps_keep_the_answer_to_text(
  definition: Definition,
  text: Str,
  few: Size,
  more: Size,
) {
  require few <= more
  claim if definition.answer_to_text(text, few) returns first
      and definition.answer_to_text(text, more) returns second {
    first is :gave_up or identical(second, first)
  }

  if split(text, definition.grammar.separators) returns words {
    more_steps_keep_the_answer(definition, words, few, more)
  }
}

// Where a call puts the words, if they fit within its budget.
type Placing = placed(List<Place>) | refused | gave_up

fn Definition.placing(self, words: [Text], max_steps: Size) -> Placing {
  :placed(@assign(words, max_steps) catch error {
    return if error is Mismatch(_) { :refused } else { :gave_up }
  })
}

pub spec fn Definition.differs_only_in_defaults(self, other: Definition) -> Bool {
  identical(@grammar.pattern, other.grammar.pattern)
    and @grammar.separators == other.grammar.separators
    and @grammar.slots.size == other.grammar.slots.size
    and every index, slot in @grammar.slots {
      identical(slot, Slot { ..other.grammar.slots[index], default: slot.default })
    }
}

// Following a slot never changes whether a value fits, or which slot each word goes to. That holds
// for every budget, so it takes the same number of steps too.
pub proof fn defaults_never_move_a_word(
  definition: Definition,
  other: Definition,
  words: [Text],
  max_steps: Size,
) {
  require definition.differs_only_in_defaults(other)
  claim if definition.placing(words, max_steps) returns first
      and other.placing(words, max_steps) returns second {
    first == second
  }

  if definition.candidates(words) returns own and other.candidates(words) returns others {
    prove every at in 0..words.size { own.accepts[at] == others.accepts[at] }
  }
}
