// What a right answer is, for the claims on `parse` and `parse_words` to refer to. None of this is
// compiled. An assignment has the place of each word.
part of shorthand

import ./meaning { every_try, fits, place_count, wins_tie }
import ./pattern { Place }
import ./reporting { reports }
import ./scope { Span }

// Each word is in a slot that accepts it, and together they make up the definition's pattern.
spec fn Definition.is_valid(self, assignment: [Place], words: [Text]) -> Bool {
  assignment.size == words.size
    and (every at, place in assignment { @suits(place, words[at]) })
    and fits(@grammar.pattern, assignment, 0, words.size)
}

spec fn Definition.suits(self, place: Place, word: Str) -> Bool {
  slot = @grammar.slots.get(place.slot) else return false
  slot.should_accept(word, @grammar.separators) and place.continued <= slot.depth
}

pub spec fn Definition.steps_to_try_everything(self, words: [Text]) -> Int {
  every_try(place_count(@grammar.slots.map(slot => slot.depth)), words.size)
}

pub spec fn Definition.nothing_fits(self, words: [Text]) -> Bool {
  every assignment: List<Place> { not @is_valid(assignment, words) }
}

// What the mismatch says about the words is so.
pub spec fn Definition.is_true_of(self, mismatch: Mismatch, words: [Text]) -> Bool {
  match mismatch {
    :unclosed(_) => false  // Words that are already split are never looked at for quotes.
    :unknown_word(word) =>
      is_among(word, words) and @is_unknown(word.text) and not @has_unknown(words[..word.index])
    :misplaced_word(word) => is_among(word, words)
      and not @has_unknown(words)
      and every assignment: List<Place> { not @could_start(assignment, words, word.index + 1) }
    :too_few_words(labels) => not @has_unknown(words)
      and (every label in labels { labels.count(other => other == label) == 1 })
      and every index, slot in @grammar.slots {
        if @could_come_next(index, words) {
          any label in labels { slot.is_called(label) }
        }
      }
  }
}

spec fn is_among(word: Word, words: [Text]) -> Bool {
  word.index < words.size and words[word.index] == word.text
}

spec fn Definition.is_unknown(self, word: Str) -> Bool {
  every slot in @grammar.slots { not slot.should_accept(word, @grammar.separators) }
}

pub spec fn Definition.has_unknown(self, words: [Text]) -> Bool {
  any word in words { @is_unknown(word) }
}

// The assignment makes up the definition's pattern, and suits the first `count` words. It may be
// for a value that goes on in any other way.
spec fn Definition.could_start(self, assignment: [Place], words: [Text], count: Int) -> Bool {
  count <= min(assignment.size, words.size)
    and (every at in 0..count { @suits(assignment[at], words[at]) })
    and fits(@grammar.pattern, assignment, 0, assignment.size)
}

// Some way of placing all of the words gives one more to the slot at `index`.
spec fn Definition.could_come_next(self, index: Int, words: [Text]) -> Bool {
  any assignment: List<Place> {
    @could_start(assignment, words, words.size)
      and words.size < assignment.size
      and assignment[words.size].slot == index
  }
}

spec fn Definition.is_best(self, assignment: [Place], words: [Text]) -> Bool {
  @is_valid(assignment, words) and every other: List<Place> {
    if @is_valid(other, words) { wins_tie(assignment, other) }
  }
}

// No slot or group is used more or less often than it allows, in the value or in any round.
spec fn Definition.is_within_limits(self, assignment: [Place]) -> Bool {
  @grammar.scope.is_within_limits(@grammar.slots, assignment, 0, assignment.size)
}

pub spec fn Definition.is_answer(self, record: Record, words: [Text]) -> Bool {
  any assignment: List<Place> {
    @is_best(assignment, words)
      and @is_within_limits(assignment)
      and reports(
        @grammar,
        record,
        @grammar.scope,
        assignment,
        words,
        Span { from: 0, to: words.size },
        [],
      )
  }
}
