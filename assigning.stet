// Gives each word its place, or says why that can't be done.
part of shorthand

import ./meaning { gets_to, solves }
import ./proofs/limits { stays_within_limits }
import ./search { Candidates, NoFit }

// Returns the place of each word.
fn Definition.assign(self, words: [Text], max_steps: Size) -> List<Place> {
  claim if succeeds { @is_best(result, words) and @is_within_limits(result) }
  claim if fails Mismatch(mismatch) { @nothing_fits(words) and @is_true_of(mismatch, words) }
  claim if @has_unknown(words) { fails Mismatch }
  claim if fails OutOfSteps(_) { max_steps < @steps_to_try_everything(words) }

  candidates = @candidates(words)
  prove every places: List<Place> {
    @is_valid(places, words) == solves(places, @grammar.pattern, candidates, 0)
  }

  prove every at, row in candidates.accepts { row.has(true) == not @is_unknown(words[at]) }

  // A misspelled word is the usual mistake, and takes no search to find.
  if candidates.accepts.find_where(row => not row.has(true)) is some(index) {
    fail Mismatch.unknown_word(Word { index, text: words[index] })
  }

  match take search.assign(@grammar.pattern, candidates, max_steps) {
    :found(assignment) => {
      proof stays_within_limits(
        @grammar.scope,
        @grammar.pattern,
        @grammar.slots,
        assignment,
        0,
        words.size,
      )
      assignment
    }
    :no_fit(no_fit) => {
      prove every places: List<Place> {
        if no_fit.placed < words.size and @could_start(places, words, no_fit.placed + 1) {
          gets_to(places, @grammar.pattern, candidates, 0, no_fit.placed + 1)
        }
      }

      fail @explain(words, no_fit)
    }
    :out_of_steps => fail OutOfSteps { max_steps }
  }
}

fn Definition.candidates(self, words: [Text]) -> Candidates {
  Candidates {
    accepts: words.map(word => @grammar.slots.map(slot => slot.accepts(word, @grammar.separators))),
    depths: @grammar.slots.map(slot => slot.depth),
  }
}

fn Definition.explain(self, words: [Text], no_fit: NoFit) -> Mismatch {
  if words.get(no_fit.placed) is some(text) {
    return :misplaced_word(Word { index: no_fit.placed, text })
  }

  :too_few_words(@labels(no_fit.next_slots))
}

// Returns what the slots are called, in the order they were declared.
fn Definition.labels(self, indexes: Set<Size>) -> List<Text> {
  claim every label in result { result.count(other => other == label) == 1 }
  claim every index, slot in @grammar.slots {
    if indexes.has(index) {
      any label in result { slot.is_called(label) }
    }
  }

  var labels = Set<Text>()
  for index, slot in @grammar.slots {
    invariant every done in 0..index {
      if indexes.has(done) {
        any label in labels { @grammar.slots[done].is_called(label) }
      }
    }

    if indexes.has(index) { labels.add(slot.label()) }
  }

  labels.keys()
}
