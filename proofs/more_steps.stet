// The proof that the budget only decides whether the search finishes. Two runs with different
// budgets are in the same state after each pass of its loop, so they end at the same one.
part of search

pub proof fn more_steps_change_nothing(
  pattern: Pattern,
  candidates: Candidates,
  few: Size,
  more: Size,
) {
  require few <= more
  claim if assign(pattern, candidates, few) is not :out_of_steps {
    identical(assign(pattern, candidates, more), assign(pattern, candidates, few))
  }

  if assign(pattern, candidates, few) is not :out_of_steps {
    passes = assign.given(pattern, candidates, few).passes()
    same_state(pattern, candidates, few, more, passes)

    // So the run with more steps makes just as many passes.
    other = assign.given(pattern, candidates, more).passes()
    if other > passes {
      reaches_earlier(pattern, candidates, more, passes + 1, other)
    }

    if other < passes {
      reaches_earlier(pattern, candidates, more, other + 1, passes)
    }
  }
}

proof fn same_state(pattern: Pattern, candidates: Candidates, few: Size, more: Size, n: Int) {
  require few <= more, n >= 0, assign.given(pattern, candidates, few).reaches(n)
  claim assign.given(pattern, candidates, more).reaches(n)
    and assign.given(pattern, candidates, more).after(n).trail
      == assign.given(pattern, candidates, few).after(n).trail
    and assign.given(pattern, candidates, more).after(n).ways
      == assign.given(pattern, candidates, few).after(n).ways
    and assign.given(pattern, candidates, more).after(n).slot
      == assign.given(pattern, candidates, few).after(n).slot
    and assign.given(pattern, candidates, more).after(n).furthest
      == assign.given(pattern, candidates, few).after(n).furthest
    and assign.given(pattern, candidates, more).after(n).tries
      == assign.given(pattern, candidates, few).after(n).tries
    and identical(
      assign.given(pattern, candidates, more).after(n).dead_ends,
      assign.given(pattern, candidates, few).after(n).dead_ends,
    )
    and assign.given(pattern, candidates, more).after(n).steps_left
      == assign.given(pattern, candidates, few).after(n).steps_left + more - few

  if n > 0 { same_state(pattern, candidates, few, more, n - 1) }
}

proof fn reaches_earlier(
  pattern: Pattern,
  candidates: Candidates,
  steps: Size,
  earlier: Int,
  n: Int,
) {
  require 0 <= earlier <= n, assign.given(pattern, candidates, steps).reaches(n)
  claim assign.given(pattern, candidates, steps).reaches(earlier)

  if earlier < n { reaches_earlier(pattern, candidates, steps, earlier, n - 1) }
}
