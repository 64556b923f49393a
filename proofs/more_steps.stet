// The proof that the budget only decides whether the search finishes. Two runs with different
// budgets are in the same state after each pass of its loop, so they end at the same one.
part of search

pub proof fn more_steps_change_nothing(
  pattern: Pattern,
  accepts: [List<Bool>],
  few: Size,
  more: Size,
) {
  require few <= more
  claim if assign(pattern, accepts, few) is not :out_of_steps {
    identical(assign(pattern, accepts, more), assign(pattern, accepts, few))
  }

  if assign(pattern, accepts, few) is not :out_of_steps {
    passes = assign.given(pattern, accepts, few).passes()
    same_state(pattern, accepts, few, more, passes)

    // So the run with more steps makes just as many passes.
    other = assign.given(pattern, accepts, more).passes()
    if other > passes { reaches_earlier(pattern, accepts, more, passes + 1, other) }
    if other < passes { reaches_earlier(pattern, accepts, more, other + 1, passes) }
  }
}

proof fn same_state(pattern: Pattern, accepts: [List<Bool>], few: Size, more: Size, n: Int) {
  require few <= more, n >= 0, assign.given(pattern, accepts, few).reaches(n)
  claim assign.given(pattern, accepts, more).reaches(n)
    and assign.given(pattern, accepts, more).after(n).trail
      == assign.given(pattern, accepts, few).after(n).trail
    and assign.given(pattern, accepts, more).after(n).rest
      == assign.given(pattern, accepts, few).after(n).rest
    and assign.given(pattern, accepts, more).after(n).slot
      == assign.given(pattern, accepts, few).after(n).slot
    and assign.given(pattern, accepts, more).after(n).furthest
      == assign.given(pattern, accepts, few).after(n).furthest
    and identical(
      assign.given(pattern, accepts, more).after(n).dead_ends,
      assign.given(pattern, accepts, few).after(n).dead_ends,
    )
    and assign.given(pattern, accepts, more).after(n).steps_left
      == assign.given(pattern, accepts, few).after(n).steps_left + more - few

  if n > 0 { same_state(pattern, accepts, few, more, n - 1) }
}

proof fn reaches_earlier(
  pattern: Pattern,
  accepts: [List<Bool>],
  steps: Size,
  earlier: Int,
  n: Int,
) {
  require 0 <= earlier <= n, assign.given(pattern, accepts, steps).reaches(n)
  claim assign.given(pattern, accepts, steps).reaches(earlier)

  if earlier < n { reaches_earlier(pattern, accepts, steps, earlier, n - 1) }
}
