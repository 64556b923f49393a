fn one(slot: Size) -> Pattern { :slot(slot, Count { min: 1, max: 1 }) }

fn Pattern.after_all(self, slots: [Size]) -> Pattern {
  var rest = self
  for slot in slots { rest = rest.after(Place { slot }) }
  rest
}

fn Pattern.allows(self, slots: [Size]) -> Bool { @after_all(slots).can_end() }

test "a sequence keeps its order, and may skip an optional part" {
  pattern = Pattern.then(optional(one(0)), one(1))
  expect pattern.allows([0, 1]) and pattern.allows([1])
  expect not pattern.allows([1, 0]) and not pattern.allows([0]) and not pattern.allows([])
}

test "alternatives exclude each other" {
  pattern = Pattern.either(one(0), one(1))
  expect pattern.allows([0]) and pattern.allows([1])
  expect not pattern.allows([0, 1]) and not pattern.allows([])
}

test "all_of needs each part once, in any order" {
  pattern = Pattern.all_of([one(0), one(1), optional(one(2))])
  expect pattern.allows([1, 0]) and pattern.allows([0, 2, 1])
  expect not pattern.allows([0, 2]) and not pattern.allows([0, 1, 0])
}

test "some_of needs at least one part" {
  pattern = Pattern.some_of([one(0), one(1), one(2)])
  expect pattern.allows([2]) and pattern.allows([2, 0, 1])
  expect not pattern.allows([]) and not pattern.allows([2, 2])
}

test "a part's words stay together" {
  pattern = Pattern.some_of([:some_of([one(0), one(1)]), one(2)])
  expect pattern.allows([2, 1, 0]) and not pattern.allows([0, 2, 1])
}

test "a slot takes as many words as its count says" {
  size = each(0..6)
  slots = List.filled(size, Size(0))
  expect Pattern.slot(0, Count { min: 2, max: 4 }).allows(slots) == (2 <= size <= 4)
  expect Pattern.slot(0, Count { min: 2, max: none }).allows(slots) == (2 <= size)
}

test "what remains doesn't depend on the order in which slots were filled" {
  pattern = Pattern.some_of([one(0), one(1), one(2)])
  expect pattern.after_all([0, 1]) == pattern.after_all([1, 0])
}

// The notation has no way to write an impossible part.
fn Pattern.has_impossible_part(self) -> Bool {
  parts: List<Pattern> = match self {
    :impossible | :empty | :slot(_, _) => []
    :then(first, second) | :either(first, second) => [first, second]
    :all_of(items) | :some_of(items) => items
    :shared(inner) => [inner.value]
  }

  parts.any(part => part is :impossible or part.has_impossible_part())
}

test "the next slots are the ones that leave something possible" (pattern: Pattern) {
  next = pattern.next_slots()
  for slot in next + List.filled_by(4, slot => Size(slot)) {
    rest = pattern.after(Place { slot })
    if pattern.has_impossible_part() {
      expect next.has(slot) or rest is :impossible
    } else {
      expect next.has(slot) == (rest is not :impossible) and not rest.has_impossible_part()
    }
  }
}
