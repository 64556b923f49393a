import ./pattern_helpers { one, rounds }

fn Pattern.after_all(self, slots: [Size]) -> Pattern {
  var rest = self
  for slot in slots { rest = rest.after(Place { slot }) }
  rest
}

fn Pattern.allows(self, slots: [Size]) -> Bool { @after_all(slots).can_end() }

test "a sequence keeps its order, and may skip an optional part" {
  pattern = Pattern.then(optional(one(0)), one(1))
  expect pattern.allows([0, 1]) and pattern.allows([1])
  expect not pattern.allows([1, 0]) and not pattern.allows([0]) and not pattern.allows([])
}

test "alternatives exclude each other" {
  pattern = Pattern.either(one(0), one(1))
  expect pattern.allows([0]) and pattern.allows([1])
  expect not pattern.allows([0, 1]) and not pattern.allows([])
}

test "all_of needs each part once, in any order" {
  pattern = Pattern.all_of([one(0), one(1), optional(one(2))])
  expect pattern.allows([1, 0]) and pattern.allows([0, 2, 1])
  expect not pattern.allows([0, 2]) and not pattern.allows([0, 1, 0])
}

test "some_of needs at least one part" {
  pattern = Pattern.some_of([one(0), one(1), one(2)])
  expect pattern.allows([2]) and pattern.allows([2, 0, 1])
  expect not pattern.allows([]) and not pattern.allows([2, 2])
}

test "a part's words stay together" {
  pattern = Pattern.some_of([:some_of([one(0), one(1)]), one(2)])
  expect pattern.allows([2, 1, 0]) and not pattern.allows([0, 2, 1])
}

test "a slot takes as many words as its count says" {
  size = each(0..6)
  slots = List.filled(size, Size(0))
  expect Pattern.slot(0, Count { min: 2, max: 4 }).allows(slots) == (2 <= size <= 4)
  expect Pattern.slot(0, Count { min: 2, max: none }).allows(slots) == (2 <= size)
}

test "what remains doesn't depend on the order in which slots were filled" {
  pattern = Pattern.some_of([one(0), one(1), one(2)])
  expect pattern.after_all([0, 1]) == pattern.after_all([1, 0])
}

// Each word is given as its slot, and the number of rounds that it continues.
fn Pattern.allows_places(self, places: [(Size, Size)]) -> Bool {
  var rest = self
  for (slot, continued) in places { rest = rest.after(Place { slot, continued }) }
  rest.can_end()
}

test "a group has as many rounds as its count says, and none is empty" {
  size = each(0..6)
  slots = List.filled(size, Size(0))
  expect rounds(optional(one(0)), 2, 4).allows(slots) == (2 <= size <= 4)
  expect rounds(optional(one(0)), 0, none).allows(slots)
}

test "each round fits the group's contents afresh" {
  pairs = rounds(:then(one(0), one(1)), 1, none)
  expect pairs.allows_places([(0, 0), (1, 1), (0, 0), (1, 1)])
  expect not pairs.allows_places([(0, 0), (1, 0)])
  expect not pairs.allows_places([(0, 0), (1, 1), (0, 1), (1, 1)])
}

test "a comma stands between each two rounds, and nowhere else" {
  list = rounds(one(0), 0, none, comma: 1)
  expect list.allows([]) and list.allows([0]) and list.allows([0, 1, 0])
  expect not list.allows([0, 0]) and not list.allows([0, 1]) and not list.allows([1, 0])
  expect not list.allows([0, 1, 1, 0])
}

test "an inner group is counted afresh in each outer round" {
  nested = rounds(rounds(one(0), 2, 2, depth: 1), 1, none)
  expect nested.allows_places([(0, 0), (0, 1), (0, 0), (0, 1)])
  expect not nested.allows_places([(0, 0), (0, 0)])
  expect not nested.allows_places([(0, 0), (0, 1), (0, 1)])
}

fn Pattern.parts(self) -> List<Pattern> {
  match self {
    :impossible | :empty | :slot(_, _) => []
    :then(first, second) | :either(first, second) => [first, second]
    :all_of(items) | :some_of(items) => items
    :rounds(inner, _) | :in_round(inner, _) => [inner]
    :shared(inner) => [inner.value]
  }
}

// The notation has no way to write an impossible part. Nor can it put a round that's already under
// way in a group's contents, where one word would have to both start a round and continue it.
fn Pattern.has_impossible_part(self) -> Bool {
  if self is :rounds(contents, _) and contents.has_open_round() { return true }
  @parts().any(part => part is :impossible or part.has_impossible_part())
}

fn Pattern.has_open_round(self) -> Bool {
  self is :in_round(_, _) or @parts().any(part => part.has_open_round())
}

// How deeply its groups are nested, which is the most rounds that a word could continue.
fn Pattern.nesting(self) -> Int {
  inner = @parts().map(part => part.nesting()).max() else 0
  if self is :rounds(_, _) | :in_round(_, _) { inner + 1 } else { inner }
}

// Gives each group of a drawn pattern the depth that it's really at, as the notation does.
fn Pattern.at_depth(self, depth: Size) -> Pattern {
  match self {
    :impossible | :empty | :slot(_, _) => self
    :then(first, second) => :then(first.at_depth(depth), second.at_depth(depth))
    :either(first, second) => :either(first.at_depth(depth), second.at_depth(depth))
    :all_of(parts) => :all_of(parts.map(part => part.at_depth(depth)))
    :some_of(parts) => :some_of(parts.map(part => part.at_depth(depth)))
    :rounds(contents, drawn) =>
      :rounds(contents.at_depth(depth + 1), Box.of(Rounds { ..drawn.value, depth }))
    :in_round(rest, _) => :in_round(rest.at_depth(depth + 1), depth)
    :shared(inner) => :shared(Frozen.of(inner.at_depth(depth)))
  }
}

test "the next slots are the ones that leave something possible" (drawn: Pattern) {
  set_time_limit(120s)
  pattern = drawn.at_depth(0)
  next = pattern.next_slots()
  nesting = pattern.nesting()
  has_impossible_part = pattern.has_impossible_part()
  for slot in Set.of(next + List.filled_by(4, slot => Size(slot))) {
    rests = List.filled_by(nesting + 1, continued => pattern.after(Place { slot, continued }))
    is_possible = rests.any(rest => rest is not :impossible)
    if has_impossible_part {
      expect next.has(slot) or not is_possible
    } else {
      expect next.has(slot) == is_possible and not rests.any(rest => rest.has_impossible_part())
    }
  }
}

test "a pattern covers one that only has narrower counts" {
  wide = rounds(one(0), 1, each(5, 9))
  expect wide.covers(rounds(one(0), each(1, 2), 5)) and rounds(one(0), 1, none).covers(wide)
  expect not wide.covers(
    each(
      rounds(one(0), 0, 5),
      rounds(one(0), 1, none),
      rounds(one(1), 1, 5),
      rounds(one(0), 1, 5, comma: 1),
    )
  )
}

test "every pattern covers itself" (pattern: Pattern) { expect pattern.covers(pattern) }
