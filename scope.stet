// Which slots and groups belong to which record.
import ./proofs/limits { declares, has_member }
import ./meaning { allows }
import ./pattern { Count, Pattern, Place }
import ./slot { Slot }

// The whole definition, or the inside of a named group, with `depth` named groups around it. It
// declares the slots in first..end. `named_slots` and `groups` leave out what's inside its groups.
pub data Scope {
  first: Size = 0,
  end: Size = 0,
  depth: Size = 0,
  named_slots: List<Size> = [],
  groups: List<NamedGroup> = [],
  // The patterns of its own groups, and of those of its own slots that have a limit.
  members: ProofOnly<List<Pattern>> = proof_only([]),
}

// `fields_before` is how many named slots the scope around it declares first.
pub data NamedGroup {
  name: Text,
  count: Count,
  fields_before: Size,
  inside: Scope,
  pattern: ProofOnly<Pattern>,
}

// Where a named slot's field is: at position `field`, in a record with `depth` records around it.
pub data Address { slot: Size, depth: Size, field: Size }

// The words in from..to.
pub data Span { from: Size, to: Size }

pub fn Scope.add_group(edit self, take group: NamedGroup) {
  claim every slots: List<Slot> {
    if (old self).is_sound(slots) and (old self).can_add(old group, slots) { @is_sound(slots) }
  }

  @end = group.inside.end
  @members = proof_only(@members + [group.pattern])
  @groups.push(group)
}

// Returns the group's rounds, among the words of the record that has it.
internal fn NamedGroup.rounds(self, places: [Place], span: Span) -> List<Span> {
  require span.from <= span.to <= places.size
  proved require @is_unbroken(places, span.from, span.to)
  claim @has_rounds(result, places, span.from, span.to)
  claim result.size == @round_count(places, span.from, span.to)
  claim never panics

  var rounds = List<Span>()
  for at in span.from..span.to {
    // The rounds so far are those of the words so far.
    invariant @has_rounds(rounds, places, span.from, at)

    if not @inside.first <= places[at].slot < @inside.end { continue }
    if places[at].continued < @inside.depth {
      rounds.push(Span { from: at, to: at + 1 })
    } else {
      rounds[rounds.size - 1].to = at + 1
    }
  }

  rounds
}

// The rest of this file is for the claims.

pub spec fn NamedGroup.has(self, place: Place) -> Bool { @inside.first <= place.slot < @inside.end }

pub spec fn NamedGroup.is_started_by(self, place: Place) -> Bool {
  @has(place) and place.continued < @inside.depth
}

pub spec fn NamedGroup.is_continued_by(self, place: Place) -> Bool {
  @has(place) and place.continued >= @inside.depth
}

// The words in start..end are the whole of a round, in a record whose words end at `to`.
pub spec fn NamedGroup.has_round(self, start: Int, end: Int, places: [Place], to: Int) -> Bool {
  0 <= start < end <= to <= places.size
    and @is_started_by(places[start])
    and (every at in start + 1..end { @is_continued_by(places[at]) })
    and (end == to or not @is_continued_by(places[end]))
}

// Each of the group's words in from..to is in just one of these rounds, and they're in order.
pub spec fn NamedGroup.has_rounds(
  self,
  rounds: [Span],
  places: [Place],
  from: Int,
  to: Int,
) -> Bool {
  0 <= from <= to <= places.size
    and (every index, round in rounds {
      from <= round.from
        and @has_round(round.from, round.to, places, to)
        and every earlier in 0..index { rounds[earlier].to <= round.from }
    })
    and every at in from..to {
      if @has(places[at]) {
        any round in rounds { round.from <= at < round.to }
      }
    }
}

// A word only continues a round if the word before it is in the group.
pub spec fn NamedGroup.is_unbroken(self, places: [Place], from: Int, to: Int) -> Bool {
  0 <= from <= to <= places.size and every at in from..to {
    if @is_continued_by(places[at]) { at > from and @has(places[at - 1]) }
  }
}

pub spec fn NamedGroup.round_count(self, places: [Place], from: Int, to: Int) -> Int {
  if not 0 <= from <= to <= places.size { return 0 }
  places[from..to].count(place => @is_started_by(place))
}

pub spec fn uses_of(index: Size, places: [Place], from: Int, to: Int) -> Int {
  if not 0 <= from <= to <= places.size { return 0 }
  places[from..to].count(place => place.slot == index)
}

// A count doesn't apply to a part of an alternative that wasn't chosen.
pub spec fn is_unused_or_allowed(count: Count, number: Int) -> Bool {
  number == 0 or allows(count, number)
}

// In the words of one record, and in each round inside it, every slot has as many words and every
// group as many rounds as it allows. This looks at their counts, and not at the pattern.
pub spec fn Scope.is_within_limits(
  self,
  slots: [Slot],
  places: [Place],
  from: Int,
  to: Int,
) -> Bool {
  (every index, slot in slots {
    if @owns(index) {
      is_unused_or_allowed(slot.count, uses_of(index, places, from, to))
    }
  }) and every group in @groups { group.is_within_limits(slots, places, from, to) }
}

pub spec fn NamedGroup.is_within_limits(
  self,
  slots: [Slot],
  places: [Place],
  from: Int,
  to: Int,
) -> Bool {
  @is_unbroken(places, from, to)
    and is_unused_or_allowed(@count, @round_count(places, from, to))
    and every start in from..to {
      every end in start..=to {
        if @has_round(start, end, places, to) {
          @inside.is_within_limits(slots, places, start, end)
        }
      }
    }
}

// The slot is in this scope, and not inside one of its groups.
pub spec fn Scope.owns(self, index: Int) -> Bool {
  @first <= index < @end
    and every group in @groups { not group.inside.first <= index < group.inside.end }
}

// The scope agrees with the slots, and so does each one inside it.
pub spec fn Scope.is_sound(self, slots: [Slot]) -> Bool {
  @first <= @end <= slots.size
    and @lists_its_names(slots)
    and (every index, slot in slots {
      if @owns(index) {
        slot.depth == @depth
          and if slot.count.is_limited() { @members.has(:slot(index, slot.count)) }
      }
    })
    and every group in @groups {
      @first <= group.inside.first
        and group.inside.end <= @end
        and group.inside.depth == @depth + 1
        and @members.has(group.pattern)
        and group.is_sound(slots)
    }
}

pub spec fn NamedGroup.is_sound(self, slots: [Slot]) -> Bool {
  @pattern is :rounds(contents, rounds)
    and rounds.count == @count
    and rounds.depth + 1 == @inside.depth
    and (rounds.comma is none or rounds.comma == @inside.end)
    and @inside.describes(contents)
    and @inside.is_sound(slots)
}

// It lists just its own named slots, in order, and each of its groups has a name to itself.
pub spec fn Scope.lists_its_names(self, slots: [Slot]) -> Bool {
  (every at, index in @named_slots {
    index < slots.size
      and @owns(index)
      and slots[index].name is not none
      and every earlier in 0..at { @named_slots[earlier] < index }
  })
    and (every index, slot in slots {
      if @owns(index) and slot.name is not none { @named_slots.has(index) }
    })
    and every at, group in @groups {
      (every earlier in 0..at { @groups[earlier].name != group.name })
        and every index in @named_slots { slots[index].name != group.name }
    }
}

// Where the slot that this one follows is.
pub spec fn leader_of(slot: Slot, addresses: Map<Text, Address>) -> Address? {
  if slot.default is some(:follows(name)) { addresses.get(name) } else { none }
}

// Each slot only follows one in its own record or one around it, and has the right address for it.
pub spec fn Scope.has_its_leaders(self, slots: [Slot], addresses: Map<Text, Address>) -> Bool {
  (every index, slot in slots {
    if @first <= index < @end and leader_of(slot, addresses) is some(leader) {
      (if @owns(index) { leader.depth <= @depth })
        and if leader.depth == @depth { @named_slots.get(leader.field) == leader.slot }
    }
  }) and every group in @groups { group.inside.has_its_leaders(slots, addresses) }
}

pub spec fn Scope.can_add(self, group: NamedGroup, slots: [Slot]) -> Bool {
  group.is_sound(slots)
    and group.inside.first == @end
    and group.inside.depth == @depth + 1
    and (every other in @groups { other.name != group.name })
    and every index, slot in slots {
      if index < @end { slot.name != group.name }
    }
}

pub spec fn Scope.describes(self, pattern: Pattern) -> Bool {
  declares([pattern], @first, @end) and every member in @members { has_member(pattern, member) }
}

pub proof fn later_slots_change_nothing(scope: Scope, slots: [Slot], more: [Slot]) {
  require scope.is_sound(slots), slots.is_prefix_of(more)
  claim scope.is_sound(more)

  prove every group in scope.groups { group.is_sound(more) } by {
    later_slots_change_nothing(group.inside, slots, more)
  }
}
