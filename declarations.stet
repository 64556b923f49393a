// The slots and groups that a definition has declared so far, and the scopes that they make.
// Nothing here knows how they're written.
import ./pattern { Count, Pattern, Rounds }
import ./proofs/limits { declares, has_member }
import ./scope { Address, NamedGroup, Scope, later_slots_change_nothing }
import ./slot { Slot, has_distinct_names, have_labels }

pub type Declarations {
  pub readonly slots: List<Slot> = [],
  pub readonly scope: Scope = Scope {},  // The innermost one that's open.
  pub readonly names: Set<Text> = Set(),
  pub readonly addresses: Map<Text, Address> = Map(),
}
  claim has_distinct_names(@slots) and have_labels(@slots)
  claim every slot in @slots {
    if slot.name is some(name) { @names.has(name) } else { slot.default is none }
  }

  claim @scope.is_sound(@slots) and @scope.end == @slots.size
  claim every group in @scope.groups { @names.has(group.name) }
  claim every name, address in @addresses {
    address.slot < @slots.size and @slots[address.slot].name == name
  }

pub fn Declarations.new() -> Declarations { Declarations {} }

// Returns what kind of thing has this name, or none if it's free.
pub fn Declarations.owner_of(self, name: Str) -> Text? {
  if not @names.has(name) { return none }
  if @addresses.has(name) { "slot" } else { "group" }
}

// A name is taken as soon as it's read, before the rest of its slot or group is known.
pub fn Declarations.add_name(edit self, name: Str) { @names.add(name) }

// Returns the slot's pattern.
internal fn Declarations.add_slot(edit self, take slot: Slot) -> Pattern {
  proved require @can_add(slot)
  claim result == :slot((old self).slots.size, (old slot).count) and @has_added([result], old self)
  claim (old slot).count.is_limited() or @scope.members == old @scope.members

  pattern = Pattern.slot(@slots.size, slot.count)
  @scope.members = proof_only(@scope.members + if slot.count.is_limited() { [pattern] } else { [] })
  if slot.name is some(name) {
    @addresses[name] = Address {
      slot: @slots.size,
      depth: slot.depth,
      field: @scope.named_slots.size,
    }

    @scope.named_slots.push(@slots.size)
  }

  @slots.push(slot)
  proof later_slots_change_nothing((old self).scope, (old self).slots, @slots)
  @scope.end = @slots.size
  pattern
}

// Starts the scope of a named group. Returns the one around it, for `close_group`.
pub fn Declarations.open_group(edit self) -> Scope {
  inside = Scope { first: @slots.size, end: @slots.size, depth: @scope.depth + 1 }
  replace(edit @scope, inside)
}

// Makes the open scope a group of the one `outside` it, and returns the group's pattern.
internal fn Declarations.close_group(
  edit self,
  take outside: Scope,
  name: Str,
  take contents: Pattern,
  count: Count,
  has_commas: Bool,
) -> Pattern {
  proved require @can_close(outside, name, contents)

  depth = outside.depth
  comma: Size? = if has_commas { @slots.size } else { none }
  pattern = Pattern.rounds(contents, Box.of(Rounds { count, depth, comma }))

  inside = replace(edit @scope, outside)
  fields_before = @scope.named_slots.size
  @scope.add_group(NamedGroup { name, count, fields_before, inside, pattern: proof_only(pattern) })

  // A # declares a bare ',' where it stands, which also makes the comma a separator.
  if has_commas {
    _ = @add_slot(Slot {
      name: none,
      types: [:keyword(",")],
      count: Count { min: 0, max: none },
      depth,
    })
  }

  pattern
}

// The rest of this file is for the proof.

// It's in the same scope as `before`, and the parts have just what it has declared since then.
pub spec fn Declarations.has_added(self, parts: [Pattern], before: Declarations) -> Bool {
  @scope.first == before.scope.first
    and @scope.depth == before.scope.depth
    and before.slots.is_prefix_of(@slots)
    and (every name in before.names { @names.has(name) })
    and declares(parts, before.slots.size, @slots.size)
    and every member in @scope.members {
      before.scope.members.has(member) or any part in parts { has_member(part, member) }
    }
}

pub spec fn Declarations.can_add(self, slot: Slot) -> Bool {
  slot.depth == @scope.depth
    and if slot.name is some(name) {
      @names.has(name)
        and (every other in @slots { other.name != name })
        and every group in @scope.groups { group.name != name }
    } else {
      slot.types is [:keyword(_)] and slot.default is none
    }
}

// The open scope holds just the contents, and nothing `outside` it has the group's name.
pub spec fn Declarations.can_close(self, outside: Scope, name: Str, contents: Pattern) -> Bool {
  outside.is_sound(@slots)
    and @scope.first == outside.end
    and @scope.depth == outside.depth + 1
    and @scope.describes(contents)
    and @names.has(name)
    and (every group in outside.groups { @names.has(group.name) and group.name != name })
    and every index, slot in @slots {
      if index < outside.end { slot.name != name }
    }
}
