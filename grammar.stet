// A finished definition. Its defaults are only checked here, since one may have a separator or
// follow a slot that's declared after it.
import ./declarations { Declarations }
import ./pattern { Pattern }
import ./scope { Address, Scope, leader_of }
import ./slot { Slot, has_distinct_names, have_labels }

// The pattern refers to the slots by their positions, which are in the order they were declared.
pub type Grammar {
  pub readonly pattern: Pattern,
  pub readonly slots: List<Slot>,
  pub readonly scope: Scope,
  pub readonly addresses: Map<Text, Address>,
  pub readonly separators: List<u8>,
}
  claim @scope.first == @scope.depth == 0 and @scope.end == @slots.size
  claim @scope.is_sound(@slots) and @scope.describes(@pattern)
  claim has_distinct_names(@slots) and have_labels(@slots)
  claim every byte in @separators { byte is '/' | ',' }
  claim every slot in @slots { slot.could_take_default(@separators) }
  claim every slot in @slots { follows_safely(slot, @slots, @addresses, @separators) }
  claim @scope.has_its_leaders(@slots, @addresses)

// What's wrong with the default of the slot at this position.
pub data WrongDefault { slot: Size, problem: Text }

internal fn Grammar.new(
  take pattern: Pattern,
  take declared: Declarations,
  take separators: List<u8>,
) -> Grammar fails WrongDefault {
  proved require declared.scope.first == declared.scope.depth == 0
  proved require declared.scope.describes(pattern), agree_on_types(declared.slots)
  proved require every byte in separators { byte is '/' | ',' }

  check_fixed_defaults(declared, separators)
  check_followers(declared, declared.scope, [], separators)
  Grammar {
    pattern,
    slots: declared.slots,
    scope: declared.scope,
    addresses: declared.addresses,
    separators,
  }
}

fn check_fixed_defaults(declared: Declarations, separators: [u8]) {
  claim succeeds == every slot in declared.slots { slot.could_take_default(separators) }

  for index, slot in declared.slots {
    if slot.problem_with_default(separators) is some(problem) {
      fail WrongDefault { slot: index, problem }
    }
  }
}

// `around` has the named slots of each scope around this one, from the outermost in.
fn check_followers(declared: Declarations, scope: Scope, around: [[Size]], separators: [u8]) {
  proved require scope.is_sound(declared.slots), around.size == scope.depth
  proved require agree_on_types(declared.slots)
  claim if succeeds {
    scope.has_its_leaders(declared.slots, declared.addresses)
      and every index in scope.first..scope.end { is_checked(declared, index, around, separators) }
  }

  in_reach = around + [scope.named_slots[..]]
  for at, index in scope.named_slots {
    invariant every done in scope.named_slots[..at] {
      is_checked(declared, done, in_reach, separators)
        and follows_within(declared, done, in_reach.size)
    }

    check_follower(declared, index, in_reach, separators)
  }

  for at, group in scope.groups {
    invariant every done in scope.groups[..at] {
      done.inside.has_its_leaders(declared.slots, declared.addresses)
        and every index in done.inside.first..done.inside.end {
          is_checked(declared, index, in_reach, separators)
        }
    }

    check_followers(declared, group.inside, in_reach, separators)
  }
}

fn check_follower(declared: Declarations, index: Size, in_reach: [[Size]], separators: [u8]) {
  proved require agree_on_types(declared.slots)
  claim if succeeds {
    is_checked(declared, index, in_reach, separators)
      and follows_within(declared, index, in_reach.size)
  }

  some(:follows(name)) = declared.slots[index].default else return
  leader = declared.addresses.get(name) else {
    if declared.names.has(name) {
      fail WrongDefault { slot: index, problem: "{name} is a group, and not a slot" }
    }

    fail WrongDefault { slot: index, problem: "there's no slot named {name}" }
  }

  if leader.slot == index {
    fail WrongDefault { slot: index, problem: "a slot can't follow itself" }
  }

  // From outside a group, nothing would say which of its rounds to follow.
  if in_reach.get(leader.depth)?.get(leader.field) != leader.slot {
    fail WrongDefault { slot: index, problem: "{name} is in a named group that this slot isn't in" }
  }

  if declared.slots[index].problem_with_following(declared.slots[leader.slot], separators)
      is some(problem) {
    fail WrongDefault { slot: index, problem }
  }
}

// The rest of this file is for the proof.

pub spec fn agree_on_types(slots: [Slot]) -> Bool {
  every slot in slots {
    every other in slots { slot.agrees_on_types(other) }
  }
}

// If the slot follows a name, that's a slot's, and this one could hold whatever that one could.
pub spec fn follows_safely(
  slot: Slot,
  slots: [Slot],
  addresses: Map<Text, Address>,
  separators: [u8],
) -> Bool {
  some(:follows(name)) = slot.default else return true
  addresses.get(name) is some(address)
    and slots.get(address.slot) is some(leader)
    and leader.name == name
    and slot.can_follow(leader, separators)
}

// If the slot's leader is no deeper than these scopes, it's in one of them.
spec fn is_checked(declared: Declarations, index: Int, scopes: [[Size]], separators: [u8]) -> Bool {
  slot = declared.slots.get(index) else return false
  follows_safely(slot, declared.slots, declared.addresses, separators)
    and if leader_of(slot, declared.addresses) is some(leader) and leader.depth < scopes.size {
      scopes[leader.depth].get(leader.field) == leader.slot
    }
}

spec fn follows_within(declared: Declarations, index: Int, depth: Int) -> Bool {
  slot = declared.slots.get(index) else return false
  if leader_of(slot, declared.addresses) is some(leader) { leader.depth < depth } else { true }
}
