// Fills in the defaults that follow another slot, once every word has its place.
part proofs/followers

import ./chains { Links, after, chain_ends, leads_to }
import ./grammar { Grammar }
import ./record { Field }
import ./scope { Address, Scope, leader_of }
import ./slot { Slot }

// A record whose rounds are being built, and what it shares with them. If each round had its own
// copy of the words that it follows, memory would grow with the square of the value's length.
pub data Enclosing {
  fields: List<Frozen<Field>>,
  // Where each field's words first came from, if that's a record further out.
  origins: List<Address?>,
  // The fields that rounds have made from this record's words, by the position of the field that
  // has those, and the slot that follows it.
  followers: Map<(Size, Size), Frozen<Field>> = Map(),
}

// Where a field's words come from.
type Source =
  | own             // They're written, or its fixed default, or it has none.
  | sibling(Size)   // It follows the field at this position in its own record.
  | outer(Address)  // It follows a field further out, whose words first came from this one.

// `fields` are one record's, with their written words and fixed defaults. `enclosing` has the
// records around it, from the outermost in. Returns the record's `origins`.
internal fn fill_followers(
  edit fields: List<Frozen<Field>>,
  edit enclosing: List<Enclosing>,
  scope: Scope,
  grammar: Grammar,
) -> List<Address?> {
  proved require scope.is_sound(grammar.slots),
    scope.has_its_leaders(grammar.slots, grammar.addresses)
  proved require has_outer_leaders(fields_of(enclosing), scope, grammar),
    suit_their_slots(fields, scope, grammar)
  proved require share_rightly(enclosing, grammar)
  proved require every at, index in scope.named_slots {
    if is_following(fields[at], grammar.slots[index]) { fields[at].words.size == 0 }
  }

  spec around = fields_of(old enclosing)
  claim only_fills_followers(fields, old fields, scope, grammar)
  claim follow_their_leaders(fields, around, scope, grammar.slots)
  claim still_enclose(enclosing, around, grammar) and are_origins_of(fields, result, around)
  claim never panics

  if not scope.named_slots.any(index => grammar.slots[index].default is some(:follows(_))) {
    return []
  }

  sources = List.filled_by(fields.size, at => source_of(at, fields[at], enclosing, scope, grammar))
  prove are_sources(sources, fields, around, scope, grammar)

  // A leader in this record may be waiting for its own words, so each chain is walked to its end.
  next = sources.map(source => source.sibling_at())
  prove are_safe(next, scope, grammar)
  ends = chain_ends(next)
  for at, end in ends {
    invariant only_fills_followers(fields, old fields, scope, grammar)
    invariant still_enclose(enclosing, around, grammar)
    invariant every item, field in fields {
      if item < at and ends[item] is some(last) {
        field.words == words_of(last, sources, old fields, around)
      } else {
        field.words == (old fields)[item].words
      }
    }

    last = end else continue
    index = scope.named_slots[at]
    proof takes_the_words_of_its_end(at, last, next, sources, old fields, around, scope, grammar)
    if sources[last] is :outer(origin) {
      fields[at] = shared_follower(index, origin, edit enclosing, grammar)
    } else if last != at {
      prove fields[last].words == (old fields)[last].words
      fields[at] = Frozen.of(grammar.slots[index].default_field(fields[last].words))
    }
  }

  proof ends_give_the_leaders_words(fields, ends, sources, old fields, around, scope, grammar)

  // Only a record's own rounds ask for its origins.
  if scope.groups.is_empty() { return [] }
  ends.map(end => sources[try end].origin())
}

// `field` is at position `at` in a record of this scope.
fn source_of(
  at: Size,
  field: Field,
  enclosing: [Enclosing],
  scope: Scope,
  grammar: Grammar,
) -> Source {
  spec around = fields_of(enclosing)

  proved require scope.is_sound(grammar.slots),
    scope.has_its_leaders(grammar.slots, grammar.addresses)
  proved require has_outer_leaders(around, scope, grammar), share_rightly(enclosing, grammar)
  proved require at < scope.named_slots.size
  claim is_source(result, at, field, around, scope, grammar)
  claim never panics

  if field.is_written { return :own }
  slot = grammar.slots[scope.named_slots[at]]
  some(:follows(name)) = slot.default else return :own
  leader = grammar.addresses.get(name) else panic("a default only follows a slot")
  if leader.depth == enclosing.size { return :sibling(leader.field) }

  origin = enclosing[leader.depth].origin_of(leader)
  spec words = around[leader.depth][leader.field].words
  prove field_at(origin, around) is some(first) and first.words == words
  prove has_field_with_words(around[leader.depth], name, words)
  prove slot.can_follow(grammar.slots[leader.slot], grammar.separators)
  prove grammar.slots[leader.slot].could_hold(words, grammar.separators)
  prove slot.could_hold(words, grammar.separators)
  :outer(origin)
}

fn Source.sibling_at(self) -> Size? {
  if self is :sibling(at) { at } else { none }
}

fn Source.origin(self) -> Address? {
  if self is :outer(origin) { origin } else { none }
}

fn Enclosing.origin_of(self, field: Address) -> Address {
  if @origins.get(field.field) is some(some(origin)) { origin } else { field }
}

// Returns the field of the slot at `index`, when it has the words of the one at `origin`.
fn shared_follower(
  index: Size,
  origin: Address,
  edit enclosing: List<Enclosing>,
  grammar: Grammar,
) -> Frozen<Field> {
  proved require share_rightly(enclosing, grammar)
  proved require field_at(origin, fields_of(enclosing)) is some(first)
    and could_take(index, first, grammar)

  spec around = fields_of(old enclosing)
  claim field_at(origin, around) is some(first) and is_follower_of(first, result, index, grammar)
  claim still_enclose(enclosing, around, grammar)
  claim never panics

  edit outer = enclosing[origin.depth]
  outer.followers.get_or_insert_by(
    (origin.field, index),
    () => Frozen.of(grammar.slots[index].default_field(outer.fields[origin.field].words)),
  )
}

// The rest of this file is for the claims.

pub spec fn is_following(field: Field, slot: Slot) -> Bool {
  not field.is_written and slot.default is some(:follows(_))
}

// A part that's left out has the same words as the slot that it follows, whose field is in the same
// record or one around it.
pub spec fn follow_their_leaders(
  fields: [Frozen<Field>],
  around: [[Frozen<Field>]],
  scope: Scope,
  slots: [Slot],
) -> Bool {
  fields.size == scope.named_slots.size and every at, index in scope.named_slots {
    if not fields[at].is_written and slots.get(index)?.default is some(:follows(name)) {
      has_field_with_words(fields, name, fields[at].words)
        or any outer in around { has_field_with_words(outer, name, fields[at].words) }
    }
  }
}

pub spec fn has_field_with_words(fields: [Frozen<Field>], name: Str, words: [Text]) -> Bool {
  any field in fields { field.name == name and field.words == words }
}

// The slot could have been given the field's words, and its own types give their values.
pub spec fn suits_slot(field: Field, index: Int, grammar: Grammar) -> Bool {
  slot = grammar.slots.get(index) else return false
  slot.name == field.name
    and slot.could_hold(field.words, grammar.separators)
    and slot.reads_as(field.words, field.values)
}

pub spec fn suit_their_slots(fields: [Frozen<Field>], scope: Scope, grammar: Grammar) -> Bool {
  fields.size == scope.named_slots.size
    and every at, index in scope.named_slots { suits_slot(fields[at], index, grammar) }
}

// If a slot in the scope follows one outside it, that one's field is at its address.
pub spec fn has_outer_leaders(around: [[Frozen<Field>]], scope: Scope, grammar: Grammar) -> Bool {
  around.size == scope.depth and every index, slot in grammar.slots {
    if scope.first <= index < scope.end
        and leader_of(slot, grammar.addresses) is some(leader)
        and leader.depth < scope.depth {
      around[leader.depth].get(leader.field) is some(field)
        and suits_slot(field, leader.slot, grammar)
    }
  }
}

spec fn field_at(address: Address, around: [[Frozen<Field>]]) -> Frozen<Field>? {
  (try around.get(address.depth)).get(address.field)
}

// Each field that has an origin has the same words as that.
pub spec fn are_origins_of(
  fields: [Frozen<Field>],
  origins: [Address?],
  around: [[Frozen<Field>]],
) -> Bool {
  origins.size <= fields.size and every at, origin in origins {
    if origin is some(address) {
      field_at(address, around) is some(first) and first.words == fields[at].words
    }
  }
}

pub spec fn fields_of(enclosing: [Enclosing]) -> [[Frozen<Field>]] {
  enclosing.map(record => record.fields[..])
}

// What each record shares is what a round would have made for itself.
pub spec fn share_rightly(enclosing: [Enclosing], grammar: Grammar) -> Bool {
  opaque

  every depth, own in enclosing {
    are_origins_of(own.fields, own.origins, fields_of(enclosing)[..depth])
      and every (at, index), field in own.followers {
        at < own.fields.size and is_follower_of(own.fields[at], field, index, grammar)
      }
  }
}

// The records may have come to share more, but they have the fields that they had.
pub spec fn still_enclose(
  enclosing: [Enclosing],
  around: [[Frozen<Field>]],
  grammar: Grammar,
) -> Bool {
  identical(fields_of(enclosing), around) and share_rightly(enclosing, grammar)
}

spec fn is_follower_of(leader: Field, field: Field, index: Int, grammar: Grammar) -> Bool {
  not field.is_written and field.words == leader.words and suits_slot(field, index, grammar)
}

pub spec fn only_fills_followers(
  fields: [Frozen<Field>],
  before: [Frozen<Field>],
  scope: Scope,
  grammar: Grammar,
) -> Bool {
  suit_their_slots(fields, scope, grammar)
    and before.size == fields.size
    and every at, index in scope.named_slots {
      fields[at].is_written == before[at].is_written
        and (is_following(before[at], grammar.slots[index]) or fields[at].words == before[at].words)
    }
}

spec fn could_take(index: Int, leader: Field, grammar: Grammar) -> Bool {
  grammar.slots.get(index) is some(slot)
    and slot.name is not none
    and slot.could_hold(leader.words, grammar.separators)
}

spec fn are_sources(
  sources: [Source],
  fields: [Frozen<Field>],
  around: [[Frozen<Field>]],
  scope: Scope,
  grammar: Grammar,
) -> Bool {
  sources.size == fields.size == scope.named_slots.size
    and every at, source in sources { is_source(source, at, fields[at], around, scope, grammar) }
}

// A field's words are its own unless it follows, and then the source has its leader's.
spec fn is_source(
  source: Source,
  at: Int,
  field: Field,
  around: [[Frozen<Field>]],
  scope: Scope,
  grammar: Grammar,
) -> Bool {
  slot = slot_at(at, scope, grammar) else return false
  if field.is_written { return source is :own }
  some(:follows(name)) = slot.default else return source is :own
  match source {
    :own => false
    :sibling(to) => slot_at(to, scope, grammar) is some(leader)
      and leader.name == name
      and can_follow(at, to, scope, grammar)
    :outer(origin) => field_at(origin, around) is some(first)
      and slot.could_hold(first.words, grammar.separators)
      and any outer in around { has_field_with_words(outer, name, first.words) }
  }
}

// The words that a chain gets from its last field.
spec fn words_of(
  last: Int,
  sources: [Source],
  fields: [Frozen<Field>],
  around: [[Frozen<Field>]],
) -> [Text] {
  if not 0 <= last < min(sources.size, fields.size) { return [] }
  if sources[last] is :outer(origin) {
    first = field_at(origin, around) else return []
    first.words
  } else {
    fields[last].words
  }
}

spec fn slot_at(field: Int, scope: Scope, grammar: Grammar) -> Slot? {
  grammar.slots.get(try scope.named_slots.get(field))
}

spec fn can_follow(from: Int, to: Int, scope: Scope, grammar: Grammar) -> Bool {
  slot_at(from, scope, grammar) is some(slot)
    and slot_at(to, scope, grammar) is some(leader)
    and slot.can_follow(leader, grammar.separators)
}

spec fn are_safe(next: [Size?], scope: Scope, grammar: Grammar) -> Bool {
  every from, link in next { can_follow(from, link else from, scope, grammar) }
}
