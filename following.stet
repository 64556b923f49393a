// Fills in the defaults that follow another slot, once every word has its place.
import ./chains { Links, after, chain_ends, leads_to }
import ./notation { Grammar }
import ./record { Field }
import ./scope { Address, Scope, leader_of }
import ./slot { Slot }

// What a record shares with the rounds inside it. If each round had its own copy of the words that
// it follows, memory would grow with the square of the value's length.
pub data Shared {
  // Where each field's words first came from, if that's a record further out.
  sources: List<Address?>,
  // The fields that rounds have made from this record's words, by the position of the field that
  // has those, and the slot that follows it.
  followers: Map<(Size, Size), Frozen<Field>> = Map(),
}

// `fields` are one record's, with their written words and fixed defaults. `around` has the finished
// fields of each record around it, from the outermost in. Returns the record's `sources`.
pub fn fill_followers(
  edit fields: List<Frozen<Field>>,
  around: [[Frozen<Field>]],
  edit shared: List<Shared>,
  scope: Scope,
  grammar: Grammar,
) -> List<Address?> {
  proved require scope.is_sound(grammar.slots),
    scope.has_its_leaders(grammar.slots, grammar.addresses)
  proved require has_outer_leaders(around, scope, grammar), suit_their_slots(fields, scope, grammar)
  proved require are_shared_from(around, shared, grammar)
  proved require every at, index in scope.named_slots {
    if is_following(fields[at], grammar.slots[index]) { fields[at].words.size == 0 }
  }

  claim only_fills_followers(fields, old fields, scope, grammar)
  claim follow_their_leaders(fields, around, scope, grammar.slots)
  claim are_shared_from(around, shared, grammar) and are_sources_of(fields, result, around)
  claim never panics

  if not scope.named_slots.any(index => grammar.slots[index].default is :follows(_)) { return [] }

  var next = List<Size?>.filled(fields.size, none)
  var sources = List<Address?>.filled(fields.size, none)
  for at, index in scope.named_slots {
    if fields[at].is_written { continue }
    :follows(name) = grammar.slots[index].default else continue
    leader = grammar.addresses.get(name) else panic("a default only follows a slot")
    if leader.depth == around.size {
      next[at] = leader.field
    } else {
      sources[at] = shared[leader.depth].source_of(leader)
    }
  }

  // A leader in this record may be waiting for its own words, so each field goes to its chain's
  // end.
  for at, end in chain_ends(next) {
    last = end else continue
    index = scope.named_slots[at]
    if sources[last] is some(source) {
      sources[at] = source
      fields[at] = shared_follower(index, source, around, edit shared, grammar)
    } else if last != at {
      fields[at] = Frozen.of(grammar.slots[index].default_field(fields[last].words))
    }
  }

  sources
}

fn Shared.source_of(self, field: Address) -> Address {
  if @sources.get(field.field) is some(some(source)) { source } else { field }
}

// Returns the field of the slot at `index`, when it has the words of the one at `source`.
fn shared_follower(
  index: Size,
  source: Address,
  around: [[Frozen<Field>]],
  edit shared: List<Shared>,
  grammar: Grammar,
) -> Frozen<Field> {
  shared[source.depth].followers.get_or_insert_by(
    (source.field, index),
    () => Frozen.of(grammar.slots[index].default_field(around[source.depth][source.field].words)),
  )
}

// The rest of this file is for the claims.

pub spec fn is_following(field: Field, slot: Slot) -> Bool {
  not field.is_written and slot.default is :follows(_)
}

// A part that's left out has the same words as the slot that it follows, whose field is in the same
// record or one around it.
pub spec fn follow_their_leaders(
  fields: [Frozen<Field>],
  around: [[Frozen<Field>]],
  scope: Scope,
  slots: [Slot],
) -> Bool {
  fields.size == scope.named_slots.size and every at, index in scope.named_slots {
    if not fields[at].is_written and slots.get(index)?.default is some(:follows(name)) {
      has_field(fields, name, fields[at].words)
        or any outer in around { has_field(outer, name, fields[at].words) }
    }
  }
}

pub spec fn has_field(fields: [Frozen<Field>], name: Str, words: [Text]) -> Bool {
  any field in fields { field.name == name and field.words == words }
}

// The slot could have been given the field's words, and its own types give their values.
pub spec fn suits_slot(field: Field, index: Int, grammar: Grammar) -> Bool {
  slot = grammar.slots.get(index) else return false
  slot.name == field.name
    and slot.could_hold(field.words, grammar.separators)
    and field.values.size == field.words.size
    and every at, value in field.values { identical(some(value), slot.read(field.words[at])) }
}

pub spec fn suit_their_slots(fields: [Frozen<Field>], scope: Scope, grammar: Grammar) -> Bool {
  fields.size == scope.named_slots.size
    and every at, index in scope.named_slots { suits_slot(fields[at], index, grammar) }
}

// If a slot in the scope follows one outside it, that one's field is at its address.
pub spec fn has_outer_leaders(around: [[Frozen<Field>]], scope: Scope, grammar: Grammar) -> Bool {
  around.size == scope.depth and every index, slot in grammar.slots {
    if scope.first <= index < scope.end
        and leader_of(slot, grammar.addresses) is some(leader)
        and leader.depth < scope.depth {
      around[leader.depth].get(leader.field) is some(field)
        and suits_slot(field, leader.slot, grammar)
    }
  }
}

spec fn words_at(address: Address, around: [[Frozen<Field>]]) -> [Text]? {
  (try (try around.get(address.depth)).get(address.field)).words
}

// Each field that has a source has the same words as that.
pub spec fn are_sources_of(
  fields: [Frozen<Field>],
  sources: [Address?],
  around: [[Frozen<Field>]],
) -> Bool {
  sources.size <= fields.size and every at, source in sources {
    if source is some(address) {
      words_at(address, around) is some(words) and words == fields[at].words
    }
  }
}

// What each record shares is what a round would have made for itself.
pub spec fn are_shared_from(around: [[Frozen<Field>]], shared: [Shared], grammar: Grammar) -> Bool {
  shared.size == around.size and every depth, own in shared {
    are_sources_of(around[depth], own.sources, around[..depth])
      and every (at, index), field in own.followers {
        at < around[depth].size and is_follower_of(around[depth][at].words, field, index, grammar)
      }
  }
}

spec fn is_follower_of(words: [Text], field: Field, index: Int, grammar: Grammar) -> Bool {
  not field.is_written and field.words == words and suits_slot(field, index, grammar)
}

pub spec fn only_fills_followers(
  fields: [Frozen<Field>],
  before: [Frozen<Field>],
  scope: Scope,
  grammar: Grammar,
) -> Bool {
  suit_their_slots(fields, scope, grammar)
    and before.size == fields.size
    and every at, index in scope.named_slots {
      fields[at].is_written == before[at].is_written
        and (is_following(before[at], grammar.slots[index]) or fields[at].words == before[at].words)
    }
}

spec fn is_linked_or_filled(
  at: Int,
  next: [Size?],
  fields: [Frozen<Field>],
  around: [[Frozen<Field>]],
  scope: Scope,
  grammar: Grammar,
) -> Bool {
  slot = slot_at(at, scope, grammar) else return false
  field = fields.get(at) else return false
  link = next.get(at) else return false
  if field.is_written { return link is none }
  :follows(name) = slot.default else return link is none
  to = link else return any outer in around { has_field(outer, name, field.words) }
  field.words.size == 0
    and slot_at(to, scope, grammar) is some(leader)
    and leader.name == name
    and can_follow(at, to, scope, grammar)
}

spec fn slot_at(field: Int, scope: Scope, grammar: Grammar) -> Slot? {
  grammar.slots.get(try scope.named_slots.get(field))
}

spec fn can_follow(from: Int, to: Int, scope: Scope, grammar: Grammar) -> Bool {
  slot_at(from, scope, grammar) is some(slot)
    and slot_at(to, scope, grammar) is some(leader)
    and slot.can_follow(leader, grammar.separators)
}

spec fn are_safe(next: [Size?], scope: Scope, grammar: Grammar) -> Bool {
  every from, link in next { can_follow(from, link else from, scope, grammar) }
}

proof fn can_follow_the_end(next: [Size?], start: Int, end: Int, scope: Scope, grammar: Grammar) {
  require are_safe(next, scope, grammar), 0 <= start < next.size, leads_to(next, start, end)
  claim can_follow(start, end, scope, grammar)

  prove every links: Links {
    if after(next, start, links.count) == end { can_follow(start, end, scope, grammar) }
  } by {
    can_follow_along(next, start, links.count, scope, grammar)
  }
}

proof fn can_follow_along(next: [Size?], start: Int, links: Int, scope: Scope, grammar: Grammar) {
  require are_safe(next, scope, grammar), 0 <= start < next.size
  claim if after(next, start, links) is some(end) { can_follow(start, end, scope, grammar) }

  if links > 0 { can_follow_along(next, start, links - 1, scope, grammar) }
}
