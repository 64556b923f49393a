// Fills in the defaults that follow another slot, once every word has its place.
import ./chains { chain_ends }
import ./notation { Grammar }
import ./record { Field }
import ./scope { Address, Scope }

// `fields` are one record's, with their written words and fixed defaults. `around` has the finished
// fields of each record around it, from the outermost in.
pub fn fill_followers(edit fields: List<Field>, around: [[Field]], scope: Scope, grammar: Grammar) {
  if not scope.named_slots.any(index => grammar.slots[index].default is :follows(_)) { return }

  // A leader in this record may be waiting for its own words, so those are left until last.
  var next = List<Size?>.filled(fields.size, none)
  for at, index in scope.named_slots {
    slot = grammar.slots[index]
    if fields[at].is_written { continue }
    :follows(name) = slot.default else continue
    leader = grammar.addresses.get(name) else panic("a default only follows a slot")
    if leader.depth == around.size {
      next[at] = leader.field
    } else {
      fields[at] = slot.default_field(fields[at].name, around[leader.depth][leader.field].words)
    }
  }

  for at, end in chain_ends(next) {
    if end is some(source) and source != at {
      slot = grammar.slots[scope.named_slots[at]]
      fields[at] = slot.default_field(fields[at].name, fields[source].words)
    }
  }
}
