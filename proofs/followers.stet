// The proof that each follower gets its leader's words, whether or not it shares its field.
part of following

proof fn takes_the_words_of_its_end(
  at: Int,
  last: Int,
  next: [Size?],
  sources: [Source],
  fields: [Frozen<Field>],
  around: [[Frozen<Field>]],
  scope: Scope,
  grammar: Grammar,
) {
  require are_sources(sources, fields, around, scope, grammar), are_safe(next, scope, grammar)
  require suit_their_slots(fields, scope, grammar)
  require 0 <= at < next.size, 0 <= last < next.size == sources.size, leads_to(next, at, last)
  claim if sources[last] is :outer(origin) {
    field_at(origin, around) is some(first) and could_take(scope.named_slots[at], first, grammar)
  } else {
    could_take(scope.named_slots[at], fields[last], grammar)
  }

  can_follow_the_end(next, at, last, scope, grammar)
}

// A field and its leader have the same end, and so the same words.
proof fn ends_give_the_leaders_words(
  filled: [Frozen<Field>],
  ends: [Size?],
  sources: [Source],
  fields: [Frozen<Field>],
  around: [[Frozen<Field>]],
  scope: Scope,
  grammar: Grammar,
) {
  require are_sources(sources, fields, around, scope, grammar), ends.size == sources.size
  require only_fills_followers(filled, fields, scope, grammar)
  require every at, source in sources {
    if source is :sibling(to) { to < ends.size and ends[at] == ends[to] } else { ends[at] == at }
  }

  require every at, end in ends {
    if end is some(last) {
      filled[at].words == words_of(last, sources, fields, around)
    } else {
      filled[at].words.size == 0
    }
  }

  claim follow_their_leaders(filled, around, scope, grammar.slots)
}

proof fn can_follow_the_end(next: [Size?], start: Int, end: Int, scope: Scope, grammar: Grammar) {
  require are_safe(next, scope, grammar), 0 <= start < next.size, leads_to(next, start, end)
  claim can_follow(start, end, scope, grammar)

  prove every links: Links {
    if after(next, start, links.count) == end { can_follow(start, end, scope, grammar) }
  } by {
    can_follow_along(next, start, links.count, scope, grammar)
  }
}

proof fn can_follow_along(next: [Size?], start: Int, links: Int, scope: Scope, grammar: Grammar) {
  require are_safe(next, scope, grammar), 0 <= start < next.size
  claim if after(next, start, links) is some(end) { can_follow(start, end, scope, grammar) }

  if links > 0 { can_follow_along(next, start, links - 1, scope, grammar) }
}

// What's known of a record and those around it is what its groups need.
pub proof fn reaches_its_groups(
  fields: [Frozen<Field>],
  around: [[Frozen<Field>]],
  inside: [[Frozen<Field>]],
  scope: Scope,
  grammar: Grammar,
) {
  require identical(inside, around + [fields])
  require scope.is_sound(grammar.slots), scope.has_its_leaders(grammar.slots, grammar.addresses)
  require has_outer_leaders(around, scope, grammar), suit_their_slots(fields, scope, grammar)
  claim every group in scope.groups { has_outer_leaders(inside, group.inside, grammar) }
}

pub proof fn starts_sharing(record: Enclosing, enclosing: [Enclosing], grammar: Grammar) {
  require share_rightly(enclosing, grammar), record.followers.size == 0
  require are_origins_of(record.fields, record.origins, fields_of(enclosing))
  claim still_enclose(enclosing + [record], fields_of(enclosing) + [record.fields[..]], grammar)
}

pub proof fn outer_records_still_share(
  enclosing: [Enclosing],
  around: [[Frozen<Field>]],
  fields: [Frozen<Field>],
  grammar: Grammar,
) {
  require still_enclose(enclosing, around + [fields], grammar)
  claim enclosing.size == around.size + 1 and identical(enclosing[around.size].fields[..], fields)
  claim still_enclose(enclosing[..around.size], around, grammar)
}
