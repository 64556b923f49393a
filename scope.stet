// Which slots and groups belong to which record.
import ./pattern { Count, Place }

// The whole definition, or the inside of a named group, with `depth` named groups around it. It
// declares the slots in first..end. `named_slots` and `groups` leave out what's inside its groups.
pub data Scope {
  first: Size = 0,
  end: Size = 0,
  depth: Size = 0,
  named_slots: List<Size> = [],
  groups: List<NamedGroup> = [],
}

// `fields_before` is how many named slots the scope around it declares first.
pub data NamedGroup { name: Text, count: Count, fields_before: Size, inside: Scope }

// The words in from..to.
pub data Span { from: Size, to: Size }

// Returns the group's rounds, among the words of the record that has it.
pub fn NamedGroup.rounds(self, places: [Place], span: Span) -> List<Span> {
  require span.from <= span.to <= places.size

  var rounds = List<Span>()
  for at in span.from..span.to {
    if not @inside.first <= places[at].slot < @inside.end { continue }
    if places[at].continued < @inside.depth {
      rounds.push(Span { from: at, to: at + 1 })
    } else {
      rounds[rounds.size - 1].to = at + 1
    }
  }

  rounds
}
