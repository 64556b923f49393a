// What a value is parsed into.
import ./types { Value }

// What one slot holds. `words` are the ones that were written for it, or else its default, and
// `values` has the value of each.
pub data Field { name: Text, is_written: Bool, words: List<Text>, values: List<Value> }

// What a named group holds, which is a record for each round, in the order they were written. It
// was declared after `fields_before` of the fields in the record that has it.
pub data Group { name: Text, rounds: List<Record>, fields_before: Size }

// There's a field for each named slot and a group for each named group, in the order they were
// declared. Those inside a named group are only in the records of its rounds. A field is frozen so
// that the rounds that follow the same words can share it.
pub data Record { fields: List<Frozen<Field>>, groups: List<Group> = [] }

pub fn Record.has(self, name: Str) -> Bool {
  claim result
    == ((any field in @fields { field.name == name })
      or any group in @groups { group.name == name })

  @has_field(name) or @has_group(name)
}

pub fn Record.has_field(self, name: Str) -> Bool {
  claim result == any field in @fields { field.name == name }

  @fields.any(field => field.name == name)
}

pub fn Record.has_group(self, name: Str) -> Bool {
  claim result == any group in @groups { group.name == name }

  @groups.any(group => group.name == name)
}

// Asking for a slot that the record doesn't have is a caller's mistake, so that a misspelled name
// isn't taken for a part that was left out.
pub fn Record.field(self, name: Str) -> read Field {
  require @has_field(name)
  claim result.name == name and any field in @fields { identical(field.value, result) }
  claim never panics

  @fields.first_where(field => field.name == name) else panic("`has_field` found the field")
}

// Returns the slot's first value, or none if it was left out and has no default.
pub fn Record.value(self, name: Str) -> Value? {
  require @has_field(name)

  @field(name).values.first()
}

// Returns a record for each of the group's rounds, in the order they were written.
pub fn Record.rounds(self, name: Str) -> [Record] {
  require @has_group(name)
  claim any group in @groups { group.name == name and identical(group.rounds, result) }
  claim never panics

  found = @groups.first_where(group => group.name == name) else panic("`has_group` found the group")
  found.rounds
}

// A group is written if it has a round.
pub fn Record.is_written(self, name: Str) -> Bool {
  require @has(name)

  if @has_group(name) { not @rounds(name).is_empty() } else { @field(name).is_written }
}

// This prints as "width: 2px; style: solid (default); color: (unset); stops: [at: 0%], [at: 50%]".
pub Record is Shown {
  fn text(self) -> Text {
    claim never panics except ["deep recursion"]

    // The sort is stable, so a group comes just before the field at its place, if there is one.
    var entries = @groups.map(group => (group.fields_before, "{group.name}: {group.contents()}"))
    for at, field in @fields { entries.push((at, "{field.name}: {field.contents()}")) }
    entries.sort_by(entry => entry.0)
    entries.map(entry => entry.1[..]).join("; ")
  }
}

fn Field.contents(self) -> Text {
  if @words.is_empty() { return "(unset)" }
  @words.join(" ") + if @is_written { "" } else { " (default)" }
}

fn Group.contents(self) -> Text {
  if @rounds.is_empty() { return "(unset)" }
  @rounds.map(round => "[{round}]").join(", ")
}
