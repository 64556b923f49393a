// What a value is parsed into.
import ./types { Value }

// What one slot holds. `words` are the ones that were written for it, or else its default, and
// `values` has the value of each.
pub data Field { name: Text, is_written: Bool, words: List<Text>, values: List<Value> }

// There's a field for each named slot, in the order they were declared.
pub data Record { fields: List<Field> }

pub fn Record.has(self, name: Str) -> Bool {
  claim result == any field in @fields { field.name == name }

  @fields.any(field => field.name == name)
}

// Asking for a slot that the definition doesn't have is a caller's mistake, so that a misspelled
// name isn't taken for a part that was left out.
pub fn Record.field(self, name: Str) -> read Field {
  require @has(name)
  claim result.name == name and any field in @fields { identical(field, result) }
  claim never panics

  @fields.first_where(field => field.name == name) else panic("`has` found the field")
}

// Returns the slot's first value, or none if it was left out and has no default.
pub fn Record.value(self, name: Str) -> Value? {
  require @has(name)

  @field(name).values.first()
}

pub fn Record.is_written(self, name: Str) -> Bool {
  require @has(name)

  @field(name).is_written
}

// This prints as "width: 2px; style: solid (default); color: (unset)".
pub Record is Shown {
  fn text(self) -> Text {
    @fields.map(field => "{field.name}: {field.contents()}").join("; ")
  }
}

fn Field.contents(self) -> Text {
  if @words.is_empty() { return "(unset)" }
  @words.join(" ") + if @is_written { "" } else { " (default)" }
}
