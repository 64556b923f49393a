// A value mustn't be able to use up the memory of the program that parses it.
import shorthand { Definition }
import tasks

// Returns how many words the slot named "run" got, and fails if that takes too much memory.
fn run_size(definition: Definition, value: Str, memory: Int) -> Size {
  tasks.isolated(
    limits: tasks.Limits { memory },
    () => definition.parse(value).field("run").words.size,
  )
}

test "a long list of words doesn't take a copy of the definition for each word" {
  flags = List.filled_by(100, n => "<flag{n}: 'flag{n}'>").join(" || ")
  definition = Definition("<run: name>+ || {flags}")
  expect run_size(definition, "a ".repeat(50_000), 48 << 20) == 50_000
}
