// A value mustn't be able to use up the memory of the program that parses it.
import shorthand { Definition }
import tasks

// Returns how many words the slot named "run" got, and fails if that takes too much memory.
fn run_size(definition: Definition, value: Str, memory: Int) -> Size {
  tasks.isolated(
    limits: tasks.Limits { memory },
    () => definition.parse(value, max_steps: 1 << 30).field("run").words.size,
  )
}

test "a long list of words doesn't take a copy of the definition for each word" {
  flags = List.filled_by(100, n => "<flag{n}: 'flag{n}'>").join(" || ")
  definition = Definition("<run: name>+ || {flags}")
  expect run_size(definition, "a ".repeat(50_000), 48 << 20) == 50_000
}

// A word takes a byte for each slot, which leaves most of its kilobyte for the search and the
// record.
test "a word takes under 1 KB, wherever its slot is among 200 others" {
  set_time_limit(120s)
  count = each("+", `{1,99999}`)
  run = "<run: name>{count}"
  others = "[" + List.filled(200, Text("'x'?")).join(each(" ", " | ", " || ", " && ")) + "]"
  operator = each("", "||", "&&")
  text = each(
    "{run} {operator} {others}",
    "{others} {operator} {run}",
    "[{run} 'y'?] {operator} {others}",
  )
  expect run_size(Definition(text), "a ".repeat(4000), 4000 << 10) == 4000
}
