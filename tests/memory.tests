// A value mustn't be able to use up the memory of the program that parses it.
import shorthand { Definition, Record }
import tasks

// Returns how many words the slot named "run" got, and fails if that takes too much memory.
fn run_size(definition: Definition, value: Str, memory: Int) -> Size {
  tasks.isolated(
    limits: tasks.Limits { memory },
    () => definition.parse(value, max_steps: 1 << 30).field("run").words.size,
  )
}

test "a long list of words doesn't take a copy of the definition for each word" {
  flags = List.filled_by(100, n => "<flag{n}: 'flag{n}'>").join(" || ")
  definition = Definition("<run: name>+ || {flags}")
  expect run_size(definition, "a ".repeat(50_000), 48 << 20) == 50_000
}

// A word takes a byte for each slot, which leaves most of its kilobyte for the search and the
// record.
test "a word takes under 1 KB, wherever its slot is among 200 others" {
  set_time_limit(120s)
  count = each("+", `{1,99999}`)
  run = "<run: name>{count}"
  others = "[" + List.filled(200, Text("'x'?")).join(each(" ", " | ", " || ", " && ")) + "]"
  operator = each("", "||", "&&")
  text = each(
    "{run} {operator} {others}",
    "{others} {operator} {run}",
    "[{run} 'y'?] {operator} {others}",
  )
  expect run_size(Definition(text), "a ".repeat(4000), 4000 << 10) == 4000
}

// Returns how many rounds the group named "list" got, and fails if that takes too much memory.
fn list_size(definition: Definition, value: Str, memory: Int) -> Size {
  tasks.isolated(
    limits: tasks.Limits { memory },
    () => definition.parse(value, max_steps: 1 << 30).rounds("list").size,
  )
}

test "a plain list takes under 1 KB a word, however long it is" {
  rounds = each(2000, 20_000)
  definition =
    Definition("[list: <duration> || <delay: duration> || <name>]" + each("#", `#{1,99999}`))
  expect list_size(definition, List.filled(rounds, Text("fade 1s")).join(","), (3 * rounds) << 10)
    == rounds
}

test "a round doesn't take a copy of each group that's nested in it" {
  nested = List.filled_by(63, n => "[g{n}: ").join("") + "<name>" + "]+".repeat(63)
  expect list_size(Definition("[list: {nested}]#"), List.filled(200, Text("a")).join(","), 12 << 20)
    == 200
}

test "a round doesn't take a copy of the words outside it that it doesn't follow" {
  definition = Definition("<run: name>+ <gap: length> [list: <integer> <at: length = <gap>>?]#")
  value = "a ".repeat(20_000) + "1px " + List.filled(20_000, Text("1")).join(",")
  expect list_size(definition, value, 60_000 << 10) == 20_000
}

fn ones(count: Size) -> Text { List.filled(count, Text("1")).join(",") }

test "rounds that follow one long word don't each take a copy of it" {
  definition = Definition("<base: name> [items: <n: integer> <label: name = <base>>?]#")
  base = "b".repeat(80_000)
  rounds = tasks.isolated(
    limits: tasks.Limits { memory: 24 << 20 },
    () => definition.parse("{base} {ones(8000)}")
      .rounds("items")
      .count(round => round.field("label").words == [base] and not round.is_written("label")),
  )

  expect rounds == 8000
}

test "nor do rounds that follow many short words" {
  definition = Definition("<a: name>+ '/' [g: <n: integer> <b: name = <a>>*]#")
  rounds = tasks.isolated(
    limits: tasks.Limits { memory: 12 << 20 },
    () => definition.parse("a ".repeat(4000) + "/" + ones(4000)).rounds("g").count(round => {
      b = round.field("b")
      b.words.size == b.values.size == 4000 and not b.is_written
    }),
  )

  expect rounds == 4000
}

// Returns how many fields named "last" have at least this many bytes of words, at any depth.
fn long_fields(record: Record, size: Int) -> Int {
  own = record.fields.count(
    field => field.name == "last"
      and field.words.size > 0
      and field.words.size * field.words[0].size >= size
  )
  own + record.groups.sum(group => group.rounds.sum(round => long_fields(round, size)))
}

// `last` follows `near`, which follows `mid`, which follows `long`. Each is in one of four records
// that are nested in each other, and never further out than the slot that it follows. The rounds
// take turns to write `near`, `mid` or neither, so that no round is like the one before it.
test "a word takes under 2 KB, by whatever route the rounds follow a long slot" {
  set_time_limit(120s)
  long_depth = each(0..3)
  last_depth = each(long_depth + 1..4)
  mid_depth = each(long_depth..=last_depth)
  near_depth = each(mid_depth..=last_depth)
  repeated_depth = each(long_depth + 1..=last_depth)

  var text = ""
  for depth in 0..4 {
    if depth > 0 { text.add("[g{depth}: ") }
    text.add("'{depth}' ")
    if depth == last_depth { text.add("['!' <last: name = <near>>+]? ") }
    if depth == near_depth { text.add("['?' <near: name = <mid>>+]? ") }
    if depth == mid_depth { text.add("['=' <mid: name = <long>>+]? ") }
    if depth == long_depth { text.add("<long: name>+ ") }
  }

  long = each("a ".repeat(1000), "a".repeat(20_000) + " ")
  var value = ""
  for depth in 0..repeated_depth {
    value.add("{depth} " + if depth == long_depth { long } else { "" })
  }

  turns = 400
  for _ in 0..turns {
    for written in ["", "? b ", "= c "] {
      for depth in repeated_depth..=last_depth {
        value.add("{depth} ")
        if depth == if written == "? b " { near_depth } else { mid_depth } { value.add(written) }
      }
    }
  }

  definition = Definition(text + "]*".repeat(3))
  followed = tasks.isolated(
    limits: tasks.Limits { memory: value.words().count() << 11 },
    () => long_fields(definition.parse(value, max_steps: 1 << 30), 1000),
  )

  // A slot that's outside the repeated rounds is never written, and so can't break the route.
  expect followed == turns * (1 + [near_depth, mid_depth].count(depth => depth < repeated_depth))
}
