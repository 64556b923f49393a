// A value mustn't be able to use up the memory of the program that parses it.
import shorthand { Definition, Record, default_max_steps }
import tasks

// Parses the value and counts something in its record. Fails if that takes over `memory` bytes.
fn count_within(
  memory: Int,
  definition: Definition,
  value: Str,
  count: concurrent fn(Record) -> Int,
  max_steps: Size = 1 << 30,
) -> Int {
  tasks.isolated(limits: tasks.Limits { memory }, () => count(definition.parse(value, max_steps)))
}

fn words_in_run(record: Record) -> Int { record.field("run").words.size }

fn rounds_in_list(record: Record) -> Int { record.rounds("list").size }

fn ones(count: Size) -> Text { List.filled(count, Text("1")).join(",") }

test "a long list of words doesn't take a copy of the definition for each word" {
  flags = List.filled_by(100, n => "<flag{n}: 'flag{n}'>").join(" || ")
  definition = Definition("<run: name>+ || {flags}")
  expect count_within(48 << 20, definition, "a ".repeat(50_000), words_in_run) == 50_000
}

// A word takes a byte for each slot, which leaves most of its kilobyte for the search and the
// record.
test "a word takes under 1 KB, wherever its slot is among 200 others" {
  set_time_limit(120s)
  count = each("+", `{1,99999}`)
  run = "<run: name>{count}"
  others = "[" + List.filled(200, Text("'x'?")).join(each(" ", " | ", " || ", " && ")) + "]"
  operator = each("", "||", "&&")
  text = each(
    "{run} {operator} {others}",
    "{others} {operator} {run}",
    "[{run} 'y'?] {operator} {others}",
  )
  expect count_within(4000 << 10, Definition(text), "a ".repeat(4000), words_in_run) == 4000
}

test "a plain list takes under 1 KB a word, however long it is" {
  rounds = each(2000, 20_000)
  definition =
    Definition("[list: <duration> || <delay: duration> || <name>]" + each("#", `#{1,99999}`))
  value = List.filled(rounds, Text("fade 1s")).join(",")
  expect count_within((3 * rounds) << 10, definition, value, rounds_in_list) == rounds
}

test "a round doesn't take a copy of each group that's nested in it" {
  nested = List.filled_by(63, n => "[g{n}: ").join("") + "<name>" + "]+".repeat(63)
  value = List.filled(200, Text("a")).join(",")
  expect count_within(12 << 20, Definition("[list: {nested}]#"), value, rounds_in_list) == 200
}

test "a round doesn't take a copy of the words outside it that it doesn't follow" {
  definition = Definition("<run: name>+ <gap: length> [list: <integer> <at: length = <gap>>?]#")
  value = "a ".repeat(20_000) + "1px " + ones(20_000)
  expect count_within(60_000 << 10, definition, value, rounds_in_list) == 20_000
}

test "rounds that follow one long word don't each take a copy of it" {
  definition = Definition("<base: name> [items: <n: integer> <label: name = <base>>?]#")
  base = "b".repeat(80_000)
  rounds = count_within(
    24 << 20,
    definition,
    "{base} {ones(8000)}",
    record => record.rounds("items")
      .count(round => round.field("label").words == [base] and not round.is_written("label")),
    max_steps: default_max_steps,
  )

  expect rounds == 8000
}

test "rounds that follow many short words don't each take a copy of them" {
  definition = Definition("<a: name>+ '/' [g: <n: integer> <b: name = <a>>*]#")
  rounds = count_within(
    12 << 20,
    definition,
    "a ".repeat(4000) + "/" + ones(4000),
    record => record.rounds("g").count(round => {
      b = round.field("b")
      b.words.size == b.values.size == 4000 and not b.is_written
    }),
    max_steps: default_max_steps,
  )

  expect rounds == 4000
}

// Returns how many fields named "last" have at least this many bytes of words, at any depth.
fn long_fields(record: Record, size: Int) -> Int {
  own = record.fields.count(
    field => field.name == "last"
      and field.words.size > 0
      and field.words.size * field.words[0].size >= size
  )
  own + record.groups.sum(group => group.rounds.sum(round => long_fields(round, size)))
}

// `last` follows `near`, which follows `mid`, which follows `long`. Each is in one of four records
// that are nested in each other, and never further out than the slot that it follows. The rounds
// take turns to write `near`, `mid` or neither, so that no round is like the one before it.
test "a word takes under 2 KB, by whatever route the rounds follow a long slot" {
  set_time_limit(120s)
  long_depth = each(0..3)
  last_depth = each(long_depth + 1..4)
  mid_depth = each(long_depth..=last_depth)
  near_depth = each(mid_depth..=last_depth)
  repeated_depth = each(long_depth + 1..=last_depth)

  var text = ""
  for depth in 0..4 {
    if depth > 0 { text.add("[g{depth}: ") }
    text.add("'{depth}' ")
    if depth == last_depth { text.add("['!' <last: name = <near>>+]? ") }
    if depth == near_depth { text.add("['?' <near: name = <mid>>+]? ") }
    if depth == mid_depth { text.add("['=' <mid: name = <long>>+]? ") }
    if depth == long_depth { text.add("<long: name>+ ") }
  }

  long = each("a ".repeat(1000), "a".repeat(20_000) + " ")
  var value = ""
  for depth in 0..repeated_depth {
    value.add("{depth} " + if depth == long_depth { long } else { "" })
  }

  turns = 400
  for _ in 0..turns {
    for written in ["", "? b ", "= c "] {
      for depth in repeated_depth..=last_depth {
        value.add("{depth} ")
        if depth == if written == "? b " { near_depth } else { mid_depth } { value.add(written) }
      }
    }
  }

  definition = Definition(text + "]*".repeat(3))
  memory = value.words().count() << 11
  followed = count_within(memory, definition, value, record => long_fields(record, 1000))

  // A slot that's outside the repeated rounds is never written, and so can't break the route.
  expect followed == turns * (1 + [near_depth, mid_depth].count(depth => depth < repeated_depth))
}
