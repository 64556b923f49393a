// Defaults that follow another slot, as a user sees them.
import shorthand { Definition, DefinitionError, Field, Mismatch, Value }
import ./helpers { parsed }

const margin = """
  <top: length | 'auto'> [<right: length | 'auto' = <top>>
    [<bottom: length | 'auto' = <top>> <left: length | 'auto' = <right>>?]?]?
  """

test "a part that's left out has the words of the slot that it follows" {
  expect parsed(margin, "0 auto")
    == "top: 0; right: auto; bottom: 0 (default); left: auto (default)"
  expect parsed(margin, "1px")
    == "top: 1px; right: 1px (default); bottom: 1px (default); left: 1px (default)"
  expect parsed(margin, "1px 2px 1px") == "top: 1px; right: 2px; bottom: 1px; left: 2px (default)"
}

test "a default follows its slot when the words are already split" {
  expect Definition(margin).parse_words(["0", "auto"]) == Definition(margin).parse("0 auto")

  record = Definition("<a: word> <b: word = <a>>? '/'?").parse_words([`x "y/`])
  expect record.field("b").words == [`x "y/`] and not record.is_written("b")
}

test "a slot may follow one that comes later, and has a default of its own" {
  paint = "<outline: color = <fill>>? 'on' <fill: color = #f80>?"
  expect parsed(paint, "on red") == "outline: red (default); fill: red"
  expect parsed(paint, "on") == "outline: #f80 (default); fill: #f80 (default)"
  expect parsed(paint, "red on") == "outline: red; fill: #f80 (default)"
}

test "a slot that's left out is unset if the one that it follows is" {
  gap = "<row: length>? <column: length = <row>>?"
  expect parsed(gap, "2px") == "row: 2px; column: 2px (default)"
  expect parsed(gap, "") == "row: (unset); column: (unset)"
}

test "a slot gets all the words of the one that it follows, or none if it has one of its own" {
  fonts = "<body: name>+ ['/' <heading: name = <body>>+]?"
  expect parsed(fonts, "Times New Roman")
    == "body: Times New Roman; heading: Times New Roman (default)"
  expect parsed(fonts, "Fira Code/serif") == "body: Fira Code; heading: serif"
}

test "a list follows round by round" {
  expect parsed("[sizes: <w: length> <h: length = <w>>?]#", "1px, 2px 3px, 4px")
    == "sizes: [w: 1px; h: 1px (default)], [w: 2px; h: 3px], [w: 4px; h: 4px (default)]"
  expect parsed("[g: 'x' <a: integer>? <b: integer = <a>>?]+", "x 1 x")
    == "g: [a: 1; b: 1 (default)], [a: (unset); b: (unset)]"
}

test "the values of a followed default come from the slot's own types" {
  record = Definition("<a: integer> <b: number | integer = <a>>?").parse("2")
  expect record.value("a") == :integer(2) and record.value("b") == :number(2.0)
  expect Definition("<a: 'auto'> <b: name = <a>>?").parse("AUTO").value("b") == :text("AUTO")
}

test "following doesn't make a required slot optional" {
  expect parsed("<a: length> <b: length = <a>>", "1px") fails Mismatch.too_few_words(["b"])
}

test "a default that isn't just a slot's name is refused" {
  text = each("<a: word = <b>>?", "[g: <a: word>] <b: word = <g>>?", "<a: word> <b: word = x <a>>*")
  expect Definition(text) fails DefinitionError { line: 1, .. }
}

test "slots can follow each other, and are unset if none of them is written" {
  size = "<w: length = <h>>? 'by' <h: length = <w>>? <d: length = <h>>?"
  expect parsed(size, "1px by") == "w: 1px; h: 1px (default); d: 1px (default)"
  expect parsed(size, "by 2px") == "w: 2px (default); h: 2px; d: 2px (default)"
  expect parsed(size, "by") == "w: (unset); h: (unset); d: (unset)"
}

test "every round can follow a slot outside its list" {
  stops = "[stops: <name> <at: length = <gap>>? <to: length = <at>>?]# '/' <gap: length = <base>>? '/' <base: length = 0>?"
  expect parsed(stops, "a, b 1px // 2px")
    == "stops: [name: a; at: 2px (default); to: 2px (default)], [name: b; at: 1px; to: 1px (default)]; gap: 2px (default); base: 2px"
}

test "a nested round follows the round that it's in" {
  expect parsed("[rows: <a: integer>? [cells: 'x' <b: integer = <a>>?]+]#", "1 x x 2, x, 3 x")
    == "rows: [a: 1; cells: [b: 1 (default)], [b: 2]], [a: (unset); cells: [b: (unset)]], [a: 3; cells: [b: 3 (default)]]"
}

test "each round follows the words of its own outer round, with its own types" {
  record = Definition("[rows: <a: integer> [cells: 'x' <b: number = <a>>? <c: word = <b>>?]+]#")
    .parse("1 x x 5 x, 2 x")
  cells = record.rounds("rows").flat_map(row => copy row.rounds("cells"))
  expect cells.map(cell => cell.value("b")) == [1.0, 5.0, 1.0, 2.0].map(n => some(Value.number(n)))
  expect cells.map(cell => cell.value("c")) == ["1", "5", "1", "2"].map(n => some(Value.text(n)))
}

test "editing one round's field leaves the rounds that shared it alone" {
  var record = Definition("<a: name> [g: 'x' <b: name = <a>>?]#").parse("y x, x")
  edit first = record.groups[0].rounds[0]
  expect first.fields[0].value == first.field("b")

  first.fields[0].edit_value(field => field.words = ["z"])
  first.fields.push(Frozen.of(Field { name: "c", is_written: false, words: [], values: [] }))
  expect "{record}" == "a: y; g: [b: z (default); c: (unset)], [b: y (default)]"
}

test "two lists can follow one slot, each with its own types" {
  record = Definition("<a: integer> [g: 'x' <b: number = <a>>?]+ [h: 'y' <c: word = <a>>?]+")
    .parse("2 x x 5 y")
  expect "{record}" == "a: 2; g: [b: 2 (default)], [b: 5]; h: [c: 2 (default)]"
  expect record.rounds("g")[0].value("b") == :number(2.0)
  expect record.rounds("h")[0].value("c") == :text("2")
}

test "a list can follow a slot that's in a circle" {
  circle = "<a: word = <b>>? '/' <b: word = <a>>? '/' [g: 'x' <c: word = <a>>?]+"
  expect parsed(circle, "//x") == "a: (unset); b: (unset); g: [c: (unset)]"
  expect parsed(circle, "/k/x x") == "a: k (default); b: k; g: [c: k (default)], [c: k (default)]"
}
