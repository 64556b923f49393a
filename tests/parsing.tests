// Which slot each word goes to, and what the record then holds.
import colors
import shorthand { Definition, Mismatch, Word }
import ./helpers { border, parsed }

test "parts may come in any order" {
  value = each("2px dashed red", "red 2px dashed", "dashed  red\t2px")
  record = Definition(border).parse(value)
  expect record.value("width") == :length(2.0, "px")
  expect record.value("style") == :keyword("dashed")
  expect record.value("color") == :color(colors.rgb(255, 0, 0))
}

test "the record has every named slot, and marks those that were written" {
  record = Definition(border).parse("rgb(0 0 255)")
  expect record.fields.map(field => field.name) == ["width", "style", "color"]
  expect record.is_written("color") and not record.is_written("width")
  expect record.value("width") is none
  expect record.has("width") and not record.has("height")
  expect parsed("<from: integer> 'to' <to: integer>", "1 to 5") == "from: 1; to: 5"
}

test "a name finds its own slot, and `value` is the first of its values" {
  definition = Definition("'go' <a: integer>+ 'to' <ab: integer = 8 9>* <A: name>?")
  record = definition.parse("go 1 2 3 to x")
  expect record.value("a") == :integer(1) and record.field("a").words == ["1", "2", "3"]
  expect record.value("ab") == :integer(8) and record.field("ab").words == ["8", "9"]
  expect record.value("A") == :text("x")
  expect ["a", "ab", "A"].map(name => record.is_written(name)) == [true, false, true]
  expect not record.has(each("go", "'go'", "b", "AB", ""))
}

test "the earlier declared slot gets the earlier word" {
  expect parsed("<time: duration> || <name> || <delay: duration>", "1s fade 2s")
    == "time: 1s; name: fade; delay: 2s"
  expect parsed("<a: word>? <b: word>? <c: word>?", "x y") == "a: x; b: y; c: (unset)"
  expect parsed("<a: word>+ <b: word>+", "x y z") == "a: x y; b: z"
  expect parsed("<a: word> | <b: word>", "x") == "a: x; b: (unset)"
}

test "a zero with a decimal point goes to the earlier slot, as any other zero does" {
  expect parsed("<duration> || <times: number>", "0.0") == "duration: 0.0; times: (unset)"
}

test "an early choice is undone if it leaves a later word homeless" {
  expect parsed("<name> || <curve: 'ease'>", "ease") == "name: ease; curve: (unset)"
  expect parsed("<name> || <curve: 'ease'>", "ease fade") == "name: fade; curve: ease"
  expect parsed("<a: number> && <b: integer> && <c: '1'>", "1 2 3.5") == "a: 3.5; b: 2; c: 1"
}

test "a slot takes no more words than it allows, and they stay together" {
  shadow = Definition(`<offsets: integer>{2,3} && <color>?`)
  expect shadow.parse("red 1 2").field("offsets").values == [:integer(1), :integer(2)]
  expect shadow.parse("1 2 3 4") fails Mismatch.misplaced_word(Word { index: 3, text: "4" })
  expect shadow.parse("1 2 red 3") fails Mismatch.misplaced_word(Word { index: 3, text: "3" })
  expect shadow.parse("red 1") fails Mismatch.too_few_words(["offsets"])
}

const constant = Definition("<families: name>+ <size: length> || <color>")

test "a definition can be a constant" {
  expect "{constant.parse("a b 2px")}" == "families: a b; size: 2px; color: (unset)"
}

test "words that are already split are left as they are" {
  expect "{Definition("<word> <integer>").parse_words(["a (b", "1"])}" == "word: a (b; integer: 1"
}
