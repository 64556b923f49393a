// These tests see the package as a user does.
import colors
import shorthand { CustomType, Definition, Mismatch, OutOfSteps, Word }
import ./helpers { parsed }

const border = "<width: length | 'thin'> || <style: 'solid' | 'dashed'> || <color>"

fn message(definition: Str, value: Str) -> Text {
  parsed(definition, value) catch error { "{error}" }
}

test "parts may come in any order" {
  value = each("2px dashed red", "red 2px dashed", "dashed  red\t2px")
  record = Definition(border).parse(value)
  expect record.value("width") == :length(2.0, "px")
  expect record.value("style") == :keyword("dashed")
  expect record.value("color") == :color(colors.rgb(255, 0, 0))
}

test "the record has every named slot, and marks those that were written" {
  record = Definition(border).parse("rgb(0 0 255)")
  expect record.fields.map(field => field.name) == ["width", "style", "color"]
  expect record.is_written("color") and not record.is_written("width")
  expect record.value("width") is none
  expect record.has("width") and not record.has("height")
  expect parsed("<from: integer> 'to' <to: integer>", "1 to 5") == "from: 1; to: 5"
}

test "a name finds its own slot, and `value` is the first of its values" {
  definition = Definition("'go' <a: integer>+ 'to' <ab: integer = 8 9>* <A: name>?")
  record = definition.parse("go 1 2 3 to x")
  expect record.value("a") == :integer(1) and record.field("a").words == ["1", "2", "3"]
  expect record.value("ab") == :integer(8) and record.field("ab").words == ["8", "9"]
  expect record.value("A") == :text("x")
  expect ["a", "ab", "A"].map(name => record.is_written(name)) == [true, false, true]
  expect not record.has(each("go", "'go'", "b", "AB", ""))
}

test "the earlier declared slot gets the earlier word" {
  expect parsed("<time: duration> || <name> || <delay: duration>", "1s fade 2s")
    == "time: 1s; name: fade; delay: 2s"
  expect parsed("<a: word>? <b: word>? <c: word>?", "x y") == "a: x; b: y; c: (unset)"
  expect parsed("<a: word>+ <b: word>+", "x y z") == "a: x y; b: z"
  expect parsed("<a: word> | <b: word>", "x") == "a: x; b: (unset)"
}

test "a zero with a decimal point goes to the earlier slot, as any other zero does" {
  expect parsed("<duration> || <times: number>", "0.0") == "duration: 0.0; times: (unset)"
}

test "an early choice is undone if it leaves a later word homeless" {
  expect parsed("<name> || <curve: 'ease'>", "ease") == "name: ease; curve: (unset)"
  expect parsed("<name> || <curve: 'ease'>", "ease fade") == "name: fade; curve: ease"
  expect parsed("<a: number> && <b: integer> && <c: '1'>", "1 2 3.5") == "a: 3.5; b: 2; c: 1"
}

test "a slot takes no more words than it allows, and they stay together" {
  shadow = Definition(`<offsets: integer>{2,3} && <color>?`)
  expect shadow.parse("red 1 2").field("offsets").values == [:integer(1), :integer(2)]
  expect shadow.parse("1 2 3 4") fails Mismatch.misplaced_word(Word { index: 3, text: "4" })
  expect shadow.parse("1 2 red 3") fails Mismatch.misplaced_word(Word { index: 3, text: "3" })
  expect shadow.parse("red 1") fails Mismatch.too_few_words(["offsets"])
}

const constant = Definition("<families: name>+ <size: length> || <color>")

test "a definition can be a constant" {
  expect "{constant.parse("a b 2px")}" == "families: a b; size: 2px; color: (unset)"
}

test "words that are already split are left as they are" {
  expect "{Definition("<word> <integer>").parse_words(["a (b", "1"])}" == "word: a (b; integer: 1"
}

test "a mismatch says what's wrong" {
  expect message(border, "2px dahsed") == "word 2 (dahsed) isn't accepted by any slot"
  expect message(border, "red thin blue") == "word 3 (blue) has no place at that point"
  expect message(border, "2px rgb(0") == "the word at byte 4 has an unclosed quote or parenthesis"
  expect message("<word> ['to' | <color>]", "a")
    == `the value ends too soon, and could go on with "'to' or color"`
  expect message("[{border}]?", " ") == "width: (unset); style: (unset); color: (unset)"
  expect Definition(border).parse("") fails Mismatch.too_few_words(["width", "style", "color"])
}

test "the first unknown word is named, even after one that's misplaced" {
  expect parsed(border, "red blue oops again") fails Mismatch.unknown_word(Word {
    index: 2,
    text: "oops",
  })
}

test "a misplaced word is where the attempt that got furthest ended" {
  definition = each("'a' 'b' 'c' | 'a' 'c'", "'a' 'c' | 'a' 'b' 'c'")
  expect parsed(definition, "a b B a") fails Mismatch.misplaced_word(Word { index: 2, text: "B" })
}

test "an unclosed word is reported by the byte it starts at, whatever else is wrong" {
  expect parsed("<word> '/' <string>", `é/"a b`) fails Mismatch.unclosed(3)
  expect parsed("<word> <string>", `é/"a b`) fails Mismatch.misplaced_word(Word {
    index: 1,
    text: "b",
  })

  expect Definition(border).parse(`oops "a" f((1) 2`, max_steps: 0) fails Mismatch.unclosed(9)
}

test "running out of steps is reported apart from a mismatch" {
  definition = Definition(border)
  expect definition.parse("red thin", max_steps: 3) fails OutOfSteps { max_steps: 3 }
  expect definition.parse("red thin", max_steps: 4).is_written("width")
  expect definition.parse("red oops", max_steps: 0) fails Mismatch.unknown_word(_)
}

test "the budget counts the tries that were undone" {
  definition = Definition("<name> || <curve: 'ease'>")
  expect definition.parse("ease fade", max_steps: 4) fails OutOfSteps { max_steps: 4 }
  expect "{definition.parse("ease fade", max_steps: 5)}" == "name: fade; curve: ease"
  expect definition.parse_words(["fade", "fade"], max_steps: 3) fails OutOfSteps { max_steps: 3 }
  expect definition.parse_words(["fade", "fade"], max_steps: 4) fails Mismatch.misplaced_word(_)
  expect "{OutOfSteps { max_steps: 4 }}" == "gave up on placing the words after 4 steps (max_steps)"
}

test "the default budget stops a search that would take years" {
  slots = List.filled_by(60, n => "<n{n}: integer>").join(" || ")
  expect Definition(slots).parse("1 ".repeat(61)) fails OutOfSteps { max_steps: 100_000 }
}

test "a default fills a slot that was left out, and isn't marked as written" {
  definition = Definition("<width: length = 1px> || <color = black>")
  record = definition.parse("red")
  expect record.value("width") == :length(1.0, "px") and not record.is_written("width")
  expect "{record}" == "width: 1px (default); color: red"
  expect definition.parse("1px").is_written("width")
}

test "a default neither tops up a written slot, nor stands in for a required one" {
  expect parsed(`<gap: integer = 1 2>{0,2}`, "") == "gap: 1 2 (default)"
  expect parsed(`<gap: integer = 1 2>{0,2}`, "7") == "gap: 7"
  expect parsed("<gap: integer = 1>", "") fails Mismatch.too_few_words(["gap"])
}

test "a default is split at separators, as a value is" {
  fonts = Definition(`<fonts: word | ',' = Arial, serif>*`)
  expect fonts.parse("").field("fonts").words == ["Arial", ",", "serif"]

  quoted = Definition(`<fonts: name | string | ',' = serif,"Fira > Code">*`)
  expect quoted.parse("").field("fonts").values
    == [:text("serif"), :keyword(","), :text("Fira > Code")]

  expect parsed(`<ratio: integer | '/' = 16/9>{0,3}`, "") == "ratio: 16 / 9 (default)"
  expect parsed("<path: word = a/b>? [',' <word>]?", "") == "path: a/b (default); word: (unset)"
}

test "a slash or a comma splits words only in a definition that has it as a keyword" {
  value = each("12px/1.5", "12px / 1.5", "12px /1.5")
  expect parsed("<length> ['/' <number>]?", value) == "length: 12px; number: 1.5"
  expect parsed("<word> ',' <color>", "a/b,rgb(1,2,3)") == "word: a/b; color: rgb(1,2,3)"
  expect parsed("<word>", "a/b,c") == "word: a/b,c"
}

fn is_between(word: Str, low: Int, high: Int) -> Bool {
  word.to_int() is some(number) and low <= number <= high
}

fn is_anything(_word: Str) -> Bool { true }

test "a caller can add a type, or replace a built-in one" {
  name = each("weight", "number")
  custom = CustomType { name, accepts: is_between(_, 100, 900) }
  definition = Definition("<weight: {name}> || <size: integer>", [custom])
  record = definition.parse("12 700")
  expect record.value("weight") == :text("700") and record.value("size") == :integer(12)
  expect definition.parse("12 13") fails Mismatch.misplaced_word(Word { index: 1, text: "13" })
}

fn is_shouted(word: Str) -> Bool { word == word.upper_ascii() }

test "a custom type is found by its exact name, and sees a word as it was written" {
  definition = Definition("<loud>", [
    CustomType { name: "LOUD", accepts: is_anything },
    CustomType { name: "loud", accepts: is_shouted },
    CustomType { name: "loud", accepts: is_anything },
  ])
  expect definition.parse("HEY").value("loud") == :text("HEY")
  expect definition.parse("hey") fails Mismatch.unknown_word(_)
}

test "a keyword that could come next in two ways is listed once" {
  expect parsed("'to' <color> | 'to' <length>", "") fails Mismatch.too_few_words(["'to'"])
}

test "a run of words doesn't swallow the separator that ends it" {
  expect parsed("<a: word>+ [',' <b: word>+]?", "x y, z") == "a: x y; b: z"
  expect parsed("<a: word>+", "x , /") == "a: x , /"
}

test "a separator goes to a slot that lists it, and the first type that can read it gives its value" {
  separator = each("/", ",")
  anything = CustomType { name: "anything", accepts: is_anything }
  other = each("word", "anything")

  keyword_last = Definition("<a: {other} | '{separator}'>", [anything])
  expect keyword_last.parse(separator).value("a") == :text(separator)

  keyword_first = Definition("<a: '{separator}' | {other}>", [anything])
  expect keyword_first.parse(separator).value("a") == :keyword(separator)

  elsewhere = Definition("<a: {other}> | <b: '{separator}'>", [anything])
  expect "{elsewhere.parse(separator)}" == "a: (unset); b: {separator}"
  expect "{elsewhere.parse_words([separator])}" == "a: (unset); b: {separator}"
}

test "a quote opens directly after an equals sign, and nowhere else in the middle of a word" {
  options = Definition("<option: word>+")
  expect options.parse(`title="a b" wide`).field("option").words == [`title="a b"`, "wide"]
  expect options.parse("k='x (y'z o'clock don't").field("option").words
    == ["k='x (y'z", "o'clock", "don't"]
  expect options.parse(`t="a\" b"`).field("option").words == [`t="a\" b"`]
  expect options.parse(`wide title="a b`) fails Mismatch.unclosed(5)
}

test "a quoted option keeps its separators, and isn't a string" {
  expect parsed("<option: word> [',' <more: word>]?", `title="a,b",c`)
    == `option: title="a,b"; more: c`
  expect parsed("<string>", `title="a b"`) fails Mismatch.unknown_word(Word {
    index: 0,
    text: `title="a b"`,
  })
}

test "a default can be a quoted option" {
  option = Definition(`<option: word = title="a > b">?`).parse("").field("option")
  expect option.words == [`title="a > b"`] and not option.is_written
}

const animation = "<duration = 0s> || <name = none>"

test "a duration's units may be in either case" {
  definition = Definition(animation)
  record = definition.parse("fade 200MS")
  expect record.value("duration") == :duration(200ms) and record.value("name") == :text("fade")
  expect definition.parse("1H30m").value("duration") == :duration(5400s)
  expect definition.parse("1M").value("duration") == :duration(60s)
  expect definition.parse("3d").value("duration") == :duration(259_200s)
}

test "a name that looks like ISO 8601 is a name" {
  name = each("P2D", "pt5s")
  record = Definition(animation).parse(name)
  expect record.value("name") == :text(name)
  expect record.value("duration") == :duration(0s) and not record.is_written("duration")
}

test "the forms of ISO 8601 aren't durations" {
  text = each("PT5S", "-P1D", "p1d")
  expect parsed("<duration>", text) fails Mismatch.unknown_word(Word { index: 0, text })
}

const box = "<width: length>? <radius: length> <color>"

test "a value that ends too soon is told what could come next, however its words are placed" {
  definition = "'to' <color> | 'to' <length>"
  expect parsed(definition, "to") fails Mismatch.too_few_words(["color", "length"])
  expect parsed(box, "1px") fails Mismatch.too_few_words(["radius", "color"])
  expect parsed(box, "1px 2px") fails Mismatch.too_few_words(["color"])
  expect message(box, "1px") == `the value ends too soon, and could go on with "radius or color"`
}

test "it's told each label once, and nothing that needs its words to be different" {
  definition = "<a: name> '/' <x: integer> | <b: name> '/' <y: color> | <c: integer> <z: length>"
  expect parsed(definition, "k") fails Mismatch.too_few_words(["'/'"])
  expect parsed(definition, "k /") fails Mismatch.too_few_words(["x", "y"])
}

test "listing what could come next takes no steps" {
  // Each of the three slots is tried for the first word, and for the second after either length.
  (value, steps) = each(("1px", 3), ("1px 2px", 9))
  expect Definition(box).parse(value, max_steps: steps) fails Mismatch.too_few_words(_)
  expect Definition(box).parse(value, max_steps: steps - 1) fails OutOfSteps { .. }
}

test "a default can have a < in a keyword, in quotes or in parentheses, or to follow a slot" {
  expect parsed("<op: '<' | '<=' = <=>?", "") == "op: <= (default)"
  expect parsed(`<a: word = "<b>" f(<b>)>*`, "") == `a: "<b>" f(<b>) (default)`
  expect parsed("<title: word> <label: word = <title>>?", "Home")
    == "title: Home; label: Home (default)"
}

test "a duration's numbers can have exponents" {
  record = Definition("<duration = 0s> || <label: word>").parse("2e3ms")
  expect "{record}" == "duration: 2e3ms; label: (unset)"
  expect record.value("duration") == :duration(2s)

  (word, length) =
    each(("-2E+3MS", -2s), ("1.5e-3s", 1500us), ("1h3e1m", 90m), ("1e-999999999s", 0s))
  expect Definition("<duration>").parse(word).value("duration") == :duration(length)
}

test "but they still need units, and have to be in range" {
  word = each("2e3", "2es", "1e30s", "1e999999999s")
  expect parsed("<duration>", word) fails Mismatch.unknown_word(Word { index: 0, text: word })
}
