// What a user is told about a wrong value, including the slots that could come next.
import shorthand { Definition, Mismatch, OutOfSteps, Word }
import ./helpers { border, parsed }

fn message(definition: Str, value: Str) -> Text {
  parsed(definition, value) catch error { "{error}" }
}

test "a mismatch says what's wrong" {
  expect message(border, "2px dahsed") == "word 2 (dahsed) isn't accepted by any slot"
  expect message(border, "red thin blue") == "word 3 (blue) has no place at that point"
  expect message(border, "2px rgb(0") == "the word at byte 4 has an unclosed quote or parenthesis"
  expect message("<word> ['to' | <color>]", "a")
    == `the value ends too soon, and could go on with "'to' or color"`
  expect message("[{border}]?", " ") == "width: (unset); style: (unset); color: (unset)"
  expect Definition(border).parse("") fails Mismatch.too_few_words(["width", "style", "color"])
}

test "the first unknown word is named, even after one that's misplaced" {
  expect parsed(border, "red blue oops again") fails Mismatch.unknown_word(Word {
    index: 2,
    text: "oops",
  })
}

test "a misplaced word is where the attempt that got furthest ended" {
  definition = each("'a' 'b' 'c' | 'a' 'c'", "'a' 'c' | 'a' 'b' 'c'")
  expect parsed(definition, "a b B a") fails Mismatch.misplaced_word(Word { index: 2, text: "B" })
}

test "an unclosed word is reported by the byte it starts at, whatever else is wrong" {
  expect parsed("<word> '/' <string>", `é/"a b`) fails Mismatch.unclosed(3)
  expect parsed("<word> <string>", `é/"a b`) fails Mismatch.misplaced_word(Word {
    index: 1,
    text: "b",
  })

  expect Definition(border).parse(`oops "a" f((1) 2`, max_steps: 0) fails Mismatch.unclosed(9)
}

const box = "<width: length>? <radius: length> <color>"

test "a value that ends too soon is told what could come next, however its words are placed" {
  definition = "'to' <color> | 'to' <length>"
  expect parsed(definition, "to") fails Mismatch.too_few_words(["color", "length"])
  expect parsed(box, "1px") fails Mismatch.too_few_words(["radius", "color"])
  expect parsed(box, "1px 2px") fails Mismatch.too_few_words(["color"])
  expect message(box, "1px") == `the value ends too soon, and could go on with "radius or color"`
}

test "the next slots have each label once, and none that needs the words to be different" {
  definition = "<a: name> '/' <x: integer> | <b: name> '/' <y: color> | <c: integer> <z: length>"
  expect parsed(definition, "k") fails Mismatch.too_few_words(["'/'"])
  expect parsed(definition, "k /") fails Mismatch.too_few_words(["x", "y"])
}

test "a keyword that could come next in two ways is listed once" {
  expect parsed("'to' <color> | 'to' <length>", "") fails Mismatch.too_few_words(["'to'"])
}

test "listing what could come next takes no steps" {
  // Each of the three slots is tried for the first word, and for the second after either length.
  (value, steps) = each(("1px", 3), ("1px 2px", 9))
  expect Definition(box).parse(value, max_steps: steps) fails Mismatch.too_few_words(_)
  expect Definition(box).parse(value, max_steps: steps - 1) fails OutOfSteps { .. }
}

test "a long list of next slots is whole in the error, and cut in its message" {
  labels = List.filled_by(100, n => "'option-{n}'")
  definition = "'set' [{labels.join(" | ")}]"
  expect parsed(definition, "set") fails Mismatch.too_few_words(labels)
  expect message(definition, "set").ends_with(`'option-66' or 'opti..."`)
}
