// Whatever is passed in, the package returns or fails, and doesn't panic.
import random
import shorthand { Definition, Mismatch }

const definition = `[<a: length | 'é' = 1px>{1,2} ['/' <b: string = "x > \" y">]?] || <color = rgb(0 0 0)> && <word>*`
const value = `2px é/"a \" é" rgb(1, 2, 3) it's`

const list_definition =
  `[paths: <name> [points: <x: number> <y: number = 0>?]{1,2} || 'é']#{1,3} && [g: <color>]*`

const list_value = "a 1 2 3 é, b 4,é red"

const following_definition = `<a: integer | 'é' = <b>>? [g: <c: word = <d>>+ <d: number | name = <a>>?]# '/' <b: 'é' | integer>?`

const following_value = "x 1, y / é"

// Deletes, repeats or moves a few characters.
fn damaged(edit rng: random.Rng, text: Str) -> Text {
  var chars = text.char_list()
  for _ in 0..rng.below(4) {
    at = rng.below(chars.size)
    char = if rng.below(2) == 0 { chars.remove(at) } else { chars[at] }
    if rng.below(2) == 0 { chars.insert(rng.below(chars.size + 1), char) }
  }

  chars.map(char => "{char}").join("")
}

test "a damaged definition or value doesn't cause a panic" {
  (text, words) = each(
    (definition, value),
    (list_definition, list_value),
    (following_definition, following_value),
  )
  var rng = random.new(1), refused = 0, parsed = 0
  for _ in 0..20_000 {
    _ = Definition(damaged(edit rng, text)).parse(damaged(edit rng, words)) catch _ {
      refused += 1
      continue
    }

    parsed += 1
  }

  expect refused > 1000 and parsed > 1000
}

test "no text causes a panic, as a definition or as a value" (text: Text) {
  _ = Definition(definition).parse(text) catch _ {}
  _ = Definition(text) catch error {
    expect error.offset <= text.size
    return
  }
}

test "a huge word doesn't cause a panic" {
  word = each("rgb(", "(", "9", "1s", "-", "é").repeat(100_000)
  types = "<a: integer | number | length | percentage | duration | color | name | string | word>"
  closed = word + ")".repeat(word.count("("))
  expect Definition(types).parse(closed).field("a").words == [closed]
}

// The proofs leave out running out of stack, which depends on how deep a pattern gets.
test "the deepest definition doesn't overflow the stack" {
  level = "'z' | 'y' || 'x'? && 'a' ["
  deepest = Definition(level.repeat(64) + "<last: 'end'>" + "]? 'b'".repeat(64))
  expect deepest.parse("a ".repeat(64) + "end" + " b x y".repeat(64)).is_written("last")
  expect deepest.parse("a ".repeat(64) + "end") fails Mismatch.too_few_words(["'b'"])
}

test "the deepest named groups don't overflow the stack" {
  levels = List.filled_by(64, n => "'z' | 'y' || 'x'? && 'a'? [g{n}: ").join("")
  deepest = Definition(levels + "<last: 'end'>" + "]# 'b'?".repeat(64))
  expect "{deepest.parse("end, end b x y")}".ends_with(
    "g63: [last: end], [last: end" + "]".repeat(64)
  )
  expect deepest.parse("end,") fails Mismatch.too_few_words(["'z'", "'y'", "'x'", "'a'", "last"])
}

test "very many named groups don't overflow the stack" {
  groups = List.filled_by(20_000, n => "[g{n}: 'k{n}']*").join(each(" ", " | ", " || ", " && "))
  expect Definition(groups).parse("k19999 k19999").rounds("g19999").size == 2
}

test "a very long definition doesn't overflow the stack" {
  operator = each(" ", " | ", " || ", " && ")
  long = Definition("'a'?{operator}".repeat(20_000) + "<last: 'end'>")
  expect long.parse("end").is_written("last")
}

// Following the chain afresh from each slot would run past the test's time limit.
test "a very long circle of defaults is filled quickly" {
  size = 200_000
  step = each(1, size - 1)
  slots = List.filled_by(size, n => "<n{n}: word = <n{(n + step) % size}>>")
  circle = Definition("[{slots.join(" | ")}]?")
  expect circle.parse("x", max_steps: size).fields.all(field => field.words == ["x"])
  expect circle.parse("").fields.all(field => field.words.is_empty())
}

// Trying each of this many slots in turn would run past the test's time limit.
test "a value that ends too soon is refused quickly, however long the definition" {
  names = List.filled_by(100_000, n => "n{n}")
  long = Definition(names.map(name => "<{name}: word>").join(each(" | ", " || ", " && ")))
  expect long.parse("", max_steps: 0) fails Mismatch.too_few_words(names)
}
