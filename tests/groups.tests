// Named groups, as a user sees them.
import shorthand { Definition, Mismatch, Word }

fn parsed(definition: Str, value: Str) -> Text { "{Definition(definition).parse(value)}" }

fn misplaced_at(definition: Str, value: Str) -> Size? {
  _ = parsed(definition, value) catch Mismatch(:misplaced_word(word)) { return word.index }
  none
}

const counters = "[counters: <name> <by: integer = 1>?]* && <unit: length>?"

test "each round has its own words, defaults and written marks" {
  record = Definition(counters).parse("a b 2 c")
  expect "{record}"
    == "counters: [name: a; by: 1 (default)], [name: b; by: 2], [name: c; by: 1 (default)]; unit: (unset)"

  rounds = record.rounds("counters")
  expect rounds.map(round => round.is_written("by")) == [false, true, false]
  expect rounds[1].value("by") == :integer(2) and rounds[2].value("by") == :integer(1)
  expect not rounds[0].has("unit") and not rounds[0].has("counters")
  expect record.groups is [group] and group.name == "counters" and group.rounds == rounds
}

test "a group that's left out has no rounds, whatever defaults are inside it" {
  expect parsed(counters, "") == "counters: (unset); unit: (unset)"
  expect not Definition(counters).parse("").is_written("counters")
  expect parsed("[g: <a: integer = 1>] | <name>", "x") == "g: (unset); name: x"
}

test "a group's rounds stay together" {
  expect parsed(counters, "a 1px b") fails Mismatch.misplaced_word(Word { index: 2, text: "b" })
}

test "a group with no count has exactly one round" {
  expect parsed("[g: <a: word>?]", "x") == "g: [a: x]"
  expect parsed("[g: <a: word>?]", "") fails Mismatch.too_few_words(["a"])
  expect misplaced_at("[g: <a: word>?]", "x y") == 1
}

test "every round has a word, even if it has no field for it" {
  expect parsed(`[g: <a: word>?]{2}`, "x") fails Mismatch.too_few_words(["a"])
  expect parsed("[g: 'x']+", "x x") == "g: [], []"
}

test "slots are settled first, even if that starts more rounds" {
  expect parsed("[g: <x: number> <y: number>?]+", "1 2 3")
    == "g: [x: 1; y: (unset)], [x: 2; y: (unset)], [x: 3; y: (unset)]"
  expect parsed(`[g: <x: number> <y: number>?]{1,2}`, "1 2 3")
    == "g: [x: 1; y: (unset)], [x: 2; y: 3]"
}

test "then each word starts as few rounds as it can" {
  expect parsed(`[g: <w: word>{2,3}]+`, "a b c d e") == "g: [w: a b c], [w: d e]"
  expect parsed(`[g: <w: word>{2,3}]+`, "a b c d") == "g: [w: a b], [w: c d]"
  expect parsed("[g: <name> || <n: integer>]+", "a 1 2 b") == "g: [name: a; n: 1], [name: b; n: 2]"
}

test "words that could be cut in very many ways fit in the default budget" {
  definition = Definition("[outer: [inner: <w: word>+]+]+ <end: integer>")
  expect definition.parse("x ".repeat(200)) fails Mismatch.too_few_words(["w", "end"])

  record = definition.parse("x ".repeat(200) + "1")
  expect record.rounds("outer") is [outer]
    and outer.rounds("inner") is [inner]
    and inner.field("w").words.size == 200
}
