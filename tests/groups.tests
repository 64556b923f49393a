// Named groups, as a user sees them.
import shorthand { Definition, DefinitionError, Mismatch, OutOfSteps, Record, Word }
import ./helpers { parsed }

fn misplaced_at(definition: Str, value: Str) -> Size? {
  _ = parsed(definition, value) catch Mismatch(:misplaced_word(word)) { return word.index }
  none
}

const counters = "[counters: <name> <by: integer = 1>?]* && <unit: length>?"

test "each round has its own words, defaults and written marks" {
  record = Definition(counters).parse("a b 2 c")
  expect "{record}"
    == "counters: [name: a; by: 1 (default)], [name: b; by: 2], [name: c; by: 1 (default)]; unit: (unset)"

  rounds = record.rounds("counters")
  expect rounds.map(round => round.is_written("by")) == [false, true, false]
  expect rounds[1].value("by") == :integer(2) and rounds[2].value("by") == :integer(1)
  expect not rounds[0].has("unit") and not rounds[0].has("counters")
  expect record.groups is [group] and group.name == "counters" and group.rounds == rounds
}

test "a group that's left out has no rounds, whatever defaults are inside it" {
  expect parsed(counters, "") == "counters: (unset); unit: (unset)"
  expect not Definition(counters).parse("").is_written("counters")
  expect parsed("[g: <a: integer = 1>] | <name>", "x") == "g: (unset); name: x"
}

test "a group's rounds stay together" {
  expect parsed(counters, "a 1px b") fails Mismatch.misplaced_word(Word { index: 2, text: "b" })
}

test "a group with no count has exactly one round" {
  expect parsed("[g: <a: word>?]", "x") == "g: [a: x]"
  expect parsed("[g: <a: word>?]", "") fails Mismatch.too_few_words(["a"])
  expect misplaced_at("[g: <a: word>?]", "x y") == 1
}

test "every round has a word, even if it has no field for it" {
  expect parsed(`[g: <a: word>?]{2}`, "x") fails Mismatch.too_few_words(["a"])
  expect parsed("[g: 'x']+", "x x") == "g: [], []"
}

test "slots are settled first, even if that starts more rounds" {
  expect parsed("[g: <x: number> <y: number>?]+", "1 2 3")
    == "g: [x: 1; y: (unset)], [x: 2; y: (unset)], [x: 3; y: (unset)]"
  expect parsed(`[g: <x: number> <y: number>?]{1,2}`, "1 2 3")
    == "g: [x: 1; y: (unset)], [x: 2; y: 3]"
}

test "once the slots are settled, each word starts as few rounds as it can" {
  expect parsed(`[g: <w: word>{2,3}]+`, "a b c d e") == "g: [w: a b c], [w: d e]"
  expect parsed(`[g: <w: word>{2,3}]+`, "a b c d") == "g: [w: a b], [w: c d]"
  expect parsed("[g: <name> || <n: integer>]+", "a 1 2 b") == "g: [name: a; n: 1], [name: b; n: 2]"
}

test "words that could be cut in very many ways fit in the default budget" {
  definition = Definition("[outer: [inner: <w: word>+]+]+ <end: integer>")
  expect definition.parse("x ".repeat(200)) fails Mismatch.too_few_words(["w", "end"])

  record = definition.parse("x ".repeat(200) + "1")
  expect record.rounds("outer") is [outer]
    and outer.rounds("inner") is [inner]
    and inner.field("w").words.size == 200
}

const layers = "[layers: <duration = 0s> || <delay: duration = 0s> || <name>]#"

test "a # puts a comma between each two rounds" {
  record = Definition(layers).parse("fade 1s 2s,3s spin")
  expect "{record}"
    == "layers: [duration: 1s; delay: 2s; name: fade], [duration: 3s; delay: 0s (default); name: spin]"
  expect record.has("layers") and record.is_written("layers") and not record.has("delay")
  expect Definition(layers).parse_words(["fade", "1s", "2s", ",", "3s", "spin"]) == record
}

test "a comma needs a round on each side, and two rounds need a comma" {
  expect parsed(layers, each("a 1s,", "")) fails Mismatch.too_few_words([
    "duration", "delay", "name",
  ])
  expect ["a,,b", ",a", "a b"].map(value => misplaced_at(layers, value)) == [2, 0, 1]
}

test "one budget covers all of the rounds" {
  value = List.filled(2000, Text("fade 1s")).join(",")
  expect Definition(layers).parse(value).rounds("layers").size == 2000
  expect Definition(layers).parse(value, max_steps: 1000) fails OutOfSteps { max_steps: 1000 }
}

const font = Definition(
  "<size: length> ['/' <leading: number = 1.2>]? [families: <quoted: string> | <family: name>+]#"
)

test "a list can come after other parts, in a definition that's a constant" {
  record = font.parse(`12px Times New Roman, "A, B", serif`)
  expect "{record}"
    == "size: 12px; leading: 1.2 (default); families: [quoted: (unset); family: Times New Roman], "
      + `[quoted: "A, B"; family: (unset)], [quoted: (unset); family: serif]`
}

test "the count after a # counts rounds" {
  stops = `[stops: <color> <at: percentage>?]#{2,3}`
  expect parsed(stops, "red, #f80 50%")
    == "stops: [color: red; at: (unset)], [color: #f80; at: 50%]"
  expect parsed(stops, "red") fails Mismatch.too_few_words(["at", "','"])
  expect misplaced_at(stops, "red, red, red, red") == 5
  expect parsed(`[g: <word>]#{0,}`, "") == "g: (unset)"
}

test "named groups nest" {
  expect parsed("[paths: <name> [points: <x: number> <y: number>]+]#", "a 1 2 3 4, b 5 6")
    == "paths: [name: a; points: [x: 1; y: 2], [x: 3; y: 4]], [name: b; points: [x: 5; y: 6]]"
}

test "the comma of a # is a bare keyword that's declared where the # stands" {
  expect parsed("[outer: [inner: <w: word>]#]#", "a, b") == "outer: [inner: [w: a], [w: b]]"
  expect parsed("[g: <w: word | ','>+]#", "a, b") == "g: [w: a , b]"
  expect parsed("[g: <w: word>]# [',' <last: word>]?", "a, b") == "g: [w: a], [w: b]; last: (unset)"
  expect parsed("[g: <name> <integer>?]# <color>", "a") fails Mismatch.too_few_words([
    "integer", "','", "color",
  ])
  expect misplaced_at("<word> [g: <integer>]#", "a,b 1") == 1
}

test "a definition that misuses a group or a # is refused" {
  text = each(
    "[<a: word>]+",
    "[<a: word>]#",
    "<a: word>#",
    "[a: <a: word>]+",
    "[g: <a: word>] [h: <a: word>]",
    `[g: <a: word>]#{0}`,
    "[g: <a: word>]#+",
    "[g:]",
    "[g: <a: word = x,y>?]#",
  )
  expect Definition(text) fails DefinitionError { .. }
}

test "a list takes a few steps a word, even if its counts have large limits" {
  definition = each(
    `[g: <w: word>+]{1,5000}`,
    `[g: <w: word>{1,5000}]+`,
    `[g: <w: word>{2,3}]{1,5000}`,
    `[g: <name> || <integer>]{1,5000}`,
    `[g: [inner: <w: word>{1,20}]{1,20}]{1,20}`,
  )
  expect Definition(definition).parse("x 1 ".repeat(2000), max_steps: 40_000).is_written("g")
}

test "the budget stops a search whose cuts would take years to try" {
  nested = List.filled_by(20, n => "[g{n}: ").join("") + "<w: word>+" + `]{2} | 'x'`.repeat(20)
  expect Definition("[{nested}] <integer>").parse("x ".repeat(300)) fails OutOfSteps {
    max_steps: 100_000,
  }
}

test "a record still prints when only its written fields are kept" {
  record = Definition("<mode: 'fast' | 'slow' = fast>? [layers: <duration = 0s> || <name>]#")
    .parse("fade 1s, spin")
  rounds = "layers: [duration: 1s; name: fade], [duration: 0s (default); name: spin]"
  expect "{record}" == "mode: fast (default); {rounds}"
  expect "{Record { ..record, fields: record.fields.filter(field => field.is_written) }}" == rounds
}
