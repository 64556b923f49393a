// Durations in a value. types.tests, in the folder above, tries each spelling of one.
import shorthand { Definition, Mismatch, Word }
import ./helpers { parsed }

const animation = "<duration = 0s> || <name = none>"

test "a duration's units may be in either case" {
  definition = Definition(animation)
  record = definition.parse("fade 200MS")
  expect record.value("duration") == :duration(200ms) and record.value("name") == :text("fade")
  expect definition.parse("1H30m").value("duration") == :duration(5400s)
  expect definition.parse("1M").value("duration") == :duration(60s)
  expect definition.parse("3d").value("duration") == :duration(259_200s)
}

test "a name that looks like ISO 8601 is a name" {
  name = each("P2D", "pt5s")
  record = Definition(animation).parse(name)
  expect record.value("name") == :text(name)
  expect record.value("duration") == :duration(0s) and not record.is_written("duration")
}

test "the forms of ISO 8601 aren't durations" {
  text = each("PT5S", "-P1D", "p1d")
  expect parsed("<duration>", text) fails Mismatch.unknown_word(Word { index: 0, text })
}

test "a duration's numbers can have exponents" {
  record = Definition("<duration = 0s> || <label: word>").parse("2e3ms")
  expect "{record}" == "duration: 2e3ms; label: (unset)"
  expect record.value("duration") == :duration(2s)

  (word, length) =
    each(("-2E+3MS", -2s), ("1.5e-3s", 1500us), ("1h3e1m", 90m), ("1e-999999999s", 0s))
  expect Definition("<duration>").parse(word).value("duration") == :duration(length)
}

test "a duration with an exponent still needs a unit, and has to be in range" {
  word = each("2e3", "2es", "1e30s", "1e999999999s")
  expect parsed("<duration>", word) fails Mismatch.unknown_word(Word { index: 0, text: word })
}

test "a default can have an exponent, and be followed" {
  record = Definition("<a: duration = 2e3ms>? '/' <b: duration = <a>>?").parse("/")
  expect "{record}" == "a: 2e3ms (default); b: 2e3ms (default)"
  expect record.value("a") == :duration(2s) and record.value("b") == :duration(2s)
}
