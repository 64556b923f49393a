// Defaults of fixed words. following.tests has those that follow another slot.
import shorthand { Definition, Mismatch }
import ./helpers { parsed }

test "a default fills a slot that was left out, and isn't marked as written" {
  definition = Definition("<width: length = 1px> || <color = black>")
  record = definition.parse("red")
  expect record.value("width") == :length(1.0, "px") and not record.is_written("width")
  expect "{record}" == "width: 1px (default); color: red"
  expect definition.parse("1px").is_written("width")
}

test "a default neither tops up a written slot, nor stands in for a required one" {
  expect parsed(`<gap: integer = 1 2>{0,2}`, "") == "gap: 1 2 (default)"
  expect parsed(`<gap: integer = 1 2>{0,2}`, "7") == "gap: 7"
  expect parsed("<gap: integer = 1>", "") fails Mismatch.too_few_words(["gap"])
}

test "a default is split at separators, as a value is" {
  fonts = Definition(`<fonts: word | ',' = Arial, serif>*`)
  expect fonts.parse("").field("fonts").words == ["Arial", ",", "serif"]

  quoted = Definition(`<fonts: name | string | ',' = serif,"Fira > Code">*`)
  expect quoted.parse("").field("fonts").values
    == [:text("serif"), :keyword(","), :text("Fira > Code")]

  expect parsed(`<ratio: integer | '/' = 16/9>{0,3}`, "") == "ratio: 16 / 9 (default)"
  expect parsed("<path: word = a/b>? [',' <word>]?", "") == "path: a/b (default); word: (unset)"
}

test "a default can be a quoted option" {
  option = Definition(`<option: word = title="a > b">?`).parse("").field("option")
  expect option.words == [`title="a > b"`] and not option.is_written
}

test "a default can have a < in a keyword, in quotes or in parentheses, or to follow a slot" {
  expect parsed("<op: '<' | '<=' = <=>?", "") == "op: <= (default)"
  expect parsed(`<a: word = "<b>" f(<b>)>*`, "") == `a: "<b>" f(<b>) (default)`
  expect parsed("<title: word> <label: word = <title>>?", "Home")
    == "title: Home; label: Home (default)"
}

test "a forgotten > is reported at the line and column of the default's =" {
  expect Definition("<title: word>\n  <label: word = <title>?") fails error
    and (error.line, error.column) == (2, 16)
    and error.message == "a > may be missing, since the default has a < in <title"
}

test "a wrong fixed default is reported before an earlier one that follows no slot" {
  expect Definition("<b: word = <nope>>? <a: integer = x>?") fails error
    and error.column == 33
    and error.message == "the slot doesn't accept its default, x"
}
