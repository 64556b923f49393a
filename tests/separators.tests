// When a slash or a comma is a word by itself, and which slot gets it.
import shorthand { CustomType, Definition }
import ./helpers { is_anything, parsed }

test "a slash or a comma splits words only in a definition that has it as a keyword" {
  value = each("12px/1.5", "12px / 1.5", "12px /1.5")
  expect parsed("<length> ['/' <number>]?", value) == "length: 12px; number: 1.5"
  expect parsed("<word> ',' <color>", "a/b,rgb(1,2,3)") == "word: a/b; color: rgb(1,2,3)"
  expect parsed("<word>", "a/b,c") == "word: a/b,c"
}

test "a run of words doesn't swallow the separator that ends it" {
  expect parsed("<a: word>+ [',' <b: word>+]?", "x y, z") == "a: x y; b: z"
  expect parsed("<a: word>+", "x , /") == "a: x , /"
}

test "a separator goes to a slot that lists it, and the first type that can read it gives its value" {
  separator = each("/", ",")
  anything = CustomType { name: "anything", accepts: is_anything }
  other = each("word", "anything")

  keyword_last = Definition("<a: {other} | '{separator}'>", [anything])
  expect keyword_last.parse(separator).value("a") == :text(separator)

  keyword_first = Definition("<a: '{separator}' | {other}>", [anything])
  expect keyword_first.parse(separator).value("a") == :keyword(separator)

  elsewhere = Definition("<a: {other}> | <b: '{separator}'>", [anything])
  expect "{elsewhere.parse(separator)}" == "a: (unset); b: {separator}"
  expect "{elsewhere.parse_words([separator])}" == "a: (unset); b: {separator}"
}
