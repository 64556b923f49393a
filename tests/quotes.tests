// Quotes in a value. What's in quotes after an equals sign stays in one word, or the value is
// refused as unclosed.
import shorthand { Definition, Mismatch, Word }
import ./helpers { parsed }

test "a quote opens directly after an equals sign, and nowhere else in the middle of a word" {
  plain = Definition("<option: word>+")
  expect plain.parse(`title="a b" wide`).field("option").words == [`title="a b"`, "wide"]
  expect plain.parse("k='x (y'z o'clock don't").field("option").words
    == ["k='x (y'z", "o'clock", "don't"]
  expect plain.parse(`t="a\" b"`).field("option").words == [`t="a\" b"`]
  expect plain.parse(`wide title="a b`) fails Mismatch.unclosed(5)
}

test "a quoted option keeps its separators, and isn't a string" {
  expect parsed("<option: word> [',' <more: word>]?", `title="a,b",c`)
    == `option: title="a,b"; more: c`
  expect parsed("<string>", `title="a b"`) fails Mismatch.unknown_word(Word {
    index: 0,
    text: `title="a b"`,
  })
}

fn words_of(value: Str) -> List<Text> {
  Definition("<option: word>+").parse(value).field("option").words
}

test "a backslash in a quote stands for the next character, even in a Windows path" {
  expect Definition("<string>").parse(`"C:\new"`).value("string") == :text("C:new")
  expect words_of(`from="C:\a\" to="D:\my files"`) == [`from="C:\a\" to="D:\my`, `files"`]
}

test "a quote doesn't open after a colon, or after a comma that isn't a separator" {
  expect words_of(`k:"a b"`) == [`k:"a`, `b"`]
  expect words_of(`x,"a b"`) == [`x,"a`, `b"`]
}

test "an apostrophe inside parentheses opens a quote" {
  layers = Definition("[layers: <image: word>]#")
  both = "url(bob's.png), url(ann's.png)"
  expect layers.parse(both).rounds("layers") is [only] and only.field("image").words == [both]
  expect layers.parse("url(bob's.png)") fails Mismatch.unclosed(0)
}

// Each option below is built from its parts, so where it ends is known without splitting it.
const options = Definition("<option: word>+ ['/' ',']?")

// What may come before the equals sign, and after the closing quote.
const keys: List<Text> = [
  "",
  "title",
  "é",
  "o'clock",
  "=",
  "a=b",
  `a="b c"`,
  `"a b"`,
  "f(a b)",
  `\`,
]

const endings: List<Text> = ["", "z", "'", `"`, "(a b)", "='a b'"]

// Most of these would mean something outside quotes.
const special = " \t/,()>=\"'\\é"

fn escaped(text: Str, quote: Str) -> Text { text.replace(`\`, `\\`).replace(quote, `\` + quote) }

// Returns an option as far as its closing quote. Each pick is one of the special characters.
fn left_open(quote: Str, picks: [u8], text: Str) -> Text {
  chars = special.char_list()
  inside = picks.map(pick => "{chars[pick % chars.size]}").join("") + text
  "{keys[each(0..keys.size)]}={quote}{escaped(inside, quote)}"
}

test "an option is one word, in a value, a default or a keyword" (picks: List<u8>, text: Text) {
  quote = each(`"`, "'")
  option = left_open(quote, picks, text) + quote + endings[each(0..endings.size)]
  expect options.parse("a {option} {option}/,").field("option").words == ["a", option, option]

  with_default = Definition("<option: word = {option}>? ['/' ',']?")
  expect with_default.parse("").field("option").words == [option]

  keyword = Definition("<option: '{escaped(option, "'")}'> ['/' ',']?")
  expect keyword.parse(option).value("option") == :keyword(option)
}

test "an option that's never closed is refused" (picks: List<u8>, text: Text) {
  option = left_open(each(`"`, "'"), picks, text)
  expect options.parse("é {option}") fails Mismatch.unclosed(3)
  expect Definition("<option: word = {option}>") fails error
    and error.message == "this word has an unclosed quote or parenthesis"
  expect Definition("'{escaped(option, "'")}'") fails error
    and error.message == "a keyword has to be one word"
}

test "a quote that isn't directly after the equals sign doesn't open" {
  first = each("k=a", "k=''", `k=\`, "k=()") + each(`"`, "'") + "b"
  expect options.parse("{first} c").field("option").words == [first, "c"]
}
