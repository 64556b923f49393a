expect split(" 2px\tdashed\r\n red ", "") == ["2px", "dashed", "red"]
expect split(" ", "").is_empty()

test "only ASCII whitespace splits words" {
  expect split("a\u{c}b\u{a0}c\u{2003}d", "") == ["a", "b\u{a0}c\u{2003}d"]
}

test "quotes and parentheses hold a word together" {
  expect split(`"Fira Code" 'a \' b' c`, "") == [`"Fira Code"`, `'a \' b'`, "c"]
  expect split(`f(g(1 2) ") ") x`, "") == [`f(g(1 2) ") ")`, "x"]
  expect split("o'clock :) é", "") == ["o'clock", ":)", "é"]
}

test "a separator is a word by itself, outside quotes and parentheses" {
  expect split("12px/1.5 a,b //", "/") == ["12px", "/", "1.5", "a,b", "/", "/"]
  expect split(`rgb(0 0 0/50%)/"a/b"`, "/") == ["rgb(0 0 0/50%)", "/", `"a/b"`]
}

test "a word that's never closed is refused" {
  word = each("rgb(0 0", `"a b`, `"a\"`, `'a\`, `f(")`)
  expect split("ok {word}", "") fails Unclosed { offset: 3 }
}

test "unquoting takes a whole quoted word" {
  expect unquote(`"a \"é\" \\"`) == `a "é" \` and unquote("''") == ""
  expect unquote(each("", "a", `"`, `"a"b`, `"a""b"`, `"a'`)) is none
}

test "splitting loses nothing but spaces" (text: Text) {
  words = split(text, "/,") catch _ { return }
  expect words.all(word => not word.is_empty())
  expect words.join("").words().list().join("") == text.words().list().join("")
}
