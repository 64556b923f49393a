// Splits a value into words. Quotes and parentheses hold a word together, as in "Fira Code" and
// rgb(0 128 255).

const spaces = ascii_set(" \t\n\r\u{c}")

// A quote or a parenthesis is never closed, in the word that starts at this byte offset.
pub data Unclosed { offset: Size }

// Each of the `separators` is a word by itself, even with no spaces around it.
pub fn split(text: Str, separators: [u8]) -> List<Text> fails Unclosed {
  claim terminates

  var words = List<Text>(), start = text.skip(0, spaces)
  while start < text.size {
    end = if separators.has(text[start]) { start + 1 } else { word_end(text, start, separators) }
    words.push(text[start..end])
    start = text.skip(end, spaces)
  }

  words
}

pub fn is_one_word(text: Str, separators: [u8]) -> Bool {
  words = split(text, separators) catch _ { return false }
  words is [only] and only == text
}

// Returns where the word at `start` ends, which is at the first space or one of the `stops` that's
// outside quotes and parentheses.
pub fn word_end(text: Str, start: Size, stops: [u8]) -> Size fails Unclosed {
  require start <= text.size
  claim if succeeds { start <= result <= text.size }
  claim if succeeds
      and text.get(start) is some(first)
      and not spaces.has(first)
      and not stops.has(first) {
    start < result
  }

  var at = start, depth: Size = 0
  while text.get(at) is some(byte) {
    if depth == 0 and (spaces.has(byte) or stops.has(byte)) { break }

    // An apostrophe in the middle of a plain word, as in o'clock, isn't a quote.
    if is_quote(byte) and (at == start or depth > 0) {
      at = quote_end(text, at) else fail Unclosed { offset: start }
      continue
    }

    if byte == '(' { depth += 1 }
    if byte == ')' and depth > 0 { depth -= 1 }
    at += 1
  }

  if depth > 0 { fail Unclosed { offset: start } }
  at
}

// Returns what's inside the quotes, if the whole word is in one pair of them. A backslash stands
// for the character after it.
pub fn unquote(word: Str) -> Text? {
  if not is_quote(try word.get(0)) or quote_end(word, 0) != word.size { return none }

  var inside = "", is_escaped = false
  for char in word[1..word.size - 1].chars {
    is_escaped = char == '\\' and not is_escaped
    if not is_escaped { inside.push_char(char) }
  }

  inside
}

// Returns the offset just past the quote that closes the one at `start`.
pub fn quote_end(text: Str, start: Size) -> Size? {
  claim if result is some(end) { start + 2 <= end <= text.size }

  var at = start + 1
  while text.get(at) is some(byte) {
    if byte == text[start] { return at + 1 }
    at += if byte == '\\' { 2 } else { 1 }
  }

  none
}

pub fn is_quote(byte: u8) -> Bool { byte is '"' | '\'' }
