// Splits a value into words. Quotes and parentheses hold a word together, as in "Fira Code",
// title="a b" and rgb(0 128 255).
import ./wording { Open, can_end_at, has_words, is_space, is_unclosed_at, is_word, open_at }

const spaces = ascii_set(" \t\n\r\u{c}")

// A quote or a parenthesis is never closed, in the word that starts at this byte offset.
pub data Unclosed { offset: Size }

// Each of the `separators` is a word by itself, even with no spaces around it.
internal fn split(text: Str, separators: [u8]) -> List<Text> fails Unclosed {
  proved require every byte in separators { byte < 128 }
  claim never panics
  claim if succeeds { has_words(text, separators, result, text.size) }
  claim if fails Unclosed(error) { is_unclosed_at(text, separators, error.offset) }
  claim terminates

  var words = List<Text>(), start = text.skip(0, spaces)
  while start < text.size {
    invariant has_words(text, separators, words, start)
    invariant start == text.size or not is_space(text[start])

    end = if separators.has(text[start]) { start + 1 } else { word_end(text, start, separators) }
    words.push(text[start..end])
    start = text.skip(end, spaces)
  }

  words
}

pub fn is_one_word(text: Str, separators: [u8]) -> Bool {
  claim result == is_word(text, separators, 0, text.size)

  first = text.get(0) else return false
  if spaces.has(first) { return false }
  if separators.has(first) { return text.size == 1 }
  end = word_end(text, 0, separators) catch _ { return false }
  end == text.size
}

// Returns whether a whole word has this byte outside its quotes and parentheses.
pub fn has_bare(word: Str, byte: u8) -> Bool {
  end = word_end(word, 0, [byte]) catch _ { return false }
  end < word.size
}

// Returns where the word at `start` ends, which is at the first space or one of the `stops` that's
// outside quotes and parentheses.
pub fn word_end(text: Str, start: Size, stops: [u8]) -> Size fails Unclosed {
  require start <= text.size
  claim if succeeds { start <= result <= text.size }
  claim if succeeds
      and text.get(start) is some(first)
      and not spaces.has(first)
      and not stops.has(first) {
    start < result
  }

  claim if succeeds {
    can_end_at(text, stops, start, result)
      and every at in start..result { not can_end_at(text, stops, start, at) }
  }

  claim if fails Unclosed(error) {
    error.offset == start
      and every at in start..=text.size { not can_end_at(text, stops, start, at) }
  }

  var at = start, depth: Size = 0
  while text.get(at) is some(byte) {
    invariant start <= at <= text.size
    invariant open_at(text, start, at)
      == Open { parentheses: depth, quote: none, is_escaped: false }
    invariant every earlier in start..at { not can_end_at(text, stops, start, earlier) }

    if depth == 0 and (spaces.has(byte) or stops.has(byte)) { break }

    // An apostrophe in the middle of a plain word, as in o'clock, isn't a quote.
    if is_quote(byte) and (at == start or text[at - 1] == '=' or depth > 0) {
      prove open_at(text, start, at + 1)
        == Open { parentheses: depth, quote: byte, is_escaped: false }
      at = quote_end(text, at) else fail Unclosed { offset: start }
      continue
    }

    if byte == '(' { depth += 1 }
    if byte == ')' and depth > 0 { depth -= 1 }
    at += 1
  }

  if depth > 0 { fail Unclosed { offset: start } }
  at
}

// Returns what's inside the quotes, if the whole word is in one pair of them. A backslash stands
// for the character after it.
pub fn unquote(word: Str) -> Text? {
  if not is_quote(try word.get(0)) or quote_end(word, 0) != word.size { return none }

  var inside = "", is_escaped = false
  for char in word[1..word.size - 1].chars {
    invariant inside.size + _rest.size <= word.size

    is_escaped = char == '\\' and not is_escaped
    if not is_escaped { inside.push_char(char) }
  }

  inside
}

// Returns the offset just past the quote that closes the one at `start`.
pub fn quote_end(text: Str, start: Size) -> Size? {
  claim if result is some(end) {
    start + 2 <= end <= text.size and text[end - 1] == text[start]
  }

  claim every word_start in 0..=start {
    if opens_quote(text, word_start, start) {
      stays_quoted(text, word_start, start, result else text.size + 1)
        and if result is some(end) {
          open_at(text, word_start, end)
            == Open { ..open_at(text, word_start, start + 1), quote: none }
        }
    }
  }

  var at = start + 1
  while text.get(at) is some(byte) {
    invariant every word_start in 0..=start {
      if opens_quote(text, word_start, start) {
        stays_quoted(text, word_start, start, min(at, text.size) + 1)
          and (at > text.size
            or open_at(text, word_start, at) == open_at(text, word_start, start + 1))
      }
    }

    if byte == text[start] { return at + 1 }
    at += if byte == '\\' { 2 } else { 1 }
  }

  none
}

pub fn is_quote(byte: u8) -> Bool { byte is '"' | '\'' }

// The rest of this file is for the proof.

pub spec fn opens_quote(text: [u8], word_start: Int, at: Int) -> Bool {
  open = open_at(text, word_start, at + 1)
  0 <= at < text.size and open.quote == text[at] and not open.is_escaped
}

pub spec fn stays_quoted(text: [u8], word_start: Int, after: Int, to: Int) -> Bool {
  every at in after + 1..to { open_at(text, word_start, at).quote is not none }
}

pub proof fn quotes_ignore_case(word: Str, other: Str) {
  require word.lower_ascii() == other.lower_ascii(), word.size <= Size.max_items()
  claim (unquote(word) is none) == (unquote(other) is none)

  prove every at in 0..=word.size { open_at(word, 0, at) == open_at(other, 0, at) } by {
    same_is_open(word, other, at)
  }
}

proof fn same_is_open(word: Str, other: Str, at: Int) {
  require word.lower_ascii() == other.lower_ascii(), 0 <= at <= word.size
  claim open_at(word, 0, at) == open_at(other, 0, at)
  claim if open_at(word, 0, at).quote is some(quote) { is_quote(quote) }

  if at > 0 { same_is_open(word, other, at - 1) }
}
