// What a value's words are, for the claims to refer to. None of this is compiled, and it shares
// nothing with words.stet.

// What has been opened in a word, and not yet closed.
pub spec data Open { parentheses: Int, quote: u8?, is_escaped: Bool }

// What's open just before the byte at `at`, in a word that begins at `start`.
pub spec fn open_at(text: [u8], start: Int, at: Int) -> Open {
  decreases max(at - start, 0)

  if not 0 <= start < at <= text.size {
    return Open { parentheses: 0, quote: none, is_escaped: false }
  }

  open = open_at(text, start, at - 1)
  byte = text[at - 1]
  if open.is_escaped { return Open { ..open, is_escaped: false } }
  if open.quote == byte { return Open { ..open, quote: none } }
  if open.quote is not none { return Open { ..open, is_escaped: byte == '\\' } }

  may_open_quote = at - 1 == start or text[at - 2] == '=' or open.parentheses > 0
  match byte {
    '"' | '\'' if may_open_quote => Open { ..open, quote: byte }
    '(' => Open { ..open, parentheses: open.parentheses + 1 }
    ')' => Open { ..open, parentheses: max(open.parentheses - 1, 0) }
    else => open
  }
}

pub spec fn is_space(byte: u8) -> Bool { byte is ' ' | '\t' | '\n' | '\r' | 0x0c }

// Nothing is open, and what comes next is a space, a separator or the end.
pub spec fn can_end_at(text: [u8], separators: [u8], start: Int, at: Int) -> Bool {
  open = open_at(text, start, at)
  0 <= at <= text.size
    and open.parentheses == 0
    and open.quote is none
    and (at == text.size or is_space(text[at]) or separators.has(text[at]))
}

// A word is one separator, or else it runs to the first place where it can end.
pub spec fn is_word(text: [u8], separators: [u8], start: Int, end: Int) -> Bool {
  0 <= start < end <= text.size
    and not is_space(text[start])
    and if separators.has(text[start]) {
      end == start + 1
    } else {
      can_end_at(text, separators, start, end)
        and every at in start..end { not can_end_at(text, separators, start, at) }
    }
}

// The text before `to` is these words, in order, with nothing else but spaces.
pub spec fn has_words(text: [u8], separators: [u8], words: [Text], to: Int) -> Bool {
  decreases words.size

  if not 0 <= to <= text.size { return false }
  last = words.last() else return every at in 0..to { is_space(text[at]) }
  any start in 0..to {
    end = start + last.size
    end <= to
      and is_word(text, separators, start, end)
      and last.bytes == text[start..end]
      and (every at in end..to { is_space(text[at]) })
      and has_words(text, separators, words[..words.size - 1], start)
  }
}

// Whole words come before `start`, and the one there is still open when the text ends.
pub spec fn is_unclosed_at(text: [u8], separators: [u8], start: Int) -> Bool {
  (any before: List<Text> { has_words(text, separators, before, start) })
    and every at in start..=text.size { not can_end_at(text, separators, start, at) }
}
