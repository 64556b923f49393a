// The types that a slot can have, and how each one reads a word.
import colors
import time
import unicode
import ./exponents
import ./words

pub table BuiltIn {
  integer
  number
  length
  percentage
  duration
  color
  name
  string
  word
}

// A type of the caller's own. A word that it accepts is read as `:text`.
pub data CustomType { name: Text, accepts: fn(Str) -> Bool }

pub type Type = built_in(BuiltIn) | custom(CustomType) | keyword(Text)

pub type Value =
  | integer(Int)
  | number(F64)
  | length(F64, Text)  // The unit is in lower case.
  | percentage(F64)    // This is 50 for 50%.
  | duration(Duration)
  | color(colors.Color)
  | keyword(Text)  // This is spelled as in the definition.
  | text(Text)

const letters = ascii_set_where(c => c is 'a'..='z' | 'A'..='Z')

const length_units: List<Text> =
  "px em rem ex ch lh vw vh vmin vmax cm mm q in pt pc".words().map(unit => Text(unit))

// Returns none if the word isn't of this type.
pub fn Type.read(self, word: Str) -> Value? {
  claim never panics
  claim terminates

  match self {
    :built_in(built_in) => built_in.read(word)
    :custom(custom) => if custom.accepts(word) { :text(word) } else { none }
    :keyword(keyword) => if word.equals_no_case_ascii(keyword) { :keyword(keyword) } else { none }
  }
}

// Returns whether this type is sure to read every word that the other one does.
pub fn Type.covers(self, other: Type) -> Bool {
  match other {
    // A keyword may be written in any case, and only a custom type could mind which.
    :keyword(keyword) =>
      (self is not :custom(_) or keyword.find_in(letters) is none) and @read(keyword) is not none
    :built_in(:integer) => self is :built_in(:integer | :number | :word)
    else => self == other or self is :built_in(:word)
  }
}

// Returns what to call the type in a message.
pub fn Type.label(self) -> Text {
  match self {
    :built_in(built_in) => "any {built_in.name}"
    :custom(custom) => "any {custom.name}"
    :keyword(keyword) => "'{keyword}'"
  }
}

fn BuiltIn.read(self, word: Str) -> Value? {
  claim never panics
  claim terminates

  match self {
    :integer => :integer(try word.to_int())
    // Every integer is a float already. Saying so here lets the prover see it.
    :number => :number(read_float(word) else F64(try word.to_int()))
    :length => read_length(word)
    :percentage => :percentage(try read_float(try word.strip_suffix("%")))
    :duration => read_duration(word)
    :color => :color(try by_lower_case(word, lower => colors.parse(lower)))
    :name => if is_name(word) { :text(word) } else { none }
    :string => :text(try words.unquote(word))
    :word => :text(word)
  }
}

// `covers` relies on the built-in types taking a word in any case, and this lets that be proved.
// Most words are in lower case already, and need no copy.
inline fn by_lower_case<T: Plain>(word: Str, reader: fn(Str) -> T) -> T {
  if word.bytes.any(byte => byte is 'A'..='Z') { return reader(word.lower_ascii()) }
  prove word == word.lower_ascii()
  reader(word)
}

// Changing the ASCII case of a word never changes whether it's a duration, or how long it is.
pub proof fn durations_ignore_case(word: Str, other: Str) {
  require word.lower_ascii() == other.lower_ascii()
  claim identical(BuiltIn.duration.read(word), BuiltIn.duration.read(other))
}

fn read_float(text: Str) -> F64? {
  if text.get(0) is not some('0'..='9' | '+' | '-' | '.') { return none }  // This saves a copy.
  by_lower_case(text, lower => lower.to_float())
}

// Zero is the same in every unit, so it needs none.
fn is_zero(word: Str) -> Bool { read_float(word) == 0.0 }

fn read_length(word: Str) -> Value? {
  if is_zero(word) { return :length(0.0, "px") }

  digits = word.trim_end_chars(letters)
  amount = try read_float(digits)
  unit = word[digits.size..].lower_ascii()
  if length_units.has(unit) { :length(amount, unit) } else { none }
}

// `parse_duration` only reads units in lower case, and ISO 8601 in capitals. So this also leaves
// out forms such as P2D, which are names.
fn read_duration(word: Str) -> Value? {
  lower = word.lower_ascii()
  if is_zero(lower) { return :duration(0s) }
  :duration(
    time.parse_duration(lower) else try time.parse_duration(try exponents.written_out(lower))
  )
}

// A name is like a CSS identifier. It can't start as a number does. Going by lower case spares the
// proof of `names_ignore_case` from looking in Unicode's tables.
fn is_name(word: Str) -> Bool {
  start = word.trim_start_chars("-").chars.first()?.lower_ascii() else return false
  (start == '_' or unicode.is_letter(start))
    and word.chars.all(char => is_name_char(char.lower_ascii()))
}

fn is_name_char(char: Char) -> Bool {
  char is '_' | '-'
    or unicode.is_letter(char)
    or unicode.is_digit(char)
    or unicode.category(char).label.starts_with("M")  // A mark, such as an accent.
}

// The rest of this file is for the proof.

// Equal functions may hold arguments that behave differently, such as 0.0 and -0.0. So it matters
// that a definition only has one custom type of each name.
pub spec fn Type.is_from(self, custom_types: [CustomType]) -> Bool {
  :custom(custom) = self else return true
  custom_types.first_where(other => other.name == custom.name) is some(first)
    and identical(first, custom)
}

pub proof fn reads_what_it_covers(wide: Type, narrow: Type, word: Str) {
  require if wide == narrow { identical(wide, narrow) }
  require wide.covers(narrow), narrow.read(word) is not none
  claim wide.read(word) returns _ and wide.read(word) is not none

  if narrow is :keyword(keyword) and wide is :built_in(built_in) {
    reads_in_any_case(built_in, keyword, word)
  }
}

proof fn reads_in_any_case(built_in: BuiltIn, word: Str, other: Str) {
  require word.equals_no_case_ascii(other), word.size <= Size.max_items()
  claim (built_in.read(word) is none) == (built_in.read(other) is none) by { cases built_in }

  prove word.lower_ascii() == other.lower_ascii()

  words.quotes_ignore_case(word, other)
  lengths_ignore_case(word, other)
  names_ignore_case(word, other)
  numbers_ignore_case(word, other)
}

proof fn numbers_ignore_case(word: Str, other: Str) {
  require word.lower_ascii() == other.lower_ascii(), word.size <= Size.max_items()
  claim word.to_int() == other.to_int() and identical(read_float(word), read_float(other))
  claim identical(BuiltIn.percentage.read(word), BuiltIn.percentage.read(other))

  if word.strip_suffix("%") is some(digits) and other.strip_suffix("%") is some(other_digits) {
    prove digits.lower_ascii() == other_digits.lower_ascii()
  }
}

proof fn lengths_ignore_case(word: Str, other: Str) {
  require word.lower_ascii() == other.lower_ascii(), word.size <= Size.max_items()
  claim identical(read_length(word), read_length(other))

  digits = word.trim_end_chars(letters)
  other_digits = other.trim_end_chars(letters)

  // So the units start at the same place.
  prove every at in 0..word.size { letters.has(word[at]) == letters.has(other[at]) }
  prove digits.size == other_digits.size
  prove digits.lower_ascii() == other_digits.lower_ascii()
  prove word[digits.size..].lower_ascii() == other[digits.size..].lower_ascii()
}

proof fn names_ignore_case(word: Str, other: Str) {
  require word.lower_ascii() == other.lower_ascii(), word.size <= Size.max_items()
  claim is_name(word) == is_name(other)

  rest = word.trim_start_chars("-")
  other_rest = other.trim_start_chars("-")
  prove every at in 0..word.size { (word[at] == '-') == (other[at] == '-') }
  prove rest.size == other_rest.size
  prove rest.lower_ascii() == other_rest.lower_ascii()
  chars_are_lowered(rest)

  // The same goes for the other word.
  chars_are_lowered(other_rest)

  // The two start alike, and are alike in each character.
  prove rest.chars.first()?.lower_ascii() == other_rest.chars.first()?.lower_ascii()
  prove word.char_list().size == other.char_list().size and every at, char in word.char_list() {
    char.lower_ascii() == other.char_list()[at].lower_ascii()
  }

  prove word.chars.all(char => is_name_char(char.lower_ascii()))
    == other.chars.all(char => is_name_char(char.lower_ascii()))
}

proof fn chars_are_lowered(word: Str) {
  require word.size <= Size.max_items()
  claim word.lower_ascii().char_list() == word.char_list().map(char => char.lower_ascii())
}
