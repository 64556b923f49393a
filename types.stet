// The types that a slot can have, and how each one reads a word.
import colors
import time
import unicode
import ./words

pub table BuiltIn {
  integer
  number
  length
  percentage
  duration
  color
  name
  string
  word
}

// A type of the caller's own. A word that it accepts is read as `:text`.
pub data CustomType { name: Text, accepts: fn(Str) -> Bool }

pub type Type = built_in(BuiltIn) | custom(CustomType) | keyword(Text)

pub type Value =
  | integer(Int)
  | number(F64)
  | length(F64, Text)  // The unit is in lower case.
  | percentage(F64)    // This is 50 for 50%.
  | duration(Duration)
  | color(colors.Color)
  | keyword(Text)  // This is spelled as in the definition.
  | text(Text)

const letters = ascii_set_where(c => c is 'a'..='z' | 'A'..='Z')

const length_units: List<Text> =
  "px em rem ex ch lh vw vh vmin vmax cm mm q in pt pc".words().map(unit => Text(unit))

// Returns none if the word isn't of this type.
pub fn Type.read(self, word: Str) -> Value? {
  match self {
    :built_in(built_in) => built_in.read(word)
    :custom(custom) => if custom.accepts(word) { :text(word) } else { none }
    :keyword(keyword) => if word.equals_no_case_ascii(keyword) { :keyword(keyword) } else { none }
  }
}

// Returns whether this type is sure to read every word that the other one does.
pub fn Type.covers(self, other: Type) -> Bool {
  match other {
    // A keyword may be written in any case, and only a custom type could mind which.
    :keyword(keyword) =>
      (self is not :custom(_) or keyword.find_in(letters) is none) and @read(keyword) is not none
    :built_in(:integer) => self is :built_in(:integer | :number | :word)
    else => self == other or self is :built_in(:word)
  }
}

// Returns what to call the type in a message.
pub fn Type.label(self) -> Text {
  match self {
    :built_in(built_in) => "any {built_in.name}"
    :custom(custom) => "any {custom.name}"
    :keyword(keyword) => "'{keyword}'"
  }
}

fn BuiltIn.read(self, word: Str) -> Value? {
  match self {
    :integer => :integer(try word.to_int())
    :number => :number(try word.to_float())
    :length => read_length(word)
    :percentage => :percentage(try word.strip_suffix("%")?.to_float())
    :duration => read_duration(word)
    :color => :color(try colors.parse(word))
    :name => if is_name(word) { :text(word) } else { none }
    :string => :text(try words.unquote(word))
    :word => :text(word)
  }
}

// Changing the ASCII case of a word never changes whether it's a duration, or how long it is.
pub proof fn durations_ignore_case(word: Str, other: Str) {
  require word.lower_ascii() == other.lower_ascii()
  claim identical(BuiltIn.duration.read(word), BuiltIn.duration.read(other))
}

// Zero is the same in every unit, so it needs none.
fn is_zero(word: Str) -> Bool { word.to_float() == 0.0 }

fn read_length(word: Str) -> Value? {
  if is_zero(word) { return :length(0.0, "px") }

  digits = word.trim_end_chars(letters)
  amount = try digits.to_float()
  unit = word[digits.size..].lower_ascii()
  if length_units.has(unit) { :length(amount, unit) } else { none }
}

// `parse_duration` only reads units in lower case, and ISO 8601 in capitals. So this also leaves
// out forms such as P2D, which are names.
fn read_duration(word: Str) -> Value? {
  lower = word.lower_ascii()
  :duration(if is_zero(lower) { 0s } else { try time.parse_duration(lower) })
}

// A name is like a CSS identifier. It can't start as a number does.
fn is_name(word: Str) -> Bool {
  start = word.trim_start_chars("-").chars.first() else return false
  (start == '_' or unicode.is_letter(start)) and word.chars.all(is_name_char)
}

fn is_name_char(char: Char) -> Bool {
  char is '_' | '-'
    or unicode.is_letter(char)
    or unicode.is_digit(char)
    or unicode.category(char).label.starts_with("M")  // A mark, such as an accent.
}
