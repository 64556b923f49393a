test "an integer, a number and a percentage each read just their own words" {
  expect BuiltIn.integer.read("-12") == :integer(-12)
  expect BuiltIn.integer.read(each("1.5", "1px", "", "9223372036854775808")) is none
  expect BuiltIn.number.read("-.5") == :number(-0.5) and BuiltIn.number.read("3") == :number(3.0)
  expect BuiltIn.number.read(each("inf", "nan", "1e999", "1px")) is none
  expect BuiltIn.percentage.read("12.5%") == :percentage(12.5)
  expect BuiltIn.percentage.read(each("%", "0", "5%%")) is none
}

test "a length needs a known unit, unless it's zero" {
  expect BuiltIn.length.read("2PX") == :length(2.0, "px")
  expect BuiltIn.length.read("1e2em") == :length(100.0, "em")
  expect BuiltIn.length.read("0") == :length(0.0, "px")
  expect BuiltIn.length.read("-1.5em") == :length(-1.5, "em")
  expect BuiltIn.length.read(each("-2", "2", "px", "2pz", "0s", "2%", "2é")) is none
}

test "the length units are the ones that the notes list" {
  listed = "px em rem ex ch lh vw vh vmin vmax cm mm q in pt pc".words().map(unit => Text(unit))
  expect length_units.sorted() == listed.sorted()
  for unit in listed {
    expect BuiltIn.length.read("3{unit.upper_ascii()}") == :length(3.0, unit)
  }
}

test "a duration needs a known unit, unless it's zero, and has to be in range" {
  expect BuiltIn.duration.read("0") == :duration(0s)
  expect BuiltIn.duration.read("200ms") == :duration(200ms)
  expect BuiltIn.duration.read(each(".5s", "0.5s")) == :duration(500ms)
  expect BuiltIn.duration.read("-1h30m") == :duration(-90m)
  expect BuiltIn.duration.read(each("2", "s", "2px", "99999999999999999999h")) is none
}

// These are the units that NOTES.md lists, from the largest to the smallest, in nanoseconds.
const duration_units: List<(Text, Int)> = [
  ("y", 365 * 86_400_000_000_000),
  ("w week weeks", 7 * 86_400_000_000_000),
  ("d day days", 86_400_000_000_000),
  ("h hr hrs hour hours", 3_600_000_000_000),
  ("m min mins minute minutes", 60_000_000_000),
  ("s sec secs second seconds", 1_000_000_000),
  ("ms msec", 1_000_000),
  ("us µs μs usec", 1000),
  ("ns", 1),
]

// Each bit of `capitals` says whether one character is in upper case.
fn in_mixed_case(word: Str, capitals: u64) -> Text {
  var mixed = ""
  for at, char in word.char_list() {
    is_capital = ((capitals >> (at % 64)) & 1) == 1
    mixed.add(if is_capital { "{char}".upper_ascii() } else { "{char}".lower_ascii() })
  }

  mixed
}

test "each unit of a duration has its length, in every case" {
  (spellings, nanoseconds) = duration_units[each(0..duration_units.size)]
  for unit in spellings.words() {
    for capitals in 0..1 << unit.size {
      word = "1000" + in_mixed_case(unit, u64(capitals))
      expect BuiltIn.duration.read(word) == :duration(1us * nanoseconds)
    }
  }
}

test "a duration is the sum of its parts, in any case" (amounts: [u8?; 9], capitals: u64) {
  var parts = "", total = 0
  for at, (spellings, nanoseconds) in duration_units {
    amount = amounts[at] else continue
    units = spellings.words().list()
    parts.add("{amount}{units[amount % units.size]}")
    total += Int(amount) * nanoseconds
  }

  if parts.is_empty() { return }
  (sign, factor) = each(("", 1), ("+", 1), ("-", -1))
  expect BuiltIn.duration.read(in_mixed_case(sign + parts, capitals))
    == :duration(1us * (factor * total).floor_div(1000))
}

// Moves the point one place at a time.
fn in_full(number: Str, exponent: Int) -> Text {
  (before, after) = number.cut('.')
  var whole = Text(before), fraction = Text(after else "")
  for _ in 0..exponent {
    fraction.add("0")
    whole.add(fraction[..1])
    fraction = fraction[1..]
  }

  for _ in exponent..0 {
    whole = "0{whole}"
    fraction = "{whole[whole.size - 1..]}{fraction}"
    whole.truncate(whole.size - 1)
  }

  "{whole}.{fraction}"
}

test "a number with an exponent makes the same duration as it does in full" {
  number =
    each("0", "0.0", "1", "1.", ".5", "0012.50", "18446744073709551615", "0.{"0".repeat(50)}317")
  (start, end) = each(("", "ns"), ("-", "y"), ("+", "S"), ("-1h", "m1us"), ("2 days ", " µs"))
  for exponent in -90..=90 {
    expected = BuiltIn.duration.read(start + in_full(number, exponent) + end)
    sign = if exponent < 0 { "-" } else { "+" }
    for written in ["e{exponent}", "E{sign}{exponent.abs().zero_pad(30)}"] {
      expect BuiltIn.duration.read(start + number + written + end) == expected
    }
  }
}

test "each of a duration's numbers can have an exponent" (parts: [(u16, i8)?; 9], capitals: u64) {
  var word = "", written_out = ""
  for at, (spellings, _) in duration_units {
    (amount, exponent) = parts[at] else continue
    units = spellings.words().list()
    unit = units[amount % units.size]
    word.add("{amount}e{exponent % 5}{unit}")
    written_out.add(in_full("{amount}", exponent % 5) + unit)
  }

  expect BuiltIn.duration.read(in_mixed_case(word, capitals)) == BuiltIn.duration.read(written_out)
}

test "what comes before a duration's unit has to be a number, as `number` reads one" {
  var starts: List<Text> = [""]
  for _ in 0..6 {
    starts = starts.flat_map(start => "1.e+-".char_list().map(char => "{start}{char}"))
    for start in starts {
      is_in_range = start.to_float() is some(number) and number.abs() < 1e19
      expect (BuiltIn.duration.read("{start}ns") is not none) == is_in_range
    }
  }
}

// Writing any of these out in full would use up the test's time or memory.
test "a huge exponent is answered promptly" {
  huge = each("999999999", "9223372036854775807", "9223372036854775808", "9".repeat(100_000))
  expect BuiltIn.duration.read("1e{huge}ns") is none
  expect BuiltIn.duration.read(each("0e#y", "9e-#y", "-9e-#y").replace("#", huge)) == :duration(0s)
  expect BuiltIn.duration.read("1e{huge}s".repeat(1_000_000 / huge.size)) is none
}

test "a huge exponent can make up for as many zeros" {
  zeros = "0".repeat(100_000)
  expect BuiltIn.duration.read(each("2{zeros}e-100000s", ".{zeros}2e100001s")) == :duration(2s)
}

test "no form of ISO 8601 is a duration, in any case" (amount: u16, capitals: u64) {
  form = each("P#W", "P#D", "PT#H", "PT#M", "PT#S", "PT#.5S", "P#DT#H#M#S", "P#Y", "P#M")
  word = each("", "+", "-") + form.replace("#", "{amount}")
  expect BuiltIn.duration.read(word) is none
  expect BuiltIn.duration.read(in_mixed_case(word, capitals)) is none
}

test "a bare number is a length and a duration just if it's zero, however it's spelled" {
  digit = each("0", "1")
  digits = each("#", "0#", "#.", "#.0", ".#", "0.0#").replace("#", digit)
  word = each("", "+", "-") + digits + each("", "e3", "E-3")
  expect BuiltIn.number.read(word) is not none
  if digit == "0" {
    expect BuiltIn.length.read(word) == :length(0.0, "px")
    expect BuiltIn.duration.read(word) == :duration(0s)
  } else {
    expect BuiltIn.length.read(word) is none and BuiltIn.duration.read(word) is none
  }
}

test "a color is a name, a hex code or a function" {
  expect BuiltIn.color.read(each("Red", "#f00", "rgb(255 0 0)")) == :color(colors.rgb(255, 0, 0))
  expect BuiltIn.color.read(each("dashed", "#ff", "f00")) is none
}

test "a name is like an identifier, a string loses its quotes and a word keeps them" {
  name = each("fade-in", "--x", "_1", "café", "हिंदी")
  expect BuiltIn.name.read(name) == :text(name)
  expect BuiltIn.name.read(each("", "-", "-1", "2px", "a/b", `"a"`)) is none
  expect BuiltIn.string.read(`"a b"`) == :text("a b") and BuiltIn.string.read("a") is none
  expect BuiltIn.word.read(`"a"`) == :text(`"a"`)
}

test "a keyword is read in either case, and comes back as it was declared" {
  expect Type.keyword("currentColor").read("CURRENTCOLOR") == :keyword("currentColor")
  expect Type.keyword("solid").read("solids") is none
  expect Type.keyword("é").read("É") is none
}

test "no word makes a type panic" (built_in: BuiltIn, word: Text) { _ = built_in.read(word) }

fn is_lower_case(word: Str) -> Bool { word == word.lower_ascii() }

fn lower_case() -> Type { :custom(CustomType { name: "word", accepts: is_lower_case }) }

test "a type covers itself, a word covers every type, and a number covers an integer" {
  wide = each(BuiltIn.all)
  narrow = each(BuiltIn.all)
  expect Type.built_in(wide).covers(:built_in(narrow))
    == (wide == narrow or wide == :word or (wide == :number and narrow == :integer))
  expect Type.built_in(wide).covers(lower_case()) == (wide == :word)
  expect lower_case().covers(lower_case()) and not lower_case().covers(:built_in(narrow))
  expect not Type.keyword("1").covers(:built_in(narrow))
}

test "a number can read every integer" (integer: Int) {
  word = each("{integer}", integer.zero_pad(400), "+7", "-0", "{Int.min_value()}")
  expect BuiltIn.integer.read(word) is not none and BuiltIn.number.read(word) is not none
}

test "a built-in type covers just the keywords that it can read in any case" {
  built_in = each(BuiltIn.all)
  keyword = each("1", "1e3", "1E3%", "2Px", "1M", "Red", "#f80", "rgb(0 0 0)", "é-a", `"a\b"`, "/")
  word = each(keyword.lower_ascii(), keyword.upper_ascii())
  expect Type.built_in(built_in).covers(:keyword(keyword)) == (built_in.read(word) is not none)
}

test "a keyword covers itself in another case, but a custom type only one with no letters" {
  expect Type.keyword("Auto").covers(:keyword("aUTO"))
  expect not Type.keyword("auto").covers(:keyword("none"))
  expect lower_case().covers(:keyword("400")) and not lower_case().covers(:keyword("auto"))
}
