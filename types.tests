test "numbers" {
  expect BuiltIn.integer.read("-12") == :integer(-12)
  expect BuiltIn.integer.read(each("1.5", "1px", "", "9223372036854775808")) is none
  expect BuiltIn.number.read("-.5") == :number(-0.5) and BuiltIn.number.read("3") == :number(3.0)
  expect BuiltIn.number.read(each("inf", "nan", "1e999", "1px")) is none
  expect BuiltIn.percentage.read("12.5%") == :percentage(12.5)
  expect BuiltIn.percentage.read(each("%", "0", "5%%")) is none
}

test "a length needs a known unit, unless it's zero" {
  expect BuiltIn.length.read("2PX") == :length(2.0, "px")
  expect BuiltIn.length.read("1e2em") == :length(100.0, "em")
  expect BuiltIn.length.read("0") == :length(0.0, "px")
  expect BuiltIn.length.read("-1.5em") == :length(-1.5, "em")
  expect BuiltIn.length.read(each("-2", "2", "px", "2pz", "0s", "2%", "2é")) is none
}

test "the length units are the ones that the notes list" {
  listed = "px em rem ex ch lh vw vh vmin vmax cm mm q in pt pc".words().map(unit => Text(unit))
  expect length_units.sorted() == listed.sorted()
  for unit in listed {
    expect BuiltIn.length.read("3{unit.upper_ascii()}") == :length(3.0, unit)
  }
}

test "durations" {
  expect BuiltIn.duration.read("0") == :duration(0s)
  expect BuiltIn.duration.read("200ms") == :duration(200ms)
  expect BuiltIn.duration.read(each(".5s", "0.5s")) == :duration(500ms)
  expect BuiltIn.duration.read("-1h30m") == :duration(-90m)
  expect BuiltIn.duration.read(each("2", "s", "2px", "99999999999999999999h")) is none
}

test "a bare number is a length and a duration just if it's zero, however it's spelled" {
  digit = each("0", "1")
  digits = each("#", "0#", "#.", "#.0", ".#", "0.0#").replace("#", digit)
  word = each("", "+", "-") + digits + each("", "e3", "E-3")
  expect BuiltIn.number.read(word) is not none
  if digit == "0" {
    expect BuiltIn.length.read(word) == :length(0.0, "px")
    expect BuiltIn.duration.read(word) == :duration(0s)
  } else {
    expect BuiltIn.length.read(word) is none and BuiltIn.duration.read(word) is none
  }
}

test "colors" {
  expect BuiltIn.color.read(each("Red", "#f00", "rgb(255 0 0)")) == :color(colors.rgb(255, 0, 0))
  expect BuiltIn.color.read(each("dashed", "#ff", "f00")) is none
}

test "names, strings and words" {
  name = each("fade-in", "--x", "_1", "café", "हिंदी")
  expect BuiltIn.name.read(name) == :text(name)
  expect BuiltIn.name.read(each("", "-", "-1", "2px", "a/b", `"a"`)) is none
  expect BuiltIn.string.read(`"a b"`) == :text("a b") and BuiltIn.string.read("a") is none
  expect BuiltIn.word.read(`"a"`) == :text(`"a"`)
}

test "a keyword is read in either case, and comes back as it was declared" {
  expect Type.keyword("currentColor").read("CURRENTCOLOR") == :keyword("currentColor")
  expect Type.keyword("solid").read("solids") is none
  expect Type.keyword("é").read("É") is none
}

test "no word makes a type panic" (built_in: BuiltIn, word: Text) { _ = built_in.read(word) }
