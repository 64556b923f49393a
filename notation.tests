import ./pattern_helpers { one }

// Returns the column and the message of a definition's first mistake.
fn mistake(text: Str) -> Text {
  _ = read(text) catch error { return "{error.column}: {error.message}" }
  "none"
}

test "a sequence binds tightest, then &&, then ||, then |" {
  expect read("'a' 'b' && 'c' || 'd' | 'e'").pattern
    == :either(:some_of([:all_of([:then(one(0), one(1)), one(2)]), one(3)]), one(4))
  expect read("'a'|'b'||'c'&&'d''e'").pattern
    == :either(one(0), :some_of([one(1), :all_of([one(2), :then(one(3), one(4))])]))
}

test "brackets group parts, and a group may be optional" {
  expect read("'a' ['b' | 'c']?").pattern == :then(one(0), optional(:either(one(1), one(2))))
}

test "a slot lists its types, or is named for its one type" {
  slots = read("< width : length | 'thin' >\n<color> '/'").slots
  expect slots.map(slot => slot.name else "-") == ["width", "color", "-"]
  expect slots[0].types == [:built_in(:length), :keyword("thin")]
  expect slots[1].types == [:built_in(:color)] and slots[2].types == [:keyword("/")]
}

test "a word is read by the first type that can" {
  slot = read("<a: 'none' | integer | word>").slots[0]
  expect slot.read("none") == :keyword("none") and slot.read("1") == :integer(1)
  expect slot.read("1.5") == :text("1.5")
}

test "each form of count gives its lower and upper limit" {
  counts = read(`'a' 'a'? 'a'* 'a'+ 'a'{2} 'a'{2,} 'a'{ 0, 4 }`).slots.map(slot => slot.count)
  expect counts.map(count => count.min) == [1, 0, 0, 1, 2, 2, 0]
  expect counts.map(count => count.max) == [1, 1, none, none, 2, none, 4]
}

test "a mistake is reported where it is" {
  expect mistake("") == "1: expected a <slot>, a 'keyword' or a [group]"
  expect mistake("<word> ||| 'a'") == "10: expected a <slot>, a 'keyword' or a [group]"
  expect mistake("<word> & 'a'") == "8: expected an operator, another part or the end"
  expect mistake("<>") == "2: expected the slot's name"
  expect mistake("<a: >") == "5: expected a type or a 'keyword'"
  expect mistake("<a: thin>") == "5: there's no type named thin (a keyword goes in quotes)"
  expect mistake("<word> <word>") == "9: there's already a slot named word"
  expect mistake("'a") == "1: this quote is never closed"
  expect mistake(each("''", "'a b'", "'f('", "'a/b' '/'")) == "1: a keyword has to be one word"
  expect mistake("['a' 'b']+") == "10: to repeat a group, name it, as in [items: <word>]+"
  expect mistake(`'a'{3,2}`) == "4: the upper limit has to be at least 3"
  expect mistake(`'a'{0}`) == "4: the upper limit has to be at least 1"
  expect mistake(`'a'{,2}`) == "5: expected a number"
  expect mistake(`'a'{99999999999999999}`) == "5: this number is too large"
  expect mistake("['a'").starts_with("5: expected") and mistake("<word").starts_with("6: expected")
}

test "brackets can't be nested deeply enough to overflow the stack" {
  expect mistake("[".repeat(64) + "'a'" + "]".repeat(64)) == "none"
  expect mistake("[".repeat(100_000)) == "66: brackets can be nested at most 64 deep"
}

test "a default is written as a value is" {
  expect read(`<a: word = "x > y" rgb(0 0 0) z>+`).slots[0].default
    == :fixed([`"x > y"`, "rgb(0 0 0)", "z"])
  expect read("<color=red>").slots[0].default == :fixed(["red"])
}

test "a default has to suit its slot" {
  expect mistake("<color = 2px>") == "8: the slot doesn't accept its default, 2px"
  expect mistake("<color = red blue>?") == "8: the default can have at most 1 word"
  expect mistake(`<color = red>{2,}`) == "8: the default needs at least 2 words"
  expect mistake("<color = >") == "10: expected a default"
  expect mistake("<color = rgb(0>") == "10: this word has an unclosed quote or parenthesis"
}

test "a default can only have a separator that its slot could be given" {
  expect mistake("<a: word = x />* '/'") == "10: the slot doesn't accept its default, /"
  expect mistake("',' <a: word = ,>?") == "14: the slot doesn't accept its default, ,"
  expect mistake(each("<a: word = />?", "<a: word = />? ','", "<a: word | '/' = />?")) == "none"
}

test "a separator counts in a default even with no spaces around it" {
  expect mistake("<a: word = 16/9>? '/'")
    == "10: the slot doesn't accept the separator in its default, 16/9"
  expect mistake(`<a: word | '/' = 16/9>{0,2}`) == "16: the default can have at most 2 words"
  expect mistake(`<a: word = "16/9" f(16/9)>* '/'`) == "none"
}

test "a slot's name is ASCII letters, digits, _ and -, and its case matters" {
  expect read("<line-height_2: word> <a: word> <A: word>").slots.map(slot => slot.name else "")
    == ["line-height_2", "a", "A"]
  expect mistake("<word{each(".", "é", "/")}: word>").starts_with("6: expected")
  expect mistake("<Color>") == "2: there's no type named Color (a keyword goes in quotes)"
  expect mistake("<a: word> | [<a: name>]") == "15: there's already a slot named a"
}

test "only a keyword that's just a slash or a comma is a separator" {
  expect read("'a/b' 'c,d' <e: word = />").separators.is_empty()
  expect read("<a: word | ','> 'a/b'").separators == [',']
  expect read(`"," '/'`).separators == ['/', ',']
  expect mistake(each("' a'", "'a '")) == "1: a keyword has to be one word"
}

test "a group with no name can't have any count but ?" {
  expect mistake("['a']" + each("*", "+", `{2}`, "#"))
    == "6: to repeat a group, name it, as in [items: <word>]+"
}

test "a count has to be closed" {
  expect mistake(`'a'{2 'b'`).starts_with("7: expected")
  expect mistake(`'a'{2,3`).starts_with("8: expected")
}

test "brackets can't be nested 65 deep" {
  expect mistake("[".repeat(65) + "'a'" + "]".repeat(65))
    == "66: brackets can be nested at most 64 deep"
}

test "a group's name is written as a slot's is, and can't be used twice" {
  expect read("[ Layer-2_b\n: <a: word> ] [A:'x']").scope.groups.map(group => group.name)
    == ["Layer-2_b", "A"]
  expect mistake("[a: <a: word>]+") == "6: there's already a group named a"
  expect mistake("<a: word> [a: 'x']") == "12: there's already a slot named a"
  expect mistake("[g: 'x'] | [g: 'y']") == "13: there's already a group named g"
  expect mistake("[g: [g: 'x']]") == "6: there's already a group named g"
  expect mistake("[g: <a: word>] [h: <a: word>]") == "21: there's already a slot named a"
  expect mistake(each("[: 'x']", "[g.h: 'x']", "[é: 'x']", "[solid | dashed]"))
    == "2: expected a <slot>, a 'keyword' or a [group]"
}

test "a named group needs contents, and a count that allows a round" {
  expect mistake("[g:]") == "4: expected a <slot>, a 'keyword' or a [group]"
  expect mistake(`[g: 'x']{0}`) == "9: the upper limit has to be at least 1"
}

test "named groups count toward the limit on brackets" {
  named = each(32, 64)
  deepest =
    List.filled_by(named, n => "[g{n}:").join("") + "[".repeat(64 - named) + "'a'" + "]".repeat(64)
  expect mistake(deepest) == "none"
  expect mistake("[more: {deepest}]").ends_with(": brackets can be nested at most 64 deep")
}

test "only a named group takes a #, and only with a count in braces" {
  expect mistake("<a: word>#") == "10: only a named group takes a #, as in [items: <word>]#"
  expect mistake("'a'+ #") == "6: only a named group takes a #, as in [items: <word>]#"
  expect mistake(`[g: 'x']#{0}`) == "10: the upper limit has to be at least 1"
  expect mistake("[g: 'x']" + each("#+", "#*", "#?", "##", "+#"))
    == "10: expected an operator, another part or the end"
}

test "a # makes the comma a separator in keywords and defaults too" {
  expect read("[g: 'x']#").separators == [','] and read("[g: 'x']+").separators.is_empty()
  expect mistake("'a,b' [g: 'x']#") == "1: a keyword has to be one word"
  expect mistake("[g: <a: word = x,y>?]#")
    == "14: the slot doesn't accept the separator in its default, x,y"
}

test "a default can name a slot that's declared before or after it" {
  default = each("<b>", " < b >\n")
  expect read("<a: word ={default}>? <b: word> <c: word ={default}>").slots
      .map(slot => slot.default)
    == [:follows("b"), none, :follows("b")]
}

test "with no second >, a < is part of a fixed word, if the slot has that keyword" {
  expect read("<a: word | '<b' = <b>? <b: word>").slots[0].default == :fixed(["<b"])
  expect read("<a: word | '<' = < b >* <b: word>").slots[0].default == :fixed(["<", "b"])
  expect read("<a: word | '<b' = <b> <b: word>").slots[0].default == :fixed(["<b"])
  expect mistake("<a: word = {each("<b>?", "< b >*", "<b>")} <b: word>")
    .starts_with("10: a > may be missing")
  expect read(`<a: word = "<b>" f(<b>)>* <b: word>`).slots[0].default == :fixed([`"<b>"`, "f(<b>)"])
}

test "a default has to name another slot" {
  expect mistake("<a: word = <b>>?") == "10: there's no slot named b"
  expect mistake("<a: word> <b: word = <A>>?") == "20: there's no slot named A"
  expect mistake("[g: <a: word>] <b: word = <g>>?") == "25: g is a group, and not a slot"
  expect mistake("<a: word = <a>>?") == "10: a slot can't follow itself"
}

test "a default that follows a slot can have nothing but that slot's name" {
  default = each("x <a>", "<a> x", "x<a>", "<a: word>", "<>")
  expect mistake("<a: word> <b: word = {default}>*")
    == "20: to follow a slot, the whole default has to be its <name>"
  expect mistake("<a: word> <c: word> <b: word = <a> {each("<c>", "'x'", "#f80")}>*") != "none"
}

test "a > or a name after a slot suggests a default that meant to follow, unless it has two bare <" {
  whole_default = "10: to follow a slot, the whole default has to be its <name>"
  expect mistake(each("<a: word = x <b>>", `<a: word = "<b">>`, "<a: word = f(<b)> x"))
    == whole_default
  expect mistake("<a: word = x <b: word = <c>>")
    == "10: a > may be missing, since the default has a < in <b:"
  expect mistake("<a: word = x>>") == "14: expected an operator, another part or the end"
}

test "a default can follow a slot out of a named group, but not into one" {
  expect mistake("[g: [h: <b: word = <a>>]] <a: word>") == "none"

  message = "a is in a named group that this slot isn't in"
  expect mistake("[g: <a: word>] <b: word = <a>>?") == "25: {message}"
  expect mistake("[g: <a: word>]+ [h: <b: word = <a>>]") == "30: {message}"
  expect mistake("[g: <b: word = <a>> [h: <a: word>]#]") == "14: {message}"
}

test "a slot has to accept all that the one it follows does" {
  expect mistake("<a: number> <b: integer = <a>>?")
    == "25: the slot has to accept any number, as a does"
  expect mistake("<a: length | 'auto'> <b: length = <a>>?")
    == "33: the slot has to accept 'auto', as a does"
  expect mistake("<a: integer | 'auto'> <b: {each("number | name", "word")} = <a>>?") == "none"
}

test "a slot has to list the separators of the one that it follows" {
  expect mistake("<a: word | '/'> <b: word = <a>>?") == "26: the slot has to accept '/', as a does"
  expect mistake(each("<a: '/'> <b: word | '/' = <a>>?", "<a: word> '/' <b: word = <a>>?"))
    == "none"
}

test "a slot has to allow as many words as the one that it follows, and as few" {
  expect mistake("<b: word = <a>>? <a: word>" + each("+", `{2}`))
    == "10: the default can have at most 1 word, and a may have more"
  expect mistake(`<b: word = <a>>{2,} <a: word>` + each("", "*"))
    == "10: the default needs at least 2 words, and a may have fewer"
  expect mistake(each("<b: word = <a>> <a: word>?", `<b: word = <a>>{2,4} <a: word>{2,3}`))
    == "none"
}

test "a default with a < of its own is refused, since a > may have been forgotten" {
  missing = "a > may be missing, since the default has a < in"
  expect mistake("<title: word> <label: word = <title>?") == "28: {missing} <title"
  expect mistake("<mode: word = fast || <flags: word>*") == "13: {missing} <flags:"
  expect mistake("<mode: word = fast||<flags: word>*") == "13: {missing} fast||<flags:"
  expect mistake("<a: word = a<b>?") == "10: {missing} a<b"
}

test "a < in a default is refused just if it's outside quotes, parentheses and the slot's keywords" {
  (word, is_bare) = each(
    ("<", true),
    ("<=", true),
    ("é<b", true),
    ("f(x)<", true),
    (`"x"<`, true),
    (`o'<'`, true),
    (")<(x)", true),
    ("'<'", false),
    (`k="\"<"`, false),
    ("f((x) <)", false),
    ("f(')' <)", false),
  )

  default = each("{word}", "x {word}", "{word} x", "x/{word}")
  is_keyword = each(false, true)
  keyword = word.upper_ascii().replace(`\`, `\\`).replace("'", `\'`)
  (own, other) = if is_keyword { (keyword, Text("y")) } else { (Text("y"), keyword) }

  problem = mistake("<a: word | '/' | '{own}' = {default}>* '{other}'")
  if is_bare and not is_keyword {
    expect problem.ends_with(": a > may be missing, since the default has a < in {word}")
  } else {
    expect problem == "none"
  }
}

test "a forgotten > is reported before the mistakes that it leads to" {
  text = each(
    "<a: word = x [<b: word>]",
    "<a: word = x <b: word = <c>>? <c: word>",
    "<a: name = <b>? <b: name>",
    "<a: word = <b>> <b: word = <a> | <c: word>",
  )
  expect mistake(text).contains(": a > may be missing")
}
