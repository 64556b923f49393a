# shorthand
A Stet package that parses shorthand values whose parts may come in any order, like `2px dashed red`. You write a definition made of typed slots. The parser assigns each word to a slot, going back when an early choice would leave a later word homeless. It returns a record with the defaults filled in, which marks the parts that were written.

Add it to your project with `stet add PATH-TO-THIS-FOLDER local/shorthand`. Your program's `stet release` needs nothing more.

```stet
import local/shorthand { Definition }

fn main() {
  border = Definition("""
    <width: length | 'thin' | 'thick' = 1px>
      || <style: 'solid' | 'dashed' | 'dotted' = solid>
      || <color = black>
    """)

  record = border.parse("red 2px") catch error {
    Console.print("bad border: {error}")
    return
  }

  Console.print("{record}")  // width: 2px; style: solid (default); color: red
  Console.print("{record.is_written("style")}")  // false
  if record.value("width") is some(:length(amount, unit)) { Console.print("{amount} in {unit}") }
}
```

demo/main.stet is a longer example, which also has margins, fonts, animations, a list of transitions and a type of its own. Build it with `stet build demo/main.stet -o tmp/demo`, and try `tmp/demo "animation: ease linear 1s"`.

## The notation
| Write | For |
|-|-|
| `<width: length \| 'thin' = 1px>` | A slot, with its name, the types and quoted keywords that it accepts, and a default if it has one |
| `<right: length = <top>>` | A slot whose default follows another slot |
| `<color>` | Short for `<color: color>` |
| `'/'` | A keyword that has to be there, but gets no field in the record |
| `A B` | In sequence |
| `A && B` | All, in any order |
| `A \|\| B` | Any subset of one or more, in any order |
| `A \| B` | One of |
| `[A B]` | A group |
| `[layers: A B]` | A named group, which gets a record for each round |
| `A?` | An optional slot, keyword or group |
| `A*`, `A+`, `A{2}`, `A{2,}`, `A{1,4}` | A slot or keyword that takes that many words in a row, or a named group with that many rounds |
| `G#`, `G#{2}`, `G#{0,}`, `G#{1,4}` | A named group with one or more rounds, or that many, and a comma between each two |

The operators are those of CSS's value definitions, and are listed from the tightest to the loosest. As there, a group's words stay together, so `[A || B] || C` doesn't allow `A C B`.

| Type | Words | `Value` |
|-|-|-|
| `integer` | `-12` | `:integer(-12)` |
| `number` | `1.5`, `2e3` | `:number(1.5)` |
| `length` | `2px`, `1.5em`, `0` | `:length(2.0, "px")` |
| `percentage` | `50%` | `:percentage(50.0)` |
| `duration` | `200ms`, `1.5s`, `1h30m`, `2e3ms` | `:duration(200ms)` |
| `color` | `red`, `#f80`, `rgb(0 128 255)` | `:color(c)`, with a `colors.Color` |
| `name` | `fade-in` | `:text("fade-in")` |
| `string` | `"Fira Code"` | `:text("Fira Code")` |
| `word` | Any word | `:text(word)` |
| `'solid'` | `solid`, `SOLID` | `:keyword("solid")` |

A duration is an optional sign and then one or more numbers, each with a unit, from the largest unit to the smallest. A number may have an exponent, and means just what it would written out in full. The units ignore ASCII case, so `1M` is one minute. The forms of ISO 8601, such as `P2D`, aren't durations.

| Unit | Spellings |
|-|-|
| Year of 365 days | `y` |
| Week | `w`, `week`, `weeks` |
| Day of 24 hours | `d`, `day`, `days` |
| Hour | `h`, `hr`, `hrs`, `hour`, `hours` |
| Minute | `m`, `min`, `mins`, `minute`, `minutes` |
| Second | `s`, `sec`, `secs`, `second`, `seconds` |
| Millisecond | `ms`, `msec` |
| Microsecond | `us`, `usec`, `µs` (with a micro sign or a Greek mu) |
| Nanosecond | `ns` |

Words are split at spaces, except inside quotes or parentheses. A quote, single or double, only opens at the start of a word, directly after an `=` or inside parentheses, so `title="a b"` and `o'clock` are one word each. A word is kept as it was written, and `string` only takes one that's wholly in quotes. A `/` or a `,` is a word by itself if the definition has it as a keyword, as `<length> ['/' <number>]?` does for `12px/1.5`, and a `,` also is if the definition has a `#`. A default is split in the same way.

A default of fixed words can only have a `<` inside quotes or parentheses, or in one of its slot's keywords, as in `<op: '<' | '<=' = <=>`. Any other is refused, since it's likely that a `>` was forgotten.

When several assignments fit, the earlier declared slot gets the earlier word. So `<name> || <curve: 'ease'>` reads `ease` as a name, but in `ease fade` it's the curve, since `fade` has nowhere else to go.

## Lists
Name a group to let it repeat. Each time that it's matched is a *round*, which has a full record of its own. The record around the rounds has the group's name, and not the names inside it.

```stet
import local/shorthand { Definition }

fn main() {
  transition = Definition("[layers: <duration = 0s> || <name>]#")
  record = transition.parse("fade 1s, spin")

  // layers: [duration: 1s; name: fade], [duration: 0s (default); name: spin]
  Console.print("{record}")
  for layer in record.rounds("layers") {
    Console.print("{layer.is_written("duration")}")  // true, and then false
  }
}
```

Each round fits the group's contents afresh, and has at least one word. A named group with no count has exactly one round, and one that's left out has none. Named groups nest, and no two slots or groups can share a name.

In a tie, the slots are settled first, over the whole value, and the comma of a `#` counts as a bare `','` declared where the `#` stands. Then each word, from the left, starts as few new rounds as it can. So `[g: <x: number> <y: number>?]+` reads `1 2` as two rounds that each have an `x`, and `[g: <word>{2,3}]+` reads `a b c d e` as `a b c` and `d e`.

## Defaults that follow another slot
A default can be the name of another slot, in angle brackets and with no other words. That slot may be declared before or after it.

```stet
import local/shorthand { Definition }

fn main() {
  margin = Definition("""
    <top: length | 'auto'> [
      <right: length | 'auto' = <top>>
      [<bottom: length | 'auto' = <top>> <left: length | 'auto' = <right>>?]?
    ]?
    """)

  // top: 0; right: auto; bottom: 0 (default); left: auto (default)
  Console.print("{margin.parse("0 auto")}")
}
```

When such a slot gets no words, it has those of the slot that it follows, whether they were written or are that slot's own default, and it's unset if that slot is. Its own types give the values, and it isn't marked as written. Slots may follow each other in a circle, and are all unset if none of them is written.

In a list, this works round by round, as in `[sizes: <w: length> <h: length = <w>>?]#`. A slot can also follow one outside its group, but not one in a named group that it isn't in itself.

A slot has to be able to take whatever the one that it follows could hold, in type and in number of words, or the definition is refused. So a `number` can follow an `integer`, but a `length` can't follow a `length | 'auto'`, nor can a slot of one word follow a slot with a `+`.

## The calls
| Call | What it does |
|-|-|
| `Definition(text)` | Reads a definition, or fails with a `DefinitionError` that has a message, a line and a column |
| `Definition(text, [CustomType { name: "url", accepts: is_url }])` | The same, with types of your own, whose words are read as `:text` |
| `definition.parse(text)` | Returns a `Record` |
| `definition.parse_words(words)` | The same, for words that are already split |
| `record.value(name)` | The slot's first value, or none if it was left out and has no default |
| `record.is_written(name)` | Whether the value gave the slot any words, or the group any rounds |
| `record.field(name)`, `record.fields` | A `Field`, which has `name`, `is_written`, `words` and `values`. In `fields`, each is in a `Frozen` |
| `record.rounds(name)` | A `Record` for each of the group's rounds, in the order written |
| `record.groups` | A `Group` for each named group, which has `name`, `rounds` and `fields_before`, its place among the fields |
| `record.has(name)` | Whether there's such a slot or group. The other calls panic if there isn't |
| `record.has_field(name)`, `record.has_group(name)` | The same, for just a slot or just a group |

Rounds can share a field, so `record.fields` is a `List<Frozen<Field>>`. You read straight through a `Frozen`, but have to name it to compare, make or change one of those fields. A `const` can hold a definition, but not a record that has fields.

```stet
var record = border.parse("red 2px")
words = record.fields[0].words
is_same = record.fields[0].value == record.field("width")
record.fields.push(Frozen.of(Field { name: "note", is_written: false, words: [], values: [] }))
record.fields[0].edit_value(field => field.is_written = false)  // This changes no other round.
```

A record that you build or edit still prints, with each field and group once. The fields keep their order. Each group comes after as many fields as its `fields_before` says, or after them all if there are fewer. Groups that come together are in order of `fields_before`, and then as they're listed. So a group keeps its number, and not its neighbors, when you take a field out.

Parsing fails in one of two ways, and both print as a message:
- **`Mismatch`** means that the value is wrong. It's `:unknown_word`, `:misplaced_word`, `:too_few_words` or `:unclosed`. `:too_few_words` lists every slot that could take the next word, under any way of placing the words that were written, and no other. They're in the order declared, with each label once. A slot's label is its name, and a bare keyword's is the keyword in quotes.
- **`OutOfSteps`** means that the search gave up, and the value may or may not fit. A step is one try of one word in one slot. With named groups, a word that the slot accepts takes a step for each way of cutting the rounds that's tried. One budget covers the whole value. The budget is 100,000 unless you pass another, as in `parse(text, max_steps: 500)`.

The border above takes under 2 µs to parse. A step costs more in a larger or more deeply nested definition. Using up the default budget takes about 0.1 s and 40 MB with 20 slots, 4 s and 170 MB with 1,000, and 14 s and 800 MB with 200 slots in brackets that are 64 deep. Slots that accept the same words use it up soonest, and a dozen or so in any order can do that even on a value that fits.

A plain list takes steps, time and memory in proportion to its length. The demo's transition takes 10 steps for each `fade 1s,`, so 2,000 rounds take 3 ms, and 250,000 (2 MB, with a larger budget) take 0.5 s and 320 MB. Each round has a field for every slot in its group, so 50,000 rounds of 200 slots take about 1.2 GB. Where rounds have no commas and could be cut in many ways, a large lower limit or deep nesting can use up the budget on a value that fits, as `[g: <word>+]{1000}` does. With named groups that are 64 deep, that has taken up to 13 s, and up to 1.1 GB.

The rounds that follow a slot outside their list share one field, so following takes time and memory in proportion to the value's length, however long that slot is: 4,000 rounds that each follow 4,000 words take under 15 MB. Printing such a record still writes the words out for each round.

Before the search, each word is tested once against each slot, which the budget doesn't count, so limit the length of a value that you don't trust. One of 2 MB takes about 0.3 s and 110 MB with 20 slots, and 9 s and 1 GB with 1,000.

## What's proved
These hold for every definition, every value and every budget, unless memory or the stack runs out. They all rest on two jobs that are only tested: reading the definition's text, and reading a word as a type. The only custom type that they're proved with is the demo's, so one of yours could still panic or never return.

**The record**
- It comes from an assignment that puts each word in a slot that accepts it, in an arrangement that the definition's operators allow. meaning.stet says what those mean.
- Of all such assignments, it's the one in which the earlier declared slot gets the earlier word. Of the ways to cut those slots into rounds, it's the one in which each word, from the left, starts the fewest.
- No slot has too many or too few words, in each round if it's in a group, and no group has too many or too few rounds. Either is only left out where the definition allows that.
- Every word that goes to a slot in a group is in exactly one of that group's rounds. The rounds are in order, none is empty, and each one's record is made from its own words alone, apart from a default that follows a slot outside the round. The rules below hold for a round's record too.
- It has a field for each named slot that isn't inside one of its groups. One that was given words has just those, and is marked as written. Any other has its default, and isn't marked.
- A slot that's left out and follows another has the same words as that one does, in the same record or one around it. Its values come from its own types. That holds too where rounds share a field. In a circle where none is written, the slots are proved to agree, but that they're unset is only tested.
- `has` is true of the names of its own slots and groups, and of no others. `field`, `value`, `rounds` and `is_written` give what the slot or group of that name holds.
- A slot accepts the words that its types can read, and no others, except that it has to list a separator (`/` or `,`) as a keyword to accept it. The first type that can read a word gives its value.
- Changing the ASCII case of a word never changes whether it's a duration, or how long it is.
- No two slots share a name, and a group shares none with anything else in its record.
- A default, fixed or followed, is something that its slot could have been given: the slot accepts each of its words, and there aren't too many or too few. No word of a fixed default would be split if it were written in a value.

**Splitting**
- The words are the whole value, in order, with only spaces left out. Each is a separator, or ends at the first space or separator outside its quotes and parentheses. wording.stet says this exactly.
- A value that can't be split is refused as `:unclosed`, and no other is. The error's offset is the start of a word whose quote or parenthesis never closes.

**Mismatches**
- Words are only refused as a `Mismatch` if no assignment fits them.
- A word that a `Mismatch` names is the one at that index.
- If there are words that no slot accepts, the first is reported as an `:unknown_word`, whatever the budget. No other word ever is.
- A `:misplaced_word` has no place, however the words before it are placed and whatever comes after it. That it's the first such word is only tested.
- `:too_few_words` lists every slot that could take the next word, however the words are placed, and has no label twice. That it lists no others is only tested.

**The budget**
- The search takes at most `max_steps` steps, counting those that it undid, and only fails with `OutOfSteps` once it has taken them all. This limits steps, and not time or memory.
- A larger budget gives the same record or the same `Mismatch` as any smaller one that was enough.
- A default never changes whether a value fits, which slot each word goes to, or how many steps that takes.
- `OutOfSteps` is never the answer if the budget is enough to try every way of putting the words in slots and rounds. That only covers short values: on the default budget, five words of the demo's transition, counting commas. A longer value that fits can run out of steps, and that ordinary ones don't is only tested.

**Ending**
- `parse` and `parse_words` come to an end, and don't panic.
- Reading a definition comes to an end.
- Printing a record doesn't panic, even if you built or edited it.

## What's only tested
- That a definition's text is read as the tables above say, including which of `/` and `,` it makes separators and where a default is split, that writing a default changes nothing else in how it's read, and that a wrong definition, such as one that lacks a `>`, is refused with the right message.
- That a definition whose defaults can safely follow is accepted, that a circle of defaults is unset when none of its slots is written, and that a chain of 200,000 is filled quickly.
- Which words each type can read, and as what value, apart from the rules on a duration's case and on a followed default. That includes that an exponent gives the same duration as the number in full, and that a huge one is answered promptly.
- That a `:misplaced_word` is the first with no place, that `:too_few_words` is kept for values whose words can all be placed, and that the slots it lists could all come next, and are in the order declared.
- That the search needs far fewer steps than the proved bound, that a plain list takes a few steps and under 1 KB a word, and that a long value takes under 1 KB a word with 200 slots that aren't deeply nested.
- That rounds that follow a long slot take memory in proportion to the value's length, by any route through up to four records.
- That no damaged definition causes a panic, and that the deepest definition, or one of 20,000 parts, doesn't overflow the stack.
- How a record and an error are printed, that a record prints each field and group once, and a group's place among the fields.
- That a program that imports the package can be released. The scripts in test/ release each example above, and a program whose own claims rely on the package's. Such a release proves the package's claims again, which takes about 40 s the first time.

Besides examples, 1,400 random definitions are compared with a slow model, on every value of up to four words from a set of three. They have up to six slots, and between them use every operator, form of count and built-in type, as well as bare keywords, separators, defaults and a custom type. Another 600 have up to three slots in up to three named groups, with and without `#`, and 600 more have defaults that follow other slots. The model gives the record or the mismatch, without using the package's code.

## What's checked as it runs
`field` and `value` panic if the record has no slot of that name, `rounds` if it has no such group, and `is_written` if it has neither.
