# shorthand
This Stet package parses shorthand values whose parts may come in any order, like `2px dashed red` in a theme file. You write a definition made of typed slots, and the parser works out which word belongs in which. It returns a record that has the defaults filled in, and marks the parts that were written.

## Parsing a value
Add the package to your project with `stet add PATH-TO-THIS-FOLDER local/shorthand`. Then make a definition once, and parse as many values with it as you like.

```stet
import local/shorthand { Definition }

fn main() {
  border = Definition("""
    <width: length | 'thin' | 'thick' = 1px>
      || <style: 'solid' | 'dashed' | 'dotted' = solid>
      || <color = black>
    """)

  record = border.parse("red 2px") catch error {
    Console.print("bad border: {error}")
    return
  }

  Console.print("{record}")  // width: 2px; style: solid (default); color: red
  Console.print("{record.is_written("style")}")  // false
  if record.value("width") is some(:length(amount, unit)) {
    Console.print("{amount} in {unit}")  // 2 in px
  }
}
```

When several assignments fit, the earlier declared slot gets the earlier word. So `<name> || <curve: 'ease'>` reads `ease` as a name, but in `ease fade` it's the curve, since `fade` has nowhere else to go.

Parsing can fail in two ways, and both print as a message.
- A `Mismatch` means that the value is wrong. It's `:unknown_word`, `:misplaced_word`, `:unclosed` or `:too_few_words`, which lists the slots that could have come next.
- `OutOfSteps` means that the search used up its budget, so the value may or may not fit.

A wrong definition fails with a `DefinitionError`, which has a message, a line and a column.

demo/main.stet is a longer example. Build it with `stet build demo/main.stet -o tmp/demo`, and try `tmp/demo "animation: ease linear 1s"`.

## Writing a definition
| Write | For |
|-|-|
| `<width: length \| 'thin' = 1px>` | A slot, with its name, the types and quoted keywords that it accepts, and any default |
| `<right: length = <top>>` | A slot whose default follows another slot |
| `<color>` | Short for `<color: color>` |
| `'/'` | A keyword that has to be there, but gets no field in the record |
| `A B` | In sequence |
| `A && B` | All, in any order |
| `A \|\| B` | Any subset of one or more, in any order |
| `A \| B` | One of |
| `[A B]` | Parts whose words stay together, so `[A \|\| B] \|\| C` doesn't allow `A C B` |
| `[layers: A B]` | A named group, which can repeat |
| `A?` | An optional part |
| `A*`, `A+`, `A{2}`, `A{2,}`, `A{1,4}` | A slot or keyword that takes that many words in a row, or a named group with that many rounds |
| `G#`, `G#{2}`, `G#{0,}`, `G#{1,4}` | A named group with one or more rounds, or that many, and a comma between each two |

The operators are those of CSS, and are listed from the tightest to the loosest.

| Type | Words | `Value` |
|-|-|-|
| `integer` | `-12` | `:integer(-12)` |
| `number` | `1.5`, `2e3` | `:number(1.5)` |
| `length` | `2px`, `1.5em`, `0` | `:length(2.0, "px")` |
| `percentage` | `50%` | `:percentage(50.0)` |
| `duration` | `200ms`, `1.5s`, `1h30m`, `2e3ms` | `:duration(200ms)` |
| `color` | `red`, `#f80`, `rgb(0 128 255)` | `:color(c)`, with a `colors.Color` |
| `name` | `fade-in` | `:text("fade-in")` |
| `string` | `"Fira Code"` | `:text("Fira Code")` |
| `word` | Any word | `:text(word)` |
| `'solid'` | `solid`, `SOLID` | `:keyword("solid")` |

To add a type of your own, write `Definition(text, [CustomType { name: "url", accepts: is_url }])`. Its words are read as `:text`.

A value is split at spaces, except inside quotes or parentheses. A `/` or a `,` is a *separator*, and so a word by itself, if the definition has it as a keyword. A `#` makes the comma one too. NOTES.md has the finer rules, and lists the units.

### Lists
Each time that a named group is matched is a *round*, which has at least one word and gets a record of its own. Named groups can nest.

```stet
import local/shorthand { Definition }

fn main() {
  transition = Definition("[layers: <duration = 0s> || <name>]#")
  record = transition.parse("fade 1s, spin")

  // layers: [duration: 1s; name: fade], [duration: 0s (default); name: spin]
  Console.print("{record}")
  for layer in record.rounds("layers") {
    Console.print("{layer.is_written("duration")}")  // true, and then false
  }
}
```

### Defaults that follow another slot
A slot that's left out can take the words of another, whether those were written or are a default. It has to accept whatever that slot could hold, or the definition is refused.

```stet
import local/shorthand { Definition }

fn main() {
  margin = Definition("""
    <top: length | 'auto'> [
      <right: length | 'auto' = <top>>
      [<bottom: length | 'auto' = <top>> <left: length | 'auto' = <right>>?]?
    ]?
    """)

  // top: 0; right: auto; bottom: 0 (default); left: auto (default)
  Console.print("{margin.parse("0 auto")}")
}
```

## Using a record
You get a `Record` from `definition.parse(text)`, or from `definition.parse_words(words)` if the words are already split.

| Call | What it gives |
|-|-|
| `record.value(name)` | The slot's first value, or none if it was left out and has no default |
| `record.is_written(name)` | Whether the value gave the slot any words, or the group any rounds |
| `record.field(name)`, `record.fields` | A `Field`, which has `name`, `is_written`, `words` and `values` |
| `record.rounds(name)` | A `Record` for each of the group's rounds, in the order written |
| `record.groups` | A `Group` for each named group, which has `name`, `rounds` and `fields_before`, its place among the fields |
| `record.has(name)`, `has_field(name)`, `has_group(name)` | Whether there's such a slot or group, or just a slot, or just a group |

`value` and `field` panic if the record has no slot of that name, `rounds` if it has no such group, and `is_written` if it has neither. That test goes through the record's names, so `stet check` gives these calls a `slow-guard` warning, which only matters for a very large record.

Rounds can share a field, so each of `record.fields` is a `Frozen<Field>`. You read straight through it, but you name it to compare, make or change one. Changing one leaves the other rounds alone.

```stet
import local/shorthand { Definition, Field }

fn main() {
  var record = Definition("<width: length> || <color>").parse("red 2px")
  Console.print("{record.fields[0].words[0]}")  // 2px
  Console.print("{record.fields[0].value == record.field("width")}")  // true

  record.fields.push(Frozen.of(Field { name: "note", is_written: false, words: [], values: [] }))
  record.fields[0].edit_value(field => field.is_written = false)
  Console.print("{record}")  // width: 2px (default); color: red; note: (unset)
}
```

## Costs and limits
**The budget.** A step is one try of one word in one slot. A value gets 100,000 steps unless you pass another number, as in `parse(text, max_steps: 500)`. These can use them up on a value that fits:
- A dozen or so slots in any order can, if they accept the same words.
- Rounds with no commas can, if they're deeply nested or have a large lower limit, as `[g: <word>+]{1000}` has.
- An upper limit on rounds can too, as `[points: <x: number> <y: number>?]{1,175}` does on 350 numbers.
- A repeating group of 1,000 keyword slots in any order takes about 1 GB on 300 words, and runs out of steps.

**Time and memory.** The budget limits neither of these, so limit the length of a value that you don't trust. A plain list costs in proportion to its length, even if its rounds follow a long slot, though printing it writes that slot's words out for each round.

| Parsing | Takes about |
|-|-|
| The border above | 2 µs or less |
| 2,000 rounds of the demo's transition, at 10 steps each | 3 ms |
| 250,000 of those rounds, with a larger budget | 0.5 s and 320 MB |
| 50,000 rounds of 200 slots | 1.2 GB |
| 4,000 rounds that each follow 4,000 words | 15 MB or less |
| A value of 2 MB with 20 slots, or with 1,000, before the first step | 0.3 s and 110 MB, or 9 s and 1 GB |
| The whole default budget with 20 slots, or with 1,000 | 0.1 s and 40 MB, or 4 s and 170 MB |
| The whole default budget, with brackets or groups 64 deep | Up to 14 s and 1.1 GB |

**Quotes.** A quote, single or double, only opens at the start of a word, directly after an `=` or inside parentheses. So `title="a b"` and `o'clock` are one word each.
- Inside a quote, a backslash stands for the next character, so a Windows path needs its backslashes doubled.
- A quote doesn't open after a `:`, or after a `,` that isn't a separator, so `k:"a b"` is two words.
- An apostrophe inside parentheses does open one, so `url(bob's.png)` is unclosed.

**Other limits.**
- A printed mismatch cuts its list of next slots at 1,000 bytes. The list in the error itself is whole.
- Brackets, named or not, nest at most 64 deep.
- A `const` can hold a definition, but not a record that has fields.
- If your own claims rely on the package's, your first release takes about a minute to prove those again.

## What's proved
These hold for every definition, value and budget, unless memory or the stack runs out. They rest on reading the definition's text and reading a word as a type, which are only tested. The only custom type that they're proved with is the demo's, so one of yours could still panic or never return.

- **Splitting loses nothing but spaces.** Each word ends at the first space or separator outside its quotes and parentheses, and a value is `:unclosed` just if it can't be split.
- **The words are rightly placed.** Each is in a slot that accepts it, in an arrangement that the definition allows. A slot accepts what its types can read, but a separator only if it lists it. No slot or group is used too often or too seldom, and in a tie the earlier declared slot gets the earlier word.
- **The record shows just that.** Each slot has the words that it was given and is marked as written, or else has its default, if any, and isn't marked. A default is always something that its slot could have been given, and one that follows a slot has that slot's words. Each word of a group is in just one round, and each name finds its own slot or group.
- **A value that fits is never called wrong.** An `:unknown_word` is the first that no slot accepts, a `:misplaced_word` has no place, and `:too_few_words` lists every slot that could come next.
- **The search keeps to its budget,** and only gives up once that's spent. A larger budget never changes a record or a mismatch, and a default never changes where a word goes or how many steps that takes. A budget that's enough to try everything never runs out, but the default one is only that large for a few words.
- **A duration doesn't depend on its ASCII case.**
- **Parsing ends, and doesn't panic.** Reading a definition ends too, and printing a record doesn't panic, even if you edited it.

## What's only tested
- A definition's text is read as described here, including which separators it has. A wrong one is refused with the right message, and no damaged, deep or long one causes a panic.
- Each type reads the right words, as the right values.
- A `:misplaced_word` is the first word with no place. `:too_few_words` is only given when all the words have a place. Its slots could all come next, and are in the order declared.
- Slots that follow each other in a circle are unset if none of them is written.
- A plain list takes a few steps and under 1 KB a word, and following a long slot takes memory in proportion to the value's length.
- Records and errors print as described, and a record prints each field and group once.
- A program that imports the package can be released, and each example above prints what it says.

The tests also compare 2,600 random definitions with a slow model that shares no code with the package, on every value of up to four words from a set of three.
