# shorthand
A Stet package that parses shorthand values whose parts may come in any order, like `2px dashed red`. You write a definition made of typed slots. The parser assigns each word to a slot, going back when an early choice would leave a later word homeless. It returns a record with the defaults filled in, which marks the parts that were written.

Add it to your project with `stet add PATH-TO-THIS-FOLDER local/shorthand`.

```stet
import local/shorthand { Definition }

fn main() {
  border = Definition("""
    <width: length | 'thin' | 'thick' = 1px>
      || <style: 'solid' | 'dashed' | 'dotted' = solid>
      || <color = black>
    """)

  record = border.parse("red 2px") catch error {
    Console.print("bad border: {error}")
    return
  }

  Console.print("{record}")  // width: 2px; style: solid (default); color: red
  Console.print("{record.is_written("style")}")  // false
  if record.value("width") is some(:length(amount, unit)) { Console.print("{amount} in {unit}") }
}
```

demo/main.stet is a longer example, which also has fonts, animations and a type of its own. Build it with `stet build demo/main.stet -o tmp/demo`, and try `tmp/demo "animation: ease linear 1s"`.

## The notation
| Write | For |
|-|-|
| `<width: length \| 'thin' = 1px>` | A slot, with its name, the types and quoted keywords that it accepts, and a default if it has one |
| `<color>` | Short for `<color: color>` |
| `'/'` | A keyword that has to be there, but gets no field in the record |
| `A B` | In sequence |
| `A && B` | All, in any order |
| `A \|\| B` | Any subset of one or more, in any order |
| `A \| B` | One of |
| `[A B]` | A group |
| `A?` | An optional slot, keyword or group |
| `A*`, `A+`, `A{2}`, `A{2,}`, `A{1,4}` | A slot or keyword that takes that many words in a row |

The operators are those of CSS's value definitions, and are listed from the tightest to the loosest. As there, a group's words stay together, so `[A || B] || C` doesn't allow `A C B`.

| Type | Words | `Value` |
|-|-|-|
| `integer` | `-12` | `:integer(-12)` |
| `number` | `1.5`, `2e3` | `:number(1.5)` |
| `length` | `2px`, `1.5em`, `0` | `:length(2.0, "px")` |
| `percentage` | `50%` | `:percentage(50.0)` |
| `duration` | `200ms`, `1.5s`, `1h30m` | `:duration(200ms)` |
| `color` | `red`, `#f80`, `rgb(0 128 255)` | `:color(c)`, with a `colors.Color` |
| `name` | `fade-in` | `:text("fade-in")` |
| `string` | `"Fira Code"` | `:text("Fira Code")` |
| `word` | Any word | `:text(word)` |
| `'solid'` | `solid`, `SOLID` | `:keyword("solid")` |

Words are split at spaces, except inside quotes or parentheses. A `/` or a `,` is a word by itself if the definition has it as a keyword, as `<length> ['/' <number>]?` does for `12px/1.5`.

When several assignments fit, the earlier declared slot gets the earlier word. So `<name> || <curve: 'ease'>` reads `ease` as a name, but in `ease fade` it's the curve, since `fade` has nowhere else to go.

## The calls
| Call | What it does |
|-|-|
| `Definition(text)` | Reads a definition, or fails with a `DefinitionError` that has a message, a line and a column |
| `Definition(text, [CustomType { name: "url", accepts: is_url }])` | The same, with types of your own, whose words are read as `:text` |
| `definition.parse(text)` | Returns a `Record` |
| `definition.parse_words(words)` | The same, for words that are already split |
| `record.value(name)` | The slot's first value, or none if it was left out and has no default |
| `record.is_written(name)` | Whether the value gave the slot any words |
| `record.field(name)`, `record.fields` | A `Field`, which has `name`, `is_written`, `words` and `values` |
| `record.has(name)` | Whether there's such a slot. The other calls panic if there isn't |

Parsing fails in one of two ways, and both print as a message:
- **`Mismatch`** means that the value is wrong. It's `:unknown_word`, `:misplaced_word`, `:too_few_words` or `:unclosed`.
- **`OutOfSteps`** means that the search gave up, and the value may or may not fit. A step is one try of one word in one slot. The budget is 100,000 unless you pass another, as in `parse(text, max_steps: 500)`.

The border above takes under 2 µs to parse. A step's time and memory grow with the size of the definition, so using up the default budget takes about 0.1 s with 20 slots, and 2 s with 1,000. Before the search, each word is tested once against each slot, which the budget doesn't count.

## What's proved
These hold for every definition and every list of words, whenever the call doesn't panic. The only custom type that they're checked with is the demo's.
- A record comes from an assignment that puts each word in a slot that accepts it, in an arrangement that the definition's operators allow. meaning.stet says what those mean.
- Of all such assignments, it's the one in which the earlier declared slot gets the earlier word.
- No slot is given more words than its count allows.
- The record has a field for each named slot. One that was given words has just those, and is marked as written. Any other has its default, and isn't marked.
- Words are only refused as a `Mismatch` if no assignment fits them.
- `OutOfSteps` is never the answer if the budget is enough to try every slot for every word, in every combination.
- Reading a definition, splitting a value and searching each come to an end.

## What's only tested
- That a definition's text is read as the tables above say, how a value is split into words, which words each type accepts, and looking up a field by its name. The proofs take these as they are. 400 random definitions are also compared with a slow model, on every value of up to four words from a set of three.
- That the search stops at its budget, and needs far fewer steps than the proved bound.
- Which kind of `Mismatch` is reported, and which word it names.
- That damaged or huge input causes no panic.
