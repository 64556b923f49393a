# Notes

## Open questions about the spec
None.

## Rules that must always hold
1. A value or a list that fits is never called wrong. Either it's parsed, or I'm told that the steps ran out.
2. Every word that I write lands in one slot that accepts it, in an arrangement that the definition allows.
3. No group has more or fewer rounds than it allows, and no slot is filled more often in a round, or outside any, than it allows.
4. When several assignments fit, the earlier declared slot gets the earlier word.
5. The record has every slot and group that's outside the named groups, and each round's record has those of its group. What I wrote is marked as written, and a default never is, nor does it replace what I wrote.
6. No value can crash the program or keep it searching past the step budget, so long as the caller limits the length of one that it doesn't trust. The package sets no limit on length, and the budget counts steps, not time or memory.
7. What I put in quotes after an `=` stays in one word, or I'm told that it's unclosed.
8. Changing the ASCII case of a word never changes whether it's a duration, or how long it is.
9. When my value ends too soon, I'm told all the slots that could come next, and only those.
10. Every word that I write in a group lands in exactly one of its rounds, in order, apart from the commas between them. No round is empty or shows another round's words.
11. A part that I leave out has the same words as the slot that it follows, and is never marked as written.
12. Following a slot never changes whether my value fits, which slot each word goes to, or how many steps that takes.
13. Following a slot never makes memory grow with the square of my value's length.
14. Any record that I build or edit prints, with each of its fields and groups once.
15. A program that imports the package can be released.

## Other rules

### Definitions
- The names of slots and groups are ASCII letters, digits, `_` and `-`. They're case-sensitive, and a definition can't use one twice, even in different alternatives or groups.
- A keyword ignores ASCII case, and has to be one word when it's split as a value is.
- A named group with no count has exactly one round. A count applies where its slot or group is used, so a group has no rounds in an alternative that wasn't chosen, or in an optional part that was left out.
- A `#` takes only a count in braces, so `#?`, `#*` and `#+` are refused.
- `a || b` needs at least one of its parts, so it only takes a blank value if one of them does, as `a? || b` does. To allow none, write `[a || b]?`.
- A custom type replaces a built-in one of the same name. If two custom types share a name, the first is used.

### Words and types
- Only ASCII whitespace splits words. A word is kept as it was written, and goes on after a quote in it closes. `string` only takes one that's wholly in quotes.
- If several of a slot's types can read a word, the first one listed gives its value.
- A separator only goes between the rounds of a `#`, or to a slot that lists it as a keyword, be it in a value or in a default. Having a `word` or a custom type that could read it isn't enough. Its value still comes from the first type that can read it, so `<a: word | '/'>` reads `/` as `:text`, and `<a: '/' | word>` as `:keyword`.
- The length units are px, em, rem, ex, ch, lh, vw, vh, vmin, vmax, cm, mm, q, in, pt and pc, in any ASCII case. A bare zero, however it's spelled, is 0px as a length and 0s as a duration.
- A duration is an optional sign and then one or more numbers, each with a unit, from the largest unit to the smallest. A number with an exponent means just what it would written out in full. The whole is rounded down to a microsecond. One that's given to `parse_words` may have spaces in it, as `1h 30m` does, if it has no sign. The forms of ISO 8601, such as `P2D`, aren't durations.
- The duration units are `y` (365 days); `w`, `week`, `weeks`; `d`, `day`, `days` (24 hours); `h`, `hr`, `hrs`, `hour`, `hours`; `m`, `min`, `mins`, `minute`, `minutes`; `s`, `sec`, `secs`, `second`, `seconds`; `ms`, `msec`; `us`, `usec`, `µs` (with a micro sign or a Greek mu); and `ns`. Since case is ignored, `1M` is one minute.

### Defaults
- Every slot that got no words gets its default, even one in an alternative that wasn't chosen. One that has no default still has its field, with no values. A default doesn't make a required slot optional, and doesn't top up one that was partly written.
- A default of fixed words is split as a value is, and ends at the first `>` outside quotes and parentheses. It has to be something that its slot could take, in type and in number of words.
- A default follows a slot just if it's `<`, a name and `>`, with the slot's own `>` next, and any spaces between those. Any other `<` in a default has to be inside quotes or parentheses, or in a word that's one of the slot's own keywords, as in `<op: '<' | '<=' = <=>`. Otherwise a `>` was likely forgotten, so `<a: word = <b>?` is refused, with the place of its `=`.
- A slot may follow one that's declared before or after it, in its own record or one around that, so a list follows round by round. It can't follow one inside a named group that it isn't in, even a group of one round, nor itself. Slots may follow each other in a circle, and are all unset if none of them is written.
- A followed default gets its values from the slot's own types, and is unset if the slot that it follows is.
- A slot that couldn't take all the words of the one that it follows is refused, even if some values would suit both. It has to allow every number of words, from one up, that that slot does, and list each of its separators. Each of that slot's other types has to be covered by one of its own. A type covers itself, `word` covers every type, `number` covers `integer`, and a type covers a keyword that it can read. But a custom type only covers a keyword with no ASCII letters, since it might refuse one in another case.

### Ties and steps
- Ties are settled word by word, from the left, over the whole value. The first word gets the earliest slot that still lets all the words fit, then the second word does, and so on. The comma of a `#` counts as a bare `','` that's declared where the `#` stands. So `[g: <x: number> <y: number>?]+` reads `1 2` as two rounds that each have an `x`.
- Rounds are only cut once every word has its slot, and again from the left: each word starts as few new rounds as still lets all the words fit. So `[g: <word>{2,3}]+` reads `a b c d e` as `a b c` and `d e`.
- A slot that doesn't accept a word takes one step to try. One that does takes a step for each number of rounds that the word could start there, after each way of cutting the earlier words that could still win the tie. Steps that were undone still count.

### Mismatches and records
- An `:unclosed` has the byte offset at which its word starts. It's reported before the search starts, as is the first word that no slot accepts, so each is a mismatch whatever the budget.
- A misplaced word is the first one that has no place, however the words before it are placed.
- `:too_few_words` has each label once, and listing them takes no steps. A slot's label is its name, and a bare keyword's is the keyword in quotes. Labels are compared as they're spelled, so `'to'` and `'TO'` are both listed.
- A record prints its fields in order. Each group comes after as many fields as its `fields_before` says, or after them all if there are fewer, so it keeps its number and not its neighbors when a field is taken out. Groups that come together are in order of `fields_before`, and then as they're listed.
