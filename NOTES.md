# Notes

## Open questions about the spec
None.

## Rules that must always hold
1. A value or a list that fits is never called wrong. Either it's parsed, or I'm told that the steps ran out.
2. Every word that I write lands in one slot that accepts it, in an arrangement that the definition allows.
3. No group has more or fewer rounds than it allows, and no slot is filled more often in a round, or outside any, than it allows.
4. When several assignments fit, the earlier declared slot gets the earlier word.
5. The record has every slot and group that's outside the named groups, and each round's record has those of its group. What I wrote is marked as written, and a default never is, nor does it replace what I wrote.
6. No value can crash the program or keep it searching past the step budget, so long as the caller limits the length of one that it doesn't trust. The package sets no limit on length, and the budget counts steps, not time or memory.
7. What I put in quotes after an `=` stays in one word, or I'm told that it's unclosed.
8. Changing the ASCII case of a word never changes whether it's a duration, or how long it is.
9. When my value ends too soon, I'm told all the slots that could come next, and only those.
10. Every word that I write in a group lands in exactly one of its rounds, in order, apart from the commas between them. No round is empty or shows another round's words.
11. A part that I leave out has the same words as the slot that it follows, and is never marked as written.
12. Following a slot never changes whether my value fits, which slot each word goes to, or how many steps that takes.
13. Following a slot never makes memory grow with the square of my value's length.
14. Any record that I build or edit prints, with each of its fields and groups once.
15. A program that imports the package can be released.

## Other rules
- The names of slots and groups are ASCII letters, digits, `_` and `-`. They're case-sensitive, and a definition can't use one twice, even in different alternatives or groups.
- A group's count applies where the group is used, as a slot's does. One in an alternative that wasn't chosen, or in an optional part that was left out, has no rounds.
- A `#` takes only a count in braces, so `#?`, `#*` and `#+` are refused.
- Brackets, named or not, nest at most 64 deep, so that a definition can't overflow the stack.
- If several of a slot's types can read a word, the first one listed gives its value. That goes for a separator too, so `<a: word | '/'>` reads `/` as `:text`, and `<a: '/' | word>` as `:keyword`.
- Keywords and length units ignore ASCII case. A keyword has to be one word, when it's split as a value is.
- The length units are px, em, rem, ex, ch, lh, vw, vh, vmin, vmax, cm, mm, q, in, pt and pc. A bare zero, however it's spelled, is 0px as a length and 0s as a duration.
- A duration is rounded down to a microsecond. One that's given to `parse_words` may have spaces in it, as `1h 30m` does, if it has no sign.
- `a || b` needs at least one of its parts, so it only takes a blank value if one of them does, as `a? || b` does. To allow none, write `[a || b]?`.
- Ties are settled word by word, from the left. The first word gets the earliest slot that still lets all the words fit, then the second word does, and so on. Rounds are only cut once every word has its slot, and again from the left: each word starts as few new rounds as still lets all the words fit.
- A slot that can be left out needn't have a default. The record still has its field, with no values.
- A default of fixed words is split as a value is, and ends at the first `>` outside quotes and parentheses. It has to be something that its slot could take, in type and in number of words, so it can only have a separator that the slot lists. It doesn't make a required slot optional, and doesn't top up one that was partly written.
- A default only follows a slot if it's `<`, a name and `>`, with the slot's own `>` next. There may be spaces between those. Any other `<` in a default has to be inside quotes or parentheses, or in a word that's one of the slot's own keywords, in any ASCII case. So `<a: word = <b>?` is refused, with the place of its `=`.
- A slot may follow one in a record around its own, so a nested round may follow the round that it's in. It can't follow one inside a named group that it isn't in, even a group of one round. Slots may follow each other in a circle, but one that names itself is refused.
- A slot that couldn't take all the words of the one that it follows is refused, even if some values would suit both. It has to allow every number of words, from one up, that the slot it follows does, and list each separator that that one lists. Each of that slot's other types has to be covered by one of its own. A type covers itself, `word` covers every type, `number` covers `integer`, and a type covers a keyword that it can read. But a custom type only covers a keyword with no ASCII letters, since it might refuse one in another case.
- Every slot that got no words gets its default, even one in an alternative that wasn't chosen.
- Only ASCII whitespace splits words. Inside a quote, a backslash stands for the next character, and the word goes on after the quote closes.
- A `/` or `,` that the definition has as a keyword is a separator, as a `,` is if it has a `#`. It only goes to a slot that lists that keyword, or between the rounds of a `#`. Having a `word` or a custom type that could read it isn't enough. This only decides which slot gets it, and not which of that slot's types gives its value.
- A custom type replaces a built-in one of the same name. If two custom types share a name, the first is used.
- The first word that no slot accepts is reported before the search starts, so it's a mismatch whatever the budget.
- A slot that doesn't accept a word takes one step to try. One that does takes a step for each number of rounds that the word could start there, after each way of cutting the earlier words that could still win the tie.
- Listing the slots that could come next takes no steps of the budget. Labels are compared as they're spelled, so `'to'` and `'TO'` are both listed.
- A misplaced word is the first one that has no place, however the words before it are placed.
