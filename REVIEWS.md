# Reviews
The four bugs below have since been fixed, and a forgotten `>` is now refused. The owner wants no change for the other questions.

## 2027-01-07, a second review, at 74784f2
Three bugs, of which the first matters most. The code hasn't changed since the review below, so its bug is still open too.

### Bug: a program that uses the package can't be released
- **Input.** Make a project with `stet new app tool`, add the package with `stet add PATH local/shorthand` as README.md says, and put any of the README's three examples in src/main.stet. Then run `stet release`. A `main` that only prints `Definition("<word>").parse("a")` is enough.
- **The right answer** is a release. SPEC.md asks for a package that other programs import, and `stet release` is how a program ships. These programs have no claims of their own.
- **What it did.** It built no release, and ended with `release: FAILED: 5 claims aren't proved`. All five are the package's: proofs/sharing.stet:67 and 91, proofs/dead_ends.stet:177, shorthand.stet:217 and slot.stet:127. The program's `stet prove` fails on them too, with or without `--thorough`. A program that only calls `Definition("<word>")` fails on slot.stet:127 alone.
- **How far it goes.** `stet build` works, and so do `stet prove deps` in the program and `stet release` in the package's own folder, so nothing here shows it. It didn't help to run the release again, to copy proofs/found into the program, or to add the package from what `stet publish` wrote. The package at 05ebb50, before defaults could follow, fails too, on four claims. I didn't work out whether the package or the toolchain is at fault, and saw no sign that a claim is false.

### Bug: printing a record panics once a field has been taken out
- **Input.** Parse `fade 1s, spin` with `<mode: 'fast' | 'slow' = fast>? [layers: <duration = 0s> || <name>]#`. To show just the fields that were written, print `Record { ..record, fields: record.fields.filter(field => field.is_written) }`.
- **The right answer** is `layers: [duration: 1s; name: fade], [duration: 0s (default); name: spin]`. A record is public data that a caller can build and edit, and README.md lists no panic for printing one.
- **What it did.** It panicked at record.stet:75, with `List.insert: require 0 <= at <= @size`. With a written field after the group it doesn't panic, but prints that field before the group.

### Bug: a duration's number can't have an exponent
- **Input.** `2e3ms`, with `<duration = 0s> || <label: word>`.
- **The right answer** is a duration of 2 s, as `2000ms` gives. README.md says that a duration is numbers with units, and gives `2e3` as a number. `2e3px` is a length, and `0e3` is a duration.
- **What it did.** It silently gave `duration: 0s (default); label: 2e3ms`. With `<duration>` alone, `2e3s` is an `:unknown_word`.

### For the owner to decide
1. **Should rule 7 hold after a path that ends in a backslash?** With `<option: word>+`, `from="C:\a\" to="D:\my files"` silently gives the two words `from="C:\a\" to="D:\my` and `files"`. That's the rule for a backslash, but what was in quotes after an `=` is cut, and nothing is called unclosed. An apostrophe that starts an earlier word does the same, as in `'90s title='a b'`.
2. **Should an apostrophe open a quote inside parentheses?** With `[layers: <image: word>]#`, `url(bob's.png), url(ann's.png)` silently gives one round with one word, though `url(bob's.png)` alone is `:unclosed`.
3. **Should an upper limit on rounds use up the budget?** With `[points: <x: number> <y: number>?]{1,175}`, 350 numbers fit, but end in `OutOfSteps`. So do 1,300 with `{1,1000}`, while `+` takes 2,000. README.md only warns of a large lower limit and of deep nesting.
4. **Does rule 9 cover the printed message?** It's cut at 1,000 bytes of labels. With `'set' ['option-0' | … | 'option-99']`, `set` prints 67 of the 100, and then `'opti...`. The list in `:too_few_words` is whole.

### What I tried
- Using the package from other projects: releases, constants with a custom type and with defaults that follow, a custom type that holds 200,000 words, one definition shared by 12 tasks, and editing a record.
- 180,000 definitions with odd spacing, keywords and defaults, most of them damaged, against a reader of the notation and a splitter of my own. We refused the same ones, and each error's line and column matched its offset. The 40,000 others got 360,000 values with quotes, escapes and separators, and agreed on each field's words and values, and on unknown and unclosed words.
- The 37,000 of those that were valid before the ticket, against the package at 05ebb50, with budgets from 0 to 2^56. Every answer and message was the same.
- 200,000 numeric words against exact arithmetic for each numeric type, and 50,000 hex, `rgb`, `hsl` and `hwb` colors. Only durations differed, and harmlessly: a fraction of a nanosecond can move the answer by 1 µs, and a count of nanoseconds that's over 2^64 is refused.
- 6,000 random definitions of up to 20 slots, with nested groups and large limits, on up to 50,000 words. None took over 0.3 s or 100 MB. Numbers, durations and colors of 2 MB, floats that are hard to round, and a slot with 10,000 keywords took a few seconds at most.
- The package's tests as JavaScript. None failed, though the one in chains.tests ran out of time.

## 2027-01-07, at dde1f13
One bug, about memory. I saw no wrong record, wrong mismatch or panic.

### Bug: a list that follows a one-word slot takes memory by the square of the value's length
- **Input.** The definition is `<base: name> [items: <n: integer> <label: name = <base>>?]#`. The value is one word of 80,000 `b`s, a space, and 8,000 `1`s with commas between them, which is 96 KB in all. The budget is the default.
- **The right answer** is the record, in memory that's in proportion to the value's length. README.md says that memory grows with the square if the followed slot has no upper limit, and to "give that slot an upper limit if you don't trust the value". `base` has a limit of one word. With `= x` in place of `= <base>`, the same value takes 13 MB and 0.01 s.
- **What it did.** It parsed the value, but took 1.2 GB and 1.4 s. With the word and the list both halved it took 311 MB, and halved again, 78 MB. With a word of 184,000 bytes (200 KB in all) it took 2.8 GB. At that rate 2 MB would need about 30 GB, which I didn't run. So a caller who takes the README's advice can still have its memory used up by a stranger's value. A `word` does the same, and a `length` such as `1.000…0px` takes half as much.

### For the owner to decide
These are as README.md or NOTES.md says, but could hurt a user.
1. **Should a forgotten `>` be refused?** `<title: word> <label: word = <title>?` is accepted, and `Home` gives `title: Home; label: <title (default)`. Likewise `<mode: word = fast || <flags: word>*` is read as one slot, whose default is `fast || <flags: word`.
2. **Should a quote open after `:` or `,`?** With `<option: word>+`, `title:"a b"` silently gives the two words `title:"a` and `b"`, and `tags="a b","c d"` gives `tags="a b","c` and `d"`.
3. **Should a backslash before a letter be kept?** `<string>` silently reads `"C:\new"` as `C:new`.
4. **Should a slot be able to follow one with more keywords?** `<x: 'repeat' | 'no-repeat' | 'repeat-x'> <y: 'repeat' | 'no-repeat' = <x>>?` is refused. This is the first open question in NOTES.md.
5. **Is a limit on length enough for rule 6?** With a group of 1,000 keyword slots, as in `[g: <s0: 'k0'> || <s1: 'k1'> || …]+`, the words `k0` to `k299` (1.4 KB) fit, but take 1 GB and end in `OutOfSteps`. The README's 8 KB that takes 370 MB is confirmed too.
6. **Is the default budget enough for slots that overlap?** With `<w: word>` and then 13 `integer` slots, all joined by `&&`, 13 `1`s and an `x` fit, but end in `OutOfSteps`. So do 1,000 words with `[g: <word>+]{1000}`.

One message is also hard to read. A refused `"Fira Code"` prints as `word 1 ("\x22Fira Code\x22") isn't accepted by any slot`.

### What I tried
- 20,000 random definitions with 158,000 values of up to ten words, against a model of my own that lists every assignment. They had every operator, nested groups, `#` and separators, and half had defaults that follow. The values were built from the definitions, and some were then damaged. Every printed record, misplaced word and list of next slots agreed.
- 300,000 damaged definitions, some with text that isn't ASCII. None caused a panic.
- The edges of each built-in type, quotes, parentheses, huge counts, and defaults that follow through chains, alternatives and nested rounds.
- Lists of up to 40,000 background layers, which took time in proportion whether they fit or failed at the last word, groups with limits nested up to 64 deep, and words of 2 MB.
- The demo, and from another project the README's three examples, a constant definition, and `parse_words` with empty and unclosed words.
