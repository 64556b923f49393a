# Reviews

## 2027-01-07, at dde1f13
One bug, about memory. I saw no wrong record, wrong mismatch or panic.

### Bug: a list that follows a one-word slot takes memory by the square of the value's length
- **Input.** The definition is `<base: name> [items: <n: integer> <label: name = <base>>?]#`. The value is one word of 80,000 `b`s, a space, and 8,000 `1`s with commas between them, which is 96 KB in all. The budget is the default.
- **The right answer** is the record, in memory that's in proportion to the value's length. README.md says that memory grows with the square if the followed slot has no upper limit, and to "give that slot an upper limit if you don't trust the value". `base` has a limit of one word. With `= x` in place of `= <base>`, the same value takes 13 MB and 0.01 s.
- **What it did.** It parsed the value, but took 1.2 GB and 1.4 s. With the word and the list both halved it took 311 MB, and halved again, 78 MB. With a word of 184,000 bytes (200 KB in all) it took 2.8 GB. At that rate 2 MB would need about 30 GB, which I didn't run. So a caller who takes the README's advice can still have its memory used up by a stranger's value. A `word` does the same, and a `length` such as `1.000…0px` takes half as much.

### For the owner to decide
These are as README.md or NOTES.md says, but could hurt a user.
1. **Should a forgotten `>` be refused?** `<title: word> <label: word = <title>?` is accepted, and `Home` gives `title: Home; label: <title (default)`. Likewise `<mode: word = fast || <flags: word>*` is read as one slot, whose default is `fast || <flags: word`.
2. **Should a quote open after `:` or `,`?** With `<option: word>+`, `title:"a b"` silently gives the two words `title:"a` and `b"`, and `tags="a b","c d"` gives `tags="a b","c` and `d"`.
3. **Should a backslash before a letter be kept?** `<string>` silently reads `"C:\new"` as `C:new`.
4. **Should a slot be able to follow one with more keywords?** `<x: 'repeat' | 'no-repeat' | 'repeat-x'> <y: 'repeat' | 'no-repeat' = <x>>?` is refused. This is the first open question in NOTES.md.
5. **Is a limit on length enough for rule 6?** With a group of 1,000 keyword slots, as in `[g: <s0: 'k0'> || <s1: 'k1'> || …]+`, the words `k0` to `k299` (1.4 KB) fit, but take 1 GB and end in `OutOfSteps`. The README's 8 KB that takes 370 MB is confirmed too.
6. **Is the default budget enough for slots that overlap?** With `<w: word>` and then 13 `integer` slots, all joined by `&&`, 13 `1`s and an `x` fit, but end in `OutOfSteps`. So do 1,000 words with `[g: <word>+]{1000}`.

One message is also hard to read. A refused `"Fira Code"` prints as `word 1 ("\x22Fira Code\x22") isn't accepted by any slot`.

### What I tried
- 20,000 random definitions with 158,000 values of up to ten words, against a model of my own that lists every assignment. They had every operator, nested groups, `#` and separators, and half had defaults that follow. The values were built from the definitions, and some were then damaged. Every printed record, misplaced word and list of next slots agreed.
- 300,000 damaged definitions, some with text that isn't ASCII. None caused a panic.
- The edges of each built-in type, quotes, parentheses, huge counts, and defaults that follow through chains, alternatives and nested rounds.
- Lists of up to 40,000 background layers, which took time in proportion whether they fit or failed at the last word, groups with limits nested up to 64 deep, and words of 2 MB.
- The demo, and from another project the README's three examples, a constant definition, and `parse_words` with empty and unclosed words.
