# Notes

## Open questions about the spec
- **Does "any subset" include the empty one?** Here `a || b` needs at least one of its parts, as in CSS, so that a blank value isn't taken for "all defaults" by accident. An author who wants that writes `[a || b]?`.
- **What does "the earlier declared slot gets the earlier word" mean when words compete?** The first word gets the earliest slot that still lets all the words fit, then the second word does, and so on.
- **Must every slot that can be left out have a default?** No, since a flag such as `inset` has none to give. The record still has its field, with no values.

## Rules that must always hold
1. A value that fits is never called wrong. Either it's parsed, or I'm told that the steps ran out.
2. Every word that I write lands in one slot that accepts it, in an arrangement that the definition allows.
3. No slot is filled more often than it allows.
4. When several assignments fit, the earlier declared slot gets the earlier word.
5. The record has every slot. What I wrote is marked as written, and a default never is, nor does it replace what I wrote.
6. No value can crash the program or keep it searching past the step budget.
