# shorthand
Parses shorthand values whose parts may come in any order, like `2px dashed red`.
