#!/bin/sh
# A new program that has only this package and one of README.md's examples can be released, and
# prints what the example's comments say. The package's own proofs can't show that, since a release
# proves some of them again, for its own program and without the files in proofs/found.
set -eu

package=$PWD
work=$(mktemp -d)
trap 'rm -rf "$work"' EXIT

# Takes a name for the program, and what it should print. Its source is on standard input.
releases() {
  stet new "$work/$1" tool empty >/dev/null </dev/null
  cd "$work/$1"
  cat >src/main.stet
  stet add "$package" local/shorthand >/dev/null

  # Any lookup by name draws a slow-guard warning, as README.md says. There should be no others.
  if stet check 2>&1 | grep warning: | grep -v 'warning: slow-guard:'; then exit 1; fi
  stet release -o "$work/out/$1"
  printed=$("$work/out/$1")
  if [ "$printed" != "$2" ]; then
    printf '%s printed:\n%s\nand not:\n%s\n' "$1" "$printed" "$2"
    exit 1
  fi
}

# Prints the first of README.md's programs that has this text.
example() {
  awk -v wanted="$1" '
    /^```stet$/ { program = ""; next }
    /^```$/ && index(program, "fn main") && index(program, wanted) { printf "%s", program; exit }
    { program = program $0 "\n" }
  ' "$package/README.md"
}

releases word 'word: a' <<'STET'
import local/shorthand { Definition }

fn main() {
  Console.print("{Definition("<word>").parse("a")}")
}
STET

example 'border = ' | releases border 'width: 2px; style: solid (default); color: red
false
2 in px'

example 'transition = ' | releases transition 'layers: [duration: 1s; name: fade], [duration: 0s (default); name: spin]
true
false'

example 'margin = ' | releases margin 'top: 0; right: auto; bottom: 0 (default); left: auto (default)'

example 'edit_value' | releases editing '2px
true
width: 2px (default); color: red; note: (unset)'
