#!/bin/sh
# A program whose own claims rely on the package's can be released too. Its release proves the
# package's claims again, with less to go on: lemmas have to hold for lists of any length, and the
# program may have no custom type at all, as here, or one that could panic.
set -eu

# release_with_custom_type.sh passes other values for these.
custom_types=${1-}
last_claim=${2-claim terminates}

package=$PWD
work=$(mktemp -d)
trap 'rm -rf "$work"' EXIT

stet new "$work/app" tool empty >/dev/null
cd "$work/app"
stet add "$package" local/shorthand >/dev/null

cat >src/main.stet <<STET
import local/shorthand { CustomType, Definition, Mismatch, OutOfSteps, Record }

pub fn is_tag(word: Str) -> Bool { word[0] == '@' }

fn parsed(definition: Definition, words: [Text]) -> Record {
  claim if succeeds { definition.is_answer(result, words) }
  claim if fails Mismatch(mismatch) {
    definition.nothing_fits(words) and definition.is_true_of(mismatch, words)
  }

  claim if definition.has_unknown(words) { fails Mismatch }
  claim if fails OutOfSteps(_) { 100_000 < definition.steps_to_try_everything(words) }
  $last_claim

  definition.parse_words(words)
}

fn main() {
  custom_types: List<CustomType> = [$custom_types]
  definition = Definition("<a: word> [g: 'x' <b: word = <a>>?]#", custom_types)
  Console.print("{parsed(definition, ["@", "x"])}")
}
STET
stet release
test "$(out/main)" = 'a: @; g: [b: @ (default)]'
