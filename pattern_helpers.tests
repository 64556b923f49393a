// Short ways to write a pattern in a test.
import ./pattern { Count, Pattern, Rounds }

pub fn one(slot: Size) -> Pattern { :slot(slot, Count { min: 1, max: 1 }) }

pub fn rounds(
  contents: Pattern,
  fewest: Size,
  most: Size?,
  depth: Size = 0,
  comma: Size? = none,
) -> Pattern {
  :rounds(contents, Box.of(Rounds { count: Count { min: fewest, max: most }, depth, comma }))
}
