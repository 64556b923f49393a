// Finds where chains of links end. Item `at` links to item `next[at]`, if that isn't none.

// Returns the last item of the chain from each item, or none if the chain runs into a circle. Each
// link is only followed once, however many chains share it.
pub fn chain_ends(next: [Size?]) -> List<Size?> {
  var ends = List<Size?>.filled_by(next.size, at => if next[at] is none { at } else { none })
  var is_seen = List.filled(next.size, false), path = List<Size>()
  for start in 0..next.size {
    var at: Size = start
    while not is_seen[at] and next[at] is some(linked) {
      is_seen[at] = true
      path.push(at)
      at = linked
    }

    end = ends[at]
    for passed in path { ends[passed] = end }
    path.clear()
  }

  ends
}
