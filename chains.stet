// Finds where chains of links end. Item `at` links to item `next[at]`, if that isn't none.

// Returns the last item of the chain from each item, or none if the chain runs into a circle. Each
// link is only walked once, however many chains share it.
internal fn chain_ends(next: [Size?]) -> List<Size?> {
  proved require every link in next {
    if link is some(to) { to < next.size }
  }

  claim result.size == next.size and are_reached(result, next)
  claim every at, link in next {
    result[at] == if link is some(to) { result[to] } else { at }
  }

  claim never panics

  var ends = List<Size?>.filled_by(next.size, at => if next[at] is none { at } else { none })
  var is_seen = List.filled(next.size, false), path = List<Size>()
  for start in 0..next.size {
    invariant ends.size == is_seen.size == next.size and path.size == 0 and are_reached(ends, next)

    // Between walks, every item that has been seen has its final answer.
    invariant every item in 0..next.size { is_in_step(item, next, ends, is_seen) }

    var at: Size = start
    while not is_seen[at] and next[at] is some(linked) {
      decreases is_seen.count(seen => not seen)
      invariant is_seen.size == next.size and at < next.size and (at == start or is_seen[start])
      invariant every item in 0..start { is_seen[item] or next[item] is none }
      invariant every item in path {
        item < next.size and is_seen[item] and next[item] is some(to) and (to == at or path.has(to))
      }

      invariant every step, item in path { after(next, item, path.size - step) == at }
      invariant every item in 0..next.size {
        path.has(item)
          or (is_in_step(item, next, ends, is_seen)
            and if is_seen[item] and next[item] is some(to) { not path.has(to) })
      }

      is_seen[at] = true
      path.push(at)
      at = linked
    }

    // If the walk came back to its own path, this is still none.
    end = ends[at]
    prove every item in path {
      if end is some(last) { leads_to(next, item, last) }
    } by {
      if end is some(last) { leads_on(next, item, at, last) }
    }

    spec before = ends
    for step, passed in path {
      invariant ends.size == before.size and every item in 0..ends.size {
        ends[item] == if path[..step].has(item) { end } else { before[item] }
      }

      ends[passed] = end
    }

    path.clear()
  }

  ends
}

// The rest of this file is for the claims.

// The item that's this many links on.
pub spec fn after(next: [Size?], start: Int, links: Int) -> Int? {
  if links <= 0 { return start }
  at = try after(next, start, links - 1)
  if 0 <= at < next.size and next[at] is some(to) { to } else { none }
}

// This is a record so that the number has no upper limit.
pub spec data Links { count: Int }

pub spec fn leads_to(next: [Size?], start: Int, end: Int) -> Bool {
  any links: Links { after(next, start, links.count) == end }
}

// Each end is on its item's chain, and has no link of its own.
pub spec fn are_reached(ends: [Size?], next: [Size?]) -> Bool {
  every start, end in ends {
    if end is some(last) {
      last < next.size and next[last] is none and leads_to(next, start, last)
    }
  }
}

spec fn is_in_step(item: Int, next: [Size?], ends: [Size?], is_seen: [Bool]) -> Bool {
  if not 0 <= item < min(next.size, min(ends.size, is_seen.size)) { return false }
  to = next[item] else return ends[item] == item
  to < next.size
    and if is_seen[item] { ends[item] == ends[to] and (is_seen[to] or next[to] is none) }
}

proof fn leads_on(next: [Size?], start: Int, middle: Int, end: Int) {
  require leads_to(next, start, middle), leads_to(next, middle, end)
  claim leads_to(next, start, end)

  prove every first: Links {
    every second: Links {
      if after(next, start, first.count) == middle and after(next, middle, second.count) == end {
        leads_to(next, start, end)
      }
    }
  } by {
    links_add_up(next, start, middle, max(first.count, 0), max(second.count, 0))
  }
}

proof fn links_add_up(next: [Size?], start: Int, middle: Int, first: Int, second: Int) {
  require first >= 0, second >= 0, after(next, start, first) == middle
  claim after(next, start, first + second) == after(next, middle, second)

  if second > 0 { links_add_up(next, start, middle, first, second - 1) }
}
