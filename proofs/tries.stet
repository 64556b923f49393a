// The proof that the search takes no more steps than it would to try everything.
part of search

// The most steps that are left for a word, and those after it, when it's about to try this slot
// after each of so many ways.
spec fn tries_from(slot: Int, ways: Int, depths: [Size], words_left: Int) -> Int {
  opaque

  claim result >= 0

  if words_left <= 0 or ways <= 0 or not 0 <= slot <= depths.size { return 0 }
  ways * place_count(depths[slot..]) * (1 + every_try(place_count(depths), words_left - 1))
}

// The most steps that are left for the choices that the search may go back to.
spec fn tries_put_off(trail: [Choice], depths: [Size], words: Int) -> Int {
  claim result >= 0

  last = trail.last() else return 0
  tries_put_off(trail[..trail.size - 1], depths, words)
    + tries_from(last.slot + 1, last.before.size, depths, words - trail.size + 1)
}

proof fn tries_from_the_start(ways: Int, depths: [Size], words_left: Int) {
  require ways >= 0
  claim tries_from(0, ways, depths, words_left) == ways * every_try(place_count(depths), words_left)
}

// A slot's share of the steps covers its own tries, and all that comes after the `next` ways that
// they found.
proof fn pays_for_slot(slot: Int, ways: Int, next: Int, depths: [Size], words_left: Int) {
  require 0 <= slot < depths.size, ways >= 1, words_left >= 1
  require 0 <= next <= ways * (depths[slot] + 1)
  claim ways * (depths[slot] + 1) >= 1
  claim ways * (depths[slot] + 1)
      + tries_from(0, next, depths, words_left - 1)
      + tries_from(slot + 1, ways, depths, words_left)
    <= tries_from(slot, ways, depths, words_left)
}
