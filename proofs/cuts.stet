// The proof that the rounds that the words' places mark are the ones that fit the group.
part of limits

// The group's words make this many rounds, and each fits the contents.
spec fn is_cut(
  group: NamedGroup,
  number: Int,
  contents: Pattern,
  places: [Place],
  from: Int,
  to: Int,
) -> Bool {
  group.is_unbroken(places, from, to)
    and group.round_count(places, from, to) == number
    and every start in from..to {
      every end in start..=to {
        if group.has_round(start, end, places, to) { fits(contents, places, start, end) }
      }
    }
}

proof fn group_is_cut(
  group: NamedGroup,
  contents: Pattern,
  pattern: Pattern,
  slots: [Slot],
  places: List<Place>,
  from: Int,
  to: Int,
) {
  require group.is_sound(slots), group.pattern is :rounds(own, _) and own == contents
  require has_member(pattern, group.pattern), fits(pattern, places, from, to)
  require every index: Size { mentions(index, pattern) <= 1 }

  spec count = group.round_count(places, from, to)
  claim is_cut(group, count, contents, places, from, to)
    and is_unused_or_allowed(group.count, count)

  stays_together(group.pattern, pattern, places, from, to)
  if group.pattern is :rounds(_, rounds) {
    prove every start in from..=to {
      every end in start..=to {
        if takes_just(group.pattern, start, end, places, from, to) {
          is_cut(group, count, contents, places, from, to)
            and is_unused_or_allowed(group.count, count)
        }
      }
    } by {
      prove every at in from..to {
        if group.has(places[at]) { start <= at < end }
      }

      if start < end {
        // The words before the group's add no rounds, and nor do those after them.
        no_words_no_rounds(group, contents, places, from, start)
        no_words_no_rounds(group, contents, places, end, to)
        prove every number in 0..=end - start {
          if fits_rounds(number, contents, rounds.depth, rounds.comma, places, start, end) {
            is_cut(group, number, contents, places, from, to)
          }
        } by {
          rounds_are_cut(group, number, contents, rounds.depth, rounds.comma, places, start, end)

          // This takes in the words before the group's.
          cuts_join(group, 0, number, contents, places, from, start, end)

          // This reaches the last word.
          cuts_join(group, number, 0, contents, places, from, end, to)
        }
      }
    }
  }
}

proof fn rounds_are_cut(
  group: NamedGroup,
  number: Int,
  contents: Pattern,
  depth: Size,
  comma: Size?,
  places: List<Place>,
  from: Int,
  to: Int,
) {
  require declares([contents], group.inside.first, group.inside.end),
    group.inside.depth == depth + 1
  require comma is none or comma == group.inside.end
  require fits_rounds(number, contents, depth, comma, places, from, to)
  claim is_cut(group, number, contents, places, from, to)
  decreases max(number, 0)

  if number > 0 {
    prove every cut in from + 1..=to {
      if is_round(depth, places, from, cut)
          and fits(contents, places, from, cut)
          and fits_later_rounds(number - 1, contents, depth, comma, places, cut, to) {
        is_cut(group, number, contents, places, from, to)
      }
    } by {
      next = if number > 1 and comma is not none { cut + 1 } else { cut }
      uses_its_own_slots(contents, places, from, cut)
      prove every at in from..cut { group.has(places[at]) }
      one_round(group, contents, places, from, cut)

      // A comma is in no round.
      no_words_no_rounds(group, contents, places, cut, next)
      rounds_are_cut(group, number - 1, contents, depth, comma, places, next, to)

      // The first round joins the comma after it.
      cuts_join(group, 1, 0, contents, places, from, cut, next)

      // Those join the later rounds.
      cuts_join(group, 1, number - 1, contents, places, from, next, to)
    }
  }
}

proof fn no_words_no_rounds(
  group: NamedGroup,
  contents: Pattern,
  places: List<Place>,
  from: Int,
  to: Int,
) {
  require 0 <= from <= to <= places.size, every at in from..to { not group.has(places[at]) }
  claim is_cut(group, 0, contents, places, from, to)
}

proof fn one_round(group: NamedGroup, contents: Pattern, places: List<Place>, from: Int, to: Int) {
  require group.has_round(from, to, places, to), fits(contents, places, from, to)
  claim is_cut(group, 1, contents, places, from, to)
}

proof fn cuts_join(
  group: NamedGroup,
  first: Int,
  second: Int,
  contents: Pattern,
  places: List<Place>,
  from: Int,
  cut: Int,
  to: Int,
) {
  require is_cut(group, first, contents, places, from, cut),
    is_cut(group, second, contents, places, cut, to)
  claim is_cut(group, first + second, contents, places, from, to)
}
