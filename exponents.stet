// Writes out the exponents in a duration, since `time.parse_duration` only reads plain numbers.
// Moving the point is exact, as multiplying floats wouldn't be.

const number_bytes = ascii_set("0123456789.")

// 1e20 nanoseconds is out of range, and 1e-20 years is under a nanosecond. So once the point is
// this far from all of a number's digits, moving it further changes no duration.
const furthest = 20

// Writing out a number makes it at most this many times as long. The worst is one like "1e99",
// whose 4 bytes become 23: its digit, a point and `furthest` + 1 zeros. This is that, rounded up to
// a power of two.
const most_growth = 8

// Turns "1h2.5e3ms" into "1h2500.0ms". Returns none if the word has no exponent, or a damaged one.
pub fn written_out(word: [u8]) -> Text? {
  // No machine has a word this long, of 32 TB. Without the test, every claim about a word's type
  // would have to assume that `full` fits in a list.
  if word.size > Size.max_items() / most_growth { return none }

  var full = List<u8>(), copied: Size = 0, at: Size = 0
  while word[at..].find_in(number_bytes) is some(gap) {
    invariant copied <= at <= word.size and full.size <= most_growth * copied

    start = at + gap
    end = word.skip(start, number_bytes)
    at = end
    if word.get(end) != 'e' { continue }

    sign = word.get(end + 1)
    places_start = if sign is some('+' | '-') { end + 2 } else { end + 1 }
    at = word.skip(places_start, number_bytes)
    full.extend(word[copied..start])
    full.append(try with_point_moved(word[start..end], word[places_start..at], sign == '-'))
    copied = at
  }

  if copied == 0 { return none }
  full.extend(word[copied..])
  full.into_text()
}

fn with_point_moved(number: [u8], places: [u8], is_leftward: Bool) -> List<u8>? {
  if number == "." or places.is_empty() or places.has('.') { return none }

  most = number.size + furthest
  count = if places.to_int() is some(given) and 0 <= given < most { given } else { most }
  zeros = List.filled(count, u8('0'))
  (whole, fraction) = number.cut('.')
  digits = concat([whole, fraction else ""])

  var moved = if is_leftward { zeros + digits } else { digits + zeros }
  moved.insert(if is_leftward { whole.size } else { whole.size + zeros.size }, '.')
  moved
}
