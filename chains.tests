// A chain that ends does so in fewer links than there are items.
fn slow_end(next: [Size?], start: Size) -> Size? {
  var at = start
  for _ in 0..next.size { at = next[at] else return at }
  none
}

test "every way of linking five items ends where a plain walk does" {
  next = List.filled_by(5, _ => Size.of(each(-1..5)))
  expect chain_ends(next) == List.filled_by(5, start => slow_end(next, start))
}
