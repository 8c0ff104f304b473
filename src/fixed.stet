// Arrays of a fixed size, such as one item for each house or each day.

// Calls `make` once for each position, in order.
pub fn array_of<T: Copy, n>(make: fn(Int) -> T) -> [T; n] {
  var items = [make(0); n]
  for at in 1..n { items[at] = make(at) }
  items
}

test "each item is made once, in order" {
  var calls = 0
  items: [(Int, Int); 3] = array_of(at => {
    calls += 1
    (at, calls)
  })

  expect items == [(0, 1), (1, 2), (2, 3)]
}
