// Binary search over whole numbers.

// Finds the first number in from..=to that passes a test, which `to` and all between them pass too.
pub fn first_where(from: Int, to: Int, passes: fn(Int) -> Bool) -> Int {
  var low = from, high = to
  while low < high {
    middle = low + (high - low) / 2
    if passes(middle) { high = middle } else { low = middle + 1 }
  }

  low
}
