// The least number from low to high that works. It takes for granted that `high` works, and that
// every number above one that works does too.
pub fn least(low: Int, high: Int, works: fn(Int) -> Bool) -> Int {
  require low <= high

  var from = low, to = high
  while from < to {
    middle = from + (to - from) / 2
    if works(middle) { to = middle } else { from = middle + 1 }
  }

  from
}

test "finds the threshold wherever it is" {
  threshold = each(-2..=5)
  expect least(-2, 5, n => n >= threshold) == threshold
}
