// The least number from low to high that works. It takes for granted that `high` works, and that
// every number above one that works does too.
pub fn least(low: Int, high: Int, works: fn(Int) -> Bool) -> Int {
  require low <= high
  claim low <= result <= high
  claim result == high or works(result)
  claim result == low or not works(result - 1)

  var from = low, to = high
  while from < to {
    invariant low <= from <= to <= high
    invariant to == high or works(to)
    invariant from == low or not works(from - 1)

    middle = from + (to - from) / 2
    if works(middle) { to = middle } else { from = middle + 1 }
  }

  from
}

test "finds the threshold wherever it is" {
  threshold = each(-2..=5)
  expect least(-2, 5, n => n >= threshold) == threshold
}
