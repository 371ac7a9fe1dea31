// The least number from low to high that works. It takes for granted that `high` works, and that
// every number above one that works does too.
pub fn least(low: Int, high: Int, works: fn(Int) -> Bool) -> Int {
  require low <= high
  claim low <= result <= high
  claim result == high or answer(works, result) == some(true)
  claim result == low or answer(works, result - 1) == some(false)

  var from = low, to = high
  while from < to {
    invariant low <= from <= to <= high
    invariant to == high or answer(works, to) == some(true)
    invariant from == low or answer(works, from - 1) == some(false)

    middle = from + (to - from) / 2
    if answer(works, middle) == some(true) { to = middle } else { from = middle + 1 }
  }

  from
}

// A proof takes this to be none if the call doesn't return. So unlike `works(n)`, it lets a claim
// say that the call was really answered.
fn answer(works: fn(Int) -> Bool, n: Int) -> Bool? { works(n) }

test "finds the threshold wherever it is" {
  threshold = each(-2..=5)
  expect least(-2, 5, n => n >= threshold) == threshold
}
