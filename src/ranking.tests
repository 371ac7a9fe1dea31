import ./job { Job }
import ./samples { full_load, small_job }

// Three layers of one load each, whose lower two lie uncovered for these times, against a limit of
// 100 s.
fn covered_in(lower: Int, upper: Int, begin: Int = 0) -> Verdict {
  job = Job { ..small_job(), layers: [10, 10, 10], max_uncovered: 100 }
  batches = [begin, begin + lower - 20, begin + lower + upper - 40]
  Verdict(job, List.filled_by(3, at => full_load(at, at % 2, batches[at], batches[at] + 40)))
}

test "only the worst overrun makes a timetable closer" {
  expect closer(covered_in(200, 200), covered_in(200, 100)) == covered_in(200, 200)
  expect closer(covered_in(200, 100), covered_in(199, 199)) == covered_in(199, 199)
}

test "harm goes by the worst overrun, then the number of failures, then their total" {
  expect does_less_harm(covered_in(199, 199), covered_in(200, 100))
  expect does_less_harm(covered_in(200, 100), covered_in(200, 101))
  expect does_less_harm(covered_in(200, 101), covered_in(200, 102))
  expect not does_less_harm(covered_in(200, 101), covered_in(101, 200))
}

test "a rework goes by its total overrun unless the worst differs by a minute" {
  expect not is_better_rework(covered_in(241, 200), covered_in(300, 100))
  expect is_better_rework(covered_in(240, 200), covered_in(300, 100))
  expect is_better_rework(covered_in(300, 100), covered_in(241, 200))
  expect not is_better_rework(covered_in(300, 100), covered_in(240, 200))
}

test "sparing the other layers leaves the worst overrun as it is" {
  expect spares_other_layers(covered_in(200, 100), covered_in(200, 150))
  expect not spares_other_layers(covered_in(199, 100), covered_in(200, 150))
}

test "a pour waits only for a smaller worst overrun, and for trucks that come before it's over" {
  early = covered_in(200, 150)
  late = covered_in(199, 199, begin: 1000)
  expect is_worth_waiting(late, early, late.finish() - 1)
  expect not is_worth_waiting(late, early, late.finish())
  expect not is_worth_waiting(covered_in(200, 100, begin: 1000), early, 1000)
}

test "trucks that come during the pour need only do no more harm" {
  early = covered_in(200, 150)
  late = covered_in(200, 100, begin: 1000)
  expect is_better_fleet(late, early, early.finish() - 1)
  expect not is_better_fleet(late, early, early.finish())
  expect is_better_fleet(early, early, 1)
  expect not is_better_fleet(covered_in(200, 150, begin: 1), early, 1)
}
