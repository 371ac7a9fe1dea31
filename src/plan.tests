import ./samples { fleet, random_job, small_job }
import ./verdict { uncovered_times }

// A short search is plenty for jobs this small.
fn quick_plan(job: Job) -> Verdict { plan(job, effort: 200_000) }

test "a job with no second to spare is workable" {
  // With one truck, the lower layer's 20 s, 15 s back, 10 s batching, 30 s out and 20 s more.
  job = Job { ..small_job(), layers: [10, 10], trucks: fleet([10]), max_age: 60, max_uncovered: 95 }
  expect quick_plan(job).is_workable()
  expect quick_plan(Job { ..job, max_uncovered: 94 }).cold_layers
    == [Overrun { index: 0, seconds: 1 }]
}

test "trucks go part full when a full load would go stale" {
  verdict = quick_plan(Job { ..small_job(), max_age: 45, max_uncovered: 1000 })
  expect verdict.is_workable()
  expect verdict.loads.map(load => load.volume) == [5, 5, 5, 5, 5, 5]
}

test "when the road alone is too long, each load is named with its overrun" {
  verdict = quick_plan(Job { ..small_job(), layers: [14], max_age: 20 })
  expect verdict.stale_loads
    == [Overrun { index: 0, seconds: 40 }, Overrun { index: 1, seconds: 22 }]
}

test "the smaller of a load's miss and a layer's is the one that's reported" {
  // Loads of 1 would be fresh, but would leave the layer open for many minutes.
  verdict = quick_plan(Job { ..small_job(), max_age: 33, max_uncovered: 100 })
  expect verdict.cold_layers.is_empty() and verdict.worst_overrun() == 27
}

test "a layer that can be saved at no cost to the worst one isn't blamed" {
  // The bottom layer meets its limit if it's held for 10 s. The one under the thick layer can't.
  job = Job {
    ..small_job(),
    layers: [10, 10, 1, 1, 1, 100],
    batching_rate: 360,
    max_age: 300,
    max_uncovered: 110,
  }

  expect quick_plan(job).cold_layers.map(overrun => overrun.index) == [4]
}

test "a workable timetable keeps clear of both limits" {
  // Unheld, the load is 150 s old and the layer lies for 120 s. A hold trades one for the other.
  job = Job { ..small_job(), layers: [10, 10], batching_rate: 360, max_age: 200 }
  verdict = quick_plan(Job { ..job, max_uncovered: 110 })
  expect verdict.loads[0].age() == 180 and uncovered_times(verdict.spans) == [90]
}

test "any job gets a checked timetable, and a roomy one gets a workable one" (seed: u64) {
  job = random_job(seed)
  expect quick_plan(job).loads.sum(load => Int(load.volume))
    == job.layers.sum(volume => Int(volume))
  expect quick_plan(Job { ..job, max_age: max(job.max_age, 56), max_uncovered: 100_000 })
    .is_workable()
}

test "raising the cover limit by the reported overrun makes the job workable" (seed: u64) {
  job = Job { ..random_job(seed), max_age: 200 }
  overrun = quick_plan(job).worst_overrun()
  expect quick_plan(Job { ..job, max_uncovered: job.max_uncovered + overrun }).is_workable()
}
