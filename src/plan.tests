// What holds for any pour. The tests of search, waiting and best_times use `quick_plan` too.
import random
import ./samples {
  fleet, on_its_way, out_of_service, placed, random_job, random_job_with_minimum, random_replan,
  small_job,
}
import ./verdict { Overrun }

// A short search is plenty for jobs this small.
pub fn quick_plan(job: Job) -> Verdict { plan(job, effort: 200_000) }

test "a job with no second to spare is workable" {
  // With one truck, the lower layer's 20 s, 15 s back, 10 s batching, 30 s out and 20 s more.
  job = Job { ..small_job(), layers: [10, 10], trucks: fleet([10]), max_age: 60, max_uncovered: 95 }
  expect quick_plan(job).is_workable()
  expect quick_plan(Job { ..job, max_uncovered: 94 }).cold_layers
    == [Overrun { index: 0, seconds: 1 }]
}

test "any job gets a checked timetable, and a roomy one gets a workable one" (seed: u64) {
  job = random_job(seed)
  expect quick_plan(job).loads.sum(load => Int(load.volume))
    == job.layers.sum(volume => Int(volume))
  expect quick_plan(Job { ..job, max_age: max(job.max_age, 56), max_uncovered: 100_000 })
    .is_workable()
}

test "no load is under the smallest, and each layer still gets its volume" (seed: u64) {
  job = random_job_with_minimum(seed)
  loads = quick_plan(job).loads
  expect loads.all(load => load.volume >= job.min_load)
  for layer, volume in job.layers {
    expect loads.filter(load => load.layer == layer).sum(load => Int(load.volume)) == volume
  }

  expect quick_plan(Job { ..job, max_age: 200, max_uncovered: 100_000 }).is_workable()
}

test "nothing is batched before now, or into a truck that isn't available yet" {
  var job = Job { ..small_job(), layers: [20], now: 100 }
  job.trucks[0].available_from = 150
  expect quick_plan(job).loads.map(load => (Int(load.truck), load.batch_start))
    == [(1, 100), (0, 150)]

  // The pour doesn't wait for a truck if another is back sooner.
  job.trucks[0].available_from = 500
  expect quick_plan(job).loads.map(load => (Int(load.truck), load.batch_start))
    == [(1, 100), (1, 175)]
}

test "reworking a draft never turns to a truck that's out of service" (seed: u64) {
  drawn = random_job_with_minimum(seed)
  job = Job { ..drawn, trucks: fleet([1, 10]) + drawn.trucks, max_uncovered: 0 }
  expect quick_plan(out_of_service(job, [0, 1])).loads.all(load => load.truck >= 2)
}

test "a load on its way holds the plant, but a placed one has left it" {
  job = Job { ..small_job(), layers: [20], points: 2, now: 5 }
  expect quick_plan(Job { ..job, sent: [on_its_way(0, 0, 0)] }).loads[1].batch_start == 10
  expect quick_plan(Job { ..job, sent: [placed(0, 0, 0, 1, 2)] }).loads[1].batch_start == 5
}

test "with nothing lacking, the loads on their way are planned without a truck in service" {
  sent = [placed(0, 0, 0, 10, 500, point: 4), on_its_way(0, 1, 0)]
  job = Job { ..small_job(), layers: [20], points: 5, now: 10, sent }
  loads = quick_plan(out_of_service(job, [0, 1])).loads
  expect loads.map(load => (Int(load.point), load.unload_start)) == [(4, 10), (0, 40)]
}

test "raising the cover limit by the reported overrun makes the job workable" (seed: u64) {
  job = Job { ..random_job(seed), max_age: 200 }
  overrun = quick_plan(job).worst_overrun()
  expect quick_plan(Job { ..job, max_uncovered: job.max_uncovered + overrun }).is_workable()
}

test "raising the cover limit by a minute less than the reported overrun isn't enough" (seed: u64) {
  var rng = random.new(seed)
  job = Job {
    layers: List.filled_by(rng.between(3, 8), _ => rng.between(1000, 3000)),
    trucks: fleet(List.filled_by(rng.between(2, 5), _ => 600 + 200 * rng.below(3))),
    batching_rate: rng.between(3000, 9000),
    unloading_rate: rng.between(2000, 6000),
    points: rng.between(1, 2),
    to_site: rng.between(600, 1800),
    to_plant: rng.between(600, 1800),
    max_age: 90 * 60,
    max_uncovered: rng.between(1800, 5400),
  }

  almost = job.max_uncovered + quick_plan(job).worst_overrun() - 60
  if almost > job.max_uncovered {
    expect not quick_plan(Job { ..job, max_uncovered: almost }).is_workable()
  }
}

test "raising the cover limit by a replan's overrun lets it go on" (seed: u64) {
  job = Job { ..random_replan(seed), max_age: 2000 }
  overrun = quick_plan(job).worst_overrun()
  expect quick_plan(Job { ..job, max_uncovered: job.max_uncovered + overrun }).can_go_on()
}
