import random
import ./best_times { expect_most_margin }
import ./job { Truck, Volume }
import ./plan { plan, quick_plan }
import ./samples {
  fleet, minutes, out_of_service, random_job_with_minimum, random_replan, real_job, real_on_its_way,
  real_placed, small_job,
}

// A random pour or replan, some of whose trucks may come late.
fn random_pour(edit rng: random.Rng) -> Job {
  seed = u64(rng.below(1 << 40))
  if rng.below(2) == 0 { return random_replan(seed) }

  var job = random_job_with_minimum(seed)
  job.max_age += 60
  job.max_uncovered *= 2
  for edit truck in job.trucks {
    if rng.below(4) == 0 { truck.available_from = rng.between(1, 300) }
  }

  job
}

// Lists a truck of any size anywhere among the others.
fn with_truck(take job: Job, available_from: Int, edit rng: random.Rng) -> Job {
  at = rng.between(0, job.trucks.size)
  name = "T{job.trucks.size + 1}"
  job.trucks.insert(at, Truck { name, capacity: rng.between(job.min_load, 20), available_from })
  for edit sent in job.sent {
    if sent.truck >= at { sent.truck += 1 }
  }

  job
}

// A pour of real size with a few trucks at hand, and more at each of `times` later times.
fn short_of_trucks(edit rng: random.Rng, times: Int) -> Job {
  layers = List.filled_by(rng.between(2, 4), _ => rng.between(8, 32))
  capacities = List.filled_by(rng.between(1, 3), _ => 6 + 2 * rng.below(3))
  var job =
    real_job(layers, capacities, 10 * rng.between(3, 6), rng.between(1, 2), rng.between(60, 130))
  job.batching_rate = 1000 * rng.between(3, 9)
  job.min_load = 100 * rng.between(1, 2)
  if rng.below(2) == 0 { job = under_way(job, edit rng) }

  var time = Int(job.now)
  for _ in 0..times {
    time += minutes(rng.between(5, 20 << rng.below(5)))
    for _ in 0..rng.between(1, 3) {
      name = "T{job.trucks.size + 1}"
      job.trucks.push(Truck { name, capacity: 600 + 200 * rng.below(3), available_from: time })
    }
  }

  job
}

// Begins the job with a small layer, whose loads are placed or on their way. The limits leave some
// time to wait.
fn under_way(take job: Job, edit rng: random.Rng) -> Job {
  count = rng.between(1, job.trucks.size)
  job.layers = [Volume(400 * rng.between(count, 3)), Volume(100 * rng.between(4, 12))] + job.layers
  job.max_age = minutes(rng.between(80, 140))
  job.now = minutes(30)
  for truck in 0..count {
    job.sent.push(
      if truck == 0 and rng.below(2) == 0 {
        real_placed(0, 4, 0, 28, 36)
      } else {
        real_on_its_way(truck, 4, rng.between(0, 30), rng.between(30, 70))
      }
    )
  }

  job
}

// It fails if it begins at once, but begun at 120 minutes, it's workable and finished at 232.
fn pour_that_has_to_wait() -> Job {
  var job = real_job([24, 32], List.filled(5, 8), 40, points: 1, uncovered_minutes: 90)
  for edit truck in job.trucks[2..] { truck.available_from = minutes(120) }
  job
}

// Trucks that a pour doesn't need.

fn loads_by_name(verdict: Verdict) -> List<(Text, Load)> {
  verdict.loads.map(load => (copy verdict.job.trucks[load.truck].name, Load { ..load, truck: 0 }))
}

test "trucks that come after the pour is over change nothing in its timetable" (seed: u64) {
  var rng = random.new(seed), job = random_pour(edit rng)
  if rng.below(2) == 0 {
    job = with_truck(job, job.now + rng.between(1, 2000), edit rng)
  }

  without = quick_plan(job)
  if not without.can_go_on() { return }

  for _ in 0..2 {
    job = with_truck(job, max(without.finish(), job.now) + rng.between(1, 500), edit rng)
    expect loads_by_name(quick_plan(job)) == loads_by_name(without)
  }
}

test "a pour that had to wait is the same with a spare truck that comes after it's over" {
  set_time_limit(120s)
  var rng = random.new(u64(each(0..500)))
  var job = short_of_trucks(edit rng, rng.between(1, 3))
  without = quick_plan(job)
  if not without.can_go_on() { return }

  available_from = without.finish() + rng.between(0, 1 << rng.between(4, 17))
  job.trucks.push(Truck { name: "Spare", capacity: 1200, available_from })
  expect quick_plan(job).loads == without.loads
}

test "trucks that aren't available yet never do worse than leaving them all out" (seed: u64) {
  var rng = random.new(seed), job = random_pour(edit rng)
  for edit truck in job.trucks { truck.available_from = min(truck.available_from, job.now) }
  without = quick_plan(job)
  for _ in 0..3 {
    job = with_truck(job, job.now + rng.between(1, 1 << rng.between(4, 11)), edit rng)
    verdict = quick_plan(job)
    expect verdict.worst_overrun() <= without.worst_overrun()
    if without.can_go_on() { expect verdict.finish() <= without.finish() }
  }
}

test "no fleet is passed over that could finish the pour in time" (seed: u64) {
  var rng = random.new(seed)
  verdict = quick_plan(random_pour(edit rng))
  job = verdict.job
  latest = verdict.loads[job.sent.size..].map(load => job.trucks[load.truck].available_from).max()
  expect could_finish_by(job, latest else 0, verdict.finish())
}

// When a pour waits, and for how long.

test "a failing pour waits for a late truck only if that lessens its worst overrun" {
  // With one truck, the lower layer lies for 95 s. With two, it lies for 40 s.
  var job = Job { ..small_job(), layers: [10, 10], trucks: fleet([10, 12]), max_uncovered: 60 }
  job.trucks[1].available_from = 1000
  expect quick_plan(job).is_workable() and quick_plan(job).finish() > 1000

  // Here the worst is a load that's bound to be stale, whichever truck takes it.
  stale = Job { ..job, max_age: 10, min_load: 10 }
  expect quick_plan(stale).worst_overrun() == 50 and quick_plan(stale).finish() < 1000
}

test "a pour waits no longer than it has to, however soon the next truck comes" {
  var job = pour_that_has_to_wait()
  available_from = minutes(120 + each(1, 10, 60, 200))
  job.trucks.push(Truck { name: "Next", capacity: 800, available_from })
  verdict = quick_plan(job)
  expect verdict.is_workable() and verdict.finish() <= minutes(232)
}

test "a pour waits for trucks that trickle in, at more times than are tried" {
  var job = Job { ..pour_that_has_to_wait(), trucks: fleet(List.filled(30, 800)) }
  for at, edit truck in job.trucks[2..] { truck.available_from = minutes(120 + at) }
  expect quick_plan(job).is_workable()
}

test "a pour that only a truck's luck saves waits for it, unless it's out of service" {
  var job = Job {
    ..real_job([27, 19], [6, 10, 6, 10, 6, 6, 8, 6, 6], 30, points: 2, uncovered_minutes: 46),
    batching_rate: 7000,
  }

  without = quick_plan(job)
  job.trucks.push(Truck { name: "Spare", capacity: 600, available_from: minutes(1440) })
  verdict = quick_plan(job)
  expect without.worst_overrun() == 4 and verdict.is_workable()
  expect verdict.loads[0].batch_start == minutes(1440) and verdict.loads.all(load => load.truck < 9)
  expect_most_margin(verdict)
  expect quick_plan(out_of_service(job, [9])).loads == without.loads
}

test "the starts that are tried are spread among the times at which trucks in service come" {
  var job = Job { ..small_job(), trucks: fleet(List.filled(10, 10)), now: 1 }
  for at, edit truck in job.trucks { truck.available_from = [9, 0, 1, 2, 3, 3, 4, 5, 6, 7][at] }
  expect late_trucks.later_starts(job, 7, 8) == [2, 3, 4, 5, 6, 7]
  expect late_trucks.later_starts(job, 8, 3) == [3, 5, 7]
  expect late_trucks.later_starts(out_of_service(job, [0, 4]), 9, 1) == [7]
  expect late_trucks.later_starts(job, 1, 8).is_empty()
}

// How it compares with moving `now`, or with raising the cover limit.

fn expect_no_worse_than_waiting(job: Job) {
  worst = quick_plan(job).worst_overrun()
  for truck in job.trucks {
    if not truck.is_in_service or truck.available_from <= job.now { continue }
    expect worst <= quick_plan(Job { ..job, now: truck.available_from }).worst_overrun()
  }
}

test "a pour does no worse than with now moved to when its late trucks come" {
  set_time_limit(120s)
  var rng = random.new(u64(each(0..1000)))
  expect_no_worse_than_waiting(short_of_trucks(edit rng, times: 1))
}

test "a tiny pour, or one with an odd record, does no worse than waiting" (seed: u64) {
  var rng = random.new(seed), job = random_pour(edit rng)
  time = job.now + rng.between(1, 1 << rng.between(4, 11))
  for edit truck in job.trucks {
    if truck.available_from > job.now { truck.available_from = time }
  }

  expect_no_worse_than_waiting(with_truck(job, time, edit rng))
}

test "a pour under way is saved by the loads that it would have at a later now" {
  var job = Job {
    ..real_job([8, 9, 15, 12], [8, 8], unloading_per_hour: 40, points: 1, uncovered_minutes: 90),
    batching_rate: 4000,
    min_load: 100,
    now: minutes(30),
    sent: [real_on_its_way(0, 4, 15, 42)],
  }

  job.trucks[1].available_from = minutes(110)
  expect quick_plan(job).is_workable()
  expect_most_margin(quick_plan(job))
}

test "a pour under way does no worse where waiting would trade stale loads for a layer" {
  var job = Job {
    ..real_job([8, 12, 11, 14], [6, 8], unloading_per_hour: 30, points: 1, uncovered_minutes: 65),
    batching_rate: 5000,
    max_age: minutes(110),
    min_load: 200,
    now: minutes(30),
    sent: [real_on_its_way(0, 4, 5, 49)],
  }

  job.trucks[1].available_from = minutes(115)
  expect_no_worse_than_waiting(job)
}

// Later fleets get a small share of the effort, so this needs more than `quick_plan` has.
test "with trucks at several times, a pour only narrowly misses what waiting for any would give" {
  set_time_limit(120s)
  seed = each(1200..1300)
  var rng = random.new(u64(seed))
  job = short_of_trucks(edit rng, times: 2 + seed % 2)
  worst = plan(job, effort: 3_000_000).worst_overrun()
  if worst == 0 { return }

  for now in late_trucks.fleet_times(job)[1..] {
    expect worst <= plan(Job { ..job, now }, effort: 3_000_000).worst_overrun() + minutes(3)
  }
}

test "the overrun of a pour with late trucks is what its cover limit has to be raised by" {
  set_time_limit(120s)
  var rng = random.new(u64(each(0..1000)))
  job = short_of_trucks(edit rng, times: rng.between(1, 2))
  verdict = quick_plan(job)
  if not verdict.stale_loads.is_empty() { return }

  enough = job.max_uncovered + verdict.worst_overrun()
  expect quick_plan(Job { ..job, max_uncovered: enough }).is_workable()
  if verdict.worst_overrun() >= 60 {
    expect not quick_plan(Job { ..job, max_uncovered: enough - 60 }).is_workable()
  }
}
