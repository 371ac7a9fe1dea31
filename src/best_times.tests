import ./job { Sent }
import ./model { model_is_settled, model_times }
import ./plan { quick_plan }
import ./samples { fleet, on_its_way, placed, random_job, random_replan, real_job, small_job }
import ./verdict { uncovered_times }

// Whether the plain solver can time the same loads, in the same order, within these limits.
fn can_be_timed(verdict: Verdict, max_age: Int, max_uncovered: Int) -> Bool {
  // It unloads the sent loads as they're listed, so they're listed as the timetable unloads them.
  listed = verdict.job.sent
  order = List.filled_by(listed.size, at => at).sorted_by(at => verdict.loads[at].unload_start)
  loads = order.map(at => verdict.loads[at]) + verdict.loads[listed.size..]
  trips = loads.map(load => Trip.of(load))
  job = Job { ..verdict.job, sent: order.map(at => listed[at]) }
  model_times(job, trips, max_age, max_uncovered) is not none
}

pub fn expect_most_margin(verdict: Verdict) {
  job = verdict.job
  planned = verdict.loads.filter(load => load.status is not :placed)
  oldest = planned.map(load => load.age()).max() else return
  var open_times = List<Int>()
  for layer, time in uncovered_times(verdict.spans) {
    if not model_is_settled(job, layer) { open_times.push(time) }
  }

  slowest = open_times.max() else {
    expect not can_be_timed(verdict, oldest - 1, 0)
    return
  }

  // No times stay further from the nearer limit.
  margin = min(job.max_age - oldest, job.max_uncovered - slowest)
  expect not can_be_timed(verdict, job.max_age - margin - 1, job.max_uncovered - margin - 1)

  // Neither figure can be lowered without raising the other.
  expect not can_be_timed(verdict, oldest, slowest - 1)
  expect not can_be_timed(verdict, oldest - 1, slowest)
}

test "a workable timetable keeps clear of both limits" {
  // Unheld, the load is 150 s old and the layer lies for 120 s. A hold trades one for the other.
  job = Job { ..small_job(), layers: [10, 10], batching_rate: 360, max_age: 200 }
  verdict = quick_plan(Job { ..job, max_uncovered: 110 })
  expect verdict.loads[0].age() == 180 and uncovered_times(verdict.spans) == [90]
}

test "loads that can be workable aren't let go stale because the search allowed more age" {
  job = Job {
    ..small_job(),
    layers: [10, 10],
    batching_rate: 360,
    max_age: 200,
    max_uncovered: 110,
  }

  trips = [0, 1].map(layer => Trip { layer, volume: 10, truck: layer, point: 0 })
  verdict = schedule(Outset(job), trips, 400)
  expect verdict.is_workable()
  expect_most_margin(verdict)
}

test "no times for the same loads stay further inside the limits" (seed: u64) {
  job = random_job(seed)
  verdict = quick_plan(job)
  if verdict.is_workable() { expect_most_margin(verdict) }

  // A random job is seldom close to its cover limit, and that's where the two limits compete.
  loose = quick_plan(Job { ..job, max_age: job.max_age + 56, max_uncovered: 100_000 })
  slowest = uncovered_times(loose.spans).max() else 0
  tight = quick_plan(Job { ..loose.job, max_uncovered: max(slowest - job.max_uncovered % 20, 0) })
  expect_most_margin(loose)
  if tight.is_workable() { expect_most_margin(tight) }
}

test "a load isn't left older than it need be because the cover can't improve" {
  // The oldest load needn't wait in line at all, and the slowest layer is no slower for that.
  job = real_job(
    [5, 8, 26],
    [6, 10, 10, 10],
    unloading_per_hour: 60,
    points: 3,
    uncovered_minutes: 60,
    minutes_out: 30,
    minutes_back: 10,
  )

  verdict = quick_plan(job)
  expect verdict.loads.map(load => load.age()).max() == 50 * 60
  expect_most_margin(verdict)
  expect_most_margin(quick_plan(random_job(11_795_773_596_076_043_093)))
}

test "a replan goes on whenever its loads can, and with the most margin" (seed: u64) {
  job = random_replan(seed)
  verdict = quick_plan(job)
  expect verdict.can_go_on() == can_be_timed(verdict, job.max_age, job.max_uncovered)
  if verdict.can_go_on() { expect_most_margin(verdict) }

  // That leaves no margin from the cover limit, so the holds matter.
  tight = quick_plan(Job { ..job, max_uncovered: job.max_uncovered + verdict.worst_overrun() })
  if tight.can_go_on() { expect_most_margin(tight) }
}

test "settled failures cost the rest of the pour none of its margin" {
  // Unheld, load 3 is 150 s old and its layer lies for 220 s. A hold trades one for the other.
  job = Job {
    ..small_job(),
    layers: [10, 10, 10, 20],
    trucks: fleet([10, 10, 10, 10]),
    batching_rate: 360,
    max_age: 200,
    max_uncovered: 230,
    now: 1000,
    sent: [placed(0, 0, 0, 500, 520), placed(1, 1, 0, 1000, 1010)],
  }

  verdict = quick_plan(job)
  expect verdict.can_go_on() and not verdict.is_workable()
  expect verdict.loads.map(load => load.age()) == [520, 1010, 170, 150, 150]
  expect uncovered_times(verdict.spans) == [510, 170, 200]
}

test "a layer that can be saved at no cost to the worst one isn't blamed" {
  // The bottom layer meets its limit if it's held for 10 s. The one under the thick layer can't.
  job = Job {
    ..small_job(),
    layers: [10, 10, 1, 1, 1, 100],
    batching_rate: 360,
    max_age: 300,
    max_uncovered: 110,
  }

  expect quick_plan(job).cold_layers.map(overrun => overrun.index) == [4]
}

test "a load that's bound to be stale spoils others only to lessen the worst overrun" {
  // Load 1 is 30 s over. Layer 3 lies for 220 s, less whatever its first load is held for.
  job = Job {
    ..small_job(),
    layers: [10, 1, 10, 20],
    trucks: fleet([10, 10, 10, 10]),
    batching_rate: 360,
    max_age: 150,
    min_load: 10,
    now: 160,
    sent: [on_its_way(0, 0, 0), Sent { ..on_its_way(1, 1, 159), volume: 1 }],
  }

  (max_uncovered, third_age) = each((220, 150), (190, 150), (180, 160), (100, 180))
  verdict = quick_plan(Job { ..job, max_uncovered })
  expect verdict.loads[0].age() == 180 and verdict.loads[2].age() == third_age
}
