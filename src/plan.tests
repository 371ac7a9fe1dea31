import random
import ./best_times { expect_most_margin }
import ./job { Placing, Sent, Truck }
import ./model { model_can_split, model_times }
import ./samples {
  fleet, minutes, on_its_way, out_of_service, placed, random_delays, random_job,
  random_job_with_minimum, random_replan, real_job, real_on_its_way, real_placed, small_job,
}
import ./verdict { Overrun, uncovered_times }

// A short search is plenty for jobs this small.
pub fn quick_plan(job: Job) -> Verdict { plan(job, effort: 200_000) }

test "a job with no second to spare is workable" {
  // With one truck, the lower layer's 20 s, 15 s back, 10 s batching, 30 s out and 20 s more.
  job = Job { ..small_job(), layers: [10, 10], trucks: fleet([10]), max_age: 60, max_uncovered: 95 }
  expect quick_plan(job).is_workable()
  expect quick_plan(Job { ..job, max_uncovered: 94 }).cold_layers
    == [Overrun { index: 0, seconds: 1 }]
}

test "trucks go part full when a full load would go stale" {
  verdict = quick_plan(Job { ..small_job(), max_age: 45, max_uncovered: 1000 })
  expect verdict.is_workable()
  expect verdict.loads.map(load => load.volume) == [5, 5, 5, 5, 5, 5]
}

test "when the road alone is too long, each load is named with its overrun" {
  verdict = quick_plan(Job { ..small_job(), layers: [14], max_age: 20 })
  expect verdict.stale_loads
    == [Overrun { index: 0, seconds: 40 }, Overrun { index: 1, seconds: 22 }]
}

test "the smaller of a load's miss and a layer's is the one that's reported" {
  // Loads of 1 would be fresh, but would leave the layer open for many minutes.
  verdict = quick_plan(Job { ..small_job(), max_age: 33, max_uncovered: 100 })
  expect verdict.cold_layers.is_empty() and verdict.worst_overrun() == 27
}

test "any job gets a checked timetable, and a roomy one gets a workable one" (seed: u64) {
  job = random_job(seed)
  expect quick_plan(job).loads.sum(load => Int(load.volume))
    == job.layers.sum(volume => Int(volume))
  expect quick_plan(Job { ..job, max_age: max(job.max_age, 56), max_uncovered: 100_000 })
    .is_workable()
}

test "raising the cover limit by the reported overrun makes the job workable" (seed: u64) {
  job = Job { ..random_job(seed), max_age: 200 }
  overrun = quick_plan(job).worst_overrun()
  expect quick_plan(Job { ..job, max_uncovered: job.max_uncovered + overrun }).is_workable()
}

test "a slow plant works ahead into the small trucks as well as the large" {
  // Two layers take 90 minutes to mix, so most of the fleet has to be loaded before one begins.
  job = real_job(
    List.filled(21, 300),
    List.filled(63, 8),
    unloading_per_hour: 60,
    points: 16,
    uncovered_minutes: 70,
    batching_per_hour: 400,
    minutes_out: 12,
    minutes_back: 13,
  )

  expect quick_plan(job).is_workable()
  mixed = fleet(List.filled_by(63, at => if at < 36 { 800 } else { 1000 }))
  expect quick_plan(Job { ..job, trucks: mixed }).worst_overrun() == 0
}

// Larger trucks could carry the very same loads. The search isn't exhaustive, so it may lose the
// time that one large load takes to batch and unload, but no more.
test "swapping some trucks for larger ones makes no more than a near miss" {
  var rng = random.new(u64(each(0..20)))
  job = Job {
    layers: List.filled(rng.between(3, 8), rng.between(15_000, 50_000)),
    trucks: fleet(List.filled(rng.between(30, 70), 600)),
    batching_rate: rng.between(15_000, 40_000),
    unloading_rate: rng.between(3000, 6000),
    points: rng.between(3, 16),
    to_site: rng.between(300, 1200),
    to_plant: rng.between(300, 1200),
    max_age: 90 * 60,
    max_uncovered: 0,
  }

  mixed = fleet(job.trucks.map(_ => 600 + 200 * rng.below(3)))
  lost = quick_plan(Job { ..job, trucks: mixed }).worst_overrun() - quick_plan(job).worst_overrun()
  expect lost <= job.batching_time(1000) + job.unloading_time(1000)
}

test "the closest schedule isn't passed over because its lesser overruns add up to more" {
  job = real_job(
    [20, 14, 12, 19, 13, 17, 11],
    [8, 8, 8],
    unloading_per_hour: 30,
    points: 1,
    uncovered_minutes: 106,
    batching_per_hour: 30,
    minutes_out: 25,
    minutes_back: 30,
  )

  expect plan(job, effort: 10_000_000).is_workable()
  expect plan(Job { ..job, max_uncovered: 90 * 60 }, effort: 10_000_000).worst_overrun() <= 16 * 60
}

test "raising the cover limit by a minute less than the reported overrun isn't enough" (seed: u64) {
  var rng = random.new(seed)
  job = Job {
    layers: List.filled_by(rng.between(3, 8), _ => rng.between(1000, 3000)),
    trucks: fleet(List.filled_by(rng.between(2, 5), _ => 600 + 200 * rng.below(3))),
    batching_rate: rng.between(3000, 9000),
    unloading_rate: rng.between(2000, 6000),
    points: rng.between(1, 2),
    to_site: rng.between(600, 1800),
    to_plant: rng.between(600, 1800),
    max_age: 90 * 60,
    max_uncovered: rng.between(1800, 5400),
  }

  almost = job.max_uncovered + quick_plan(job).worst_overrun() - 60
  if almost > job.max_uncovered {
    expect not quick_plan(Job { ..job, max_uncovered: almost }).is_workable()
  }
}

test "no load is under the smallest, and each layer still gets its volume" (seed: u64) {
  job = random_job_with_minimum(seed)
  loads = quick_plan(job).loads
  expect loads.all(load => load.volume >= job.min_load)
  for layer, volume in job.layers {
    expect loads.filter(load => load.layer == layer).sum(load => Int(load.volume)) == volume
  }

  expect quick_plan(Job { ..job, max_age: 200, max_uncovered: 100_000 }).is_workable()
}

test "one layer is workable exactly when it can be split into fresh loads" {
  min_load = each(1..=6)
  fresh = each(1..=10)
  trucks = fleet(each([10], [6, 10], [10, 7, 6]))
  for volume in 1..=32 {
    if not model_can_split(volume, min_load, 10) { continue }

    // A load takes 30 s on the road, and 3 s for each unit of volume.
    job = Job {
      ..small_job(),
      layers: [volume],
      trucks,
      points: 3,
      max_age: 30 + 3 * fresh,
      min_load,
    }

    expect quick_plan(job).is_workable() == model_can_split(volume, min_load, fresh)
  }
}

test "loads don't go stale in line because a truck that no layer can fill would" {
  // Each layer has to go as two loads of 6, which take 102 s. A full truck would take 150 s.
  job = Job {
    ..small_job(),
    layers: [12, 12],
    trucks: fleet([10, 10, 10, 10]),
    batching_rate: 360,
    min_load: 6,
  }

  expect quick_plan(Job { ..job, max_age: 100, max_uncovered: 192 }).worst_overrun() == 2
  expect quick_plan(Job { ..job, max_age: 102, max_uncovered: 100 }).stale_loads.is_empty()
}

test "a layer doesn't wait for the one large truck to bring its remainder" {
  // After 6 and 6, only the large truck could bring the 8 that's left of 20, and after its 10, only
  // it could bring the rest of 18.
  var job = real_job(
    List.filled_by(60, at => if at % 2 == 0 { 20 } else { 18 }),
    List.filled(16, 6),
    unloading_per_hour: 60,
    points: 1,
    uncovered_minutes: 40,
    batching_per_hour: 200,
    minutes_out: 25,
    minutes_back: 25,
  )

  job.min_load = 500
  expect quick_plan(job).is_workable()
  large = each(0, 15)
  mixed = fleet(List.filled_by(16, at => if at == large { 1000 } else { 600 }))
  expect quick_plan(Job { ..job, trucks: mixed }).worst_overrun() == 0
}

test "full trucks are still preferred with a smallest load" {
  job = Job {
    ..small_job(),
    layers: [2405],
    trucks: fleet([800, 800]),
    max_age: 5400,
    min_load: 200,
  }

  expect quick_plan(job).loads.map(load => load.volume) == [800, 800, 605, 200]
}

test "nothing is batched before now, or into a truck that isn't available yet" {
  var job = Job { ..small_job(), layers: [20], now: 100 }
  job.trucks[0].available_from = 150
  expect quick_plan(job).loads.map(load => (Int(load.truck), load.batch_start))
    == [(1, 100), (0, 150)]

  // The pour doesn't wait for a truck if another is back sooner.
  job.trucks[0].available_from = 500
  expect quick_plan(job).loads.map(load => (Int(load.truck), load.batch_start))
    == [(1, 100), (1, 175)]
}

test "reworking a draft never turns to a truck that's out of service" (seed: u64) {
  drawn = random_job_with_minimum(seed)
  job = Job { ..drawn, trucks: fleet([1, 10]) + drawn.trucks, max_uncovered: 0 }
  expect quick_plan(out_of_service(job, [0, 1])).loads.all(load => load.truck >= 2)
}

test "a sent load may be under the smallest, and the rest is split without it" {
  sent = [Sent { ..placed(0, 0, 0, 10, 20), volume: 1 }]
  job = Job { ..small_job(), layers: [13], min_load: 6, now: 10, sent }
  expect quick_plan(job).loads.map(load => load.volume) == [1, 6, 6]
}

test "a load on its way holds the plant, but a placed one has left it" {
  job = Job { ..small_job(), layers: [20], points: 2, now: 5 }
  expect quick_plan(Job { ..job, sent: [on_its_way(0, 0, 0)] }).loads[1].batch_start == 10
  expect quick_plan(Job { ..job, sent: [placed(0, 0, 0, 1, 2)] }).loads[1].batch_start == 5
}

test "with nothing lacking, the loads on their way are planned without a truck in service" {
  sent = [placed(0, 0, 0, 10, 500, point: 4), on_its_way(0, 1, 0)]
  job = Job { ..small_job(), layers: [20], points: 5, now: 10, sent }
  loads = quick_plan(out_of_service(job, [0, 1])).loads
  expect loads.map(load => (Int(load.point), load.unload_start)) == [(4, 10), (0, 40)]
}

test "raising the cover limit by a replan's overrun lets it go on" (seed: u64) {
  job = Job { ..random_replan(seed), max_age: 2000 }
  overrun = quick_plan(job).worst_overrun()
  expect quick_plan(Job { ..job, max_uncovered: job.max_uncovered + overrun }).can_go_on()
}

test "a layer that's lost when the plant stops costs none of the others" {
  job = Job {
    ..real_job([8, 16, 24], [8, 10, 6], unloading_per_hour: 30, points: 3, uncovered_minutes: 90),
    now: minutes(120),
    sent: [real_placed(0, 8, 0, 30, 50)],
  }

  expect plan(job).cold_layers == [Overrun { index: 0, seconds: minutes(42) + 46 }]

  // These others can be covered with only seconds to spare.
  tight = Job {
    ..real_job([10, 24, 24, 24], [10, 10, 10, 6, 6], 20, points: 3, uncovered_minutes: 90),
    min_load: 200,
    now: minutes(120),
    sent: [real_placed(0, 10, 0, 28, 40)],
  }

  expect plan(tight).cold_layers == [Overrun { index: 0, seconds: minutes(56) + 22 }]
}

// The job once the timetable has been followed until every load up to this layer has begun to
// unload.
fn placed_up_to(verdict: Verdict, layer: Int) -> Job {
  done = verdict.loads.filter(load => load.layer <= layer)
  sent = done.map(load => Sent {
    layer: load.layer,
    volume: load.volume,
    truck: load.truck,
    batch: load.batch_start,
    progress: :placed(Placing {
      point: load.point,
      unload: load.unload_start,
      empty: load.unload_end,
    }),
  })

  Job { ..verdict.job, sent, now: done.map(load => load.unload_start).max() else 0 }
}

// Once the lost layer is settled, the others have the whole search to themselves. What it finds
// then could have been planned from the first.
test "no layer fails that a replan could save once the lost one is settled" {
  set_time_limit(120s)
  var rng = random.new(u64(each(0..40)))
  layers = [8] + List.filled_by(rng.between(2, 4), _ => rng.between(10, 30))
  capacities = [8] + List.filled_by(rng.between(2, 5), _ => 6 + 2 * rng.below(3))
  job = Job {
    ..real_job(layers, capacities, rng.between(20, 40), rng.between(1, 3), rng.between(80, 120)),
    now: minutes(300),
    sent: [real_placed(0, 8, 0, 30, 50)],
  }

  verdict = plan(job, effort: 10_000_000)
  if plan(placed_up_to(verdict, 1), effort: 10_000_000).can_go_on() {
    expect verdict.cold_layers.map(overrun => overrun.index) == [0]
  }
}

fn arrival_of(job: Job, sent: Sent) -> Int {
  :on_its_way(due) = sent.progress else return 0
  max(sent.batch + job.batching_time(sent.volume) + job.to_site, due)
}

test "no listing does worse than oldest first, or by arrival" (seed: u64) {
  job = each(random_replan(seed), random_delays(seed))
  oldest_first = job.sent.sorted_by(sent => (sent.layer, sent.batch))
  by_arrival = job.sent.sorted_by(sent => (sent.layer, arrival_of(job, sent)))
  worst = quick_plan(job).worst_overrun()
  expect worst <= quick_plan(Job { ..job, sent: oldest_first }).worst_overrun()
  expect worst <= quick_plan(Job { ..job, sent: by_arrival }).worst_overrun()
}

test "two delayed loads share a point, so that new loads can use the other" {
  job = Job {
    ..real_job([64, 16], List.filled(8, 8), 20, points: 2, uncovered_minutes: 155),
    max_age: minutes(120),
    now: minutes(30),
    sent: [
      real_placed(0, 8, 0, 28, 52),
      real_on_its_way(1, 8, 8, 80),
      real_on_its_way(2, 8, 24, 104),
    ],
  }

  verdict = quick_plan(job)
  expect verdict.is_workable() and verdict.loads[1].point == verdict.loads[2].point
  expect uncovered_times(verdict.spans) == [minutes(152)]
}

// Goes on from the sent loads' trips with full loads, each by the truck and to the point that the
// plain solver can unload it soonest at. Returns how long the bottom layer lies uncovered, or none
// if a load goes stale.
fn plain_cover(job: Job, sent: [Trip]) -> Int? {
  var trips = copy sent
  for layer, lacking in job.lacking() {
    for _ in 0..lacking / 800 {
      var choices = List<(Int, Size, Size)>()
      for truck in 0..job.trucks.size {
        for point in 0..job.points {
          longer = trips + [Trip { layer, volume: 800, truck, point }]
          times = try model_times(job, longer, job.max_age, minutes(1000))
          choices.push((times[times.size - 1], truck, point))
        }
      }

      (_, truck, point) = try choices.min()
      trips.push(Trip { layer, volume: 800, truck, point })
    }
  }

  times = try model_times(job, trips, job.max_age, minutes(1000))
  (try times.max()) + job.unloading_time(800) - times[1]
}

test "no points for the delayed loads would let a plain dispatcher do much better" {
  set_time_limit(120s)
  var rng = random.new(u64(each(0..30)))
  var job = Job {
    ..real_job([8 * rng.between(6, 8), 16], List.filled(7, 8), 20, rng.between(2, 3), 0),
    max_age: minutes(140),
    now: minutes(30),
    sent: [real_placed(0, 8, 0, 28, 52)],
  }

  for truck in 1..=rng.between(1, 3) {
    job.sent.push(real_on_its_way(truck, 8, 8 * truck, rng.between(40, 110)))
  }

  found = quick_plan(job).worst_overrun()

  // Each number's digits are a point for each sent load. The first one's has to be 0.
  for number in 0..job.points.pow(job.sent.size) by job.points {
    trips = List.filled_by(job.sent.size, at => Trip {
      layer: 0,
      volume: 800,
      truck: at,
      point: number / job.points.pow(at) % job.points,
    })

    if plain_cover(job, trips) is some(cover) { expect found <= cover + minutes(3) }
  }
}

// A random pour or replan, some of whose trucks may come late.
fn random_pour(edit rng: random.Rng) -> Job {
  seed = u64(rng.below(1 << 40))
  if rng.below(2) == 0 { return random_replan(seed) }

  var job = random_job_with_minimum(seed)
  job.max_age += 60
  job.max_uncovered *= 2
  for edit truck in job.trucks {
    if rng.below(4) == 0 { truck.available_from = rng.between(1, 300) }
  }

  job
}

// Lists a truck of any size anywhere among the others.
fn with_truck(take job: Job, available_from: Int, edit rng: random.Rng) -> Job {
  at = rng.between(0, job.trucks.size)
  name = "T{job.trucks.size + 1}"
  job.trucks.insert(at, Truck { name, capacity: rng.between(job.min_load, 20), available_from })
  for edit sent in job.sent {
    if sent.truck >= at { sent.truck += 1 }
  }

  job
}

fn loads_by_name(verdict: Verdict) -> List<(Text, Load)> {
  verdict.loads.map(load => (copy verdict.job.trucks[load.truck].name, Load { ..load, truck: 0 }))
}

test "trucks that come after the pour is over change nothing in its timetable" (seed: u64) {
  var rng = random.new(seed), job = random_pour(edit rng)
  if rng.below(2) == 0 {
    job = with_truck(job, job.now + rng.between(1, 2000), edit rng)
  }

  without = quick_plan(job)
  if not without.can_go_on() { return }

  for _ in 0..2 {
    job = with_truck(job, max(without.finish(), job.now) + rng.between(1, 500), edit rng)
    expect loads_by_name(quick_plan(job)) == loads_by_name(without)
  }
}

test "no fleet is passed over that could finish the pour in time" (seed: u64) {
  var rng = random.new(seed)
  verdict = quick_plan(random_pour(edit rng))
  job = verdict.job
  latest = verdict.loads[job.sent.size..].map(load => job.trucks[load.truck].available_from).max()
  expect could_finish_by(job, latest else 0, verdict.finish())
}

test "a failing pour waits for a late truck only if that lessens its worst overrun" {
  // With one truck, the lower layer lies for 95 s. With two, it lies for 40 s.
  var job = Job { ..small_job(), layers: [10, 10], trucks: fleet([10, 12]), max_uncovered: 60 }
  job.trucks[1].available_from = 1000
  expect quick_plan(job).is_workable() and quick_plan(job).finish() > 1000

  // Here the worst is a load that's bound to be stale, whichever truck takes it.
  stale = Job { ..job, max_age: 10, min_load: 10 }
  expect quick_plan(stale).worst_overrun() == 50 and quick_plan(stale).finish() < 1000
}

test "trucks that aren't available yet never do worse than leaving them all out" (seed: u64) {
  var rng = random.new(seed), job = random_pour(edit rng)
  for edit truck in job.trucks { truck.available_from = min(truck.available_from, job.now) }
  without = quick_plan(job)
  for _ in 0..3 {
    job = with_truck(job, job.now + rng.between(1, 1 << rng.between(4, 11)), edit rng)
    verdict = quick_plan(job)
    expect verdict.worst_overrun() <= without.worst_overrun()
    if without.can_go_on() { expect verdict.finish() <= without.finish() }
  }
}

// A pour of real size with a few trucks at hand, and more at each of `times` later times.
fn short_of_trucks(edit rng: random.Rng, times: Int) -> Job {
  layers = List.filled_by(rng.between(2, 4), _ => rng.between(8, 32))
  capacities = List.filled_by(rng.between(1, 3), _ => 6 + 2 * rng.below(3))
  var job =
    real_job(layers, capacities, 10 * rng.between(3, 6), rng.between(1, 2), rng.between(60, 130))
  job.batching_rate = 1000 * rng.between(3, 9)
  job.min_load = 100 * rng.between(1, 2)
  if rng.below(2) == 0 { job = under_way(job, edit rng) }

  var time = Int(job.now)
  for _ in 0..times {
    time += minutes(rng.between(5, 20 << rng.below(5)))
    for _ in 0..rng.between(1, 3) {
      name = "T{job.trucks.size + 1}"
      job.trucks.push(Truck { name, capacity: 600 + 200 * rng.below(3), available_from: time })
    }
  }

  job
}

// Begins the job with a small layer, whose loads are placed or on their way. The limits leave some
// time to wait.
fn under_way(take job: Job, edit rng: random.Rng) -> Job {
  count = rng.between(1, job.trucks.size)
  job.layers = [Volume(400 * rng.between(count, 3)), Volume(100 * rng.between(4, 12))] + job.layers
  job.max_age = minutes(rng.between(80, 140))
  job.now = minutes(30)
  for truck in 0..count {
    job.sent.push(
      if truck == 0 and rng.below(2) == 0 {
        real_placed(0, 4, 0, 28, 36)
      } else {
        real_on_its_way(truck, 4, rng.between(0, 30), rng.between(30, 70))
      }
    )
  }

  job
}

fn expect_no_worse_than_waiting(job: Job) {
  worst = quick_plan(job).worst_overrun()
  for truck in job.trucks {
    if not truck.is_in_service or truck.available_from <= job.now { continue }
    expect worst <= quick_plan(Job { ..job, now: truck.available_from }).worst_overrun()
  }
}

test "a pour does no worse than with now moved to when its late trucks come" {
  set_time_limit(120s)
  var rng = random.new(u64(each(0..1000)))
  expect_no_worse_than_waiting(short_of_trucks(edit rng, times: 1))
}

test "a tiny pour, or one with an odd record, does no worse than waiting" (seed: u64) {
  var rng = random.new(seed), job = random_pour(edit rng)
  time = job.now + rng.between(1, 1 << rng.between(4, 11))
  for edit truck in job.trucks {
    if truck.available_from > job.now { truck.available_from = time }
  }

  expect_no_worse_than_waiting(with_truck(job, time, edit rng))
}

test "a pour under way is saved by the loads that it would have at a later now" {
  var job = Job {
    ..real_job([8, 9, 15, 12], [8, 8], unloading_per_hour: 40, points: 1, uncovered_minutes: 90),
    batching_rate: 4000,
    min_load: 100,
    now: minutes(30),
    sent: [real_on_its_way(0, 4, 15, 42)],
  }

  job.trucks[1].available_from = minutes(110)
  expect quick_plan(job).is_workable()
  expect_most_margin(quick_plan(job))
}

test "a pour under way does no worse where waiting would trade stale loads for a layer" {
  var job = Job {
    ..real_job([8, 12, 11, 14], [6, 8], unloading_per_hour: 30, points: 1, uncovered_minutes: 65),
    batching_rate: 5000,
    max_age: minutes(110),
    min_load: 200,
    now: minutes(30),
    sent: [real_on_its_way(0, 4, 5, 49)],
  }

  job.trucks[1].available_from = minutes(115)
  expect_no_worse_than_waiting(job)
}

test "the overrun of a pour with late trucks is what its cover limit has to be raised by" {
  set_time_limit(120s)
  var rng = random.new(u64(each(0..1000)))
  job = short_of_trucks(edit rng, times: rng.between(1, 2))
  verdict = quick_plan(job)
  if not verdict.stale_loads.is_empty() { return }

  enough = job.max_uncovered + verdict.worst_overrun()
  expect quick_plan(Job { ..job, max_uncovered: enough }).is_workable()
  if verdict.worst_overrun() >= 60 {
    expect not quick_plan(Job { ..job, max_uncovered: enough - 60 }).is_workable()
  }
}

// Later fleets get a small share of the effort, so this needs more than `quick_plan` has.
test "with trucks at several times, a pour only narrowly misses what waiting for any would give" {
  set_time_limit(120s)
  seed = each(1200..1300)
  var rng = random.new(u64(seed))
  job = short_of_trucks(edit rng, times: 2 + seed % 2)
  worst = plan(job, effort: 3_000_000).worst_overrun()
  if worst == 0 { return }

  for now in late_trucks.fleet_times(job)[1..] {
    expect worst <= plan(Job { ..job, now }, effort: 3_000_000).worst_overrun() + minutes(3)
  }
}

// It fails if it begins at once, but begun at 120 minutes, it's workable and finished at 232.
fn pour_that_has_to_wait() -> Job {
  var job = real_job([24, 32], List.filled(5, 8), 40, points: 1, uncovered_minutes: 90)
  for edit truck in job.trucks[2..] { truck.available_from = minutes(120) }
  job
}

test "a pour waits no longer than it has to, however soon the next truck comes" {
  var job = pour_that_has_to_wait()
  available_from = minutes(120 + each(1, 10, 60, 200))
  job.trucks.push(Truck { name: "Next", capacity: 800, available_from })
  verdict = quick_plan(job)
  expect verdict.is_workable() and verdict.finish() <= minutes(232)
}

test "a pour waits for trucks that trickle in, at more times than are tried" {
  var job = Job { ..pour_that_has_to_wait(), trucks: fleet(List.filled(30, 800)) }
  for at, edit truck in job.trucks[2..] { truck.available_from = minutes(120 + at) }
  expect quick_plan(job).is_workable()
}

test "the starts that are tried are spread among the times at which trucks in service come" {
  var job = Job { ..small_job(), trucks: fleet(List.filled(10, 10)), now: 1 }
  for at, edit truck in job.trucks { truck.available_from = [9, 0, 1, 2, 3, 3, 4, 5, 6, 7][at] }
  expect late_trucks.later_starts(job, 7, 8) == [2, 3, 4, 5, 6, 7]
  expect late_trucks.later_starts(job, 8, 3) == [3, 5, 7]
  expect late_trucks.later_starts(out_of_service(job, [0, 4]), 9, 1) == [7]
  expect late_trucks.later_starts(job, 1, 8).is_empty()
}

test "a pour that had to wait is the same with a spare truck that comes after it's over" {
  set_time_limit(120s)
  var rng = random.new(u64(each(0..500)))
  var job = short_of_trucks(edit rng, rng.between(1, 3))
  without = quick_plan(job)
  if not without.can_go_on() { return }

  available_from = without.finish() + rng.between(0, 1 << rng.between(4, 17))
  job.trucks.push(Truck { name: "Spare", capacity: 1200, available_from })
  expect quick_plan(job).loads == without.loads
}

test "a pour that only a truck's luck saves waits for it, unless it's out of service" {
  var job = Job {
    ..real_job([27, 19], [6, 10, 6, 10, 6, 6, 8, 6, 6], 30, points: 2, uncovered_minutes: 46),
    batching_rate: 7000,
  }

  without = quick_plan(job)
  job.trucks.push(Truck { name: "Spare", capacity: 600, available_from: minutes(1440) })
  verdict = quick_plan(job)
  expect without.worst_overrun() == 4 and verdict.is_workable()
  expect verdict.loads[0].batch_start == minutes(1440) and verdict.loads.all(load => load.truck < 9)
  expect_most_margin(verdict)
  expect quick_plan(out_of_service(job, [9])).loads == without.loads
}
