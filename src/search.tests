import random
import ./job { Placing, Sent }
import ./model { model_can_split, model_times }
import ./plan { plan, quick_plan }
import ./samples {
  fleet, minutes, placed, random_delays, random_replan, real_job, real_on_its_way, real_placed,
  small_job,
}
import ./verdict { Overrun, uncovered_times }

// Load sizes.

test "trucks go part full when a full load would go stale" {
  verdict = quick_plan(Job { ..small_job(), max_age: 45, max_uncovered: 1000 })
  expect verdict.is_workable()
  expect verdict.loads.map(load => load.volume) == [5, 5, 5, 5, 5, 5]
}

test "when the road alone is too long, each load is named with its overrun" {
  verdict = quick_plan(Job { ..small_job(), layers: [14], max_age: 20 })
  expect verdict.stale_loads
    == [Overrun { index: 0, seconds: 40 }, Overrun { index: 1, seconds: 22 }]
}

test "the smaller of a load's miss and a layer's is the one that's reported" {
  // Loads of 1 would be fresh, but would leave the layer open for many minutes.
  verdict = quick_plan(Job { ..small_job(), max_age: 33, max_uncovered: 100 })
  expect verdict.cold_layers.is_empty() and verdict.worst_overrun() == 27
}

test "full trucks are still preferred with a smallest load" {
  job = Job {
    ..small_job(),
    layers: [2405],
    trucks: fleet([800, 800]),
    max_age: 5400,
    min_load: 200,
  }

  expect quick_plan(job).loads.map(load => load.volume) == [800, 800, 605, 200]
}

test "one layer is workable exactly when it can be split into fresh loads" {
  min_load = each(1..=6)
  fresh = each(1..=10)
  trucks = fleet(each([10], [6, 10], [10, 7, 6]))
  for volume in 1..=32 {
    if not model_can_split(volume, min_load, 10) { continue }

    // A load takes 30 s on the road, and 3 s for each unit of volume.
    job = Job {
      ..small_job(),
      layers: [volume],
      trucks,
      points: 3,
      max_age: 30 + 3 * fresh,
      min_load,
    }

    expect quick_plan(job).is_workable() == model_can_split(volume, min_load, fresh)
  }
}

test "loads don't go stale in line because a truck that no layer can fill would" {
  // Each layer has to go as two loads of 6, which take 102 s. A full truck would take 150 s.
  job = Job {
    ..small_job(),
    layers: [12, 12],
    trucks: fleet([10, 10, 10, 10]),
    batching_rate: 360,
    min_load: 6,
  }

  expect quick_plan(Job { ..job, max_age: 100, max_uncovered: 192 }).worst_overrun() == 2
  expect quick_plan(Job { ..job, max_age: 102, max_uncovered: 100 }).stale_loads.is_empty()
}

test "a sent load may be under the smallest, and the rest is split without it" {
  sent = [Sent { ..placed(0, 0, 0, 10, 20), volume: 1 }]
  job = Job { ..small_job(), layers: [13], min_load: 6, now: 10, sent }
  expect quick_plan(job).loads.map(load => load.volume) == [1, 6, 6]
}

// Trucks of mixed sizes.

test "a slow plant works ahead into the small trucks as well as the large" {
  // Two layers take 90 minutes to mix, so most of the fleet has to be loaded before one begins.
  job = real_job(
    List.filled(21, 300),
    List.filled(63, 8),
    unloading_per_hour: 60,
    points: 16,
    uncovered_minutes: 70,
    batching_per_hour: 400,
    minutes_out: 12,
    minutes_back: 13,
  )

  expect quick_plan(job).is_workable()
  mixed = fleet(List.filled_by(63, at => if at < 36 { 800 } else { 1000 }))
  expect quick_plan(Job { ..job, trucks: mixed }).worst_overrun() == 0
}

// Larger trucks could carry the very same loads. The search isn't exhaustive, so it may lose the
// time that one large load takes to batch and unload, but no more.
test "swapping some trucks for larger ones makes no more than a near miss" {
  var rng = random.new(u64(each(0..20)))
  job = Job {
    layers: List.filled(rng.between(3, 8), rng.between(15_000, 50_000)),
    trucks: fleet(List.filled(rng.between(30, 70), 600)),
    batching_rate: rng.between(15_000, 40_000),
    unloading_rate: rng.between(3000, 6000),
    points: rng.between(3, 16),
    to_site: rng.between(300, 1200),
    to_plant: rng.between(300, 1200),
    max_age: 90 * 60,
    max_uncovered: 0,
  }

  mixed = fleet(job.trucks.map(_ => 600 + 200 * rng.below(3)))
  lost = quick_plan(Job { ..job, trucks: mixed }).worst_overrun() - quick_plan(job).worst_overrun()
  expect lost <= job.batching_time(1000) + job.unloading_time(1000)
}

test "a layer doesn't wait for the one large truck to bring its remainder" {
  // After 6 and 6, only the large truck could bring the 8 that's left of 20, and after its 10, only
  // it could bring the rest of 18.
  var job = real_job(
    List.filled_by(60, at => if at % 2 == 0 { 20 } else { 18 }),
    List.filled(16, 6),
    unloading_per_hour: 60,
    points: 1,
    uncovered_minutes: 40,
    batching_per_hour: 200,
    minutes_out: 25,
    minutes_back: 25,
  )

  job.min_load = 500
  expect quick_plan(job).is_workable()
  large = each(0, 15)
  mixed = fleet(List.filled_by(16, at => if at == large { 1000 } else { 600 }))
  expect quick_plan(Job { ..job, trucks: mixed }).worst_overrun() == 0
}

// Layers that can't be saved.

test "the closest schedule isn't passed over because its lesser overruns add up to more" {
  job = real_job(
    [20, 14, 12, 19, 13, 17, 11],
    [8, 8, 8],
    unloading_per_hour: 30,
    points: 1,
    uncovered_minutes: 106,
    batching_per_hour: 30,
    minutes_out: 25,
    minutes_back: 30,
  )

  expect plan(job, effort: 10_000_000).is_workable()
  expect plan(Job { ..job, max_uncovered: 90 * 60 }, effort: 10_000_000).worst_overrun() <= 16 * 60
}

test "a layer that's lost when the plant stops costs none of the others" {
  job = Job {
    ..real_job([8, 16, 24], [8, 10, 6], unloading_per_hour: 30, points: 3, uncovered_minutes: 90),
    now: minutes(120),
    sent: [real_placed(0, 8, 0, 30, 50)],
  }

  expect plan(job).cold_layers == [Overrun { index: 0, seconds: minutes(42) + 46 }]

  // These others can be covered with only seconds to spare.
  tight = Job {
    ..real_job([10, 24, 24, 24], [10, 10, 10, 6, 6], 20, points: 3, uncovered_minutes: 90),
    min_load: 200,
    now: minutes(120),
    sent: [real_placed(0, 10, 0, 28, 40)],
  }

  expect plan(tight).cold_layers == [Overrun { index: 0, seconds: minutes(56) + 22 }]
}

// The job once the timetable has been followed until every load up to this layer has begun to
// unload.
fn placed_up_to(verdict: Verdict, layer: Int) -> Job {
  done = verdict.loads.filter(load => load.layer <= layer)
  sent = done.map(load => Sent {
    layer: load.layer,
    volume: load.volume,
    truck: load.truck,
    batch: load.batch_start,
    progress: :placed(Placing {
      point: load.point,
      unload: load.unload_start,
      empty: load.unload_end,
    }),
  })

  Job { ..verdict.job, sent, now: done.map(load => load.unload_start).max() else 0 }
}

// Once the lost layer is settled, the others have the whole search to themselves. What it finds
// then could have been planned from the first.
test "no layer fails that a replan could save once the lost one is settled" {
  set_time_limit(120s)
  var rng = random.new(u64(each(0..40)))
  layers = [8] + List.filled_by(rng.between(2, 4), _ => rng.between(10, 30))
  capacities = [8] + List.filled_by(rng.between(2, 5), _ => 6 + 2 * rng.below(3))
  job = Job {
    ..real_job(layers, capacities, rng.between(20, 40), rng.between(1, 3), rng.between(80, 120)),
    now: minutes(300),
    sent: [real_placed(0, 8, 0, 30, 50)],
  }

  verdict = plan(job, effort: 10_000_000)
  if plan(placed_up_to(verdict, 1), effort: 10_000_000).can_go_on() {
    expect verdict.cold_layers.map(overrun => overrun.index) == [0]
  }
}

// Orders and points for the loads on their way.

fn arrival_of(job: Job, sent: Sent) -> Int {
  :on_its_way(due) = sent.progress else return 0
  max(sent.batch + job.batching_time(sent.volume) + job.to_site, due)
}

test "no listing does worse than oldest first, or by arrival" (seed: u64) {
  job = each(random_replan(seed), random_delays(seed))
  oldest_first = job.sent.sorted_by(sent => (sent.layer, sent.batch))
  by_arrival = job.sent.sorted_by(sent => (sent.layer, arrival_of(job, sent)))
  worst = quick_plan(job).worst_overrun()
  expect worst <= quick_plan(Job { ..job, sent: oldest_first }).worst_overrun()
  expect worst <= quick_plan(Job { ..job, sent: by_arrival }).worst_overrun()
}

test "two delayed loads share a point, so that new loads can use the other" {
  job = Job {
    ..real_job([64, 16], List.filled(8, 8), 20, points: 2, uncovered_minutes: 155),
    max_age: minutes(120),
    now: minutes(30),
    sent: [
      real_placed(0, 8, 0, 28, 52),
      real_on_its_way(1, 8, 8, 80),
      real_on_its_way(2, 8, 24, 104),
    ],
  }

  verdict = quick_plan(job)
  expect verdict.is_workable() and verdict.loads[1].point == verdict.loads[2].point
  expect uncovered_times(verdict.spans) == [minutes(152)]
}

// Goes on from the sent loads' trips with full loads, each by the truck and to the point that the
// plain solver can unload it soonest at. Returns how long the bottom layer lies uncovered, or none
// if a load goes stale.
fn plain_cover(job: Job, sent: [Trip]) -> Int? {
  var trips = copy sent
  for layer, lacking in job.lacking() {
    for _ in 0..lacking / 800 {
      var choices = List<(Int, Size, Size)>()
      for truck in 0..job.trucks.size {
        for point in 0..job.points {
          longer = trips + [Trip { layer, volume: 800, truck, point }]
          times = try model_times(job, longer, job.max_age, minutes(1000))
          choices.push((times[times.size - 1], truck, point))
        }
      }

      (_, truck, point) = try choices.min()
      trips.push(Trip { layer, volume: 800, truck, point })
    }
  }

  times = try model_times(job, trips, job.max_age, minutes(1000))
  (try times.max()) + job.unloading_time(800) - times[1]
}

test "no points for the delayed loads would let a plain dispatcher do much better" {
  set_time_limit(120s)
  var rng = random.new(u64(each(0..30)))
  var job = Job {
    ..real_job([8 * rng.between(6, 8), 16], List.filled(7, 8), 20, rng.between(2, 3), 0),
    max_age: minutes(140),
    now: minutes(30),
    sent: [real_placed(0, 8, 0, 28, 52)],
  }

  for truck in 1..=rng.between(1, 3) {
    job.sent.push(real_on_its_way(truck, 8, 8 * truck, rng.between(40, 110)))
  }

  found = quick_plan(job).worst_overrun()

  // Each number's digits are a point for each sent load. The first one's has to be 0.
  for number in 0..job.points.pow(job.sent.size) by job.points {
    trips = List.filled_by(job.sent.size, at => Trip {
      layer: 0,
      volume: 800,
      truck: at,
      point: number / job.points.pow(at) % job.points,
    })

    if plain_cover(job, trips) is some(cover) { expect found <= cover + minutes(3) }
  }
}
