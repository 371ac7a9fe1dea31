import random
import ./job { Volume }
import ./model { model_times }
import ./samples {
  fleet, full_load, on_its_way, random_replan, replanned_timetable, small_job, small_replan,
  small_timetable,
}
import ./verdict { Verdict }

fn full_trip(layer: Size, truck: Size) -> Trip { Trip { layer, volume: 10, truck, point: 0 } }

const small_trips: List<Trip> = [full_trip(0, 0), full_trip(0, 1), full_trip(1, 0)]

test "finds the times that were worked out by hand, and none for a second less" {
  job = small_job()
  lineup = Lineup(Outset(job), small_trips, 70)
  expect lineup.earliest(Limits(job, 70, 95)) == small_timetable()
  expect lineup.earliest(Limits(job, 70, 94)) is none
}

test "a layer's limit is tightened as far as the trips allow, but not past the job's" {
  (max_uncovered, expected) = each((0, 95), (100, 100), (200, 200), (300, 200))
  job = Job { ..small_job(), max_uncovered }
  (limits, _) = Lineup(Outset(job), small_trips, 70).tightened(Limits(job, 70, 200), 0)
  expect limits == Limits(job, 70, expected)
}

test "holds back a layer's first concrete until the next truck is near" {
  // The plant takes 100 s for a load, so the first truck has to wait 80 s for the second.
  job = Job { ..small_job(), layers: [10, 10], batching_rate: 360 }
  trips = [full_trip(0, 0), full_trip(1, 1)]
  lineup = Lineup(Outset(job), trips, 150)
  loads = lineup.earliest(Limits(job, 230, 40)) else panic("there are times")
  expect loads.map(load => (load.arrival, load.unload_start)) == [(130, 210), (230, 230)]

  // That wait mustn't make the load stale.
  expect lineup.earliest(Limits(job, 229, 40)) is none
}

test "a truck waits at the plant and not in line" {
  var loads = small_timetable()
  batch_just_in_time(edit loads)
  expect loads.map(load => load.batch_start) == [0, 20, 75]
  expect loads.all(load => load.arrival == load.unload_start)
}

test "agrees with a plain solver on both sides of the tightest limit" (seed: u64) {
  var rng = random.new(seed), trips = List<Trip>(), layers = List<Volume>()
  for layer in 0..rng.between(2, 5) {
    for _ in 0..rng.between(1, 3) {
      trips.push(Trip {
        layer,
        volume: rng.between(1, 10),
        truck: rng.below(4),
        point: rng.below(2),
      })
    }

    layers.push(trips.sum(trip => if trip.layer == layer { trip.volume } else { 0 }))
  }

  var job = Job {
    ..small_job(),
    layers,
    trucks: fleet([10, 10, 10, 10]),
    points: 2,
    batching_rate: 1200,
    max_age: rng.between(80, 160),
  }

  // Bisecting brings the limit to the very second at which the trips stop fitting.
  var too_tight = 0, enough = 1024
  while too_tight + 1 < enough {
    job.max_uncovered = (too_tight + enough) / 2
    found =
      Lineup(Outset(job), trips, job.max_age).earliest(Limits(job, job.max_age, job.max_uncovered))
    expect found.map(loads => loads.flat_map(load => [load.batch_start, load.unload_start]))
      == model_times(job, trips, job.max_age, job.max_uncovered)
    if found is some(loads) {
      var just_in_time = copy loads
      batch_just_in_time(edit just_in_time)
      expect Verdict(job, loads).is_workable() and Verdict(job, just_in_time).is_workable()
      enough = job.max_uncovered
    } else {
      too_tight = job.max_uncovered
    }
  }
}

test "a truck stands in line if the plant needs the time for the next load" {
  // The second load goes to another point, and can't be batched any later.
  var loads = [full_load(0, 0, 0, 55), Load { ..full_load(0, 1, 20, 60), point: 1 }]
  batch_just_in_time(edit loads)
  expect loads.map(load => (load.batch_start, load.unload_start - load.arrival))
    == [(10, 5), (20, 0)]
}

test "a layer that has begun can't be held back" {
  job = small_replan()
  lineup = Lineup(Outset(job), [full_trip(1, 1)], 70)
  expect lineup.earliest(Limits(job, 70, 90)) == replanned_timetable()
  expect lineup.earliest(Limits(job, 1000, 89)) is none
}

test "a load on its way is held back, but not until it's stale" {
  job = Job { ..small_job(), layers: [10, 10], batching_rate: 360, sent: [on_its_way(0, 0, 0)] }
  lineup = Lineup(Outset(job), [full_trip(1, 1)], 150)
  loads = lineup.earliest(Limits(job, 230, 40)) else panic("there are times")
  expect loads.map(load => (load.batch_start, load.unload_start)) == [(0, 210), (100, 230)]
  expect lineup.earliest(Limits(job, 229, 40)) is none
}

test "a load on its way that can't be fresh is timed, but not held back" {
  job = Job { ..small_job(), layers: [10, 10], now: 100, sent: [on_its_way(0, 0, 0)] }
  lineup = Lineup(Outset(job), [full_trip(1, 1)], 70)
  expect lineup.least_age_limit() == 120
  expect lineup.least_uncovered() == 60 and lineup.allowing(125).least_uncovered() == 55
}

test "agrees with a plain solver on a pour that's under way" (seed: u64) {
  job = random_replan(seed)
  expect record.first_wrong_load(job) is none

  var rng = random.new(seed), draft = List<Trip>()
  for layer, lacking in job.lacking() {
    for poured in 0..lacking by 4 {
      drawn = rng.below(job.trucks.size)
      truck = if job.trucks[drawn].is_in_service { drawn } else { 0 }
      point = rng.below(board.useful_points(job))
      draft.push(Trip { layer, volume: min(lacking - poured, 4), truck, point })
    }
  }

  fresh = Lineup(Outset(job), draft, board.least_age(job, 4))
  lineup = fresh.allowing(fresh.least_age_limit() + rng.between(0, 40))
  tightest = lineup.least_uncovered()
  for limit in [tightest - 1, tightest, tightest + 10] {
    found = lineup.earliest(Limits(job, lineup.max_age, limit))
    expect found.map(loads => loads.flat_map(load => [load.batch_start, load.unload_start]))
      == model_times(job, lineup.trips, lineup.max_age, limit)
  }
}
