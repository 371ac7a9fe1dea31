import random
import ./job { Volume }
import ./model { model_times }
import ./samples { fleet, full_load, small_job, small_timetable }
import ./verdict { Verdict }

fn full_trip(layer: Size, truck: Size) -> Trip { Trip { layer, volume: 10, truck, point: 0 } }

const small_trips: List<Trip> = [full_trip(0, 0), full_trip(0, 1), full_trip(1, 0)]

test "finds the times that were worked out by hand, and none for a second less" {
  job = small_job()
  lineup = Lineup(job, small_trips, 70)
  expect lineup.earliest(Limits(job, 70, 95)) == small_timetable()
  expect lineup.earliest(Limits(job, 70, 94)) is none
}

test "holds back a layer's first concrete until the next truck is near" {
  // The plant takes 100 s for a load, so the first truck has to wait 80 s for the second.
  job = Job { ..small_job(), layers: [10, 10], batching_rate: 360 }
  trips = [full_trip(0, 0), full_trip(1, 1)]
  lineup = Lineup(job, trips, 150)
  loads = lineup.earliest(Limits(job, 230, 40)) else panic("there are times")
  expect loads.map(load => (load.arrival, load.unload_start)) == [(130, 210), (230, 230)]

  // That wait mustn't make the load stale.
  expect lineup.earliest(Limits(job, 229, 40)) is none
}

test "a truck waits at the plant and not in line" {
  var loads = small_timetable()
  batch_just_in_time(edit loads)
  expect loads.map(load => load.batch_start) == [0, 20, 75]
  expect loads.all(load => load.arrival == load.unload_start)
}

test "agrees with a plain solver on both sides of the tightest limit" (seed: u64) {
  var rng = random.new(seed), trips = List<Trip>(), layers = List<Volume>()
  for layer in 0..rng.between(2, 5) {
    for _ in 0..rng.between(1, 3) {
      trips.push(Trip {
        layer,
        volume: rng.between(1, 10),
        truck: rng.below(4),
        point: rng.below(2),
      })
    }

    layers.push(trips.sum(trip => if trip.layer == layer { trip.volume } else { 0 }))
  }

  var job = Job {
    ..small_job(),
    layers,
    trucks: fleet([10, 10, 10, 10]),
    points: 2,
    batching_rate: 1200,
    max_age: rng.between(80, 160),
  }

  // Bisecting brings the limit to the very second at which the trips stop fitting.
  var too_tight = 0, enough = 1024
  while too_tight + 1 < enough {
    job.max_uncovered = (too_tight + enough) / 2
    found = Lineup(job, trips, job.max_age).earliest(Limits(job, job.max_age, job.max_uncovered))
    expect found.map(loads => loads.flat_map(load => [load.batch_start, load.unload_start]))
      == model_times(job, trips, job.max_age, job.max_uncovered)
    if found is some(loads) {
      var delayed = copy loads
      batch_just_in_time(edit delayed)
      expect Verdict(job, loads).is_workable() and Verdict(job, delayed).is_workable()
      enough = job.max_uncovered
    } else {
      too_tight = job.max_uncovered
    }
  }
}

test "a truck stands in line if the plant needs the time for the next load" {
  // The second load goes to another point, and can't be batched any later.
  var loads = [full_load(0, 0, 0, 55), Load { ..full_load(0, 1, 20, 60), point: 1 }]
  batch_just_in_time(edit loads)
  expect loads.map(load => (load.batch_start, load.unload_start - load.arrival))
    == [(10, 5), (20, 0)]
}
