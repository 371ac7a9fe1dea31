// Jobs and timetables that the tests of several modules share.
import random
import ./job { Instant, Job, Placing, Progress, Sent, Truck, Volume }
import ./timetable { Load }

pub fn fleet(capacities: [Volume]) -> List<Truck> {
  List.filled_by(capacities.size, at => Truck { name: "T{at + 1}", capacity: capacities[at] })
}

// Its rates make a volume of 10 take 10 s to batch and 20 s to unload.
pub fn small_job() -> Job {
  Job {
    layers: [20, 10],
    trucks: fleet([10, 10]),
    batching_rate: 3600,
    unloading_rate: 1800,
    points: 1,
    to_site: 30,
    to_plant: 15,
    max_age: 70,
    max_uncovered: 95,
  }
}

pub fn minutes(count: Int) -> Int { count * 60 }

// A pour of real size, in whole units and minutes. A load keeps for 90 minutes.
pub fn real_job(
  layers: [Int],
  capacities: [Int],
  unloading_per_hour: Int,
  points: Int,
  uncovered_minutes: Int,
  batching_per_hour: Int = 60,
  minutes_out: Int = 20,
  minutes_back: Int = 15,
) -> Job {
  Job {
    layers: layers.map(volume => Volume(volume * 100)),
    trucks: fleet(capacities.map(capacity => Volume(capacity * 100))),
    batching_rate: batching_per_hour * 100,
    unloading_rate: unloading_per_hour * 100,
    points,
    to_site: minutes(minutes_out),
    to_plant: minutes(minutes_back),
    max_age: minutes(90),
    max_uncovered: minutes(uncovered_minutes),
  }
}

// Loads in the bottom layer of a real job's record, with their times in minutes.
pub fn real_placed(truck: Size, volume: Int, batch: Int, unload: Int, empty: Int) -> Sent {
  Sent { ..placed(0, truck, minutes(batch), minutes(unload), minutes(empty)), volume: volume * 100 }
}

pub fn real_on_its_way(truck: Size, volume: Int, batch: Int, due: Int) -> Sent {
  Sent { ..on_its_way(0, truck, minutes(batch), minutes(due)), volume: volume * 100 }
}

pub fn out_of_service(take job: Job, trucks: [Int]) -> Job {
  for truck in trucks { job.trucks[truck].is_in_service = false }
  job
}

// Full loads in the small job's record.
pub fn on_its_way(layer: Size, truck: Size, batch: Instant, due: Instant? = none) -> Sent {
  Sent { layer, volume: 10, truck, batch, progress: :on_its_way(due else batch) }
}

pub fn placed(
  layer: Size,
  truck: Size,
  batch: Instant,
  unload: Instant,
  empty: Instant,
  point: Size = 0,
) -> Sent {
  Sent { layer, volume: 10, truck, batch, progress: :placed(Placing { point, unload, empty }) }
}

// A full load of the small job.
pub fn full_load(layer: Size, truck: Size, batch_start: Int, unload_start: Int) -> Load {
  Load {
    layer,
    volume: 10,
    truck,
    point: 0,
    batch_start,
    batch_end: batch_start + 10,
    arrival: batch_start + 40,
    unload_start,
    unload_end: unload_start + 20,
    back: unload_start + 35,
  }
}

// A timetable for the small job, worked out by hand, with no second to spare. Load 2 waits in line
// for 10 s, and layer 1 is uncovered from 40 s to 135 s.
pub fn small_timetable() -> List<Load> {
  [full_load(0, 0, 0, 40), full_load(0, 1, 10, 60), full_load(1, 0, 75, 115)]
}

// The small job at 50 s. Its first load is late, and the second went ahead at more than its rates.
pub fn small_replan() -> Job {
  Job { ..small_job(), now: 50, sent: [on_its_way(0, 0, 5, due: 55), placed(0, 1, 0, 20, 30)] }
}

// Its earliest times, in which layer 1 is uncovered from 20 s to 110 s.
pub fn replanned_timetable() -> List<Load> {
  [
    Load { ..full_load(0, 0, 5, 55), status: :on_its_way, arrival: 55 },
    Load {
      ..full_load(0, 1, 0, 20),
      status: :placed,
      batch_end: 0,
      arrival: 20,
      unload_end: 30,
      back: 45,
    },
    full_load(1, 1, 50, 90),
  ]
}

// A job of a few loads, in which any of the plant, the trucks and the points may be the bottleneck.
pub fn random_job(seed: u64) -> Job {
  var rng = random.new(seed)
  Job {
    layers: List.filled_by(rng.between(1, 4), _ => rng.between(1, 30)),
    trucks: fleet(List.filled_by(rng.between(1, 4), _ => rng.between(4, 10))),
    batching_rate: rng.between(500, 5000),
    unloading_rate: rng.between(500, 5000),
    points: rng.between(1, 3),
    to_site: rng.between(0, 40),
    to_plant: rng.between(0, 40),
    max_age: rng.between(20, 150),
    max_uncovered: rng.between(0, 300),
  }
}

// The same with a smallest load. Each layer is a sum of loads that its trucks could carry.
pub fn random_job_with_minimum(seed: u64) -> Job {
  var rng = random.new(~seed)
  job = random_job(seed)
  capacities = job.trucks.map(truck => truck.capacity).sorted()
  min_load = rng.between(1, capacities[0])
  var layers = List<Volume>()
  for _ in job.layers {
    count = rng.between(1, 4)
    layers.push(
      List.filled_by(count, _ => rng.between(min_load, capacities[capacities.size - 1])).sum()
    )
  }

  Job { ..job, layers, min_load }
}

// A random job that's under way. Its record takes no notice of the rates and the travel times, and
// its first truck is always in service.
pub fn random_replan(seed: u64) -> Job {
  var rng = random.new(~seed), job = random_job(seed)
  job.max_age += rng.between(0, 150)
  for index, edit truck in job.trucks {
    truck.is_in_service = index == 0 or rng.below(4) > 0
    if rng.below(4) == 0 { truck.available_from = rng.between(0, 300) }
  }

  var truck_free = job.trucks.map(_ => 0), point_free = List.filled(job.points, 0)
  for _ in 0..rng.between(1, 10) {
    layer = job.lacking().find_where(volume => volume > 0) else break
    truck = rng.below(job.trucks.size)
    on_the_road = job.sent.filter(sent => sent.progress is :on_its_way(_))
    if on_the_road.any(sent => sent.truck == truck) { continue }

    volume = min(job.lacking()[layer], rng.between(3, job.trucks[truck].capacity))
    batch = max(truck_free[truck], job.now + rng.between(-40, 10))
    var progress = Progress.on_its_way(batch + rng.between(0, 80))
    job.now = max(job.now, batch)
    if rng.below(3) > 0 and on_the_road.all(sent => sent.layer == layer) {
      point = rng.below(job.points)
      var unload = max(batch + rng.between(1, 60), point_free[point])
      for below in job.sent {
        if below.layer < layer and below.progress is :placed(done) {
          unload = max(unload, done.empty)
        }
      }

      empty = unload + rng.between(1, 40)
      progress = :placed(Placing { point, unload, empty })
      truck_free[truck] = empty
      point_free[point] = empty
      job.now = max(job.now, unload)
    }

    // Within a layer, the loads are listed in any order.
    at = rng.between(job.sent.count(sent => sent.layer < layer), job.sent.size)
    job.sent.insert(at, Sent { layer, volume, truck, batch, progress })
  }

  job.now += rng.between(0, 20)
  job
}

// A replan of real size with several loads on their way, of which some are delayed. They're listed
// in any order within a layer, and their times often tie.
pub fn random_delays(seed: u64) -> Job {
  var rng = random.new(seed)
  count = rng.between(2, 5)
  layers = [8 * rng.between(2, 8)] + List.filled_by(rng.below(3), _ => rng.between(8, 24))
  capacities = List.filled(count + rng.between(1, 4), 8)
  var job =
    real_job(layers, capacities, 10 * rng.between(2, 4), rng.between(1, 3), rng.between(60, 200))
  job.max_age = minutes(rng.between(80, 130))
  job.now = minutes(40)
  for truck in 0..=count {
    layer = job.lacking().find_where(volume => volume > 0) else break
    batch = minutes(10 * rng.below(5))
    due = if rng.below(2) == 0 { batch } else { minutes(10 * rng.between(5, 10)) }
    sent = Sent { ..on_its_way(layer, truck, batch, due), volume: min(job.lacking()[layer], 800) }
    job.sent.push(if truck == 0 { real_placed(0, 8, 0, 28, 45) } else { sent })
  }

  job
}
