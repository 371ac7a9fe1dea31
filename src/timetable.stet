// A timetable's loads, and the check that they could really be driven and poured. The search may
// propose anything, since this check is proved against the rules as the spec functions state them.
import ./bookings { Booking, are_apart, clashes, has_no_clash }
import ./job { Job, Volume, is_vacated, sent_volume }

// A load is either new in this timetable, or one that the job records as sent.
pub type Status = new | on_its_way | placed

// One truck's round trip. Layers, trucks and points count from 0, and times are seconds from the
// job's start. The truck is filled as its load is batched, and waits in line once it has arrived.
// A placed load has no recorded time at the plant or in line, so those stages are empty.
pub data Load {
  layer: Size,
  volume: Volume,
  truck: Size,
  point: Size,
  status: Status = :new,
  batch_start: Int,
  batch_end: Int,
  arrival: Int,
  unload_start: Int,
  unload_end: Int,
  back: Int,
}

pub fn Load.age(self) -> Int { @unload_end - @batch_start }

// The sent loads come first, as they were listed, and all the others are new.
pub spec fn keeps_record(job: Job, loads: [Load]) -> Bool {
  loads.size >= job.sent.size and every at, load in loads { is_as_recorded(job, at, load) }
}

pub spec fn is_as_recorded(job: Job, at: Int, load: Load) -> Bool {
  if not (0 <= at < job.sent.size) { return load.status is :new }

  sent = job.sent[at]
  load.layer == sent.layer
    and load.volume == sent.volume
    and load.truck == sent.truck
    and load.batch_start == sent.batch
    and match sent.progress {
      :on_its_way(due) => load.status is :on_its_way and load.arrival >= due
      :placed(placed) => load.status is :placed
        and load.point == placed.point
        and load.unload_start == placed.unload
        and load.unload_end == placed.empty
    }
}

// The load fits its truck, and no part of its trip that's planned is sooner or faster than the job
// allows.
pub spec fn is_possible(job: Job, load: Load) -> Bool {
  load.layer < job.layers.size
    and load.point < job.points
    and load.truck < job.trucks.size
    and load.volume <= job.trucks[load.truck].capacity
    and 0 <= load.batch_start <= load.batch_end <= load.arrival <= load.unload_start
    and load.unload_start < load.unload_end
    and load.back >= load.unload_end + job.to_plant
    and (load.status is :placed
      or ((load.batch_end - load.batch_start) * job.batching_rate >= load.volume * 3600
        and load.arrival >= load.batch_end + job.to_site
        and load.unload_start >= job.now
        and is_vacated(job, load.point, load.unload_start)
        and (load.unload_end - load.unload_start) * job.unloading_rate >= load.volume * 3600))
    and (load.status is not :new
      or (load.volume >= job.min_load
        and job.trucks[load.truck].is_in_service
        and load.batch_start >= job.trucks[load.truck].available_from
        and load.batch_start >= job.now))
}

// The plant, each truck and each point finish with one load before they're planned to begin
// another. Only a load on its way may pass one that's listed before it.
pub spec fn is_one_at_a_time(loads: [Load]) -> Bool {
  every later in 0..loads.size {
    every earlier in 0..later {
      is_clear_of(loads[earlier], loads[later]) or passes(loads[later], loads[earlier])
    }
  }
}

spec fn passes(later: Load, earlier: Load) -> Bool {
  later.status is :on_its_way and earlier.status is :on_its_way and unloads_before(later, earlier)
}

pub spec fn unloads_before(first: Load, second: Load) -> Bool {
  first.point == second.point and first.unload_end <= second.unload_start
}

pub spec fn is_clear_of(earlier: Load, later: Load) -> Bool {
  (later.status is not :new
      or (earlier.batch_end <= later.batch_start
        and (earlier.truck != later.truck or earlier.back <= later.batch_start)))
    // Placed loads are listed in any order, and `is_possible` keeps the others behind them.
    and (earlier.status is :placed
      or later.status is :placed
      or earlier.point != later.point
      or earlier.unload_end <= later.unload_start)
}

// Nothing is poured on a layer until it's finished.
pub spec fn is_bottom_up(loads: [Load]) -> Bool {
  every later in 0..loads.size {
    every earlier in 0..later { is_laid_after(loads[earlier], loads[later]) }
  }
}

pub spec fn is_laid_after(earlier: Load, later: Load) -> Bool {
  earlier.layer == later.layer
    or (earlier.layer < later.layer and earlier.unload_end <= later.unload_start)
}

pub spec fn volume_in(loads: [Load], layer: Int) -> Int {
  loads.sum(load => if load.layer == layer { load.volume } else { 0 })
}

// Every rule but the two time limits.
pub spec fn is_sound(job: Job, loads: [Load]) -> Bool {
  keeps_record(job, loads)
    and (every load in loads { is_possible(job, load) })
    and is_one_at_a_time(loads)
    and is_bottom_up(loads)
    and (every layer in 0..job.layers.size { volume_in(loads, layer) == job.layers[layer] })
}

pub fn passes_check(job: Job, loads: [Load]) -> Bool {
  claim result == is_sound(job, loads)

  vacated_at = vacating_times(job)
  check_record(job, loads)
    and loads.all(load => check_trip(job, vacated_at, load))
    and check_new_loads_clear(job, loads)
    and check_on_their_way_unload_apart(loads)
    and check_layer_order(loads)
    and check_volumes(job, loads)
}

fn check_record(job: Job, loads: [Load]) -> Bool {
  claim result == keeps_record(job, loads)

  for at, load in loads {
    if not check_entry(job, at, load) { return false }
  }

  loads.size >= job.sent.size
}

fn check_entry(job: Job, at: Size, load: Load) -> Bool {
  claim result == is_as_recorded(job, at, load)

  sent = job.sent.get(at) else return load.status is :new
  (load.layer, load.volume, load.truck) == (sent.layer, sent.volume, sent.truck)
    and load.batch_start == sent.batch
    and match sent.progress {
      :on_its_way(due) => load.status is :on_its_way and load.arrival >= due
      :placed(placed) => load.status is :placed
        and load.point == placed.point
        and load.unload_start == placed.unload
        and load.unload_end == placed.empty
    }
}

// When the placed loads have left each point.
fn vacating_times(job: Job) -> List<Int> {
  claim never panics
  claim result.size == job.points
  claim every point, time in result {
    time >= 0
      and is_vacated(job, point, time)
      and (time == 0 or not is_vacated(job, point, time - 1))
  }

  var times = List.filled(job.points, 0)
  for sent in job.sent {
    if sent.progress is :placed(placed) and placed.point < job.points {
      times[placed.point] = max(times[placed.point], placed.empty)
    }
  }

  times
}

fn check_trip(job: Job, vacated_at: [Int], load: Load) -> Bool {
  proved require vacated_at == vacating_times(job)
  claim result == is_possible(job, load)

  truck = job.trucks.get(load.truck) else return false
  load.layer < job.layers.size
    and load.point < job.points
    and load.volume <= truck.capacity
    and 0 <= load.batch_start <= load.batch_end <= load.arrival <= load.unload_start
    and load.unload_start < load.unload_end
    and load.back >= load.unload_end + job.to_plant
    and (load.status is :placed
      or (load.batch_end >= load.batch_start + job.batching_time(load.volume)
        and load.arrival >= load.batch_end + job.to_site
        and load.unload_start >= max(job.now, vacated_at[load.point])
        and load.unload_end >= load.unload_start + job.unloading_time(load.volume)))
    and (load.status is not :new
      or (job.min_load <= load.volume <= truck.room()
        and load.batch_start >= max(job.now, truck.available_from)))
}

fn check_new_loads_clear(job: Job, loads: [Load]) -> Bool {
  proved require every load in loads { is_possible(job, load) }
  claim result == are_new_loads_clear(loads)

  var plant_free = 0
  var truck_free = List.filled(job.trucks.size, 0), point_free = List.filled(job.points, 0)
  for at, load in loads {
    invariant every done in loads[..at] {
      done.batch_end <= plant_free
        and done.truck < truck_free.size
        and done.back <= truck_free[done.truck]
        and done.point < point_free.size
        and (done.status is :placed or done.unload_end <= point_free[done.point])
    }

    invariant if are_new_loads_clear(loads) {
      every later in at..loads.size {
        next = loads[later]
        next.status is not :new
          or (max(plant_free, truck_free[next.truck]) <= next.batch_start
            and point_free[next.point] <= next.unload_start)
      }
    }

    if load.status is :new {
      if load.batch_start < max(plant_free, truck_free[load.truck]) { return false }
      if load.unload_start < point_free[load.point] { return false }
    }

    plant_free = max(plant_free, load.batch_end)
    truck_free[load.truck] = max(truck_free[load.truck], load.back)
    if load.status is :placed { continue }
    point_free[load.point] = max(point_free[load.point], load.unload_end)
  }

  true
}

// Each new load waits until every earlier one has left the plant, its truck and its point.
spec fn are_new_loads_clear(loads: [Load]) -> Bool {
  every later in 0..loads.size {
    every earlier in 0..later {
      loads[later].status is not :new or is_clear_of(loads[earlier], loads[later])
    }
  }
}

fn check_on_their_way_unload_apart(loads: [Load]) -> Bool {
  proved require every load in loads { load.unload_start < load.unload_end }
  claim never panics
  claim result == on_their_way_unload_apart(loads)

  var turns = List<Booking>()
  for at, load in loads {
    invariant every held in turns {
      any earlier in 0..at {
        loads[earlier].status is :on_its_way and turn_at_point(loads[earlier]) == held
      }
    }

    invariant every earlier in 0..at {
      loads[earlier].status is not :on_its_way or turns.has(turn_at_point(loads[earlier]))
    }

    invariant are_apart(turns) == on_their_way_unload_apart(loads[..at])

    if load.status is :on_its_way { turns.push(turn_at_point(load)) }
  }

  has_no_clash(turns)
}

// The loads on their way may take a point in any order, but not together.
spec fn on_their_way_unload_apart(loads: [Load]) -> Bool {
  every later in 0..loads.size {
    every earlier in 0..later {
      loads[earlier].status is not :on_its_way
        or loads[later].status is not :on_its_way
        or not clashes(turn_at_point(loads[earlier]), turn_at_point(loads[later]))
    }
  }
}

fn turn_at_point(load: Load) -> Booking {
  Booking { owner: load.point, start: load.unload_start, end: load.unload_end }
}

fn check_layer_order(loads: [Load]) -> Bool {
  proved require every load in loads { load.unload_start >= 0 }
  claim result == is_bottom_up(loads)

  var layer = 0, below_end = 0, latest_end = 0
  for at, load in loads {
    invariant every done in loads[..at] {
      done.layer <= layer
        and done.unload_end <= latest_end
        and (done.layer == layer or done.unload_end <= below_end)
    }

    if load.layer > layer { below_end = latest_end }
    if load.layer < layer or load.unload_start < below_end { return false }
    layer = load.layer
    latest_end = max(latest_end, load.unload_end)
  }

  true
}

fn check_volumes(job: Job, loads: [Load]) -> Bool {
  proved require every load in loads { load.layer < job.layers.size }
  claim never panics
  claim result == every layer in 0..job.layers.size { volume_in(loads, layer) == job.layers[layer] }

  var poured = List.filled(job.layers.size, 0)
  for at, load in loads {
    invariant every layer in 0..poured.size { poured[layer] == volume_in(loads[..at], layer) }

    if load.volume > job.layers[load.layer] - poured[load.layer] { return false }
    poured[load.layer] += load.volume
  }

  poured == job.layers
}

pub proof fn every_layer_has_a_load(job: Job, loads: [Load]) {
  require is_sound(job, loads)
  claim every layer in 0..job.layers.size {
    any load in loads { load.layer == layer }
  }
}

pub proof fn record_brings_sent_volume(job: Job, loads: [Load], layer: Int) {
  require keeps_record(job, loads)
  claim volume_in(loads, layer)
    == sent_volume(job.sent, layer) + volume_in(loads[job.sent.size..], layer)
}
