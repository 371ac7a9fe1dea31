// Finds times for a given sequence of trips. This part of the search is exact: if any times let
// those trips meet the limits, in that order, it finds some.
//
// Pouring as early as possible isn't enough. A layer's clock starts with its first concrete, so it
// can pay to hold that back until more trucks have come round.
import ./bisect
import ./board { Board, Time, Trip }
import ./job { Job }
import ./timetable { Load }

// What the search is aiming for, which may be tighter or looser than the job's own limits.
pub data Limits {
  max_age: Int,
  max_uncovered: List<Int>,  // For each layer but the top one.
}

pub fn Limits.new(job: Job, max_age: Int, max_uncovered: Int) -> Limits {
  Limits { max_age, max_uncovered: List.filled(job.layers.size - 1, max_uncovered) }
}

pub fn Limits.for_layer(self, layer: Size, max_uncovered: Int) -> Limits {
  var changed = self
  changed.max_uncovered[layer] = max_uncovered
  changed
}

pub fn fits(job: Job, trips: [Trip], limits: Limits) -> Bool {
  earliest(job, trips, limits) is not none
}

// The tightest limit on being uncovered that these trips can meet for every layer.
pub fn least_uncovered(job: Job, trips: [Trip], max_age: Int) -> Int {
  // Without any holds, no layer is uncovered for longer than the whole pour takes.
  var board = Board(job, max_age)
  for trip in trips { _ = board.send(job, trip) }
  bisect.least(0, board.layer_end.at, limit => fits(job, trips, Limits(job, max_age, limit)))
}

// The earliest times that meet the limits, or none if no times do. Each trip has to be small
// enough to stay fresh when it doesn't wait.
pub fn earliest(job: Job, trips: [Trip], limits: Limits) -> List<Load>? {
  var holds = List.filled(job.layers.size, Time {})
  loop {
    var board = Board(job, limits.max_age), loads = List<Load>()
    var starts = List.filled(job.layers.size, Int.max_value())
    var ends = List.filled(job.layers.size, Time {})
    for trip in trips {
      load = board.send(job, trip, holds[trip.layer].at)
      starts[trip.layer] = min(starts[trip.layer], load.unload_start)
      ends[trip.layer] = board.layer_end
      loads.push(load)
    }

    var is_covered = true
    for layer, limit in limits.max_uncovered {
      covered = ends[layer + 1]
      if covered.at - starts[layer] > limit {
        holds[layer] = Time { at: covered.at - limit, held_by: covered.held_by }
        is_covered = false
      }
    }

    if is_covered { return loads }
    if has_cycle(holds) { return none }
  }
}

// Whether some layer's hold is caused, through others, by itself. Holding it for longer would then
// only delay its cover by as much again, forever.
fn has_cycle(holds: [Time]) -> Bool {
  var reached_from: List<Int?> = List.filled(holds.size, none)
  for first in 0..holds.size {
    var layer = first
    while reached_from[layer] is none {
      reached_from[layer] = first
      layer = holds[layer].held_by else break
      if reached_from[layer] == first { return true }
    }
  }

  false
}

// Batches each load as late as its unloading allows, so that trucks wait empty at the plant and not
// full on site. A line remains only where the plant has to work ahead.
pub fn batch_just_in_time(edit loads: [Load]) {
  claim waits_only_for_plant(loads)

  for index in reverse 0..loads.size {
    invariant every done in index..loads.size { is_batched_late(loads, done) }

    var delay = loads[index].unload_start - loads[index].arrival
    if loads.get(index + 1) is some(next) {
      delay = min(delay, next.batch_start - loads[index].batch_end)
    }

    edit load = loads[index]
    load.batch_start += delay
    load.batch_end += delay
    load.arrival += delay
  }
}

// A truck stands in line only if the plant needed the very next second for the next load. So the
// last load never does.
pub spec fn waits_only_for_plant(loads: [Load]) -> Bool {
  every index in 0..loads.size { is_batched_late(loads, index) }
}

spec fn is_batched_late(loads: [Load], index: Int) -> Bool {
  require 0 <= index < loads.size

  loads[index].arrival == loads[index].unload_start
    or (index + 1 < loads.size and loads[index].batch_end == loads[index + 1].batch_start)
}
