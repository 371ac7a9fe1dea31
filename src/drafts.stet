// What every step of the search keeps true of its trips and their times. Only claims use this.
part proofs/drafts

import ./board { Trip, least_age, useful_points }
import ./job { Job, Sent, Volume, is_vacated, sent_volume }
import ./record { is_consistent }
import ./timetable { Load, is_as_recorded, is_bottom_up, is_clear_of, is_sound }

// A trip for each sent load, and then a draft of the rest.
pub spec fn is_lineup(job: Job, trips: [Trip], max_age: Int) -> Bool {
  is_consistent(job)
    and trips.size >= job.sent.size
    and (every at, trip in trips {
      if at < job.sent.size {
        is_trip_of(job, job.sent[at], trip)
      } else {
        is_allowed(job, trip, max_age)
      }
    })
    and is_in_layer_order(trips)
    and every layer, volume in job.layers { volume_for(trips, layer) == volume }
}

pub spec fn is_trip_of(job: Job, sent: Sent, trip: Trip) -> Bool {
  trip.layer == sent.layer
    and trip.volume == sent.volume
    and trip.truck == sent.truck
    and if sent.progress is :placed(placed) {
      trip.point == placed.point
    } else {
      trip.point < useful_points(job)
    }
}

// The trips bring exactly what each layer lacks, from the bottom up, in loads that can stay fresh.
pub spec fn is_draft(job: Job, trips: [Trip], max_age: Int) -> Bool {
  is_draft_of_layers(job, trips, max_age, job.layers.size)
}

// The same, for just the lowest `count` layers.
pub spec fn is_draft_of_layers(job: Job, trips: [Trip], max_age: Int, count: Int) -> Bool {
  0 <= count <= job.layers.size
    and (every trip in trips { is_allowed(job, trip, max_age) and trip.layer < count })
    and is_in_layer_order(trips)
    and every layer in 0..count { volume_for(trips, layer) == job.lacking()[layer] }
}

// The trips could go on to become a draft.
pub spec fn is_start_of_draft(job: Job, trips: [Trip], max_age: Int) -> Bool {
  every at, trip in trips { can_follow(job, trips[..at], trip, max_age) }
}

// The layers below the trip's are full, and its own has room for it.
pub spec fn can_follow(job: Job, earlier: [Trip], trip: Trip, max_age: Int) -> Bool {
  is_allowed(job, trip, max_age)
    and (every layer in 0..trip.layer { volume_for(earlier, layer) == job.lacking()[layer] })
    and volume_for(earlier, trip.layer) + trip.volume <= job.lacking()[trip.layer]
}

pub spec fn is_allowed(job: Job, trip: Trip, max_age: Int) -> Bool {
  trip.layer < job.layers.size
    and job.lacking()[trip.layer] > 0
    and trip.point < useful_points(job)
    and trip.truck < job.trucks.size
    and job.min_load <= trip.volume <= job.trucks[trip.truck].room()
    and can_stay_fresh(job, trip.volume, max_age)
}

pub spec fn can_stay_fresh(job: Job, volume: Int, max_age: Int) -> Bool {
  opaque
  1 <= volume <= 100_000_000 and least_age(job, volume) <= max_age
}

pub spec fn can_stay_fresh_up_to(job: Job, max_load: Volume, max_age: Int) -> Bool {
  every volume in 1..max_load + 1 { can_stay_fresh(job, volume, max_age) }
}

pub spec fn has_no_load_over(trips: [Trip], max_load: Int) -> Bool {
  every trip in trips { trip.volume <= max_load }
}

pub spec fn is_in_layer_order(trips: [Trip]) -> Bool {
  every later in 0..trips.size {
    every earlier in 0..later { trips[earlier].layer <= trips[later].layer }
  }
}

pub spec fn volume_for(trips: [Trip], layer: Int) -> Int {
  trips.sum(trip => if trip.layer == layer { trip.volume } else { 0 })
}

// The trips before `first` are for lower layers, and those from `end` on are for higher ones.
pub spec fn is_layer_range(trips: [Trip], layer: Int, first: Int, end: Int) -> Bool {
  0 <= first <= end <= trips.size and every at, trip in trips {
    (at < first) == (trip.layer < layer) and (at < end) == (trip.layer <= layer)
  }
}

// The same loads in the same order, whatever their trucks and points.
pub spec fn has_same_loads(a: [Trip], b: [Trip]) -> Bool {
  a.size == b.size
    and every at in 0..a.size { a[at].layer == b[at].layer and a[at].volume == b[at].volume }
}

// The loads are these trips in this order, at times when they could really be driven and poured.
pub spec fn is_timing_of(job: Job, trips: [Trip], loads: [Load]) -> Bool {
  loads.size == trips.size
    and (every at in 0..loads.size { is_run_of(job, trips[at], loads[at]) })
    and (every at, load in loads { is_as_recorded(job, at, load) })
    and has_no_passing(loads)
    and is_bottom_up(loads)
}

// No load passes one that's listed before it. That's stricter than `is_one_at_a_time`, which lets
// the loads on their way pass each other.
pub spec fn has_no_passing(loads: [Load]) -> Bool {
  every later in 0..loads.size {
    every earlier in 0..later { is_clear_of(loads[earlier], loads[later]) }
  }
}

pub spec fn is_run_of(job: Job, trip: Trip, load: Load) -> Bool {
  load.layer == trip.layer
    and load.volume == trip.volume
    and load.truck == trip.truck
    and load.point == trip.point
    and load.truck < job.trucks.size
    and 0 <= load.batch_start <= load.batch_end <= load.arrival <= load.unload_start
    and load.unload_start < load.unload_end
    and load.back >= load.unload_end + job.to_plant
    and (load.status is :placed
      or (load.batch_end >= load.batch_start + job.batching_time(load.volume)
        and load.arrival >= load.batch_end + job.to_site
        and load.unload_start >= job.now
        and is_vacated(job, load.point, load.unload_start)
        and load.unload_end >= load.unload_start + job.unloading_time(load.volume)))
    and (load.status is not :new
      or load.batch_start >= max(job.now, job.trucks[load.truck].available_from))
}

// Only a placed load is at a point that the search wouldn't choose.
pub spec fn keeps_to_useful_points(job: Job, loads: [Load]) -> Bool {
  every load in loads { load.status is :placed or load.point < useful_points(job) }
}

// No planned stage takes longer than it has to, so none can hide a wait in line.
pub spec fn has_no_delay(job: Job, load: Load) -> Bool {
  load.back == load.unload_end + job.to_plant
    and (load.status is :placed
      or (load.batch_end == load.batch_start + job.batching_time(load.volume)
        and load.unload_end == load.unload_start + job.unloading_time(load.volume)))
    and (load.status is not :new or load.arrival == load.batch_end + job.to_site)
}
