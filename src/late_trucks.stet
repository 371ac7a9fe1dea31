// The same pour without its latest trucks. Even a truck that gets no load changes the search, so
// it's given a job that doesn't list them, and its loads are then given the whole fleet's numbers.
part proofs/late_trucks

import ./board { Time, least_age }
import ./drafts { keeps_to_useful_points }
import ./job { Elapsed, Fleet, Job, Sent, Truck }
import ./margins { has_counterpart, is_retiming, is_tight_at, is_well_timed }
import ./record { is_consistent }
import ./timetable { Load, is_one_at_a_time, is_sound }
import ./verdict { Verdict, is_inside }

// `now`, and then each later time at which some trucks become available.
pub fn fleet_times(job: Job) -> List<Elapsed> {
  claim never panics
  claim result.size > 0

  var times = job.trucks.map(truck => truck.available_from).filter(time => time > job.now).sorted()
  times.dedup()
  times.insert(0, job.now)
  times
}

// The times after `now`, up to `time`, at which trucks in service become available. If there are
// more than `most`, these are spread evenly among them, and include the last.
pub fn later_starts(job: Job, time: Int, most: u8) -> List<Elapsed> {
  claim never panics
  claim every start in result { job.now < start <= time }

  arriving =
    job.trucks.filter(truck => truck.is_in_service and job.now < truck.available_from <= time)
  var starts = arriving.map(truck => truck.available_from).sorted()
  starts.dedup()
  if starts.size <= most { return starts }
  List.filled_by(most, at => starts[(at + 1) * starts.size / most - 1])
}

// A job with some of another's trucks.
pub type SmallerFleet {
  pub readonly whole: read Job,
  pub readonly job: Job,
  kept: List<Size>,  // Each truck's index in the whole fleet.
}
  claim is_part_of(@whole, @job, @kept) and @kept.size <= @whole.trucks.size

// Leaves out the trucks that aren't available by `time`. One that's in the record has to stay, so
// it's out of service instead. Returns none if no truck is left.
pub fn SmallerFleet.at(whole: Job, time: Int) -> SmallerFleet? {
  proved require is_consistent(whole)
  claim never panics
  claim if result is some(fleet) {
    fleet.whole == whole and is_consistent(fleet.job) and fleet.job.sent.size == whole.sent.size
  }

  var is_kept = whole.trucks.map(truck => truck.available_from <= time)
  for at, sent in whole.sent {
    invariant every done in whole.sent[..at] { is_kept[done.truck] }

    is_kept[sent.truck] = true
  }

  var kept = List<Size>(), trucks = List<Truck>(), new_index = List<Size>()
  for index, truck in whole.trucks {
    invariant are_kept_of(whole.trucks, trucks, kept) and every done in kept { done < index }
    invariant kept.size <= new_index.size == index and every done in 0..index {
      if is_kept[done] {
        new_index[done] < kept.size and kept[new_index[done]] == done
      }
    }

    new_index.push(kept.size)
    if not is_kept[index] { continue }
    kept.push(index)
    trucks.push(Truck {
      ..truck,
      is_in_service: truck.is_in_service and truck.available_from <= time,
    })
  }

  sent = whole.sent.map(sent => Sent { ..sent, truck: new_index[sent.truck] })
  job = Job { ..whole, trucks: try Fleet.of(trucks), sent }
  proof part_is_consistent(whole, job, kept)
  SmallerFleet { whole, job, kept }
}

// The timetable that was found for the smaller fleet, as one for the whole.
pub fn SmallerFleet.for_whole(self, found: Verdict) -> Verdict {
  proved require found.job == @job, is_well_timed(@job, found.loads)
  claim never panics
  claim result.job == @whole and result.loads.size == found.loads.size
  claim is_well_timed(@whole, result.loads)
  claim if keeps_to_useful_points(@job, found.loads) {
    keeps_to_useful_points(@whole, result.loads)
  }

  loads = found.loads.map(load => Load { ..load, truck: @kept[load.truck] })
  proof answer_carries_over(@whole, @job, @kept, found.loads, loads)
  Verdict(@whole, loads)
}

// A new pour's timetable, moved as a whole to begin no sooner than `start`.
pub fn postponed(found: Verdict, start: Elapsed) -> Verdict {
  proved require found.job.sent.is_empty(), is_well_timed(found.job, found.loads)
  claim never panics except [Time.plus]
  claim result.job == found.job and is_well_timed(found.job, result.loads)
  claim result.loads.size == found.loads.size
  claim if keeps_to_useful_points(found.job, found.loads) {
    keeps_to_useful_points(found.job, result.loads)
  }

  seconds = max(start - found.loads[0].batch_start, 0)
  loads = found.loads.map(load => moved_later(load, seconds))
  proof moving_changes_no_margin(found.job, found.loads, loads, seconds)
  Verdict(found.job, loads)
}

fn moved_later(load: Load, seconds: Int) -> Load {
  claim never panics except [Time.plus]
  claim is_moved_later(load, result, seconds)

  Load {
    ..load,
    batch_start: Time { at: load.batch_start }.plus(seconds).at,
    batch_end: Time { at: load.batch_end }.plus(seconds).at,
    arrival: Time { at: load.arrival }.plus(seconds).at,
    unload_start: Time { at: load.unload_start }.plus(seconds).at,
    unload_end: Time { at: load.unload_end }.plus(seconds).at,
    back: Time { at: load.back }.plus(seconds).at,
  }
}

// It's false only if the plant, the points or the trucks that are available by `time` can't bring
// what's lacking by the deadline, whatever the loads are.
pub fn could_finish_by(job: Job, time: Int, deadline: Int) -> Bool {
  claim never panics

  var lacking = job.lacking().sum(volume => i128(volume))
  rate = min(Int(job.batching_rate), job.unloading_rate * job.points)
  if lacking * 3600 > max(i128(deadline) - job.now - job.to_site, 0) * rate { return false }
  for truck in job.trucks {
    if lacking <= 0 { break }
    if truck.available_from <= time { lacking -= most_carried(job, truck, deadline) }
  }

  lacking <= 0
}

// A truck carries most if it goes full and never waits. Two stages of its trip were rounded up.
fn most_carried(job: Job, truck: Truck, deadline: Int) -> i128 {
  claim never panics
  claim result >= 0

  round_trip = max(least_age(job, truck.capacity) + job.to_plant - 2, 1)
  working = max(i128(deadline) + job.to_plant - max(truck.available_from, job.now), 0)
  working * truck.room() / round_trip
}
