// The same pour without its latest trucks. Even a truck that gets no load changes the search, so
// it's given a job that doesn't list them, and its loads are then given the whole fleet's numbers.
import ./board { least_age }
import ./job { Elapsed, Fleet, Job, Sent, Truck }
import ./margins { is_well_timed }
import ./record { is_consistent }
import ./timetable { Load }
import ./verdict { Verdict }

// `now`, and then each later time at which some trucks become available.
pub fn fleet_times(job: Job) -> List<Elapsed> {
  claim never panics
  claim result.size > 0

  var times = job.trucks.map(truck => truck.available_from).filter(time => time > job.now).sorted()
  times.dedup()
  times.insert(0, job.now)
  times
}

// A job with some of another's trucks.
pub type SmallerFleet {
  whole: read Job,
  pub readonly job: Job,
  kept: List<Size>,  // Each truck's index in the whole fleet.
}

// Leaves out the trucks that aren't available by `time`. One that's in the record has to stay, so
// it's out of service instead. Returns none if no truck is left.
pub fn SmallerFleet.at(whole: Job, time: Int) -> SmallerFleet? {
  proved require is_consistent(whole)
  claim never panics

  var is_kept = whole.trucks.map(truck => truck.available_from <= time)
  for sent in whole.sent { is_kept[sent.truck] = true }

  var kept = List<Size>(), trucks = List<Truck>(), new_index = List<Size>()
  for index, truck in whole.trucks {
    new_index.push(kept.size)
    if not is_kept[index] { continue }
    kept.push(index)
    trucks.push(Truck {
      ..truck,
      is_in_service: truck.is_in_service and truck.available_from <= time,
    })
  }

  sent = whole.sent.map(sent => Sent { ..sent, truck: new_index[sent.truck] })
  SmallerFleet { whole, job: Job { ..whole, trucks: try Fleet.of(trucks), sent }, kept }
}

// The timetable that was found for the smaller fleet, as one for the whole.
pub fn SmallerFleet.for_whole(self, found: Verdict) -> Verdict {
  proved require found.job == @job, is_well_timed(found)
  claim never panics
  claim result.job == @whole and result.loads.size == found.loads.size and is_well_timed(result)

  Verdict(@whole, found.loads.map(load => Load { ..load, truck: @kept[load.truck] }))
}

// It's false only if the plant, the points or the trucks that are available by `time` can't bring
// what's lacking by the deadline, whatever the loads are.
pub fn could_finish_by(job: Job, time: Int, deadline: Int) -> Bool {
  claim never panics

  lacking = job.lacking().sum(volume => i128(volume))
  rate = min(Int(job.batching_rate), job.unloading_rate * job.points)
  lacking * 3600 <= max(i128(deadline) - job.now - job.to_site, 0) * rate
    and lacking <= job.trucks.sum(truck => {
      if truck.available_from <= time { most_carried(job, truck, deadline) } else { 0 }
    })
}

// A truck carries most if it goes full and never waits. Two stages of its trip were rounded up.
fn most_carried(job: Job, truck: Truck, deadline: Int) -> i128 {
  round_trip = max(least_age(job, truck.capacity) + job.to_plant - 2, 1)
  working = max(i128(deadline) + job.to_plant - max(truck.available_from, job.now), 0)
  working * truck.room() / round_trip
}
