// Why a pour that was read may get no timetable at all.
import ./job { Job, Truck }
import ./split { LoadRange, has_split }

pub type Refusal = no_truck | small_truck(Size) | unsplittable_layer(Size) | too_many_loads

// No list of loads, from the smallest up to the largest truck's capacity, adds up to the volume.
spec fn is_unsplittable(job: Job, volume: Int) -> Bool {
  volume > 0 and not has_split(volume, job.min_load, job.largest_capacity())
}

spec fn lacks_a_truck(job: Job) -> Bool {
  (any volume in job.lacking() { volume > 0 })
    and every truck in job.trucks { not truck.is_in_service }
}

spec fn is_too_small(job: Job, truck: Truck) -> Bool {
  truck.is_in_service and truck.capacity < job.min_load
}

spec fn has_no_small_truck(job: Job) -> Bool {
  every truck in job.trucks { not is_too_small(job, truck) }
}

pub spec fn suits_min_load(job: Job) -> Bool {
  has_no_small_truck(job) and every volume in job.lacking() { not is_unsplittable(job, volume) }
}

// Having no truck comes first. Then it names the first truck that's too small or, if there's none,
// the lowest layer with no split.
pub spec fn is_first_misfit(job: Job, refusal: Refusal) -> Bool {
  match refusal {
    :no_truck => lacks_a_truck(job)
    :small_truck(at) => at < job.trucks.size
      and is_too_small(job, job.trucks[at])
      and every earlier in 0..at { not is_too_small(job, job.trucks[earlier]) }
    :unsplittable_layer(at) => not lacks_a_truck(job)
      and has_no_small_truck(job)
      and at < job.layers.size
      and is_unsplittable(job, job.lacking()[at])
      and every lower in 0..at { not is_unsplittable(job, job.lacking()[lower]) }
    :too_many_loads => false
  }
}

// Why the trucks in service can't bring what's lacking in loads that are large enough, if they
// can't.
pub fn first_misfit(job: Job) -> Refusal? {
  claim never panics
  claim (result is none) == suits_min_load(job)
  claim if result is some(refusal) { is_first_misfit(job, refusal) }

  lacking = job.lacking()
  is_lacking = lacking.any(volume => volume > 0)
  if is_lacking and job.largest_capacity() == 0 { return Refusal.no_truck }
  if job.trucks.find_where(truck => truck.is_in_service and truck.capacity < job.min_load)
      is some(at) {
    return Refusal.small_truck(at)
  }

  if not is_lacking { return none }
  range = LoadRange { least: job.min_load, most: job.largest_capacity() }
  prove every volume in lacking { range.can_split(volume) != is_unsplittable(job, volume) } by {
    split.can_split_is_exact(range, volume)
  }

  Refusal.unsplittable_layer(try lacking.find_where(volume => not range.can_split(volume)))
}
