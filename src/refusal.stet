// Why a pour that was read may get no timetable at all.
import ./job { Job }
import ./split { LoadRange, has_split }

pub type Refusal = small_truck(Size) | unsplittable_layer(Size) | too_many_loads

// No list of loads, from the smallest up to the largest truck's capacity, adds up to the volume.
spec fn is_unsplittable(job: Job, volume: Int) -> Bool {
  not has_split(volume, job.min_load, job.largest_capacity())
}

spec fn has_no_small_truck(job: Job) -> Bool {
  every truck in job.trucks { truck.capacity >= job.min_load }
}

pub spec fn suits_min_load(job: Job) -> Bool {
  has_no_small_truck(job) and every volume in job.layers { not is_unsplittable(job, volume) }
}

// It names the first truck that's too small or, if there's none, the lowest layer with no split.
pub spec fn is_first_misfit(job: Job, refusal: Refusal) -> Bool {
  match refusal {
    :small_truck(at) => at < job.trucks.size
      and job.trucks[at].capacity < job.min_load
      and every earlier in 0..at { job.trucks[earlier].capacity >= job.min_load }
    :unsplittable_layer(at) => has_no_small_truck(job)
      and at < job.layers.size
      and is_unsplittable(job, job.layers[at])
      and every lower in 0..at { not is_unsplittable(job, job.layers[lower]) }
    :too_many_loads => false
  }
}

// The truck or the layer that rules out the job's smallest load, if one does.
pub fn first_misfit(job: Job) -> Refusal? {
  claim never panics
  claim (result is none) == suits_min_load(job)
  claim if result is some(refusal) { is_first_misfit(job, refusal) }

  if job.trucks.find_where(truck => truck.capacity < job.min_load) is some(at) {
    return Refusal.small_truck(at)
  }

  range = LoadRange { least: job.min_load, most: job.largest_capacity() }
  prove every volume in job.layers { range.can_split(volume) != is_unsplittable(job, volume) } by {
    split.can_split_is_exact(range, volume)
  }

  Refusal.unsplittable_layer(try job.layers.find_where(volume => not range.can_split(volume)))
}
