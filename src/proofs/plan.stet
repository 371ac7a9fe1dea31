// Why times that meet the tightest limits stay as far inside the job's as any times can.
part of plan

// The trips can meet the limits. They can't meet either one a second tighter, or both with a wider
// margin below `max_age` and the job's cover limit.
spec fn is_tightest(job: Job, trips: [Trip], max_age: Int, limits: Limits) -> Bool {
  limits.max_uncovered.size == job.layers.size - 1 and any uncovered: Int {
    (every limit in limits.max_uncovered { limit == uncovered })
      and is_tightest_at(job, trips, max_age, limits.max_age, uncovered)
  }
}

spec fn is_tightest_at(job: Job, trips: [Trip], max_age: Int, age: Int, uncovered: Int) -> Bool {
  margin = if job.layers.size == 1 {
    max_age - age
  } else {
    min(max_age - age, job.max_uncovered - uncovered)
  }

  margin >= 0
    and can_stay_inside(job, trips, age, uncovered)
    and not can_stay_inside(job, trips, age - 1, uncovered)
    and (job.layers.size == 1 or not can_stay_inside(job, trips, age, uncovered - 1))
    and not can_stay_inside(job, trips, max_age - margin - 1, job.max_uncovered - margin - 1)
}

// No load is fresher than one that doesn't wait at all.
proof fn least_age_is_a_floor(job: Job, trips: [Trip], oldest: Int) {
  require any trip in trips { least_age(job, trip.volume) == oldest }
  claim oldest > 0
  claim every age: Int {
    every uncovered: Int {
      if can_stay_inside(job, trips, age, uncovered) { age >= oldest }
    }
  }
}

// Covering a layer takes some time.
proof fn no_cover_is_instant(job: Job, trips: [Trip], oldest: Int, age: Int, uncovered: Int) {
  require is_draft(job, trips, oldest)
  claim if job.layers.size > 1 and can_stay_inside(job, trips, age, uncovered) { uncovered > 0 }

  drafts.every_layer_has_a_trip(job, trips, oldest)
  prove every loads: List<Load> {
    if job.layers.size > 1 and is_timing_of(job, trips, loads) {
      any below in loads {
        any above in loads {
          above.layer == below.layer + 1 and above.unload_end > below.unload_start
        }
      }
    }
  }
}

proof fn timed_at_its_best(
  job: Job,
  trips: [Trip],
  oldest: Int,
  limits: Limits,
  loads: List<Load>,
) {
  require is_draft(job, trips, oldest),
    is_timing_of(job, trips, loads),
    meets(job, trips, loads, limits)
  require if can_stay_inside(job, trips, job.max_age, job.max_uncovered) {
    is_tightest(job, trips, job.max_age, limits)
  }

  claim has_widest_margin(job, loads)
  claim if is_inside(job, loads, job.max_age, job.max_uncovered) { has_no_free_gain(job, loads) }

  prove every other: List<Load> {
    if is_retiming(job, loads, other) { is_timing_of(job, trips, other) }
  }

  prove every uncovered: Int {
    if limits.max_uncovered.size == job.layers.size - 1
        and (every limit in limits.max_uncovered { limit == uncovered })
        and is_tightest_at(job, trips, job.max_age, limits.max_age, uncovered) {
      is_tight_at(job, loads, limits.max_age, uncovered) and has_widest_margin(job, loads)
    }
  }
}
