// Why times that meet the tightest limits stay as far inside the job's as any times can.
part of best_times

// The trips can meet the limits. Without going below `oldest`, they can't meet either one a second
// tighter, or both with a wider margin below `max_age` and the job's cover limit.
spec fn is_tightest(job: Job, trips: [Trip], oldest: Int, max_age: Int, limits: Limits) -> Bool {
  limits.max_uncovered.size == job.layers.size - 1 and any uncovered: Int {
    (every limit in limits.max_uncovered { limit == uncovered })
      and is_tightest_at(job, trips, oldest, max_age, limits.max_age, uncovered)
  }
}

spec fn is_tightest_at(
  job: Job,
  trips: [Trip],
  oldest: Int,
  max_age: Int,
  age: Int,
  uncovered: Int,
) -> Bool {
  margin = if has_open_layer(job) {
    min(max_age - age, job.max_uncovered - uncovered)
  } else {
    max_age - age
  }

  margin >= 0
    and age >= oldest
    and can_stay_inside(job, trips, age, uncovered)
    and (age == oldest or not can_stay_inside(job, trips, age - 1, uncovered))
    and not (has_open_layer(job) and can_stay_inside(job, trips, age, uncovered - 1))
    and (max_age - margin == oldest
      or not can_stay_inside(job, trips, max_age - margin - 1, job.max_uncovered - margin - 1))
}

// Unless all are placed, some load has to get as old as `oldest`. None on its way has to get older.
spec fn is_age_floor(job: Job, trips: [Trip], oldest: Int) -> Bool {
  (any loads: List<Load> {
    is_timing_of(job, trips, loads) and arrive_within(loads, oldest)
  })
    and every loads: List<Load> {
      if is_timing_of(job, trips, loads) and not are_all_placed(loads) {
        any load in loads {
          load.status is not :placed and load.unload_end - load.batch_start >= oldest
        }
      }
    }
}

// From the floor up, no load on its way is let off the age limit.
proof fn nothing_is_excused(job: Job, trips: [Trip], oldest: Int, age: Int, loads: List<Load>) {
  require is_age_floor(job, trips, oldest), age >= oldest
  require is_timing_of(job, trips, loads), are_kept_fresh(job, trips, loads, age)
  claim every load in loads {
    load.status is :placed or load.unload_end - load.batch_start <= age
  }
}

// Covering a layer takes some time.
proof fn no_cover_is_instant(job: Job, trips: [Trip], oldest: Int, age: Int, uncovered: Int) {
  require is_lineup(job, trips, oldest)
  claim if has_open_layer(job) and can_stay_inside(job, trips, age, uncovered) { uncovered > 0 }

  drafts.every_layer_has_a_trip(job, trips, oldest)
}

proof fn timed_at_its_best(
  job: Job,
  trips: [Trip],
  oldest: Int,
  limits: Limits,
  loads: List<Load>,
) {
  require is_age_floor(job, trips, oldest)
  require is_lineup(job, trips, oldest),
    is_timing_of(job, trips, loads),
    meets(job, trips, loads, limits)
  require if oldest <= job.max_age and can_stay_inside(job, trips, job.max_age, job.max_uncovered) {
    is_tightest(job, trips, oldest, job.max_age, limits)
  }

  claim has_widest_margin(job, loads)
  claim if is_inside(job, loads, job.max_age, job.max_uncovered) { has_no_free_gain(job, loads) }

  prove every other: List<Load> {
    if is_retiming(job, loads, other) { is_timing_of(job, trips, other) }
  }

  prove every uncovered: Int {
    if limits.max_uncovered.size == job.layers.size - 1
        and (every limit in limits.max_uncovered { limit == uncovered })
        and is_tightest_at(job, trips, oldest, job.max_age, limits.max_age, uncovered) {
      (are_all_placed(loads) or is_tight_at(job, loads, limits.max_age, uncovered))
        and has_widest_margin(job, loads)
    }
  } by {
    if limits.max_age >= oldest {
      nothing_is_excused(job, trips, oldest, limits.max_age, loads)
    }
  }
}
