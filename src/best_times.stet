// Chooses the limits that one draft is timed to: as far inside the job's as its trips allow, or
// else as little over them.
part proofs/best_times

import ./bisect
import ./board { Outset, Time, Trip, least_age }
import ./drafts { is_draft, is_lineup, is_timing_of, keeps_to_useful_points }
import ./job { Job }
import ./margins {
  are_all_placed, has_no_free_gain, has_open_layer, has_widest_margin, is_retiming, is_tight_at,
  is_well_timed,
}
import ./timetable { Load }
import ./timing { Limits, Lineup, are_kept_fresh, arrive_within, can_meet, can_stay_inside, meets }
import ./verdict { Verdict, is_inside }

// The largest load, at the slowest rates and on the longest road, doesn't get this old.
pub const longest_age = 1 << 41

pub fn schedule(outset: Outset, draft: [Trip], max_age: Int) -> Verdict {
  proved require is_draft(outset.job, draft, max_age)
  proved require outset.job.max_age <= max_age <= longest_age
  claim never panics except [Time.plus, Time.minus]
  claim result.job == outset.job and is_well_timed(outset.job, result.loads)
  claim result.loads.size == outset.job.sent.size + draft.size
  claim keeps_to_useful_points(outset.job, result.loads)

  at_best_times(Lineup(outset, draft, oldest_new(outset.job, draft)), max_age)
}

// The age that some load of the draft has to reach, even if none stands in line.
pub fn oldest_new(job: Job, draft: [Trip]) -> Int {
  claim never panics
  claim 0 <= result <= longest_age and every trip in draft { least_age(job, trip.volume) <= result }
  claim result == 0 or any trip in draft { least_age(job, trip.volume) == result }

  draft.map(trip => least_age(job, trip.volume)).max() else 0
}

pub fn at_best_times(lineup: Lineup, max_age: Int) -> Verdict {
  proved require lineup.max_age == oldest_new(lineup.job, lineup.trips[lineup.job.sent.size..])
  proved require lineup.max_age <= max_age, lineup.job.max_age <= max_age <= longest_age
  claim never panics except [Time.plus, Time.minus]
  claim result.job == lineup.job and is_well_timed(lineup.job, result.loads)
  claim result.loads.size == lineup.trips.size and keeps_to_useful_points(lineup.job, result.loads)

  job = lineup.job
  oldest = lineup.least_age_limit()
  prove is_age_floor(job, lineup.trips, oldest)

  // The trips may turn out not to need the extra age that the search allowed them.
  limits = if oldest <= job.max_age and lineup.fits_inside(job.max_age, job.max_uncovered) {
    with_most_margin(lineup, oldest, job.max_age)
  } else if max(oldest, max_age) > job.max_age and lineup.fits_inside(max_age, job.max_uncovered) {
    with_most_margin(lineup, lineup.max_age, max_age)
  } else {
    with_least_overrun(lineup.allowing(closest_age(lineup, oldest, max_age)))
  }

  var loads = lineup.earliest(limits) else panic("those limits were found to fit")
  timing.batch_just_in_time(edit loads)
  prove is_timing_of(job, lineup.trips, loads)
  proof drafts.timing_is_sound(job, lineup.trips, lineup.max_age, loads)
  prove meets(job, lineup.trips, loads, limits)
  proof timed_at_its_best(job, lineup.trips, oldest, limits, loads)
  Verdict(job, loads)
}

// A load on its way may have to get `oldest`, which is over `max_age`. The others may then go over
// too, but no further than it takes to make the worst overrun least.
fn closest_age(lineup: Lineup, oldest: Int, max_age: Int) -> Int {
  proved require 0 <= lineup.max_age <= max_age
  claim never panics except [Time.plus, Time.minus]
  claim result >= max_age

  if oldest <= max_age { return max_age }

  job = lineup.job
  equally_late = Time { at: oldest }.plus(job.max_uncovered - job.max_age).at
  uncovered = max(lineup.allowing(oldest).least_uncovered(), equally_late)
  bisect.least(max_age, oldest, age => lineup.fits_inside(age, uncovered))
}

// The earliest times often sit right on a limit, where a red light would ruin the pour. These
// limits are as far inside the job's as the trips allow, with an age of no less than `oldest`.
fn with_most_margin(lineup: Lineup, oldest: Int, max_age: Int) -> Limits {
  proved require 0 <= lineup.max_age <= oldest <= max_age <= longest_age,
    can_stay_inside(lineup.job, lineup.trips, max_age, lineup.job.max_uncovered)
  claim never panics except [Time.plus, Time.minus]
  claim is_tightest(lineup.job, lineup.trips, oldest, max_age, result)
  claim can_meet(lineup.job, lineup.trips, result)

  job = lineup.job
  widest = max(max_age, job.max_uncovered)
  too_wide = bisect.least(
    1,
    widest + 1,
    margin => not lineup.fits_inside(max(max_age - margin, oldest), job.max_uncovered - margin),
  )

  margin = too_wide - 1
  var age = max(max_age - margin, oldest), uncovered = job.max_uncovered - margin

  proof no_cover_is_instant(job, lineup.trips, lineup.max_age, age, uncovered)
  prove can_stay_inside(job, lineup.trips, age, uncovered)
  prove age == oldest or not can_stay_inside(job, lineup.trips, age - 1, uncovered - 1)
  prove not has_open_layer(job)
    or not can_stay_inside(job, lineup.trips, age, uncovered - 1)
    or age > oldest

  // Both can't come down any further together, but one of them may still be able to alone.
  if age > oldest {
    if lineup.fits_inside(age - 1, uncovered) {
      age = bisect.least(oldest, age - 1, limit => lineup.fits_inside(limit, uncovered))
    } else if uncovered > 0 {
      uncovered = bisect.least(0, uncovered, limit => lineup.fits_inside(age, limit))
    }
  }

  prove can_stay_inside(job, lineup.trips, age, uncovered)
  prove age == oldest or not can_stay_inside(job, lineup.trips, age - 1, uncovered)
  proof no_cover_is_instant(job, lineup.trips, lineup.max_age, age, uncovered - 1)
  prove not has_open_layer(job) or not can_stay_inside(job, lineup.trips, age, uncovered - 1)
  prove is_tightest_at(job, lineup.trips, oldest, max_age, age, uncovered)
  limits = Limits(job, age, uncovered)
  proof timing.one_limit_for_all(job, lineup.trips, lineup.max_age, limits, uncovered)
  limits
}

// Makes the worst overrun as small as the trips allow. Without making that worse, it then clears
// each layer that it can, so that none is blamed needlessly, and trims the overruns that are left.
fn with_least_overrun(lineup: Lineup) -> Limits {
  claim never panics except [Time.plus, Time.minus]
  claim result.max_age == lineup.max_age and result.max_uncovered.size == lineup.job.layers.size - 1
  claim can_meet(lineup.job, lineup.trips, result)

  job = lineup.job
  worst = max(lineup.least_uncovered(), job.max_uncovered)
  var limits = Limits(job, lineup.max_age, worst)

  // These limits fit and are no tighter than the job's, so they can be tightened from here.
  proof timing.one_limit_for_all(job, lineup.trips, lineup.max_age, limits, worst)
  clear_layers(lineup, edit limits)
  trim_overruns(lineup, edit limits)
  limits
}

// The trips can meet the limits, which ask no more of any layer than the job does.
spec fn is_fallback(lineup: Lineup, limits: Limits) -> Bool {
  limits.max_age == lineup.max_age
    and limits.max_uncovered.size == lineup.job.layers.size - 1
    and can_meet(lineup.job, lineup.trips, limits)
    and every limit in limits.max_uncovered { limit >= lineup.job.max_uncovered }
}

// Clearing and trimming stop once they've timed this many trips. 50 million take about a second.
const clearing_effort = 250_000_000
const trimming_effort = 50_000_000

fn trips_timed(lineup: Lineup, passes: u32) -> i128 { i128(passes) * lineup.trips.size }

// From the bottom up, gives the job's own limit to each layer that can meet it. To save work where
// most can, it tries a run of layers at once, and a longer one after each success.
fn clear_layers(lineup: Lineup, edit limits: Limits) {
  proved require is_fallback(lineup, limits)
  claim never panics except [Time.plus, Time.minus]
  claim is_fallback(lineup, limits)

  top = lineup.job.layers.size - 1
  var first = 0, run = 1, passes = u32(0)
  while first < top and trips_timed(lineup, passes) < clearing_effort {
    decreases (top - first, run)

    run = min(run, top - first)
    cleared = limits.for_layers(first, first + run, lineup.job.max_uncovered)
    if lineup.fits_counting(cleared, edit passes) {
      limits = cleared
      first += run
      run *= 2
    } else if run > 1 {
      run /= 2
    } else {
      first += 1
    }
  }
}

// From the bottom up, gives each layer that's over the least limit that it can meet.
fn trim_overruns(lineup: Lineup, edit limits: Limits) {
  proved require is_fallback(lineup, limits)
  claim never panics except [Time.plus, Time.minus]
  claim is_fallback(lineup, limits)

  var passes = u32(0)
  for layer in 0..lineup.job.layers.size - 1 {
    if trips_timed(lineup, passes) >= trimming_effort { return }
    if limits.max_uncovered[layer] == lineup.job.max_uncovered { continue }
    (trimmed, taken) = lineup.tightened(limits, layer)
    passes = passes.saturating_add(taken)

    // A proof can't follow the answers of a closure that edits, so this asks once more.
    if lineup.fits_counting(trimmed, edit passes) { limits = trimmed }
  }
}
