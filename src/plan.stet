// Searches for a workable timetable, or else the one that comes closest.
part proofs/plan, proofs/waiting

import ./bisect
import ./board { Time, Trip, least_age }
import ./dispatch { fills_trucks, fullest_rule, is_huge, max_loads, max_new_loads }
import ./drafts {
  has_no_load_over, is_draft, is_lineup, is_timing_of, keeps_to_useful_points,
  smaller_loads_stay_fresh,
}
import ./harms { books_nothing_twice, loads_only_ready_trucks, plans_nothing_past, repeats_record }
import ./improve
import ./job { Elapsed, Job, Volume, is_settled }
import ./late_trucks { SmallerFleet, could_finish_by }
import ./margins {
  are_all_placed, has_counterpart, has_no_free_gain, has_open_layer, has_widest_margin, is_retiming,
  is_tight_at, is_well_timed,
}
import ./record { is_consistent }
import ./refusal { Refusal, first_misfit, is_first_misfit, suits_min_load }
import ./relisting
import ./timetable { Load, is_sound, volume_in }
import ./timing { Limits, Lineup, are_kept_fresh, arrive_within, can_meet, can_stay_inside, meets }
import ./verdict { Overrun, Verdict, is_inside }

// The largest load, at the slowest rates and on the longest road, doesn't get this old.
const longest_age = 1 << 41

// It reads no clock and draws no random seed, so a job always gets the same answer.
pub fn plan(job: Job, effort: Int = improve.default_effort) -> Verdict uses nothing {
  proved require is_consistent(job)

  // It always answers. The exception is a time that overflows 64 bits.
  claim terminates
  claim never panics except [Time.plus, Time.minus]
  claim if succeeds { result.job == job and is_well_timed(job, result.loads) }
  claim if succeeds { result.loads.size <= max_loads and suits_min_load(job) }

  // A pour is refused only for a reason that's true of it.
  claim if fails Refusal(reason) {
    if reason is :too_many_loads {
      is_huge(job) and suits_min_load(job)
    } else {
      is_first_misfit(job, reason)
    }
  }

  // No new load has too little to mix, and no concrete is added or left out to manage that.
  claim if succeeds {
    (every load in result.loads[job.sent.size..] { load.volume >= job.min_load })
      and every layer, volume in job.layers { volume_in(result.loads, layer) == volume }
  }

  // The record isn't changed, nothing is planned for the past, and no truck or point is given a
  // load that it can't take.
  claim if succeeds {
    repeats_record(job, result.loads)
      and plans_nothing_past(job, result.loads)
      and loads_only_ready_trucks(job, result.loads)
      and books_nothing_twice(result.loads)
  } by {
    if succeeds { harms.sound_timetable_does_none(job, result.loads) }
  }

  if first_misfit(job) is some(misfit) { fail misfit }
  if job.sent.size > max_loads { fail Refusal.too_many_loads }

  with_best_fleet(job, effort) else fail Refusal.too_many_loads
}

// What every stage of the search says of its answer.
spec fn is_answer(job: Job, verdict: Verdict) -> Bool {
  verdict.job == job
    and is_well_timed(job, verdict.loads)
    and verdict.loads.size <= max_loads
    and keeps_to_useful_points(job, verdict.loads)
}

spec fn can_be_planned(job: Job) -> Bool {
  is_consistent(job) and suits_min_load(job) and job.sent.size <= max_loads
}

// How many later starts are tried with the first fleet that has late trucks. The next gets fewer.
const most_starts = 8

// Adds the trucks as they become available, until the pour is over without the rest. Nothing that
// has been tried by then depends on those, so listing them can't change the answer.
fn with_best_fleet(job: Job, effort: Int) -> Verdict? {
  proved require can_be_planned(job)
  claim never panics except [Time.plus, Time.minus]
  claim if result is some(found) { is_answer(job, found) } else { is_huge(job) }

  times = late_trucks.fleet_times(job)
  var best: Verdict? = none, late_searches = 0, waits = 0
  for at, time in times {
    if best is some(early) and early.can_go_on() and early.finish() <= time { break }

    // A fleet needn't be tried if more trucks are sure to come during the pour. A failing pour may
    // try many all the same, so their searches shrink quickly enough to add up to less than two.
    share = effort / (late_searches + 1) / (late_searches + 1)
    var found = match times.get(at + 1) {
      none => try in_best_order(job, share)
      some(next) if could_finish_by(job, time, next) =>
        with_fleet_at(job, time, share) else continue
      else => continue
    }

    if at > 0 { late_searches += 1 }

    // The late trucks have to beat leaving them all out, even if that fleet was passed over.
    if best is none and at > 0 {
      if not found.can_go_on() or could_finish_by(job, job.now, found.finish()) {
        best = with_fleet_at(job, job.now, effort)
      }
    }

    if best is some(early) and not is_worth_waiting(early, found, time) { found = early }

    // A draft begins at once, and so leans on the first trucks. A later start may do better.
    // Those searches shrink too, and a fleet's starts share one between them.
    starts = late_trucks.later_starts(job, time, u8(most_starts.ceil_div(waits + 1)))
    for start in starts {
      found =
        after_waiting(job, found, start, time, effort / (waits + 1) / (waits + 1) / starts.size)
    }

    if not starts.is_empty() { waits += 1 }
    best = found
  }

  best
}

// Plans the pour as though `now` were `start`, with the trucks that come by `time`. Gives up
// `closest` if that misses by less.
fn after_waiting(
  job: Job,
  take closest: Verdict,
  start: Elapsed,
  time: Int,
  effort: Int,
) -> Verdict {
  proved require can_be_planned(job), is_answer(job, closest), job.now <= start
  claim never panics except [Time.plus, Time.minus]
  claim is_answer(job, result)

  // It waits only if that lessens the worst overrun.
  claim result == old closest or result.worst_overrun() < (old closest).worst_overrun()

  if closest.can_go_on() { return closest }
  later = Job { ..job, now: start }
  proof waiting_changes_no_need(job, later)
  found = with_fleet_at(later, time, effort) else return closest
  proof waiting_is_sound(job, found)

  // Timing loads again may gain more with one cover limit than with another. The loads for the
  // quickest cover don't depend on it, so a rerun with the limit raised finds them again.
  if job.sent.size > 0 and not found.can_go_on() {
    hurried = Job { ..later, max_uncovered: 0 }
    proof waiting_changes_no_need(job, hurried)
    if with_fleet_at(hurried, time, effort) is some(quickest) {
      closest = closer_after(closest, retimed(job, quickest), time)
    }
  }

  if found.worst_overrun() >= closest.worst_overrun() { return closest }

  // Loads that need no late truck were found by luck, which a spare truck listed for the meantime
  // could undo. So a new pour waits all the same.
  timed = retimed(job, found)
  is_luck = job.sent.is_empty() and timed.finish() <= start
  closer_after(closest, if is_luck { late_trucks.postponed(timed, start) } else { timed }, time)
}

// Like `closer`, but the trucks that come at `time` have no say in a pour that's over by then.
fn closer_after(take closest: Verdict, take waited: Verdict, time: Int) -> Verdict {
  claim result == old closest
    or (result == old waited and result.worst_overrun() < (old closest).worst_overrun())

  if waited.finish() <= time { closest } else { closer(closest, waited) }
}

// The loads that were found for a later `now`, in the same order, at the job's own best times.
fn retimed(job: Job, found: Verdict) -> Verdict {
  proved require can_be_planned(job), is_sound(job, found.loads), found.loads.size <= max_loads
  proved require keeps_to_useful_points(job, found.loads)
  claim never panics except [Time.plus, Time.minus]
  claim is_answer(job, result)

  order = relisting.unloading_order(job, found.loads)
  in_turn = relisting.relisted(job, order)
  sent = order.map(index => Trip.of(found.loads[index]))
  draft = found.loads[job.sent.size..].map(load => Trip.of(load))
  proof new_loads_are_a_draft(job, in_turn, found.loads, draft, oldest_new(in_turn, draft))
  lineup = Lineup.after(in_turn, sent, draft, oldest_new(in_turn, draft))
  fresh = max(job.max_age, lineup.max_age)
  var best = at_best_times(lineup, fresh)

  // Where waiting spoiled a load on its way, others may have gone stale too, to help a layer.
  if best.worst_overrun() > found.worst_overrun() {
    ages = found.loads.filter(load => load.status is not :placed).map(load => load.age())
    best = closer(best, at_best_times(lineup, (ages.max() else 0).clamp(fresh, longest_age)))
  }

  relisting.as_listed(job, order, best)
}

// Returns none if the trucks that are available by then would be refused.
fn with_fleet_at(job: Job, time: Int, effort: Int) -> Verdict? {
  proved require can_be_planned(job)
  claim never panics except [Time.plus, Time.minus]
  claim if result is some(found) { is_answer(job, found) }

  fleet = try SmallerFleet.at(job, time)
  if first_misfit(fleet.job) is not none { return none }
  fleet.for_whole(try in_best_order(fleet.job, effort))
}

// Whether to give up `early` for `late`, which was planned with the trucks that come at `time` too.
fn is_worth_waiting(early: Verdict, late: Verdict, time: Int) -> Bool {
  claim if result { late.worst_overrun() <= early.worst_overrun() }
  claim if result and early.can_go_on() { late.finish() <= early.finish() }

  // Those trucks brought nothing, so any gain was luck that another spare truck could undo.
  if late.finish() <= time { return false }
  if early.finish() <= time { return late.worst_overrun() < early.worst_overrun() }
  (harm(late), late.finish()) <= (harm(early), early.finish())
}

// The loads on their way unload as they're listed, unless another order does less harm.
fn in_best_order(job: Job, effort: Int) -> Verdict? {
  proved require can_be_planned(job)
  claim never panics except [Time.plus, Time.minus]
  claim if result is some(found) { is_answer(job, found) } else { is_huge(job) }

  var best = try at_best_points(job, effort)
  if best.can_go_on() { return best }
  for order in relisting.other_orders(job) {
    found = at_best_points(relisting.relisted(job, order), effort) else continue
    if harm(found) < harm(best) { best = relisting.as_listed(job, order, found) }
    if best.can_go_on() { break }
  }

  best
}

// Each load on its way takes the first free point, unless sharing points does less harm.
fn at_best_points(job: Job, effort: Int) -> Verdict? {
  proved require can_be_planned(job)
  claim never panics except [Time.plus, Time.minus]
  claim if result is some(found) { is_answer(job, found) } else { is_huge(job) }

  var best = try in_best_sizes(job, effort)
  if best.can_go_on() { return best }

  // There may be several to try, so each gets a short search.
  var patient = copy job
  for patience in dispatch.useful_patiences(job) {
    patient.patience = patience
    proof patience_changes_no_need(job, patient)
    found = in_best_sizes(patient, effort / 16) else continue
    proof patience_changes_no_rule(job, found)
    if harm(found) < harm(best) { best = Verdict(job, found.loads) }
    if best.can_go_on() { break }
  }

  best
}

// Returns none if there would be too many loads.
fn in_best_sizes(job: Job, effort: Int) -> Verdict? {
  proved require can_be_planned(job)
  claim never panics except [Time.plus, Time.minus]
  claim if result is some(found) { is_answer(job, found) } else { is_huge(job) }

  fullest = dispatch.fullest_load(job) else return schedule(job, [], job.max_age)
  fresh_load = dispatch.largest_fresh_load(job).map(volume => min(volume, fullest))
  fresh = if fresh_load is some(volume) { search(job, volume, effort) } else { none }
  if fresh is some(found) and (found.can_go_on() or fresh_load == fullest) { return found }

  // The age limit has cut the loads down, so it may be the real trouble. Full loads that are five
  // minutes too old tell the dispatcher more than tiny ones that leave a layer open for hours.
  full = try search(job, fullest, effort)
  if fresh is some(found) { closer(found, full) } else { full }
}

// The one that misses by less, or the first if they tie.
fn closer(take first: Verdict, take second: Verdict) -> Verdict {
  claim result == old first or result == old second
  claim result.worst_overrun() == min((old first).worst_overrun(), (old second).worst_overrun())

  // A timetable that works is never passed over for one that doesn't.
  claim if (old first).can_go_on() or (old second).can_go_on() { result.can_go_on() }

  if first.worst_overrun() <= second.worst_overrun() { first } else { second }
}

// Tries loads of up to `max_load`, and stretches the age limit only if that size needs it. Returns
// none if there would be too many of them.
fn search(job: Job, max_load: Volume, effort: Int) -> Verdict? {
  proved require is_consistent(job), job.sent.size <= max_loads
  claim never panics except [Time.plus, Time.minus]
  claim if result is some(found) { is_answer(job, found) }
  claim if result is none and fills_trucks(job, fullest_rule, max_load) { is_huge(job) }

  max_age = max(job.max_age, least_age(job, max_load))
  proof smaller_loads_stay_fresh(job, max_load, max_age)
  var drafts = List<List<Trip>>()
  for at, rule in dispatch.rules(job) {
    invariant if at > 0 and drafts.is_empty() and fills_trucks(job, fullest_rule, max_load) {
      is_huge(job)
    }

    invariant every trips in drafts {
      is_draft(job, trips, max_age)
        and has_no_load_over(trips, max_load)
        and trips.size <= max_new_loads(job)
    }

    if dispatch.draft(job, rule, max_load, max_age) is some(trips) { drafts.push(trips) }
  }

  // Of the drafts that work, the first has the fullest trucks.
  draft = try drafts.min_by(
    trips => max(Lineup(job, trips, max_age).least_uncovered(), job.max_uncovered)
  )
  drafted = schedule(job, draft, max_age)
  if drafted.open_cold_layers().is_empty() or draft.is_empty() { return drafted }

  prove drafted.cold_layers[0].index + 1 < job.layers.size
  reworked = improve.improve(job, draft, max_load, max_age, effort)
  var closest = drafted, trips = draft
  if reworked != draft {
    // A rework that still fails may have put a sound layer over to gain seconds on a hopeless one.
    // So the worst overrun decides only if the two differ by a minute or more.
    improved = schedule(job, reworked, max_age)
    gain = closest.worst_overrun() - improved.worst_overrun()
    if gain >= 60 or (gain > -60 and total(improved.cold_layers) < total(closest.cold_layers)) {
      closest = improved
      trips = reworked
    }
  }

  sparing = improve.spare_other_layers(closest, trips, max_load, max_age, effort)
  if sparing == trips { return closest }

  spared = schedule(job, sparing, max_age)
  if spared.worst_overrun() == closest.worst_overrun() and harm(spared) < harm(closest) {
    spared
  } else {
    closest
  }
}

// Ranks timetables by their worst overrun, then by how many loads and layers fail, and then by how
// much they fail in all. What's settled has no say.
fn harm(verdict: Verdict) -> (Int, Int, i128) {
  claim never panics
  claim result.0 == verdict.worst_overrun()
  claim if result.0 == 0 { result.1 == 0 and result.2 == 0 }

  failures = verdict.open_stale_loads() + verdict.open_cold_layers()
  (verdict.worst_overrun(), failures.size, total(failures))
}

fn total(overruns: [Overrun]) -> i128 {
  claim never panics

  overruns.sum(overrun => i128(overrun.seconds))
}

fn schedule(job: Job, draft: [Trip], max_age: Int) -> Verdict {
  proved require is_consistent(job), is_draft(job, draft, max_age)
  proved require job.max_age <= max_age <= longest_age
  claim never panics except [Time.plus, Time.minus]
  claim result.job == job and is_well_timed(job, result.loads)
  claim result.loads.size == job.sent.size + draft.size
  claim keeps_to_useful_points(job, result.loads)

  at_best_times(Lineup(job, draft, oldest_new(job, draft)), max_age)
}

// The age that some load of the draft has to reach, even if none stands in line.
fn oldest_new(job: Job, draft: [Trip]) -> Int {
  claim never panics
  claim 0 <= result <= longest_age and every trip in draft { least_age(job, trip.volume) <= result }
  claim result == 0 or any trip in draft { least_age(job, trip.volume) == result }

  draft.map(trip => least_age(job, trip.volume)).max() else 0
}

fn at_best_times(lineup: Lineup, max_age: Int) -> Verdict {
  proved require lineup.max_age == oldest_new(lineup.job, lineup.trips[lineup.job.sent.size..])
  proved require lineup.max_age <= max_age, lineup.job.max_age <= max_age <= longest_age
  claim never panics except [Time.plus, Time.minus]
  claim result.job == lineup.job and is_well_timed(lineup.job, result.loads)
  claim result.loads.size == lineup.trips.size and keeps_to_useful_points(lineup.job, result.loads)

  job = lineup.job
  oldest = lineup.least_age_limit()
  prove is_age_floor(job, lineup.trips, oldest)

  // The trips may turn out not to need the extra age that the search allowed them.
  limits = if oldest <= job.max_age and lineup.fits_inside(job.max_age, job.max_uncovered) {
    with_most_margin(lineup, oldest, job.max_age)
  } else if max(oldest, max_age) > job.max_age and lineup.fits_inside(max_age, job.max_uncovered) {
    with_most_margin(lineup, lineup.max_age, max_age)
  } else {
    with_least_overrun(lineup.allowing(closest_age(lineup, oldest, max_age)))
  }

  var loads = lineup.earliest(limits) else panic("those limits were found to fit")
  timing.batch_just_in_time(edit loads)
  prove is_timing_of(job, lineup.trips, loads)
  proof drafts.timing_is_sound(job, lineup.trips, lineup.max_age, loads)
  prove meets(job, lineup.trips, loads, limits)
  proof timed_at_its_best(job, lineup.trips, oldest, limits, loads)
  Verdict(job, loads)
}

// A load on its way may have to get `oldest`, which is over `max_age`. The others may then go over
// too, but no further than it takes to make the worst overrun least.
fn closest_age(lineup: Lineup, oldest: Int, max_age: Int) -> Int {
  proved require 0 <= lineup.max_age <= max_age
  claim never panics except [Time.plus, Time.minus]
  claim result >= max_age

  if oldest <= max_age { return max_age }

  job = lineup.job
  equally_late = Time { at: oldest }.plus(job.max_uncovered - job.max_age).at
  uncovered = max(lineup.allowing(oldest).least_uncovered(), equally_late)
  bisect.least(max_age, oldest, age => lineup.fits_inside(age, uncovered))
}

// The earliest times often sit right on a limit, where a red light would ruin the pour. These
// limits are as far inside the job's as the trips allow, with an age of no less than `oldest`.
fn with_most_margin(lineup: Lineup, oldest: Int, max_age: Int) -> Limits {
  proved require 0 <= lineup.max_age <= oldest <= max_age <= longest_age,
    can_stay_inside(lineup.job, lineup.trips, max_age, lineup.job.max_uncovered)
  claim never panics except [Time.plus, Time.minus]
  claim is_tightest(lineup.job, lineup.trips, oldest, max_age, result)
  claim can_meet(lineup.job, lineup.trips, result)

  job = lineup.job
  widest = max(max_age, job.max_uncovered)
  too_wide = bisect.least(
    1,
    widest + 1,
    margin => not lineup.fits_inside(max(max_age - margin, oldest), job.max_uncovered - margin),
  )

  margin = too_wide - 1
  var age = max(max_age - margin, oldest), uncovered = job.max_uncovered - margin

  proof no_cover_is_instant(job, lineup.trips, lineup.max_age, age, uncovered)
  prove can_stay_inside(job, lineup.trips, age, uncovered)
  prove age == oldest or not can_stay_inside(job, lineup.trips, age - 1, uncovered - 1)
  prove not has_open_layer(job)
    or not can_stay_inside(job, lineup.trips, age, uncovered - 1)
    or age > oldest

  // Both can't come down any further together, but one of them may still be able to alone.
  if age > oldest {
    if lineup.fits_inside(age - 1, uncovered) {
      age = bisect.least(oldest, age - 1, limit => lineup.fits_inside(limit, uncovered))
    } else if uncovered > 0 {
      uncovered = bisect.least(0, uncovered, limit => lineup.fits_inside(age, limit))
    }
  }

  prove can_stay_inside(job, lineup.trips, age, uncovered)
  prove age == oldest or not can_stay_inside(job, lineup.trips, age - 1, uncovered)
  proof no_cover_is_instant(job, lineup.trips, lineup.max_age, age, uncovered - 1)
  prove not has_open_layer(job) or not can_stay_inside(job, lineup.trips, age, uncovered - 1)
  prove is_tightest_at(job, lineup.trips, oldest, max_age, age, uncovered)
  limits = Limits(job, age, uncovered)
  proof timing.one_limit_for_all(job, lineup.trips, lineup.max_age, limits, uncovered)
  limits
}

// Makes the worst overrun as small as the trips allow. Without making that worse, it then clears
// each layer that it can, so that none is blamed needlessly, and trims the overruns that are left.
fn with_least_overrun(lineup: Lineup) -> Limits {
  claim never panics except [Time.plus, Time.minus]
  claim result.max_age == lineup.max_age and result.max_uncovered.size == lineup.job.layers.size - 1
  claim can_meet(lineup.job, lineup.trips, result)

  job = lineup.job
  worst = max(lineup.least_uncovered(), job.max_uncovered)
  var limits = Limits(job, lineup.max_age, worst)

  // These limits fit and are no tighter than the job's, so they can be tightened from here.
  proof timing.one_limit_for_all(job, lineup.trips, lineup.max_age, limits, worst)
  clear_layers(lineup, edit limits)
  trim_overruns(lineup, edit limits)
  limits
}

// The trips can meet the limits, which ask no more of any layer than the job does.
spec fn is_fallback(lineup: Lineup, limits: Limits) -> Bool {
  limits.max_age == lineup.max_age
    and limits.max_uncovered.size == lineup.job.layers.size - 1
    and can_meet(lineup.job, lineup.trips, limits)
    and every limit in limits.max_uncovered { limit >= lineup.job.max_uncovered }
}

// Clearing and trimming stop once they've timed this many trips. 50 million take about a second.
const clearing_effort = 250_000_000
const trimming_effort = 50_000_000

// Whether the trips can meet the limits. Each trip that it times is taken off `effort_left`.
fn try_limits(lineup: Lineup, limits: Limits, edit effort_left: Size) -> Bool {
  solution = lineup.solve(limits)
  effort_left = Size.of(effort_left - i128(solution.passes) * lineup.trips.size) else 0
  solution.loads is not none
}

// From the bottom up, gives the job's own limit to each layer that can meet it. To save work where
// most can, it tries a run of layers at once, and a longer one after each success.
fn clear_layers(lineup: Lineup, edit limits: Limits) {
  proved require is_fallback(lineup, limits)
  claim never panics except [Time.plus, Time.minus]
  claim is_fallback(lineup, limits)

  top = lineup.job.layers.size - 1
  var first = 0, run = 1, effort_left: Size = clearing_effort
  while first < top and effort_left > 0 {
    decreases (top - first, run)

    run = min(run, top - first)
    cleared = limits.for_layers(first, first + run, lineup.job.max_uncovered)
    if try_limits(lineup, cleared, edit effort_left) {
      limits = cleared
      first += run
      run *= 2
    } else if run > 1 {
      run /= 2
    } else {
      first += 1
    }
  }
}

// From the bottom up, gives each layer that's over the least limit that it can meet.
fn trim_overruns(lineup: Lineup, edit limits: Limits) {
  proved require is_fallback(lineup, limits)
  claim never panics except [Time.plus, Time.minus]
  claim is_fallback(lineup, limits)

  job = lineup.job
  var effort_left: Size = trimming_effort
  for layer in 0..job.layers.size - 1 {
    if effort_left == 0 { return }
    if limits.max_uncovered[layer] == job.max_uncovered { continue }
    least = bisect.least(
      job.max_uncovered,
      limits.max_uncovered[layer],
      limit => try_limits(lineup, limits.for_layers(layer, layer + 1, limit), edit effort_left),
    )

    // A proof can't follow the answers of a closure that edits, so this asks once more.
    trimmed = limits.for_layers(layer, layer + 1, least)
    if try_limits(lineup, trimmed, edit effort_left) { limits = trimmed }
  }
}
