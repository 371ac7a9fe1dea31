// Searches for a workable timetable, or else the one that comes closest.
part proofs/waiting

import ./best_times { at_best_times, longest_age, oldest_new, schedule }
import ./board { Time, Trip, least_age }
import ./dispatch { fills_trucks, fullest_rule, is_huge, max_loads, max_new_loads }
import ./drafts { has_no_load_over, is_draft, keeps_to_useful_points, smaller_loads_stay_fresh }
import ./harms { books_nothing_twice, loads_only_ready_trucks, plans_nothing_past, repeats_record }
import ./improve
import ./job { Elapsed, Job, Volume }
import ./late_trucks { SmallerFleet, could_finish_by }
import ./margins { has_counterpart, is_retiming, is_well_timed }
import ./ranking {
  closer, does_less_harm, is_better_fleet, is_better_rework, is_worth_waiting, spares_other_layers,
  trucks_have_a_say,
}
import ./record { is_consistent }
import ./refusal { Refusal, first_misfit, is_first_misfit, suits_min_load }
import ./relisting
import ./timetable { Load, is_sound, volume_in }
import ./timing { Lineup }
import ./verdict { Verdict }

// It reads no clock and draws no random seed, so a job always gets the same answer.
pub fn plan(job: Job, effort: Int = improve.default_effort) -> Verdict uses nothing {
  proved require is_consistent(job)

  // It always answers. The exception is a time that overflows 64 bits.
  claim terminates
  claim never panics except [Time.plus, Time.minus]
  claim if succeeds { result.job == job and is_well_timed(job, result.loads) }
  claim if succeeds { result.loads.size <= max_loads and suits_min_load(job) }

  // A pour is refused only for a reason that's true of it.
  claim if fails Refusal(reason) {
    if reason is :too_many_loads {
      is_huge(job) and suits_min_load(job)
    } else {
      is_first_misfit(job, reason)
    }
  }

  // No new load has too little to mix, and no concrete is added or left out to manage that.
  claim if succeeds {
    (every load in result.loads[job.sent.size..] { load.volume >= job.min_load })
      and every layer, volume in job.layers { volume_in(result.loads, layer) == volume }
  }

  // The record isn't changed, nothing is planned for the past, and no truck or point is given a
  // load that it can't take.
  claim if succeeds {
    repeats_record(job, result.loads)
      and plans_nothing_past(job, result.loads)
      and loads_only_ready_trucks(job, result.loads)
      and books_nothing_twice(result.loads)
  } by {
    if succeeds { harms.sound_timetable_does_none(job, result.loads) }
  }

  if first_misfit(job) is some(misfit) { fail misfit }
  if job.sent.size > max_loads { fail Refusal.too_many_loads }

  with_best_fleet(job, effort) else fail Refusal.too_many_loads
}

// What every stage of the search says of its answer.
spec fn is_answer(job: Job, verdict: Verdict) -> Bool {
  verdict.job == job
    and is_well_timed(job, verdict.loads)
    and verdict.loads.size <= max_loads
    and keeps_to_useful_points(job, verdict.loads)
}

spec fn can_be_planned(job: Job) -> Bool {
  is_consistent(job) and suits_min_load(job) and job.sent.size <= max_loads
}

// How many later starts are tried with the first fleet that has late trucks. The next gets fewer.
const most_starts = 8

// Adds the trucks as they become available, until the pour is over without the rest. Nothing that
// has been tried by then depends on those, so listing them can't change the answer.
fn with_best_fleet(job: Job, effort: Int) -> Verdict? {
  proved require can_be_planned(job)
  claim never panics except [Time.plus, Time.minus]
  claim if result is some(found) { is_answer(job, found) } else { is_huge(job) }

  times = late_trucks.fleet_times(job)
  var best: Verdict? = none, late_searches = 0, waits = 0
  for at, time in times {
    if best is some(early) and early.can_go_on() and not trucks_have_a_say(time, early) { break }

    // A fleet needn't be tried if more trucks are sure to come during the pour. A failing pour may
    // try many all the same, so their searches shrink quickly enough to add up to less than two.
    share = effort / (late_searches + 1) / (late_searches + 1)
    var found = match times.get(at + 1) {
      none => try in_best_order(job, share)
      some(next) if could_finish_by(job, time, next) =>
        with_fleet_at(job, time, share) else continue
      else => continue
    }

    if at > 0 { late_searches += 1 }

    // The late trucks have to beat leaving them all out, even if that fleet was passed over.
    if best is none and at > 0 {
      if not found.can_go_on() or could_finish_by(job, job.now, found.finish()) {
        best = with_fleet_at(job, job.now, effort)
      }
    }

    if best is some(early) and not is_better_fleet(found, early, time) { found = early }

    // A draft begins at once, and so leans on the first trucks. A later start may do better.
    // Those searches shrink too, and a fleet's starts share one between them.
    starts = late_trucks.later_starts(job, time, u8(most_starts.ceil_div(waits + 1)))
    for start in starts {
      found =
        after_waiting(job, found, start, time, effort / (waits + 1) / (waits + 1) / starts.size)
    }

    if not starts.is_empty() { waits += 1 }
    best = found
  }

  best
}

// Plans the pour as though `now` were `start`, with the trucks that come by `time`. Gives up
// `closest` if that misses by less.
fn after_waiting(
  job: Job,
  take closest: Verdict,
  start: Elapsed,
  time: Int,
  effort: Int,
) -> Verdict {
  proved require can_be_planned(job), is_answer(job, closest), job.now <= start
  claim never panics except [Time.plus, Time.minus]
  claim is_answer(job, result)

  // It waits only if that lessens the worst overrun.
  claim result == old closest or result.worst_overrun() < (old closest).worst_overrun()

  if closest.can_go_on() { return closest }
  later = Job { ..job, now: start }
  proof waiting_changes_no_need(job, later)
  found = with_fleet_at(later, time, effort) else return closest
  proof waiting_is_sound(job, found)

  // Timing loads again may gain more with one cover limit than with another. The loads for the
  // quickest cover don't depend on it, so a rerun with the limit raised finds them again.
  if job.sent.size > 0 and not found.can_go_on() {
    hurried = Job { ..later, max_uncovered: 0 }
    proof waiting_changes_no_need(job, hurried)
    if with_fleet_at(hurried, time, effort) is some(quickest) {
      timed = retimed(job, quickest)
      if is_worth_waiting(timed, closest, time) { closest = timed }
    }
  }

  if found.worst_overrun() >= closest.worst_overrun() { return closest }

  // Loads that need no late truck were found by luck, which a spare truck listed for the meantime
  // could undo. So a new pour waits all the same.
  timed = retimed(job, found)
  is_luck = job.sent.is_empty() and not trucks_have_a_say(start, timed)
  waited = if is_luck { late_trucks.postponed(timed, start) } else { timed }
  if is_worth_waiting(waited, closest, time) { waited } else { closest }
}

// The loads that were found for a later `now`, in the same order, at the job's own best times.
fn retimed(job: Job, found: Verdict) -> Verdict {
  proved require can_be_planned(job), is_sound(job, found.loads), found.loads.size <= max_loads
  proved require keeps_to_useful_points(job, found.loads)
  claim never panics except [Time.plus, Time.minus]
  claim is_answer(job, result)

  order = relisting.unloading_order(job, found.loads)
  in_turn = relisting.relisted(job, order)
  sent = order.map(index => Trip.of(found.loads[index]))
  draft = found.loads[job.sent.size..].map(load => Trip.of(load))
  proof new_loads_are_a_draft(job, in_turn, found.loads, draft, oldest_new(in_turn, draft))
  lineup = Lineup.after(in_turn, sent, draft, oldest_new(in_turn, draft))
  fresh = max(job.max_age, lineup.max_age)
  var best = at_best_times(lineup, fresh)

  // Where waiting spoiled a load on its way, others may have gone stale too, to help a layer.
  if best.worst_overrun() > found.worst_overrun() {
    ages = found.loads.filter(load => load.status is not :placed).map(load => load.age())
    best = closer(best, at_best_times(lineup, (ages.max() else 0).clamp(fresh, longest_age)))
  }

  relisting.as_listed(job, order, best)
}

// Returns none if the trucks that are available by then would be refused.
fn with_fleet_at(job: Job, time: Int, effort: Int) -> Verdict? {
  proved require can_be_planned(job)
  claim never panics except [Time.plus, Time.minus]
  claim if result is some(found) { is_answer(job, found) }

  fleet = try SmallerFleet.at(job, time)
  if first_misfit(fleet.job) is not none { return none }
  fleet.for_whole(try in_best_order(fleet.job, effort))
}

// The loads on their way unload as they're listed, unless another order does less harm.
fn in_best_order(job: Job, effort: Int) -> Verdict? {
  proved require can_be_planned(job)
  claim never panics except [Time.plus, Time.minus]
  claim if result is some(found) { is_answer(job, found) } else { is_huge(job) }

  var best = try at_best_points(job, effort)
  if best.can_go_on() { return best }
  for order in relisting.other_orders(job) {
    found = at_best_points(relisting.relisted(job, order), effort) else continue
    if does_less_harm(found, best) { best = relisting.as_listed(job, order, found) }
    if best.can_go_on() { break }
  }

  best
}

// Each load on its way takes the first free point, unless sharing points does less harm.
fn at_best_points(job: Job, effort: Int) -> Verdict? {
  proved require can_be_planned(job)
  claim never panics except [Time.plus, Time.minus]
  claim if result is some(found) { is_answer(job, found) } else { is_huge(job) }

  var best = try in_best_sizes(job, effort)
  if best.can_go_on() { return best }

  // There may be several to try, so each gets a short search.
  var patient = copy job
  for patience in dispatch.useful_patiences(job) {
    patient.patience = patience
    proof patience_changes_no_need(job, patient)
    found = in_best_sizes(patient, effort / 16) else continue
    proof patience_changes_no_rule(job, found)
    if does_less_harm(found, best) { best = Verdict(job, found.loads) }
    if best.can_go_on() { break }
  }

  best
}

// Returns none if there would be too many loads.
fn in_best_sizes(job: Job, effort: Int) -> Verdict? {
  proved require can_be_planned(job)
  claim never panics except [Time.plus, Time.minus]
  claim if result is some(found) { is_answer(job, found) } else { is_huge(job) }

  fullest = dispatch.fullest_load(job) else return schedule(job, [], job.max_age)
  fresh_load = dispatch.largest_fresh_load(job).map(volume => min(volume, fullest))
  fresh = if fresh_load is some(volume) { search(job, volume, effort) } else { none }
  if fresh is some(found) and (found.can_go_on() or fresh_load == fullest) { return found }

  // The age limit has cut the loads down, so it may be the real trouble. Full loads that are five
  // minutes too old tell the dispatcher more than tiny ones that leave a layer open for hours.
  full = try search(job, fullest, effort)
  if fresh is some(found) { closer(found, full) } else { full }
}

// Tries loads of up to `max_load`, and stretches the age limit only if that size needs it. Returns
// none if there would be too many of them.
fn search(job: Job, max_load: Volume, effort: Int) -> Verdict? {
  proved require is_consistent(job), job.sent.size <= max_loads
  claim never panics except [Time.plus, Time.minus]
  claim if result is some(found) { is_answer(job, found) }
  claim if result is none and fills_trucks(job, fullest_rule, max_load) { is_huge(job) }

  max_age = max(job.max_age, least_age(job, max_load))
  proof smaller_loads_stay_fresh(job, max_load, max_age)
  var drafts = List<List<Trip>>()
  for at, rule in dispatch.rules(job) {
    invariant if at > 0 and drafts.is_empty() and fills_trucks(job, fullest_rule, max_load) {
      is_huge(job)
    }

    invariant every trips in drafts {
      is_draft(job, trips, max_age)
        and has_no_load_over(trips, max_load)
        and trips.size <= max_new_loads(job)
    }

    if dispatch.draft(job, rule, max_load, max_age) is some(trips) { drafts.push(trips) }
  }

  // Of the drafts that work, the first has the fullest trucks.
  draft = try drafts.min_by(
    trips => max(Lineup(job, trips, max_age).least_uncovered(), job.max_uncovered)
  )
  drafted = schedule(job, draft, max_age)
  if drafted.open_cold_layers().is_empty() or draft.is_empty() { return drafted }

  prove drafted.cold_layers[0].index + 1 < job.layers.size
  reworked = improve.improve(job, draft, max_load, max_age, effort)
  var closest = drafted, trips = draft
  if reworked != draft {
    improved = schedule(job, reworked, max_age)
    if is_better_rework(improved, closest) {
      closest = improved
      trips = reworked
    }
  }

  sparing = improve.spare_other_layers(closest, trips, max_load, max_age, effort)
  if sparing == trips { return closest }

  spared = schedule(job, sparing, max_age)
  if spares_other_layers(spared, closest) { spared } else { closest }
}

proof fn patience_changes_no_need(job: Job, patient: Job) {
  require can_be_planned(job), patient == Job { ..job, patience: patient.patience }
  claim can_be_planned(patient)
}

proof fn patience_changes_no_rule(job: Job, found: Verdict) {
  require found.job == Job { ..job, patience: found.job.patience }
  require is_well_timed(found.job, found.loads)
  claim is_sound(job, found.loads) and is_well_timed(job, found.loads)

  prove every other: List<Load> {
    if is_retiming(job, found.loads, other) { has_counterpart(found.job, found.loads, other) }
  } by {
    margins.counterpart_is(found.job, found.loads, other, other)
  }

  margins.stays_well_timed(found.job, found.loads, job, found.loads)
}
