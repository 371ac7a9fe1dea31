// Decides which of the late trucks to use, and whether to wait for them.
part proofs/waiting

import ./best_times { at_best_times, longest_age, oldest_new }
import ./board { Time, Trip, least_age }
import ./dispatch { is_huge, max_loads }
import ./drafts { is_draft, keeps_to_useful_points }
import ./job { Elapsed, Job }
import ./late_trucks { SmallerFleet, could_finish_by }
import ./ranking { closer, is_better_fleet, is_worth_waiting, trucks_have_a_say }
import ./record { is_consistent }
import ./refusal { first_misfit }
import ./relisting
import ./search { can_be_planned, in_best_order, is_answer }
import ./timetable { Load, is_sound }
import ./timing { Lineup }
import ./verdict { Verdict }

// How many later starts are tried with the first fleet that has late trucks. The next gets fewer.
const most_starts = 8

// Adds the trucks as they become available, until the pour is over without the rest. Nothing that
// has been tried by then depends on those, so listing them can't change the answer.
pub fn with_best_fleet(job: Job, effort: Int) -> Verdict? {
  proved require can_be_planned(job)
  claim never panics except [Time.plus, Time.minus]
  claim if result is some(found) { is_answer(job, found) } else { is_huge(job) }

  times = late_trucks.fleet_times(job)
  var best: Verdict? = none, late_searches = 0, waits = 0
  for at, time in times {
    if best is some(early) and early.can_go_on() and not trucks_have_a_say(time, early) { break }

    // A fleet needn't be tried if more trucks are sure to come during the pour. A failing pour may
    // try many all the same, so their searches shrink quickly enough to add up to less than two.
    share = effort / (late_searches + 1) / (late_searches + 1)
    var found = match times.get(at + 1) {
      none => try in_best_order(job, share)
      some(next) if could_finish_by(job, time, next) =>
        with_fleet_at(job, time, share) else continue
      else => continue
    }

    if at > 0 { late_searches += 1 }

    // The late trucks have to beat leaving them all out, even if that fleet was passed over.
    if best is none and at > 0 {
      if not found.can_go_on() or could_finish_by(job, job.now, found.finish()) {
        best = with_fleet_at(job, job.now, effort)
      }
    }

    if best is some(early) and not is_better_fleet(found, early, time) { found = early }

    // A draft begins at once, and so leans on the first trucks. A later start may do better.
    // Those searches shrink too, and a fleet's starts share one between them.
    starts = late_trucks.later_starts(job, time, u8(most_starts.ceil_div(waits + 1)))
    for start in starts {
      found =
        after_waiting(job, found, start, time, effort / (waits + 1) / (waits + 1) / starts.size)
    }

    if not starts.is_empty() { waits += 1 }
    best = found
  }

  best
}

// Plans the pour as though `now` were `start`, with the trucks that come by `time`. Gives up
// `closest` if that misses by less.
fn after_waiting(
  job: Job,
  take closest: Verdict,
  start: Elapsed,
  time: Int,
  effort: Int,
) -> Verdict {
  proved require can_be_planned(job), is_answer(job, closest), job.now <= start
  claim never panics except [Time.plus, Time.minus]
  claim is_answer(job, result)

  // It waits only if that lessens the worst overrun.
  claim result == old closest or result.worst_overrun() < (old closest).worst_overrun()

  if closest.can_go_on() { return closest }
  later = Job { ..job, now: start }
  proof waiting_changes_no_need(job, later)
  found = with_fleet_at(later, time, effort) else return closest
  proof waiting_is_sound(job, found)

  // Timing loads again may gain more with one cover limit than with another. The loads for the
  // quickest cover don't depend on it, so a rerun with the limit raised finds them again.
  if job.sent.size > 0 and not found.can_go_on() {
    hurried = Job { ..later, max_uncovered: 0 }
    proof waiting_changes_no_need(job, hurried)
    if with_fleet_at(hurried, time, effort) is some(quickest) {
      timed = retimed(job, quickest)
      if is_worth_waiting(timed, closest, time) { closest = timed }
    }
  }

  if found.worst_overrun() >= closest.worst_overrun() { return closest }

  // Loads that need no late truck were found by luck, which a spare truck listed for the meantime
  // could undo. So a new pour waits all the same.
  timed = retimed(job, found)
  is_luck = job.sent.is_empty() and not trucks_have_a_say(start, timed)
  waited = if is_luck { late_trucks.postponed(timed, start) } else { timed }
  if is_worth_waiting(waited, closest, time) { waited } else { closest }
}

// The loads that were found for a later `now`, in the same order, at the job's own best times.
fn retimed(job: Job, found: Verdict) -> Verdict {
  proved require can_be_planned(job), is_sound(job, found.loads), found.loads.size <= max_loads
  proved require keeps_to_useful_points(job, found.loads)
  claim never panics except [Time.plus, Time.minus]
  claim is_answer(job, result)

  order = relisting.unloading_order(job, found.loads)
  in_turn = relisting.relisted(job, order)
  sent = order.map(index => Trip.of(found.loads[index]))
  draft = found.loads[job.sent.size..].map(load => Trip.of(load))
  proof new_loads_are_a_draft(job, in_turn, found.loads, draft, oldest_new(in_turn, draft))
  lineup = Lineup.after(in_turn, sent, draft, oldest_new(in_turn, draft))
  fresh = max(job.max_age, lineup.max_age)
  var best = at_best_times(lineup, fresh)

  // Where waiting spoiled a load on its way, others may have gone stale too, to help a layer.
  if best.worst_overrun() > found.worst_overrun() {
    ages = found.loads.filter(load => load.status is not :placed).map(load => load.age())
    best = closer(best, at_best_times(lineup, (ages.max() else 0).clamp(fresh, longest_age)))
  }

  relisting.as_listed(job, order, best)
}

// Returns none if the trucks that are available by then would be refused.
fn with_fleet_at(job: Job, time: Int, effort: Int) -> Verdict? {
  proved require can_be_planned(job)
  claim never panics except [Time.plus, Time.minus]
  claim if result is some(found) { is_answer(job, found) }

  fleet = try SmallerFleet.at(job, time)
  if first_misfit(fleet.job) is not none { return none }
  fleet.for_whole(try in_best_order(fleet.job, effort))
}
