// Decides which of the late trucks to use, and whether to wait for them. A fleet is the trucks
// that are available by some time.
part proofs/waiting

import ./best_times { at_best_times, longest_age, oldest_new }
import ./board { Outset, Time, Trip, least_age }
import ./dispatch { is_huge, max_loads }
import ./drafts { is_draft, keeps_to_useful_points }
import ./job { Elapsed, Job, Seconds }
import ./late_trucks { SmallerFleet, could_finish_by }
import ./ranking { closer, is_better_fleet, is_worth_waiting, trucks_have_a_say }
import ./record { is_consistent }
import ./refusal { Refusal, first_misfit }
import ./relisting
import ./search { can_be_planned, in_best_order, is_answer }
import ./timetable { Load, is_sound }
import ./timing { Lineup }
import ./verdict { Verdict }

// Effort for a run of searches, of which a failing pour may need very many. The nth gets 1/n² of
// it, so that together they take less than twice as much as the first.
type Budget { effort: Int, spent: Size = 0 }

fn Budget.share(self) -> Int { @effort / (@spent + 1) / (@spent + 1) }

// Adds the trucks as they become available, until the pour is over without the rest. Nothing that
// has been tried by then depends on those, so listing them can't change the answer.
pub fn with_best_fleet(job: Job, effort: Int) -> Verdict {
  proved require can_be_planned(job)
  claim never panics except [Time.plus, Time.minus]
  claim if succeeds { is_answer(job, result) }
  claim if fails Refusal(reason) { reason is :too_many_loads and is_huge(job) }

  times = late_trucks.fleet_times(job)
  var for_fleets = Budget { effort }, for_starts = Budget { effort }
  var (first, best) = with_first_fleet(job, times, edit for_fleets)
  if first > 0 {
    best = or_with_no_late_truck(job, best, times[first], effort)
  }

  best = with_best_start(job, best, times[first], edit for_starts)
  for at in first + 1..times.size {
    if best.can_go_on() and not trucks_have_a_say(times[at], best) { break }
    late = try_fleet(job, times, at, edit for_fleets) else continue
    if is_better_fleet(late, best, times[at]) { best = late }
    best = with_best_start(job, best, times[at], edit for_starts)
  }

  best
}

// The first of the fleets that gives a timetable, by its place in `times`, and that timetable.
fn with_first_fleet(job: Job, times: [Elapsed], edit budget: Budget) -> (Size, Verdict) {
  proved require can_be_planned(job), times.size > 0, budget.spent == 0
  claim never panics except [Time.plus, Time.minus]
  claim if succeeds {
    budget.spent <= result.0 + 1 <= times.size and is_answer(job, result.1)
  }

  claim if fails Refusal(reason) { reason is :too_many_loads and is_huge(job) }

  for at in 0..times.size {
    if try_fleet(job, times, at, edit budget) is some(found) { return (at, found) }
  }

  panic("the whole fleet gives a timetable, or is refused")
}

// Plans with the trucks that are available by `times[at]`. Returns none if that fleet is passed
// over, which the whole one never is.
fn try_fleet(job: Job, times: [Elapsed], at: Size, edit budget: Budget) -> Verdict? {
  proved require can_be_planned(job), budget.spent <= at < times.size
  claim never panics except [Time.plus, Time.minus]
  claim budget.spent <= old budget.spent + 1
  claim if succeeds {
    if result is some(found) { is_answer(job, found) } else { at + 1 < times.size }
  }

  claim if fails Refusal(reason) { reason is :too_many_loads and is_huge(job) }

  found = match times.get(at + 1) {
    none => in_best_order(job, budget.share()) else fail Refusal.too_many_loads
    // A fleet needn't be tried if more trucks are sure to come during the pour.
    some(next) if not could_finish_by(job, times[at], next) => return none
    else => try with_fleet_at(job, times[at], budget.share())
  }

  // The trucks at hand aren't charged for, so the first late ones get the full effort too.
  if at > 0 { budget.spent += 1 }
  found
}

// The late trucks have to beat leaving them all out, even if that fleet was passed over. `found`
// was planned with those that come by `time`.
fn or_with_no_late_truck(job: Job, take found: Verdict, time: Int, effort: Int) -> Verdict {
  proved require can_be_planned(job), is_answer(job, found)
  claim never panics except [Time.plus, Time.minus]
  claim is_answer(job, result)

  if found.can_go_on() and not could_finish_by(job, job.now, found.finish()) { return found }
  early = with_fleet_at(job, job.now, effort) else return found
  if is_better_fleet(found, early, time) { found } else { early }
}

// Returns none if the trucks that are available by then would be refused.
fn with_fleet_at(job: Job, time: Int, effort: Int) -> Verdict? {
  proved require can_be_planned(job)
  claim never panics except [Time.plus, Time.minus]
  claim if result is some(found) { is_answer(job, found) }

  fleet = try SmallerFleet.at(job, time)
  if first_misfit(fleet.job) is not none { return none }
  fleet.for_whole(try in_best_order(fleet.job, effort))
}

// How many later starts are tried with the first fleet that has any. The nth gets 1/n as many.
const most_starts = 8

// A draft begins at once, and so leans on the first trucks. A pour that fails may do better to
// start when later ones come, up to those at `time`. These starts split one share of the budget.
fn with_best_start(job: Job, take best: Verdict, time: Int, edit budget: Budget) -> Verdict {
  proved require can_be_planned(job), is_answer(job, best), budget.spent < Size.largest()
  claim never panics except [Time.plus, Time.minus]
  claim is_answer(job, result) and budget.spent <= old budget.spent + 1

  // It waits only if that lessens the worst overrun.
  claim result == old best or result.worst_overrun() < (old best).worst_overrun()

  starts = late_trucks.later_starts(job, time, u8(most_starts.ceil_div(budget.spent + 1)))
  for start in starts {
    if best.can_go_on() { break }
    wait = Wait { start, time, effort: budget.share() / starts.size }
    best = if job.sent.is_empty() { wait.as_new_pour(job, best) } else { wait.as_replan(job, best) }
  }

  if not starts.is_empty() { budget.spent += 1 }
  best
}

// A search as though `now` were `start`, with the trucks that come by `time`.
data Wait { start: Elapsed, time: Int, effort: Int }

fn Wait.search(self, job: Job, max_uncovered: Seconds) -> Verdict? {
  proved require can_be_planned(job), job.now <= @start
  claim never panics except [Time.plus, Time.minus]
  claim if result is some(found) { can_be_retimed(job, found.loads) }

  with_fleet_at(Job { ..job, now: @start, max_uncovered }, @time, @effort)
}

// Gives up `best` if the pour misses by less after this wait.
fn Wait.as_new_pour(self, job: Job, take best: Verdict) -> Verdict {
  proved require can_be_planned(job), is_answer(job, best), job.now <= @start, job.sent.is_empty()
  claim never panics except [Time.plus, Time.minus]
  claim is_answer(job, result)
  claim result == old best or result.worst_overrun() < (old best).worst_overrun()

  found = @search(job, job.max_uncovered) else return best
  if found.worst_overrun() >= best.worst_overrun() { return best }

  // These loads may turn out to need no late truck. To keep them, the pour has to wait even so.
  timed = retimed(job, found)
  waited = if trucks_have_a_say(@start, timed) {
    timed
  } else {
    late_trucks.postponed(timed, @start)
  }

  if is_worth_waiting(waited, best, @time) { waited } else { best }
}

// The same for a pour under way. It can't be postponed, so it goes without loads that are over
// before the late trucks come.
fn Wait.as_replan(self, job: Job, take best: Verdict) -> Verdict {
  proved require can_be_planned(job), is_answer(job, best), job.now <= @start
  claim never panics except [Time.plus, Time.minus]
  claim is_answer(job, result)
  claim result == old best or result.worst_overrun() < (old best).worst_overrun()

  found = @search(job, job.max_uncovered) else return best

  // Timing loads again may gain more with one cover limit than with another. The loads for the
  // quickest cover don't depend on it, so a rerun with the limit raised finds them again.
  if not found.can_go_on() and @search(job, max_uncovered: 0) is some(quickest) {
    hurried = retimed(job, quickest)
    if is_worth_waiting(hurried, best, @time) { best = hurried }
  }

  if found.worst_overrun() >= best.worst_overrun() { return best }
  waited = retimed(job, found)
  if is_worth_waiting(waited, best, @time) { waited } else { best }
}

// The loads that were found for a later `now`, in the same order, at the job's own best times.
fn retimed(job: Job, found: Verdict) -> Verdict {
  proved require can_be_planned(job), can_be_retimed(job, found.loads)
  claim never panics except [Time.plus, Time.minus]
  claim is_answer(job, result)

  order = relisting.unloading_order(job, found.loads)
  in_turn = relisting.relisted(job, order)
  outset = Outset.with_trips(in_turn, order.map(index => Trip.of(found.loads[index])))
  draft = found.loads[job.sent.size..].map(load => Trip.of(load))
  proof new_loads_are_a_draft(job, in_turn, found.loads, draft, oldest_new(in_turn, draft))
  lineup = Lineup(outset, draft, oldest_new(in_turn, draft))
  fresh = max(job.max_age, lineup.max_age)
  var best = at_best_times(lineup, fresh)

  // Where waiting spoiled a load on its way, others may have gone stale too, to help a layer.
  if best.worst_overrun() > found.worst_overrun() {
    ages = found.loads.filter(load => load.status is not :placed).map(load => load.age())
    best = closer(best, at_best_times(lineup, (ages.max() else 0).clamp(fresh, longest_age)))
  }

  relisting.as_listed(job, order, best)
}
