// Searches for the loads, with the trucks and the `now` that it's given. It tries orders for the
// loads on their way, points for those within each order, and load sizes within each of those.
import ./best_times { schedule }
import ./board { Outset, Time, Trip, least_age }
import ./dispatch { Drafter, fills_trucks, fullest_rule, is_huge, max_loads }
import ./drafts { keeps_to_useful_points }
import ./improve
import ./job { Job, Volume }
import ./margins { is_well_timed }
import ./ranking { closer, does_less_harm, is_better_rework, spares_other_layers }
import ./record { is_consistent }
import ./refusal { suits_min_load }
import ./relisting
import ./verdict { Verdict }

// What every stage of the search says of its answer.
pub spec fn is_answer(job: Job, verdict: Verdict) -> Bool {
  verdict.job == job
    and is_well_timed(job, verdict.loads)
    and verdict.loads.size <= max_loads
    and keeps_to_useful_points(job, verdict.loads)
}

pub spec fn can_be_planned(job: Job) -> Bool {
  is_consistent(job) and suits_min_load(job) and job.sent.size <= max_loads
}

// The loads on their way unload as they're listed, unless another order does less harm.
pub fn in_best_order(job: Job, effort: Int) -> Verdict? {
  proved require can_be_planned(job)
  claim never panics except [Time.plus, Time.minus]
  claim if result is some(found) { is_answer(job, found) } else { is_huge(job) }

  var best = try at_best_points(job, effort)
  if best.can_go_on() { return best }
  for order in relisting.other_orders(job) {
    found = at_best_points(relisting.relisted(job, order), effort) else continue
    if does_less_harm(found, best) { best = relisting.as_listed(job, order, found) }
    if best.can_go_on() { break }
  }

  best
}

// Each load on its way takes the first free point, unless sharing points does less harm.
fn at_best_points(job: Job, effort: Int) -> Verdict? {
  proved require can_be_planned(job)
  claim never panics except [Time.plus, Time.minus]
  claim if result is some(found) { is_answer(job, found) } else { is_huge(job) }

  usual = Outset(job)
  var best = try in_best_sizes(usual, effort)
  if best.can_go_on() { return best }

  // There may be several to try, so each gets a short search.
  for outset in dispatch.sharing_outsets(usual) {
    found = in_best_sizes(outset, effort / 16) else continue
    if does_less_harm(found, best) { best = found }
    if best.can_go_on() { break }
  }

  best
}

// Returns none if there would be too many loads.
fn in_best_sizes(outset: Outset, effort: Int) -> Verdict? {
  proved require can_be_planned(outset.job)
  claim never panics except [Time.plus, Time.minus]
  claim if result is some(found) { is_answer(outset.job, found) } else { is_huge(outset.job) }

  job = outset.job
  fullest = dispatch.fullest_load(job) else return schedule(outset, [], job.max_age)
  fresh_load = dispatch.largest_fresh_load(job).map(volume => min(volume, fullest))
  fresh = if fresh_load is some(volume) { with_loads_up_to(outset, volume, effort) } else { none }
  if fresh is some(found) and (found.can_go_on() or fresh_load == fullest) { return found }

  // The age limit has cut the loads down, so it may be the real trouble. Full loads that are five
  // minutes too old tell the dispatcher more than tiny ones that leave a layer open for hours.
  full = try with_loads_up_to(outset, fullest, effort)
  if fresh is some(found) { closer(found, full) } else { full }
}

// Tries loads of up to `max_load`, and stretches the age limit only if that size needs it. Returns
// none if there would be too many of them.
fn with_loads_up_to(outset: Outset, max_load: Volume, effort: Int) -> Verdict? {
  proved require outset.job.sent.size <= max_loads
  claim never panics except [Time.plus, Time.minus]
  claim if result is some(found) { is_answer(outset.job, found) }
  claim if result is none and fills_trucks(outset.job, fullest_rule, max_load) {
    is_huge(outset.job)
  }

  job = outset.job
  drafter = Drafter(outset, max_load, max(job.max_age, least_age(job, max_load)))
  var drafts = List<List<Trip>>()
  for at, rule in dispatch.rules(job) {
    invariant if at > 0 and drafts.is_empty() and fills_trucks(job, fullest_rule, max_load) {
      is_huge(job)
    }

    invariant every trips in drafts { drafter.accepts(trips) }

    if drafter.draft(rule) is some(trips) { drafts.push(trips) }
  }

  // Of the drafts that work, the first has the fullest trucks.
  draft =
    try drafts.min_by(trips => max(drafter.lineup(trips).least_uncovered(), job.max_uncovered))
  drafted = schedule(outset, draft, drafter.max_age)
  if drafted.open_cold_layers().is_empty() or draft.is_empty() { return drafted }

  prove drafted.cold_layers[0].index + 1 < job.layers.size
  reworked = improve.improve(drafter, draft, effort)
  var closest = drafted, trips = draft
  if reworked != draft {
    improved = schedule(outset, reworked, drafter.max_age)
    if is_better_rework(improved, closest) {
      closest = improved
      trips = reworked
    }
  }

  sparing = improve.spare_other_layers(drafter, closest, trips, effort)
  if sparing == trips { return closest }

  spared = schedule(outset, sparing, drafter.max_age)
  if spares_other_layers(spared, closest) { spared } else { closest }
}
