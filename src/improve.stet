// Reworks a draft that can't be covered in time, by trying small changes at random and keeping
// those that are no worse. The seed is fixed, so a job always gets the same answer.
import random { Rng }
import ./bisect
import ./board { Time, Trip, useful_points }
import ./changes { Change, layer_range, reassign }
import ./dispatch { Drafter, max_new_loads }
import ./drafts
import ./job { Job }
import ./timing { Limits, Lineup }
import ./verdict { Verdict }

type CoverTime = Int where it >= 0

// How well a sequence of trips does. Every layer can be covered in `worst` seconds, and those below
// `stuck` in a second less. Without `stuck`, mending one of several equally bad layers wouldn't
// count as progress.
data Score { worst: CoverTime, stuck: Size }

fn Score.limits(self, job: Job, max_age: Int) -> Limits {
  max_uncovered =
    List.filled_by(job.layers.size - 1, layer => if layer < @stuck { @worst - 1 } else { @worst })

  Limits { max_age, max_uncovered }
}

fn Score.is_met(self, lineup: Lineup) -> Bool { lineup.fits(@limits(lineup.job, lineup.max_age)) }

fn measure(lineup: Lineup) -> Score {
  proved require lineup.job.layers.size > 1
  claim never panics except [Time.plus, Time.minus]
  claim result.stuck + 1 < lineup.job.layers.size

  worst = lineup.least_uncovered()
  too_far =
    bisect.least(0, lineup.job.layers.size - 1, stuck => not Score { worst, stuck }.is_met(lineup))

  Score { worst, stuck: too_far - 1 }
}

// How much to search, in units of about one look at one truck. The default takes a second or so.
pub const default_effort = 400_000_000

const max_attempts = 200_000
const effort_to_time_a_trip = 40
const attempts_per_measure = 20
const passes_per_attempt = 8

// A change that gains nothing may add this many loads, in case the next change does gain.
const spare_loads = 2

// Stops as soon as the job's cover limit is met. The limit has no other say in what's tried, so a
// rerun with the limit raised by the reported overrun is sure to succeed.
pub fn improve(drafter: Drafter, draft: [Trip], effort: Int) -> List<Trip> {
  require drafter.job().layers.size > 1, draft.size > 0
  proved require drafter.accepts(draft)
  claim never panics except [Time.plus, Time.minus]
  claim drafter.accepts(result)

  job = drafter.job()
  var attempts_left = attempts_for(job, draft, effort)
  var best = copy draft, current = copy draft, score = measure(drafter.lineup(draft))
  var rng = random.new(1)
  while attempts_left > 0 and score.worst > job.max_uncovered {
    // Whatever is tried, only whole drafts are kept.
    invariant drafter.accepts(best) and drafter.accepts(current)

    attempts_left -= 1
    var changed = current
    layer = choose_layer(job, score.stuck, edit rng)
    if not Change.within(layer).make(drafter, edit changed, edit rng) { continue }
    if changed.size > max_new_loads(job) { continue }

    reassign(drafter, edit changed)
    lineup = drafter.lineup(changed)
    solution = lineup.solve(score.limits(job, drafter.max_age))
    extra_attempts = Int(solution.passes) / passes_per_attempt
    attempts_left -= extra_attempts
    if solution.loads is none { continue }
    if Score { ..score, stuck: score.stuck + 1 }.is_met(lineup) {
      score = measure(lineup)
      attempts_left -= attempts_per_measure * (1 + extra_attempts)
      best = changed
    } else if changed.size < best.size {
      best = changed
    }

    if changed.size <= best.size + spare_loads { current = changed }
  }

  undo_needless_changes(
    drafter,
    draft,
    best,
    Limits(job, drafter.max_age, max(score.worst, job.max_uncovered)),
  )
}

fn attempts_for(job: Job, draft: [Trip], effort: Int) -> Int {
  proved require draft.size > 0

  trip_cost = effort_to_time_a_trip + job.trucks.size + useful_points(job)
  min(effort / trip_cost / (job.sent.size + draft.size), max_attempts)
}

// With fewer attempts than this for each failing layer, little is saved for the time that it takes.
const least_attempts_per_layer = 5

// `improve` lets every layer be as late as the worst. This goes on from its draft, which `verdict`
// has timed, and brings the others toward the cover limit without making any layer later.
//
// It leaves the worst overrun as it is. A rerun with the limit raised by a smaller one might not
// find these loads again.
pub fn spare_other_layers(
  drafter: Drafter,
  verdict: Verdict,
  draft: [Trip],
  effort: Int,
) -> List<Trip> {
  proved require verdict.job == drafter.job(), drafter.accepts(draft)
  claim never panics except [Time.plus, Time.minus]
  claim drafter.accepts(result)

  if draft.is_empty() { return [] }

  job = drafter.job()
  var failing = verdict.open_cold_layers(), limits = Limits(job, drafter.max_age, job.max_uncovered)
  for overrun in failing {
    limits.max_uncovered[overrun.index] = job.max_uncovered + overrun.seconds
  }

  lost = failing.remove(failing.find_max_by(overrun => overrun.seconds) else return copy draft)
  worst = limits.max_uncovered[lost.index]

  var attempts_left = attempts_for(job, draft, effort) / 2
  if attempts_left < failing.size * least_attempts_per_layer { return copy draft }

  var best = copy draft, current = copy draft, rng = random.new(1)
  while attempts_left > 0 and not failing.is_empty() {
    // Whatever is tried, only whole drafts are kept.
    invariant drafter.accepts(best) and drafter.accepts(current)
    invariant every overrun in failing { overrun.index + 1 < job.layers.size }

    attempts_left -= 1
    chosen = rng.below(failing.size)
    layer = failing[chosen].index
    var changed = current
    change: Change = if rng.below(8) == 0 {
      :around(layer)
    } else {
      :within(choose_layer(job, layer, edit rng))
    }

    if not change.make(drafter, edit changed, edit rng) { continue }
    if changed.size > max_new_loads(job) { continue }

    reassign(drafter, edit changed)
    lineup = drafter.lineup(changed)
    solution = lineup.solve(limits)
    extra_attempts = Int(solution.passes) / passes_per_attempt
    attempts_left -= extra_attempts
    if solution.loads is none or lineup.fits_inside(drafter.max_age, worst - 1) { continue }
    if lineup.fits(limits.for_layers(layer, layer + 1, limits.max_uncovered[layer] - 1)) {
      _ = lineup.tighten(edit limits, layer)
      attempts_left -= attempts_per_measure / 2 * (1 + extra_attempts)
      if limits.max_uncovered[layer] == job.max_uncovered { _ = failing.remove(chosen) }
      best = changed
    } else if changed.size < best.size {
      best = changed
    }

    if changed.size <= best.size + spare_loads { current = changed }
  }

  undo_needless_changes(drafter, draft, best, limits)
}

// The search also wanders in layers that weren't in trouble. This puts each layer back as it was
// drafted, if the limits can be met without its changes.
fn undo_needless_changes(
  drafter: Drafter,
  draft: [Trip],
  improved: [Trip],
  limits: Limits,
) -> List<Trip> {
  proved require drafter.accepts(draft), drafter.accepts(improved)
  proved require limits.max_age == drafter.max_age
  proved require limits.max_uncovered.size == drafter.job().layers.size - 1
  claim never panics except [Time.plus, Time.minus]
  claim drafter.accepts(result)

  job = drafter.job()
  var trips = copy improved
  for layer in 0..job.layers.size {
    (from, to) = layer_range(trips, layer)
    (draft_from, draft_to) = layer_range(draft, layer)
    if trips[from..to] == draft[draft_from..draft_to] { continue }

    var undone = trips[..from] + draft[draft_from..draft_to] + trips[to..]
    if undone.size > max_new_loads(job) { continue }

    proof drafts.layer_replaced(
      job, trips, from, to, draft, draft_from, draft_to, limits.max_age, layer,
    )
    reassign(drafter, edit undone)
    if drafter.lineup(undone).fits(limits) { trips = undone }
  }

  trips
}

// Mostly the layer that's stuck or the one that covers it, but any can tie up their trucks.
fn choose_layer(job: Job, stuck: Size, edit rng: Rng) -> Size {
  proved require stuck + 1 < job.layers.size
  claim never panics
  claim result < job.layers.size

  if rng.below(4) > 0 { stuck + rng.below(2) } else { rng.below(job.layers.size) }
}
