// Reworks a draft that can't be covered in time, first for its worst layer and then for the others.
// Each is a walk that tries small changes at random, and keeps those that are no worse.
import random { Rng }
import ./bisect
import ./board { Time, Trip, useful_points }
import ./changes { Change }
import ./dispatch { Drafter }
import ./job { Job }
import ./timing { Limits, Lineup }
import ./verdict { Verdict }
import ./walk { Walk }

type CoverTime = Int where it >= 0

// How well a sequence of trips does. Every layer can be covered in `worst` seconds, and those below
// `stuck` in a second less. Without `stuck`, mending one of several equally bad layers wouldn't
// count as progress.
data Score { worst: CoverTime, stuck: Size }

fn Score.limits(self, job: Job, max_age: Int) -> Limits {
  max_uncovered =
    List.filled_by(job.layers.size - 1, layer => if layer < @stuck { @worst - 1 } else { @worst })

  Limits { max_age, max_uncovered }
}

fn Score.is_met(self, lineup: Lineup) -> Bool { lineup.fits(@limits(lineup.job, lineup.max_age)) }

fn measure(lineup: Lineup) -> Score {
  proved require lineup.job.layers.size > 1
  claim never panics except [Time.plus, Time.minus]
  claim result.stuck + 1 < lineup.job.layers.size

  worst = lineup.least_uncovered()
  too_far =
    bisect.least(0, lineup.job.layers.size - 1, stuck => not Score { worst, stuck }.is_met(lineup))

  Score { worst, stuck: too_far - 1 }
}

// How much to search, in units of about one look at one truck. The default takes a second or so.
pub const default_effort = 400_000_000

const max_attempts = 200_000
const effort_to_time_a_trip = 40
const attempts_per_measure = 20

// Stops as soon as the job's cover limit is met. The limit has no other say in what's tried, so a
// rerun with the limit raised by the reported overrun is sure to succeed.
pub fn improve(drafter: Drafter, draft: [Trip], effort: Int) -> List<Trip> {
  require drafter.job().layers.size > 1, draft.size > 0
  proved require drafter.accepts(draft)
  claim never panics except [Time.plus, Time.minus]
  claim drafter.accepts(result)

  job = drafter.job()
  var walk = Walk(drafter, draft, attempts_for(job, draft, effort))
  var score = measure(drafter.lineup(draft)), limits = score.limits(job, drafter.max_age)
  while walk.attempts_left > 0 and score.worst > job.max_uncovered {
    layer = choose_layer(job, score.stuck, edit walk.rng)
    step = walk.attempt(:within(layer), limits) else continue
    if Score { ..score, stuck: score.stuck + 1 }.is_met(step.lineup) {
      score = measure(step.lineup)
      limits = score.limits(job, drafter.max_age)
      walk.keep_gain(step, attempts_per_measure)
    } else {
      walk.keep_tie(step)
    }
  }

  walk.finish(Limits(job, drafter.max_age, max(score.worst, job.max_uncovered)))
}

fn attempts_for(job: Job, draft: [Trip], effort: Int) -> Size {
  proved require draft.size > 0

  trip_cost = effort_to_time_a_trip + job.trucks.size + useful_points(job)
  (effort / trip_cost / (job.sent.size + draft.size)).clamp(0, max_attempts)
}

// With fewer attempts than this for each failing layer, little is saved for the time that it takes.
const least_attempts_per_layer = 5

// `improve` lets every layer be as late as the worst. This goes on from its draft, which `verdict`
// has timed, and brings the others toward the cover limit without making any layer later.
//
// It leaves the worst overrun as it is. A rerun with the limit raised by a smaller one might not
// find these loads again.
pub fn spare_other_layers(
  drafter: Drafter,
  verdict: Verdict,
  draft: [Trip],
  effort: Int,
) -> List<Trip> {
  proved require verdict.job == drafter.job(), drafter.accepts(draft)
  claim never panics except [Time.plus, Time.minus]
  claim drafter.accepts(result)

  if draft.is_empty() { return [] }

  job = drafter.job()
  var failing = verdict.open_cold_layers(), limits = Limits(job, drafter.max_age, job.max_uncovered)
  for overrun in failing {
    limits.max_uncovered[overrun.index] = job.max_uncovered + overrun.seconds
  }

  lost = failing.remove(failing.find_max_by(overrun => overrun.seconds) else return copy draft)
  worst = limits.max_uncovered[lost.index]

  attempts = attempts_for(job, draft, effort) / 2
  if attempts < failing.size * least_attempts_per_layer { return copy draft }

  var walk = Walk(drafter, draft, attempts)
  while walk.attempts_left > 0 and not failing.is_empty() {
    invariant every overrun in failing { overrun.index + 1 < job.layers.size }

    chosen = walk.rng.below(failing.size)
    layer = failing[chosen].index
    change: Change = if walk.rng.below(8) == 0 {
      :around(layer)
    } else {
      :within(choose_layer(job, layer, edit walk.rng))
    }

    step = walk.attempt(change, limits) else continue
    if step.lineup.fits_inside(drafter.max_age, worst - 1) { continue }
    if with_sooner_cover(step.lineup, limits, layer) is some(tighter) {
      limits = tighter
      if limits.max_uncovered[layer] == job.max_uncovered { _ = failing.remove(chosen) }
      walk.keep_gain(step, attempts_per_measure / 2)
    } else {
      walk.keep_tie(step)
    }
  }

  walk.finish(limits)
}

// The tightened limits, if the layer is over the job's and can be covered any sooner.
fn with_sooner_cover(lineup: Lineup, limits: Limits, layer: Size) -> Limits? {
  proved require limits.max_age == lineup.max_age
  proved require layer < limits.max_uncovered.size == lineup.job.layers.size - 1
  claim never panics except [Time.plus, Time.minus]
  claim if result is some(tighter) {
    tighter.max_age == lineup.max_age and tighter.max_uncovered.size == lineup.job.layers.size - 1
  }

  had = limits.max_uncovered[layer]
  if had <= lineup.job.max_uncovered { return none }
  sooner = limits.for_layers(layer, layer + 1, had - 1)
  if lineup.fits(sooner) { lineup.tightened(sooner, layer).0 } else { none }
}

// Mostly the layer that's stuck or the one that covers it, but any can tie up their trucks.
fn choose_layer(job: Job, stuck: Size, edit rng: Rng) -> Size {
  proved require stuck + 1 < job.layers.size
  claim never panics
  claim result < job.layers.size

  if rng.below(4) > 0 { stuck + rng.below(2) } else { rng.below(job.layers.size) }
}
