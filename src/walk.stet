// A random walk from one draft to others like it. Its caller chooses each change, and says which
// ones gain. The seed is fixed, so a job always gets the same answer.
import random { Rng }
import ./board { Time, Trip }
import ./changes { Change, layer_range, reassign }
import ./dispatch { Drafter, max_new_loads }
import ./drafts
import ./timing { Limits, Lineup }

// Timing a draft counts as one more attempt for each this many passes that it takes.
const passes_per_attempt = 8

// A change that gains nothing may add this many loads, in case the next change does gain.
const spare_loads = 2

pub type Walk {
  pub readonly drafter: read Drafter,
  pub readonly attempts_left: Size,
  pub rng: Rng,
  first: [Trip],
  best: List<Trip>,
  current: List<Trip>,
}
  // Whatever is tried, only whole drafts are kept.
  claim @drafter.accepts(@first) and @drafter.accepts(@best) and @drafter.accepts(@current)

// A changed draft that meets the limits, and how many attempts it counted as.
pub data Step { trips: List<Trip>, lineup: Lineup, cost: u32 }

pub fn Walk.new(drafter: Drafter, draft: [Trip], attempts: Size) -> Walk {
  proved require drafter.accepts(draft)
  claim never panics
  claim result.drafter == drafter

  Walk {
    drafter,
    attempts_left: attempts,
    rng: random.new(1),
    first: draft,
    best: copy draft,
    current: copy draft,
  }
}

// Tries a change to the current draft. Returns none if it can't be made, or misses the limits.
pub fn Walk.attempt(edit self, change: Change, limits: Limits) -> Step? {
  from self
  proved require @attempts_left > 0, change.is_for(@drafter.job()), @drafter.can_time_to(limits)
  claim never panics except [Time.plus, Time.minus]
  claim @drafter == old @drafter and @attempts_left < old @attempts_left
  claim if result is some(step) {
    @drafter.accepts(step.trips)
      and step.lineup.job == @drafter.job()
      and step.lineup.max_age == @drafter.max_age
  }

  @attempts_left -= 1
  var trips = @current
  if not change.make(@drafter, edit trips, edit @rng) { return none }
  if trips.size > max_new_loads(@drafter.job()) { return none }

  reassign(@drafter, edit trips)
  lineup = @drafter.lineup(trips)
  solution = lineup.solve(limits)
  extra_attempts = solution.passes / passes_per_attempt
  @attempts_left = max(@attempts_left - extra_attempts, 0)
  if solution.loads is none { return none }
  Step { trips, lineup, cost: 1 + extra_attempts }
}

// The step is the best so far. Measuring its gain took as long as making it this many times.
pub fn Walk.keep_gain(edit self, take step: Step, times: u8) {
  proved require @drafter.accepts(step.trips)
  claim never panics
  claim @drafter == old @drafter and @attempts_left <= old @attempts_left

  @attempts_left = max(@attempts_left - Int(times) * step.cost, 0)
  @best = step.trips
  @current = step.trips
}

// The step gains nothing, so it's the best only if it takes fewer loads.
pub fn Walk.keep_tie(edit self, take step: Step) {
  proved require @drafter.accepts(step.trips)
  claim never panics
  claim @drafter == old @drafter and @attempts_left == old @attempts_left

  if step.trips.size < @best.size { @best = step.trips }
  if step.trips.size <= @best.size + spare_loads { @current = step.trips }
}

// The best draft that was found. The walk also wanders in layers that weren't in trouble, so each
// layer is put back as it first was, if the limits can be met without its changes.
pub fn Walk.finish(self, limits: Limits) -> List<Trip> {
  proved require @drafter.can_time_to(limits)
  claim never panics except [Time.plus, Time.minus]
  claim @drafter.accepts(result)

  job = @drafter.job()
  var trips = @best
  for layer in 0..job.layers.size {
    (from, to) = layer_range(trips, layer)
    (first_from, first_to) = layer_range(@first, layer)
    if trips[from..to] == @first[first_from..first_to] { continue }

    var undone = trips[..from] + @first[first_from..first_to] + trips[to..]
    if undone.size > max_new_loads(job) { continue }

    proof drafts.layer_replaced(
      job, trips, from, to, @first, first_from, first_to, @drafter.max_age, layer,
    )
    reassign(@drafter, edit undone)
    if @drafter.lineup(undone).fits(limits) { trips = undone }
  }

  trips
}
