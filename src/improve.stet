// Reworks a draft that can't be covered in time, by trying small changes at random and keeping
// those that are no worse. The seed is fixed, so a job always gets the same answer.
import random { Rng }
import ./bisect
import ./board { Time, Trip, useful_points }
import ./dispatch { Drafter, Rule, max_loads, max_new_loads }
import ./drafts {
  has_no_load_over, has_same_loads, is_allowed, is_in_layer_order, is_layer_range,
  is_start_of_draft,
}
import ./job { Job, Volume }
import ./split { LoadRange }
import ./timing { Limits, Lineup }
import ./verdict { Verdict }

type CoverTime = Int where it >= 0

// How well a sequence of trips does. Every layer can be covered in `worst` seconds, and those below
// `stuck` in a second less. Without `stuck`, mending one of several equally bad layers wouldn't
// count as progress.
data Score { worst: CoverTime, stuck: Size }

fn Score.limits(self, job: Job, max_age: Int) -> Limits {
  max_uncovered =
    List.filled_by(job.layers.size - 1, layer => if layer < @stuck { @worst - 1 } else { @worst })

  Limits { max_age, max_uncovered }
}

fn Score.is_met(self, lineup: Lineup) -> Bool { lineup.fits(@limits(lineup.job, lineup.max_age)) }

fn measure(lineup: Lineup) -> Score {
  proved require lineup.job.layers.size > 1
  claim never panics except [Time.plus, Time.minus]
  claim result.stuck + 1 < lineup.job.layers.size

  worst = lineup.least_uncovered()
  too_far =
    bisect.least(0, lineup.job.layers.size - 1, stuck => not Score { worst, stuck }.is_met(lineup))

  Score { worst, stuck: too_far - 1 }
}

// How much to search, in units of about one look at one truck. The default takes a second or so.
pub const default_effort = 400_000_000

const max_attempts = 200_000
const effort_to_time_a_trip = 40
const attempts_per_measure = 20
const passes_per_attempt = 8

// A change that gains nothing may add this many loads, in case the next change does gain.
const spare_loads = 2

// Stops as soon as the job's cover limit is met. The limit has no other say in what's tried, so a
// rerun with the limit raised by the reported overrun is sure to succeed.
pub fn improve(drafter: Drafter, draft: [Trip], effort: Int) -> List<Trip> {
  require drafter.job().layers.size > 1, draft.size > 0
  proved require drafter.accepts(draft)
  claim never panics except [Time.plus, Time.minus]
  claim drafter.accepts(result)

  job = drafter.job()
  var attempts_left = attempts_for(job, draft, effort)
  var best = copy draft, current = copy draft, score = measure(drafter.lineup(draft))
  var rng = random.new(1)
  while attempts_left > 0 and score.worst > job.max_uncovered {
    // Whatever is tried, only whole drafts are kept.
    invariant drafter.accepts(best) and drafter.accepts(current)

    attempts_left -= 1
    var changed = current
    layer = choose_layer(job, score.stuck, edit rng)
    if not change(drafter, edit changed, layer, edit rng) { continue }
    if changed.size > max_new_loads(job) { continue }

    reassign(drafter, edit changed)
    lineup = drafter.lineup(changed)
    solution = lineup.solve(score.limits(job, drafter.max_age))
    extra_attempts = Int(solution.passes) / passes_per_attempt
    attempts_left -= extra_attempts
    if solution.loads is none { continue }
    if Score { ..score, stuck: score.stuck + 1 }.is_met(lineup) {
      score = measure(lineup)
      attempts_left -= attempts_per_measure * (1 + extra_attempts)
      best = changed
    } else if changed.size < best.size {
      best = changed
    }

    if changed.size <= best.size + spare_loads { current = changed }
  }

  undo_needless_changes(
    drafter,
    draft,
    best,
    Limits(job, drafter.max_age, max(score.worst, job.max_uncovered)),
  )
}

fn attempts_for(job: Job, draft: [Trip], effort: Int) -> Int {
  proved require draft.size > 0

  trip_cost = effort_to_time_a_trip + job.trucks.size + useful_points(job)
  min(effort / trip_cost / (job.sent.size + draft.size), max_attempts)
}

// With fewer attempts than this for each failing layer, little is saved for the time that it takes.
const least_attempts_per_layer = 5

// `improve` lets every layer be as late as the worst. This goes on from its draft, which `verdict`
// has timed, and brings the others toward the cover limit without making any layer later.
//
// It leaves the worst overrun as it is. A rerun with the limit raised by a smaller one might not
// find these loads again.
pub fn spare_other_layers(
  drafter: Drafter,
  verdict: Verdict,
  draft: [Trip],
  effort: Int,
) -> List<Trip> {
  proved require verdict.job == drafter.job(), drafter.accepts(draft)
  claim never panics except [Time.plus, Time.minus]
  claim drafter.accepts(result)

  if draft.is_empty() { return [] }

  job = drafter.job()
  var failing = verdict.open_cold_layers(), limits = Limits(job, drafter.max_age, job.max_uncovered)
  for overrun in failing {
    limits.max_uncovered[overrun.index] = job.max_uncovered + overrun.seconds
  }

  lost = failing.remove(failing.find_max_by(overrun => overrun.seconds) else return copy draft)
  worst = limits.max_uncovered[lost.index]

  var attempts_left = attempts_for(job, draft, effort) / 2
  if attempts_left < failing.size * least_attempts_per_layer { return copy draft }

  var best = copy draft, current = copy draft, rng = random.new(1)
  while attempts_left > 0 and not failing.is_empty() {
    // Whatever is tried, only whole drafts are kept.
    invariant drafter.accepts(best) and drafter.accepts(current)
    invariant every overrun in failing { overrun.index + 1 < job.layers.size }

    attempts_left -= 1
    chosen = rng.below(failing.size)
    layer = failing[chosen].index
    var changed = current
    is_changed = if rng.below(8) == 0 {
      redraft_around(drafter, edit changed, layer, edit rng)
    } else {
      change(drafter, edit changed, choose_layer(job, layer, edit rng), edit rng)
    }

    if not is_changed or changed.size > max_new_loads(job) { continue }

    reassign(drafter, edit changed)
    lineup = drafter.lineup(changed)
    solution = lineup.solve(limits)
    extra_attempts = Int(solution.passes) / passes_per_attempt
    attempts_left -= extra_attempts
    if solution.loads is none or lineup.fits_inside(drafter.max_age, worst - 1) { continue }
    if tighten(lineup, edit limits, layer) {
      attempts_left -= attempts_per_measure / 2 * (1 + extra_attempts)
      if limits.max_uncovered[layer] == job.max_uncovered { _ = failing.remove(chosen) }
      best = changed
    } else if changed.size < best.size {
      best = changed
    }

    if changed.size <= best.size + spare_loads { current = changed }
  }

  undo_needless_changes(drafter, draft, best, limits)
}

// Gives the layer the least limit that it can meet, down to the job's. Returns whether that's less
// than it had.
fn tighten(lineup: Lineup, edit limits: Limits, layer: Size) -> Bool {
  proved require limits.max_age == lineup.max_age
  proved require layer < limits.max_uncovered.size == lineup.job.layers.size - 1
  claim never panics except [Time.plus, Time.minus]
  claim limits.max_age == lineup.max_age and limits.max_uncovered.size == lineup.job.layers.size - 1

  had = limits.max_uncovered[layer]
  if had <= lineup.job.max_uncovered { return false }
  if not lineup.fits(limits.for_layers(layer, layer + 1, had - 1)) { return false }

  least = bisect.least(
    lineup.job.max_uncovered,
    had - 1,
    limit => lineup.fits(limits.for_layers(layer, layer + 1, limit)),
  )

  limits.max_uncovered[layer] = least
  true
}

// Drafts a run of layers afresh by any rule, since the one that suited the worst layer may not suit
// them. The run includes the layer that covers this one.
fn redraft_around(drafter: Drafter, edit trips: List<Trip>, layer: Size, edit rng: Rng) -> Bool {
  proved require layer + 1 < drafter.job().layers.size, drafter.accepts(trips)
  claim never panics except [Time.plus, Time.minus]
  claim drafter.allows(trips)

  job = drafter.job()
  (kept, _) = layer_range(trips, rng.between(0, layer + 1))
  last_layer = rng.between(layer + 1, job.layers.size - 1)
  rules = dispatch.rules(job)
  rule = rules[rng.below(rules.size)]
  trips = redrafted(drafter, trips, trips[..kept], last_layer, rule) else return false
  true
}

// The rule goes on from `start` until `last_layer` is full, and the layers above keep their trips.
fn redrafted(
  drafter: Drafter,
  trips: [Trip],
  start: [Trip],
  last_layer: Size,
  rule: Rule,
) -> List<Trip>? {
  proved require last_layer < drafter.job().layers.size, drafter.allows(trips)
  proved require is_start_of_draft(drafter.job(), start, drafter.max_age)
  proved require has_no_load_over(start, drafter.max_load)
  claim never panics except [Time.plus, Time.minus]
  claim if result is some(all) { drafter.allows(all) }

  job = drafter.job()
  lower = try drafter.complete(start, last_layer, rule)
  (_, rest) = layer_range(trips, last_layer)

  // Each part has whole layers, so together they're a draft.
  proof drafts.joined_at_layer(
    job,
    lower,
    trips,
    drafter.max_age,
    last_layer + 1,
    rest,
    job.layers.size,
  )
  lower + trips[rest..]
}

// The search also wanders in layers that weren't in trouble. This puts each layer back as it was
// drafted, if the limits can be met without its changes.
fn undo_needless_changes(
  drafter: Drafter,
  draft: [Trip],
  improved: [Trip],
  limits: Limits,
) -> List<Trip> {
  proved require drafter.accepts(draft), drafter.accepts(improved)
  proved require limits.max_age == drafter.max_age
  proved require limits.max_uncovered.size == drafter.job().layers.size - 1
  claim never panics except [Time.plus, Time.minus]
  claim drafter.accepts(result)

  job = drafter.job()
  var trips = copy improved
  for layer in 0..job.layers.size {
    (from, to) = layer_range(trips, layer)
    (draft_from, draft_to) = layer_range(draft, layer)
    if trips[from..to] == draft[draft_from..draft_to] { continue }

    var undone = trips[..from] + draft[draft_from..draft_to] + trips[to..]
    if undone.size > max_new_loads(job) { continue }

    proof drafts.layer_replaced(
      job, trips, from, to, draft, draft_from, draft_to, limits.max_age, layer,
    )
    reassign(drafter, edit undone)
    if drafter.lineup(undone).fits(limits) { trips = undone }
  }

  trips
}

// Where a layer's trips begin, and where the next layer's do.
fn layer_range(trips: [Trip], layer: Size) -> (Size, Size) {
  proved require is_in_layer_order(trips)
  claim is_layer_range(trips, layer, result.0, result.1)

  (
    trips.partition_point(trip => trip.layer < layer),
    trips.partition_point(trip => trip.layer <= layer),
  )
}

// Mostly the layer that's stuck or the one that covers it, but any can tie up their trucks.
fn choose_layer(job: Job, stuck: Size, edit rng: Rng) -> Size {
  proved require stuck + 1 < job.layers.size
  claim never panics
  claim result < job.layers.size

  if rng.below(4) > 0 { stuck + rng.below(2) } else { rng.below(job.layers.size) }
}

type Change = move_volume | add_load | change_truck | swap_loads | redraft

// Changes a layer's trips, keeping every volume. Returns false if the change that it drew can't be
// made, and then leaves the trips as they were.
fn change(drafter: Drafter, edit trips: List<Trip>, layer: Size, edit rng: Rng) -> Bool {
  proved require layer < drafter.job().layers.size, drafter.accepts(trips)
  claim never panics except [Time.plus, Time.minus]
  claim drafter.allows(trips)
  claim result or trips == old trips

  job = drafter.job()
  (first, end) = layer_range(trips, layer)
  if first == end { return false }  // The whole layer has been sent.
  from = rng.between(first, end - 1)
  to = rng.between(first, end - 1)
  truck = rng.below(job.trucks.size)
  truck_room = min(job.trucks[truck].room(), drafter.max_load)
  volume = trips[from].volume

  // Without a floor, the search sends trucks out with a bucketful to gain a second.
  smallest = max(drafter.max_load.ceil_div(10), job.min_load)

  match Change.all[rng.below(Change.all.size)] {
    :move_volume => {
      room = min(job.trucks[trips[to].truck].capacity, drafter.max_load) - trips[to].volume
      if from == to or room == 0 { return false }
      moved = choose_amount(min(room, volume), edit rng)
      if 0 < volume - moved < smallest { return false }
      trips[to].volume += moved
      if moved == volume { _ = trips.remove(from) } else { trips[from].volume -= moved }
    }
    :add_load => {
      most = min(truck_room, volume - smallest)
      if most < smallest { return false }
      moved = rng.between(smallest, most)
      trips[from].volume -= moved
      trips.insert(to + rng.below(2), Trip { ..trips[from], volume: moved, truck })
    }
    :change_truck => {
      is_same_size = job.trucks[truck].capacity == job.trucks[trips[from].truck].capacity
      if is_same_size or volume > truck_room { return false }
      trips[from].truck = truck
    }
    :swap_loads => {
      if from == to { return false }
      trips.swap(from, to)
    }
    // Sends another truck, and drafts afresh from there. Some gains need that many changes at once.
    :redraft => {
      if truck_room == 0 { return false }
      left = total_volume(trips[from..end])
      proof drafts.range_volume(trips, layer, first, end, from)
      prove job.min_load <= volume <= left <= job.lacking()[layer]
      range = LoadRange { least: job.min_load, most: drafter.max_load }
      carried = range.largest_load(left, truck_room) else return false
      start = trips[..from] + [Trip { ..trips[from], volume: carried, truck }]
      proof drafts.restarted(job, trips, drafter.max_age, from, start[from])
      last_layer = min(layer + rng.below(3), job.layers.size - 1)
      rules = dispatch.rules(job).filter(each_rule => each_rule.priority is :largest)
      rule = rules[rng.below(rules.size)]
      trips = redrafted(drafter, trips, start, last_layer, rule) else return false
    }
  }

  true
}

fn total_volume(trips: [Trip]) -> Int {
  proved require trips.size <= max_loads
  claim never panics
  claim result == trips.sum(trip => Int(trip.volume))

  trips.sum(trip => Int(trip.volume))
}

// From 1 to `most`: all of it, a large part or a small part.
fn choose_amount(most: Volume, edit rng: Rng) -> Int {
  claim never panics
  claim 1 <= result <= most

  match rng.below(3) {
    0 => most
    1 => rng.between(1, most)
    else => rng.between(1, most.ceil_div(10))
  }
}

// A change upsets the trucks' rotation. This gives each trip the first free point, and the first
// truck back among those of the size that it had.
fn reassign(drafter: Drafter, edit trips: [Trip]) {
  proved require drafter.allows(trips)
  claim never panics except [Time.plus, Time.minus]
  claim drafter.allows(trips) and has_same_loads(trips, old trips)

  job = drafter.job()
  var board = drafter.outset.board(drafter.max_age)
  for at, edit trip in trips {
    invariant every later in at..trips.size { board.layer <= trips[later].layer }
    invariant every each in trips { is_allowed(job, each, drafter.max_age) }

    capacity = job.trucks[trip.truck].capacity
    for index, truck in job.trucks {
      is_sooner = (board.back_at(index), index) < (board.back_at(trip.truck), Int(trip.truck))
      if truck.room() == capacity and is_sooner { trip.truck = index }
    }

    trip.point = board.first_free_point()
    _ = board.send(job, trip)
  }
}
