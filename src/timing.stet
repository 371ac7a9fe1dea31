// Finds times for a given sequence of trips. This part of the search is exact: if any times let
// those trips meet the limits, in that order, it finds some.
//
// Pouring as early as possible isn't enough. A layer's clock starts with its first concrete, so it
// can pay to hold that back until more trucks have come round.
part proofs/timing

import ./bisect
import ./board { Board, Outset, Slack, Time, Trip }
import ./drafts { has_no_delay, is_draft, is_lineup, is_timing_of }
import ./job { Job, is_settled }
import ./margins { has_open_layer }
import ./record { is_consistent }
import ./timetable { Load }
import ./verdict { is_covered_in }

// What the search is aiming for, which may be tighter or looser than the job's own limits.
pub data Limits {
  max_age: Int,
  max_uncovered: List<Int>,  // For each layer but the top one.
}

pub fn Limits.new(job: Job, max_age: Int, max_uncovered: Int) -> Limits {
  Limits { max_age, max_uncovered: List.filled(job.layers.size - 1, max_uncovered) }
}

// Changes the limit of the layers from `first` up to, but not including, `end`.
pub fn Limits.for_layers(self, first: Size, end: Size, max_uncovered: Int) -> Limits {
  var changed = self
  for layer in first..end { changed.max_uncovered[layer] = max_uncovered }
  changed
}

// What's settled needn't meet the limits, since no times could help it.
pub spec fn meets(job: Job, trips: [Trip], loads: [Load], limits: Limits) -> Bool {
  are_kept_fresh(job, trips, loads, limits.max_age) and every below in loads {
    every above in loads {
      if above.layer == below.layer + 1
          and below.layer < limits.max_uncovered.size
          and not is_settled(job, below.layer) {
        above.unload_end - below.unload_start <= limits.max_uncovered[below.layer]
      }
    }
  }
}

// A load on its way may go over the limit only if no times would have it empty any sooner.
pub spec fn are_kept_fresh(job: Job, trips: [Trip], loads: [Load], max_age: Int) -> Bool {
  every at, load in loads {
    load.status is :placed
      or load.unload_end - load.batch_start <= max_age
      or (load.status is :on_its_way and is_soonest(job, trips, at, load.unload_end))
  }
}

pub spec fn is_soonest(job: Job, trips: [Trip], at: Int, end: Int) -> Bool {
  opaque
  every other: List<Load> {
    if is_timing_of(job, trips, other) { 0 <= at < other.size and end <= other[at].unload_end }
  }
}

// Some times for the trips meet the limits.
pub spec fn can_meet(job: Job, trips: [Trip], limits: Limits) -> Bool {
  any loads: List<Load> {
    is_timing_of(job, trips, loads) and meets(job, trips, loads, limits)
  }
}

// The same, with one limit for every layer.
pub spec fn can_stay_inside(job: Job, trips: [Trip], max_age: Int, max_uncovered: Int) -> Bool {
  opaque
  any loads: List<Load> {
    is_timing_of(job, trips, loads)
      and are_kept_fresh(job, trips, loads, max_age)
      and is_covered_in(job, loads, max_uncovered)
  }
}

// The sent loads and then a draft that's proved to be whole, with no new load that has to get older
// than `max_age`. Nothing else can be timed.
pub type Lineup {
  pub readonly job: read Job,
  pub readonly trips: List<Trip>,
  pub readonly max_age: Int,
}
  claim is_lineup(@job, @trips, @max_age)

pub fn Lineup.new(outset: Outset, draft: [Trip], max_age: Int) -> Lineup {
  from outset
  proved require is_draft(outset.job, draft, max_age)
  claim never panics
  claim result.job == outset.job and result.max_age == max_age
  claim result.trips == outset.sent + draft

  proof drafts.draft_follows_sent(outset.job, outset.sent, draft, max_age)

  // The search times very many drafts, and a copy is quicker than a join.
  trips = if outset.sent.is_empty() { copy draft } else { outset.sent + draft }
  Lineup { job: outset.job, trips, max_age }
}

// The same trips, with a higher limit on their age.
pub fn Lineup.allowing(self, max_age: Int) -> Lineup {
  proved require max_age >= @max_age

  Lineup { job: @job, trips: @trips, max_age }
}

// No load on its way gets older than `age`.
pub spec fn arrive_within(loads: [Load], age: Int) -> Bool {
  every load in loads {
    load.status is not :on_its_way or load.unload_end - load.batch_start <= age
  }
}

// The least limit, from `max_age` up, that all the loads on their way can meet.
pub fn Lineup.least_age_limit(self) -> Int {
  claim never panics except [Time.plus, Time.minus]
  claim result >= @max_age
  claim any loads: List<Load> {
    is_timing_of(@job, @trips, loads) and arrive_within(loads, result)
  }

  claim result == @max_age or every loads: List<Load> {
    not (is_timing_of(@job, @trips, loads) and arrive_within(loads, result - 1))
  }

  unheld = send_all(@job, @trips, @max_age, List.filled(@job.layers.size, Time {}))
  proof unheld_loads_are_soonest(@job, @trips, List.filled(@job.layers.size, Time {}), unheld.loads)
  var oldest = @max_age
  for at, load in unheld.loads {
    invariant oldest >= @max_age and arrive_within(unheld.loads[..at], oldest)
    invariant oldest == @max_age or not arrive_within(unheld.loads, oldest - 1)

    if load.status is :on_its_way { oldest = max(oldest, load.age()) }
  }

  oldest
}

pub fn Lineup.fits(self, limits: Limits) -> Bool {
  require limits.max_age >= @max_age, limits.max_uncovered.size == @job.layers.size - 1
  claim never panics except [Time.plus, Time.minus]
  claim result == can_meet(@job, @trips, limits)

  @earliest(limits) is not none
}

// The same, with one limit for every layer.
pub fn Lineup.fits_inside(self, max_age: Int, max_uncovered: Int) -> Bool {
  require max_age >= @max_age
  claim never panics except [Time.plus, Time.minus]
  claim result == can_stay_inside(@job, @trips, max_age, max_uncovered)

  @fits(Limits(@job, max_age, max_uncovered))
}

// Like `fits`, for a caller that has to limit its work. It adds the passes that it took.
pub fn Lineup.fits_counting(self, limits: Limits, edit passes: u32) -> Bool {
  require limits.max_age >= @max_age, limits.max_uncovered.size == @job.layers.size - 1
  claim never panics except [Time.plus, Time.minus]
  claim result == can_meet(@job, @trips, limits)

  solution = @solve(limits)
  passes = passes.saturating_add(solution.passes)
  solution.loads is not none
}

// Takes limits that the trips can meet, and gives the layer the least that they still can, down to
// the job's. It also returns how many passes that took.
pub fn Lineup.tightened(self, limits: Limits, layer: Size) -> (Limits, u32) {
  proved require limits.max_age >= @max_age
  proved require layer < limits.max_uncovered.size == @job.layers.size - 1
  claim never panics except [Time.plus, Time.minus]
  claim result.0.max_age == limits.max_age and result.0.max_uncovered.size == @job.layers.size - 1
  claim every at, limit in result.0.max_uncovered {
    limit >= min(limits.max_uncovered[at], @job.max_uncovered)
  }

  had = limits.max_uncovered[layer]
  var passes = u32(0)
  least = bisect.least(
    min(@job.max_uncovered, had),
    had,
    limit => @fits_counting(limits.for_layers(layer, layer + 1, limit), edit passes),
  )

  (limits.for_layers(layer, layer + 1, least), passes)
}

// The tightest limit on being uncovered that these trips can meet for every layer.
pub fn Lineup.least_uncovered(self) -> Int {
  claim never panics except [Time.plus, Time.minus]
  claim result >= 0 and can_stay_inside(@job, @trips, @max_age, result)
  claim result == 0 or not can_stay_inside(@job, @trips, @max_age, result - 1)

  // Without any holds, no layer is uncovered for longer than the whole pour takes.
  proof record.is_sent_from_the_bottom_up(@job)
  unheld = send_all(@job, @trips, @max_age, List.filled(@job.layers.size, Time {}))
  end = unheld.ends[@job.layers.size - 1].at
  proof unheld_loads_are_soonest(@job, @trips, List.filled(@job.layers.size, Time {}), unheld.loads)
  prove are_kept_fresh(@job, @trips, unheld.loads, @max_age)
  prove is_covered_in(@job, unheld.loads, end)
  bisect.least(0, end, limit => @fits_inside(@max_age, limit))
}

// The earliest times that meet the limits, or none if no times do.
pub fn Lineup.earliest(self, limits: Limits) -> List<Load>? { @solve(limits).loads }

// Each pass times every trip. A few are usually enough, but where each layer's hold delays the
// next, it takes one for each layer.
pub data Solution { loads: List<Load>?, passes: u32 }

// Like `earliest`, and says how much work it took.
pub fn Lineup.solve(self, limits: Limits) -> Solution {
  require limits.max_age >= @max_age, limits.max_uncovered.size == @job.layers.size - 1
  claim terminates
  claim never panics except [Time.plus, Time.minus]
  claim if result.loads is none { not can_meet(@job, @trips, limits) }
  claim if result.loads is some(loads) {
    is_timing_of(@job, @trips, loads)
      and meets(@job, @trips, loads, limits)
      and every load in loads { has_no_delay(@job, load) }
  }

  var holds = List.filled(@job.layers.size, Time {})
  var pass = send_all(@job, @trips, limits.max_age, holds), passes = u32(1)
  settled = @job.settled_layers()
  soonest = pass.loads[..@job.sent.size].map(load => load.unload_end)
  proof unheld_loads_are_soonest(@job, @trips, holds, pass.loads)
  spec unheld = pass.loads
  spec step = longest_step(unheld, limits.max_uncovered)
  spec var round = 1, raised_in = holds.map(_ => 0)
  loop {
    // Each pass is a timing that keeps the holds and the age limit, so only a cover can be late.
    invariant is_pass_of(@job, @trips, limits.max_age, holds, pass)
    invariant are_kept_fresh(@job, @trips, pass.loads, limits.max_age)

    // No hold is later than it has to be, so a cycle shows that there are no times.
    invariant is_needed_by_every_timing(@job, @trips, limits, holds, raised_in)

    // The holds only rise, and stay under a ceiling for as long as they have no cycle.
    invariant rises_in_steps(holds, step)
    invariant holds.sum(hold => hold.at) <= holds.size * ceiling(holds.size, step)
    decreases holds.size * ceiling(holds.size, step) - holds.sum(hold => hold.at)

    spec before = holds
    if not raise_holds(edit holds, pass, limits.max_uncovered, settled) {
      return Solution { loads: take pass.loads, passes }
    }

    proof still_rises_in_steps(unheld, before, holds, pass.ends, limits.max_uncovered)
    proof raised_holds_are_needed(@job, @trips, limits, before, holds, pass, raised_in, round)
    spec raised_in = with_round(raised_in, round, before, holds)
    spec round += 1
    if has_cycle(holds) {
      proof a_cycle_rules_out_every_timing(@job, @trips, limits, holds, raised_in)
      return Solution { loads: none, passes }
    }

    // The holds never come down again, so one that the record rules out ends the search too.
    if holds_back_placed_load(@job, holds) {
      proof every_timing_keeps_needed_holds(@job, @trips, limits, holds, raised_in)
      return Solution { loads: none, passes }
    }

    proof ranked_holds_have_a_ceiling(holds, step)
    pass = send_all(@job, @trips, limits.max_age, holds)
    passes = passes.saturating_add(1)
    if spoils_sent_load(pass.loads, soonest, limits.max_age) {
      proof every_timing_keeps_needed_holds(@job, @trips, limits, holds, raised_in)
      proof a_spoiled_load_rules_out_every_timing(@job, @trips, limits, holds, pass.loads, unheld)
      return Solution { loads: none, passes }
    }
  }
}

fn holds_back_placed_load(job: Job, holds: [Time]) -> Bool {
  proved require is_consistent(job), holds.size == job.layers.size
  claim never panics
  claim result == not spares_placed_loads(job, holds)

  job.sent.any(sent => sent.progress is :placed(placed) and placed.unload < holds[sent.layer].at)
}

// Whether a sent load is too old, and is empty later than its `soonest` time. Unlike a new load, it
// can't be batched later instead.
fn spoils_sent_load(loads: [Load], soonest: [Int], max_age: Int) -> Bool {
  proved require soonest.size <= loads.size,
    every load in loads { 0 <= load.batch_start < load.unload_end }
  claim never panics
  claim result == any at, end in soonest {
    loads[at].unload_end > max(end, loads[at].batch_start + max_age)
  }

  for at, end in soonest {
    if loads[at].unload_end > end and loads[at].age() > max_age { return true }
  }

  false
}

// Times for the trips, with when each layer gets its first concrete and when it's finished.
data Pass { loads: List<Load>, starts: List<Int>, ends: List<Time> }

fn Pass.add(edit self, load: Load, layer_end: Time) {
  @starts[load.layer] = min(@starts[load.layer], load.unload_start)
  @ends[load.layer] = layer_end
  @loads.push(load)
}

// Sends each trip out as early as it can go, but starts no layer before its hold.
fn send_all(job: Job, trips: [Trip], max_age: Int, holds: [Time]) -> Pass {
  proved require is_lineup(job, trips, max_age), spares_placed_loads(job, holds)
  claim never panics except [Time.plus, Time.minus]
  claim is_pass_of(job, trips, max_age, holds, result)

  proof record.is_sent_from_the_bottom_up(job)
  var board = Board(job, max_age)
  var pass = Pass {
    loads: [],
    starts: List.filled(job.layers.size, Int.max_value()),
    ends: List.filled(job.layers.size, Time {}),
  }

  pass.loads.reserve(trips.size)
  for at in 0..job.sent.size {
    invariant pass.loads.size == at and is_partial_pass(job, trips, max_age, holds, board, pass)
    invariant every rival: Rival {
      if keeps_holds(job, trips, holds, rival) { is_level_with(rival, trips, board, pass) }
    }

    invariant are_soonest_after(job, trips, holds, pass.loads, at)

    load = board.receive(job, at, trips[at], holds[trips[at].layer].at)
    pass.add(load, board.layer_end)
  }

  for at in job.sent.size..trips.size {
    invariant pass.loads.size == at and is_partial_pass(job, trips, max_age, holds, board, pass)
    invariant every rival: Rival {
      if is_rival(job, trips, max_age, holds, rival) { is_level_with(rival, trips, board, pass) }
    }

    load = board.send(job, trips[at], holds[trips[at].layer].at)
    pass.add(load, board.layer_end)
  }

  pass
}

// Holds back each layer that lay uncovered for too long in the pass, by as much as it was over,
// unless it's settled. Returns whether there were any.
fn raise_holds(edit holds: [Time], pass: Pass, max_uncovered: [Int], settled: Set<Int>) -> Bool {
  proved require holds.size == pass.starts.size == pass.ends.size == max_uncovered.size + 1
  proved require every layer, hold in holds { hold.at <= pass.starts[layer] }
  claim result or every layer, limit in max_uncovered {
    settled.has(layer) or pass.ends[layer + 1].at - pass.starts[layer] <= limit
  }

  claim is_raised_from(old holds, holds, pass.ends, max_uncovered)
  claim every layer, hold in holds {
    if settled.has(layer) { hold == (old holds)[layer] }
  }

  claim if result {
    holds.sum(hold => hold.at) > (old holds).sum(hold => hold.at)
  }

  var is_raised = false
  for layer, limit in max_uncovered {
    needed = pass.ends[layer + 1].minus(limit)
    if needed.at > pass.starts[layer] and not settled.has(layer) {
      holds[layer] = needed
      is_raised = true
    }
  }

  is_raised
}

// Whether some layer's hold is caused, through others, by itself. Holding it for longer would then
// only delay its cover by as much again, forever.
fn has_cycle(holds: [Time]) -> Bool {
  proved require every hold in holds {
    if hold.held_by is some(cause) { cause < holds.size }
  }

  claim terminates
  claim if result {
    any members: List<Bool> { is_cycle(holds, members) }
  }

  claim result or any ranking: Ranking { is_ranking(holds, ranking) }

  // Each walk ranks its layers above those of the walks before it, and in falling order.
  spec var ranks = holds.map(_ => 0)
  var reached_from: List<Int?> = List.filled(holds.size, none)
  for first in 0..holds.size {
    invariant has_walked_up_to(holds, reached_from, ranks, first)

    spec floor = first * (holds.size + 1)
    spec earlier = reached_from
    var layer = first
    while reached_from[layer] is none {
      invariant is_mid_walk(holds, earlier, reached_from, ranks, first, layer)
      decreases unreached(reached_from)

      spec ranks = ranks.with_item_at(layer, floor + unreached(reached_from))
      reached_from[layer] = first
      layer = holds[layer].held_by else break
      if reached_from[layer] == first {
        prove is_cycle(holds, reached_from.map(walk => walk == first))
        return true
      }
    }
  }

  false
}

// Batches each new load as late as its unloading allows, so that trucks wait empty at the plant and
// not full on site. A line remains only where the plant has to work ahead.
pub fn batch_just_in_time(edit loads: [Load]) {
  proved require is_batched_in_turn(loads)
  claim is_batched_in_turn(loads) and is_batched_later(old loads, loads)
  claim waits_only_for_plant(loads)
  claim never panics

  for index in reverse 0..loads.size {
    if loads[index].status is not :new { continue }
    var delay = loads[index].unload_start - loads[index].arrival
    if loads.get(index + 1) is some(next) {
      delay = min(delay, next.batch_start - loads[index].batch_end)
    }

    edit load = loads[index]
    load.batch_start += delay
    load.batch_end += delay
    load.arrival += delay
  }
}

// A new load stands in line only if the plant needed the very next second for the next load. So the
// last load never does.
pub spec fn waits_only_for_plant(loads: [Load]) -> Bool {
  every index in 0..loads.size { is_batched_late(loads, index) }
}

spec fn is_batched_late(loads: [Load], index: Int) -> Bool {
  require 0 <= index < loads.size

  loads[index].status is not :new
    or loads[index].arrival == loads[index].unload_start
    or (index + 1 < loads.size and loads[index].batch_end == loads[index + 1].batch_start)
}
