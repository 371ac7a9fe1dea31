// Why the rounds of `Lineup.solve` come to an end, and why it's right to give up at a cycle.
//
// Each round raises a hold. A hold is never more than one step above the hold that caused it, so
// unless they cause each other in a cycle, none can rise above a ceiling.
//
// Any times that meet the limits start each layer some slack after its hold. A layer has at least
// the slack of the one that caused its hold, and if it has no more, it was raised in a later round.
// That can't be so all the way round a cycle.
part of timing

// What `send_all` returns for these holds.
spec fn is_pass_of(job: Job, trips: [Trip], max_age: Int, holds: [Time], pass: Pass) -> Bool {
  is_timing_of(job, trips, pass.loads)
    and pass.starts.size == pass.ends.size == holds.size == job.layers.size
    and (every load in pass.loads { is_counted(job, max_age, pass.starts, pass.ends, load) })
    and (every layer, end in pass.ends {
      end.is_for(job) and pass.starts[layer] >= holds[layer].at
    })
    and are_soonest_after(job, trips, holds, pass.loads, job.sent.size)
    // No other timing can finish a layer sooner.
    and every rival: Rival {
      if is_rival(job, trips, max_age, holds, rival) {
        every layer, end in pass.ends { ends_no_sooner(rival, layer, end) }
      }
    }
}

spec fn starts_after(loads: [Load], holds: [Time]) -> Bool {
  every load in loads {
    load.layer < holds.size and holds[load.layer].at <= load.unload_start
  }
}

// No timing that keeps the holds has any of the first `count` loads empty sooner.
spec fn are_soonest_after(
  job: Job,
  trips: [Trip],
  holds: [Time],
  loads: [Load],
  count: Int,
) -> Bool {
  count <= loads.size and count <= trips.size and every rival: Rival {
    if keeps_holds(job, trips, holds, rival) and rival.slack.by_layer.size == 0 {
      every at in 0..count { loads[at].unload_end <= rival.loads[at].unload_end }
    }
  }
}

spec fn without_slack(loads: [Load]) -> Rival { Rival { loads, slack: Slack { by_layer: [] } } }

proof fn unheld_loads_are_soonest(job: Job, trips: [Trip], holds: [Time], loads: [Load]) {
  require is_timing_of(job, trips, loads), every load in loads { load.layer < holds.size }
  require (every hold in holds { hold.at == 0 }),
    are_soonest_after(job, trips, holds, loads, job.sent.size)
  claim every at in 0..job.sent.size { is_soonest(job, trips, at, loads[at].unload_end) }

  prove every other: List<Load> {
    if is_timing_of(job, trips, other) { keeps_holds(job, trips, holds, without_slack(other)) }
  }
}

proof fn every_timing_keeps_needed_holds(
  job: Job,
  trips: [Trip],
  limits: Limits,
  holds: [Time],
  raised_in: [Int],
) {
  require is_needed_by_every_timing(job, trips, limits, holds, raised_in)
  require every trip in trips { trip.layer < holds.size }
  claim every loads: List<Load> {
    if is_timing_of(job, trips, loads) and meets(job, trips, loads, limits) {
      starts_after(loads, holds)
    }
  }
}

proof fn a_spoiled_load_rules_out_every_timing(
  job: Job,
  trips: [Trip],
  limits: Limits,
  holds: [Time],
  held: [Load],
  unheld: List<Load>,
) {
  require is_timing_of(job, trips, held), is_timing_of(job, trips, unheld)
  require are_soonest_after(job, trips, holds, held, job.sent.size)
  require any at in 0..job.sent.size {
    held[at].unload_end > max(unheld[at].unload_end, held[at].batch_start + limits.max_age)
  }

  require every loads: List<Load> {
    if is_timing_of(job, trips, loads) and meets(job, trips, loads, limits) {
      starts_after(loads, holds)
    }
  }

  claim not can_meet(job, trips, limits)

  prove every loads: List<Load> {
    if is_timing_of(job, trips, loads) and starts_after(loads, holds) {
      not are_kept_fresh(job, trips, loads, limits.max_age)
    }
  } by {
    prove keeps_holds(job, trips, holds, without_slack(loads))
  }
}

// No layer is held back past a load that's already placed in it.
spec fn spares_placed_loads(job: Job, holds: [Time]) -> Bool {
  holds.size == job.layers.size and every sent in job.sent {
    sent.layer < holds.size
      and if sent.progress is :placed(placed) {
        holds[sent.layer].at <= placed.unload
      } else {
        true
      }
  }
}

// The pass has times for the first trips, and they're all on the board.
spec fn is_partial_pass(
  job: Job,
  trips: [Trip],
  max_age: Int,
  holds: [Time],
  board: Board,
  pass: Pass,
) -> Bool {
  done = pass.loads.size
  done <= trips.size
    and is_timing_of(job, trips[..done], pass.loads)
    and board.is_for(job)
    and board.max_age == max_age
    and pass.ends.size == pass.starts.size == holds.size
    and board.layer < holds.size
    and (every load in pass.loads {
      board.is_past(load) and is_counted(job, max_age, pass.starts, pass.ends, load)
    })
    and (every layer, end in pass.ends {
      end.is_for(job) and pass.starts[layer] >= holds[layer].at
    })
    and pass.ends[board.layer] == board.layer_end
    and if done == 0 {
      board.layer == 0 and board.layer_end == Time {}
    } else {
      board.layer == trips[done - 1].layer
    }
}

// So far the rival has finished no layer sooner, and the board would hold up none of its other
// loads.
spec fn is_level_with(rival: Rival, trips: [Trip], board: Board, pass: Pass) -> Bool {
  pass.loads.size <= trips.size == rival.loads.size
    and (every later in pass.loads.size..trips.size {
      board.is_ready_for(rival.loads[later], rival.slack)
    })
    and every done in 0..pass.loads.size {
      trips[done].layer < pass.ends.size
        and ends_no_sooner(rival, trips[done].layer, pass.ends[trips[done].layer])
    }
}

spec fn is_counted(job: Job, max_age: Int, starts: [Int], ends: [Time], load: Load) -> Bool {
  has_no_delay(job, load)
    and (load.status is not :new or load.unload_end - load.batch_start <= max_age)
    and load.layer < starts.size == ends.size
    and starts[load.layer] <= load.unload_start
    and load.unload_end <= ends[load.layer].at
}

// Another timing of the same trips, which starts each layer at least `slack` after its hold.
spec data Rival { loads: List<Load>, slack: Slack }

spec fn is_rival(job: Job, trips: [Trip], max_age: Int, holds: [Time], rival: Rival) -> Bool {
  keeps_holds(job, trips, holds, rival) and every load in rival.loads {
    load.status is not :new or load.unload_end - load.batch_start <= max_age
  }
}

spec fn keeps_holds(job: Job, trips: [Trip], holds: [Time], rival: Rival) -> Bool {
  is_timing_of(job, trips, rival.loads) and every load in rival.loads {
    load.layer < holds.size
      and Time { at: holds[load.layer].at, held_by: load.layer }.under(rival.slack)
        <= load.unload_start
  }
}

// The rival finishes the layer no sooner than `end`, once that's moved by the slack.
spec fn ends_no_sooner(rival: Rival, layer: Int, end: Time) -> Bool {
  any load in rival.loads {
    load.layer == layer and end.under(rival.slack) <= load.unload_end
  }
}

// What `raise_holds` does.
spec fn is_raised_from(before: [Time], after: [Time], ends: [Time], max_uncovered: [Int]) -> Bool {
  before.size == after.size == ends.size == max_uncovered.size + 1 and every layer, hold in after {
    hold == before[layer]
      or (layer < max_uncovered.size
        and hold.at > before[layer].at
        and hold.at == ends[layer + 1].at - max_uncovered[layer]
        and hold.held_by == ends[layer + 1].held_by)
  }
}

// The hold that a time was caused by, or 0 if it has none.
spec fn cause_of(time: Time, holds: [Time]) -> Int {
  if time.held_by is some(layer) and layer < holds.size { holds[layer].at } else { 0 }
}

spec fn rises_in_steps(holds: [Time], step: Int) -> Bool {
  every hold in holds { hold.at <= cause_of(hold, holds) + step }
}

// Numbers for the layers, such that each hold is caused by a layer with a lower one.
spec data Ranking { ranks: List<Int> }

spec fn is_ranking(holds: [Time], ranking: Ranking) -> Bool {
  ranking.ranks.size == holds.size
    and every layer in 0..holds.size { is_ranked(holds, ranking.ranks, layer) }
}

spec fn is_ranked(holds: [Time], ranks: [Int], layer: Int) -> Bool {
  require 0 <= layer < holds.size == ranks.size

  0 <= ranks[layer] <= top_rank(holds.size)
    and if holds[layer].held_by is some(cause) {
      cause < holds.size and ranks[cause] < ranks[layer]
    } else {
      true
    }
}

spec fn top_rank(layer_count: Int) -> Int { layer_count * (layer_count + 1) }

spec fn ceiling(layer_count: Int, step: Int) -> Int { (top_rank(layer_count) + 1) * step }

// No hold is further above its cause than the whole pour takes unheld, less the layer's limit.
spec fn longest_step(unheld: [Load], max_uncovered: [Int]) -> Int {
  opaque

  claim result >= 0
  claim every load in unheld {
    every limit in max_uncovered { load.unload_end - limit <= result }
  }

  max(unheld.map(load => load.unload_end).max() else 0, 0) - min(max_uncovered.min() else 0, 0)
}

// The pass with no holds, as a rival that starts each layer at its hold or before.
spec fn unheld_rival(unheld: [Load], holds: [Time]) -> Rival {
  Rival { loads: unheld, slack: Slack { by_layer: holds.map(hold => -hold.at) } }
}

proof fn still_rises_in_steps(
  unheld: [Load],
  before: [Time],
  after: [Time],
  ends: [Time],
  max_uncovered: [Int],
) {
  require is_raised_from(before, after, ends, max_uncovered)
  require rises_in_steps(before, longest_step(unheld, max_uncovered))
  require every layer, end in ends { ends_no_sooner(unheld_rival(unheld, before), layer, end) }
  claim rises_in_steps(after, longest_step(unheld, max_uncovered))
}

proof fn ranked_holds_have_a_ceiling(holds: [Time], step: Int) {
  require step >= 0,
    rises_in_steps(holds, step),
    any ranking: Ranking { is_ranking(holds, ranking) }
  claim holds.sum(hold => hold.at) <= holds.size * ceiling(holds.size, step)

  prove every ranking: Ranking {
    if is_ranking(holds, ranking) {
      every hold in holds { hold.at <= ceiling(holds.size, step) }
    }
  } by {
    prove every layer in 0..holds.size { holds[layer].at <= ceiling(holds.size, step) } by {
      hold_is_within_its_rank(holds, step, ranking, layer)
    }
  }
}

proof fn hold_is_within_its_rank(holds: [Time], step: Int, ranking: Ranking, layer: Int) {
  require step >= 0,
    rises_in_steps(holds, step),
    is_ranking(holds, ranking),
    0 <= layer < holds.size
  claim holds[layer].at <= (ranking.ranks[layer] + 1) * step
  decreases ranking.ranks[layer]

  if holds[layer].held_by is some(cause) { hold_is_within_its_rank(holds, step, ranking, cause) }
}

// A walk of `has_cycle` has ranked this layer and its cause, below `limit`.
spec fn is_walked(
  holds: [Time],
  reached_from: [Int?],
  ranks: [Int],
  layer: Int,
  limit: Int,
) -> Bool {
  0 <= layer < holds.size
    and holds.size == ranks.size == reached_from.size
    and is_ranked(holds, ranks, layer)
    and ranks[layer] < limit
    and if holds[layer].held_by is some(cause) { reached_from[cause] is not none } else { true }
}

// The walks of `has_cycle` from the layers below `first` are over.
spec fn has_walked_up_to(holds: [Time], reached_from: [Int?], ranks: [Int], first: Int) -> Bool {
  ranks.size == holds.size == reached_from.size
    and first <= holds.size
    and (every layer in 0..first { reached_from[layer] is not none })
    and every layer, walk in reached_from {
      if walk is some(from) {
        from < first and is_walked(holds, reached_from, ranks, layer, first * (holds.size + 1))
      }
    }
}

// The walk from `first` has come to `layer`, and has left the `earlier` walks as they were.
spec fn is_mid_walk(
  holds: [Time],
  earlier: [Int?],
  reached_from: [Int?],
  ranks: [Int],
  first: Int,
  layer: Int,
) -> Bool {
  floor = first * (holds.size + 1)
  ranks.size == holds.size == reached_from.size == earlier.size
    and 0 <= first < holds.size
    and 0 <= layer < holds.size
    and (reached_from[first] is not none or layer == first)
    and reached_from[layer] != first
    and (every other, walk in earlier {
      if walk is not none {
        reached_from[other] == walk and is_walked(holds, earlier, ranks, other, floor)
      } else {
        reached_from[other] is none or reached_from[other] == first
      }
    })
    and every other, walk in reached_from {
      if walk == first {
        floor + unreached(reached_from) < ranks[other] <= floor + holds.size
          and holds[other].held_by is some(cause)
          and cause < holds.size
          and (cause == layer or (reached_from[cause] == first and ranks[cause] < ranks[other]))
      }
    }
}

spec fn unreached(reached_from: [Int?]) -> Int { reached_from.count(walk => walk is none) }

// Each of the members' holds is caused by another member.
spec fn is_cycle(holds: [Time], members: [Bool]) -> Bool {
  members.size == holds.size
    and (any is_member in members { is_member })
    and every layer, hold in holds {
      if members[layer] {
        hold.held_by is some(cause) and cause < holds.size and members[cause]
      }
    }
}

// When the layer gets its first concrete, or 0 if it has no loads.
spec fn first_concrete(loads: [Load], layer: Int) -> Int {
  opaque

  claim every load in loads {
    if load.layer == layer { result <= load.unload_start }
  }

  claim (any load in loads { load.layer == layer and load.unload_start == result })
    or (result == 0 and every load in loads { load.layer != layer })

  last = loads.last() else return 0
  earlier = loads[..loads.size - 1]
  if last.layer != layer { return first_concrete(earlier, layer) }
  if every load in earlier { load.layer != layer } { return last.unload_start }
  min(first_concrete(earlier, layer), last.unload_start)
}

spec fn slack_of(loads: [Load], holds: [Time]) -> List<Int> {
  opaque

  claim result.size == holds.size
  claim every layer in 0..holds.size {
    result[layer] == first_concrete(loads, layer) - holds[layer].at
  }

  range_list(0, holds.size).map(layer => first_concrete(loads, layer) - holds[layer].at)
}

// `raised_in` has the round in which each hold was last raised.
spec fn falls_toward_causes(holds: [Time], slack: [Int], raised_in: [Int]) -> Bool {
  slack.size == raised_in.size == holds.size and every layer, hold in holds {
    slack[layer] >= 0
      and raised_in[layer] >= 0
      and if hold.held_by is some(cause) {
        cause < holds.size
          and (slack[cause] < slack[layer]
            or (slack[cause] == slack[layer] and raised_in[cause] < raised_in[layer]))
      } else {
        true
      }
  }
}

spec fn is_needed_by_every_timing(
  job: Job,
  trips: [Trip],
  limits: Limits,
  holds: [Time],
  raised_in: [Int],
) -> Bool {
  opaque
  every loads: List<Load> {
    if is_timing_of(job, trips, loads) and meets(job, trips, loads, limits) {
      falls_toward_causes(holds, slack_of(loads, holds), raised_in)
    }
  }
}

spec fn with_round(raised_in: [Int], round: Int, before: [Time], after: [Time]) -> List<Int> {
  opaque

  require raised_in.size == before.size == after.size
  claim result.size == raised_in.size
  claim every layer in 0..result.size {
    result[layer] == if after[layer] == before[layer] { raised_in[layer] } else { round }
  }

  range_list(0, raised_in.size)
    .map(layer => if after[layer] == before[layer] { raised_in[layer] } else { round })
}

proof fn raised_holds_are_needed(
  job: Job,
  trips: [Trip],
  limits: Limits,
  before: [Time],
  after: [Time],
  pass: Pass,
  raised_in: [Int],
  round: Int,
) {
  require every earlier in raised_in { earlier < round }
  require is_lineup(job, trips, limits.max_age), raised_in.size == before.size
  require is_pass_of(job, trips, limits.max_age, before, pass)
  require is_raised_from(before, after, pass.ends, limits.max_uncovered)
  require every layer, hold in after {
    if is_settled(job, layer) { hold == before[layer] }
  }

  require is_needed_by_every_timing(job, trips, limits, before, raised_in)
  claim is_needed_by_every_timing(
    job,
    trips,
    limits,
    after,
    with_round(raised_in, round, before, after),
  )

  prove every loads: List<Load> {
    if is_timing_of(job, trips, loads) and meets(job, trips, loads, limits) {
      falls_toward_causes(
        after,
        slack_of(loads, after),
        with_round(raised_in, round, before, after),
      )
    }
  } by {
    rival = Rival { loads, slack: Slack { by_layer: slack_of(loads, before) } }
    prove is_rival(job, trips, limits.max_age, before, rival)
    prove every layer in 0..limits.max_uncovered.size {
      is_settled(job, layer)
        or pass.ends[layer + 1].under(rival.slack) - limits.max_uncovered[layer]
          <= first_concrete(loads, layer)
    }
  }
}

proof fn a_cycle_rules_out_every_timing(
  job: Job,
  trips: [Trip],
  limits: Limits,
  holds: [Time],
  raised_in: [Int],
) {
  require is_needed_by_every_timing(job, trips, limits, holds, raised_in)
  require any members: List<Bool> { is_cycle(holds, members) }
  claim not can_meet(job, trips, limits)

  prove every loads: List<Load> {
    not falls_toward_causes(holds, slack_of(loads, holds), raised_in)
  } by {
    prove every members: List<Bool> {
      if is_cycle(holds, members) {
        not falls_toward_causes(holds, slack_of(loads, holds), raised_in)
      }
    } by {
      if members.find(true) is some(layer) {
        nothing_falls_round_a_cycle(holds, members, slack_of(loads, holds), raised_in, layer)
      }
    }
  }
}

proof fn nothing_falls_round_a_cycle(
  holds: [Time],
  members: [Bool],
  slack: [Int],
  raised_in: [Int],
  layer: Int,
) {
  require is_cycle(holds, members), 0 <= layer < holds.size, members[layer]
  claim not falls_toward_causes(holds, slack, raised_in)
  decreases (max(slack.get(layer) else 0, 0), max(raised_in.get(layer) else 0, 0))

  if falls_toward_causes(holds, slack, raised_in) and holds[layer].held_by is some(cause) {
    nothing_falls_round_a_cycle(holds, members, slack, raised_in, cause)
  }
}

pub proof fn one_limit_for_all(
  job: Job,
  trips: [Trip],
  oldest: Int,
  limits: Limits,
  max_uncovered: Int,
) {
  require is_lineup(job, trips, oldest), limits.max_uncovered.size == job.layers.size - 1
  require every limit in limits.max_uncovered { limit == max_uncovered }
  claim can_meet(job, trips, limits) == can_stay_inside(job, trips, limits.max_age, max_uncovered)
}

// Raising a limit never makes the trips stop fitting, and the cover limit binds only open layers.
pub proof fn looser_limits_fit(
  job: Job,
  trips: [Trip],
  oldest: Int,
  age: Int,
  uncovered: Int,
  looser_age: Int,
  looser_uncovered: Int,
) {
  about is_lineup(job, trips, oldest),
    can_stay_inside(job, trips, age, uncovered),
    can_stay_inside(job, trips, looser_age, looser_uncovered)

  require is_lineup(job, trips, oldest), can_stay_inside(job, trips, age, uncovered)
  require looser_age >= age, looser_uncovered >= uncovered or not has_open_layer(job)

  claim can_stay_inside(job, trips, looser_age, looser_uncovered)
}

// What `batch_just_in_time` needs, and keeps true.
spec fn is_batched_in_turn(loads: [Load]) -> Bool {
  (every load in loads {
    0 <= load.batch_start <= load.batch_end <= load.arrival <= load.unload_start
  })
    and every later in 0..loads.size {
      every earlier in 0..later {
        if loads[later].status is :new {
          loads[earlier].batch_end <= loads[later].batch_start
        } else {
          loads[earlier].status is not :new
        }
      }
    }
}

// Each new load's batching and its drive out have moved later together, and nothing else has.
spec fn is_batched_later(before: [Load], after: [Load]) -> Bool {
  after.size == before.size and every at, load in after {
    delay = load.batch_start - before[at].batch_start
    delay >= 0
      and (delay == 0 or load.status is :new)
      and load.batch_end == before[at].batch_end + delay
      and load.arrival == before[at].arrival + delay
      and load == Load {
        ..before[at],
        batch_start: load.batch_start,
        batch_end: load.batch_end,
        arrival: load.arrival,
      }
  }
}
