// Why the rounds of `Lineup.earliest` come to an end.
//
// Each round raises a hold. A hold is never more than one step above the hold that caused it, so
// unless they cause each other in a cycle, none can rise above a ceiling.
part of timing

// Another timing of the same trips, which starts each layer at least `slack` after its hold.
spec data Rival { loads: List<Load>, slack: Slack }

spec fn is_rival(job: Job, trips: [Trip], max_age: Int, holds: [Time], rival: Rival) -> Bool {
  is_timing_of(job, trips, rival.loads) and every load in rival.loads {
    load.unload_end - load.batch_start <= max_age
      and load.layer < holds.size
      and Time { at: holds[load.layer].at, held_by: load.layer }.under(rival.slack)
        <= load.unload_start
  }
}

// The rival finishes the layer no sooner than `end`, once that's moved by the slack.
spec fn ends_no_sooner(rival: Rival, layer: Int, end: Time) -> Bool {
  any load in rival.loads {
    load.layer == layer and end.under(rival.slack) <= load.unload_end
  }
}

// What `raise_holds` does.
spec fn is_raised_from(before: [Time], after: [Time], ends: [Time], max_uncovered: [Int]) -> Bool {
  before.size == after.size == ends.size == max_uncovered.size + 1 and every layer, hold in after {
    hold == before[layer]
      or (layer < max_uncovered.size
        and hold.at > before[layer].at
        and hold.at == ends[layer + 1].at - max_uncovered[layer]
        and hold.held_by == ends[layer + 1].held_by)
  }
}

// The hold that a time was caused by, or 0 if it has none.
spec fn cause_of(time: Time, holds: [Time]) -> Int {
  if time.held_by is some(layer) and layer < holds.size { holds[layer].at } else { 0 }
}

spec fn rises_in_steps(holds: [Time], step: Int) -> Bool {
  every hold in holds { hold.at <= cause_of(hold, holds) + step }
}

// Numbers for the layers, such that each hold is caused by a layer with a lower one.
spec data Ranking { ranks: List<Int> }

spec fn is_ranking(holds: [Time], ranking: Ranking) -> Bool {
  ranking.ranks.size == holds.size
    and every layer in 0..holds.size { is_ranked(holds, ranking.ranks, layer) }
}

spec fn is_ranked(holds: [Time], ranks: [Int], layer: Int) -> Bool {
  require 0 <= layer < holds.size == ranks.size

  0 <= ranks[layer] <= top_rank(holds.size)
    and if holds[layer].held_by is some(cause) {
      cause < holds.size and ranks[cause] < ranks[layer]
    } else {
      true
    }
}

spec fn top_rank(layer_count: Int) -> Int { layer_count * (layer_count + 1) }

spec fn ceiling(layer_count: Int, step: Int) -> Int { (top_rank(layer_count) + 1) * step }

// No hold is further above its cause than the whole pour takes unheld, less the layer's limit.
spec fn longest_step(unheld: [Load], max_uncovered: [Int]) -> Int {
  opaque

  claim result >= 0
  claim every load in unheld {
    every limit in max_uncovered { load.unload_end - limit <= result }
  }

  max(unheld.map(load => load.unload_end).max() else 0, 0) - min(max_uncovered.min() else 0, 0)
}

// The pass with no holds, as a rival that starts each layer at its hold or before.
spec fn unheld_rival(unheld: [Load], holds: [Time]) -> Rival {
  Rival { loads: unheld, slack: Slack { by_layer: holds.map(hold => -hold.at) } }
}

proof fn still_rises_in_steps(
  unheld: [Load],
  before: [Time],
  after: [Time],
  ends: [Time],
  max_uncovered: [Int],
) {
  require is_raised_from(before, after, ends, max_uncovered)
  require rises_in_steps(before, longest_step(unheld, max_uncovered))
  require every layer, end in ends { ends_no_sooner(unheld_rival(unheld, before), layer, end) }
  claim rises_in_steps(after, longest_step(unheld, max_uncovered))
}

proof fn ranked_holds_have_a_ceiling(holds: [Time], step: Int) {
  require step >= 0,
    rises_in_steps(holds, step),
    any ranking: Ranking { is_ranking(holds, ranking) }
  claim holds.sum(hold => hold.at) <= holds.size * ceiling(holds.size, step)

  prove every ranking: Ranking {
    if is_ranking(holds, ranking) {
      every hold in holds { hold.at <= ceiling(holds.size, step) }
    }
  } by {
    prove every layer in 0..holds.size { holds[layer].at <= ceiling(holds.size, step) } by {
      hold_is_within_its_rank(holds, step, ranking, layer)
    }
  }
}

proof fn hold_is_within_its_rank(holds: [Time], step: Int, ranking: Ranking, layer: Int) {
  require step >= 0,
    rises_in_steps(holds, step),
    is_ranking(holds, ranking),
    0 <= layer < holds.size
  claim holds[layer].at <= (ranking.ranks[layer] + 1) * step
  decreases ranking.ranks[layer]

  if holds[layer].held_by is some(cause) { hold_is_within_its_rank(holds, step, ranking, cause) }
}

// A walk of `has_cycle` has ranked this layer and its cause, below `limit`.
spec fn is_walked(
  holds: [Time],
  reached_from: [Int?],
  ranks: [Int],
  layer: Int,
  limit: Int,
) -> Bool {
  0 <= layer < holds.size
    and holds.size == ranks.size == reached_from.size
    and is_ranked(holds, ranks, layer)
    and ranks[layer] < limit
    and if holds[layer].held_by is some(cause) { reached_from[cause] is not none } else { true }
}

spec fn unreached(reached_from: [Int?]) -> Int { reached_from.count(walk => walk is none) }
