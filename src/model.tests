// Plain solvers for the times of given trips, and for splitting a layer. They're written from the
// spec's rules, and share no code with the search.
import ./board { Trip }
import ./job { Job, Placing }

// The variable `to` is at least `gap` more than the variable `from`.
data Gap { from: Int, to: Int, gap: Int }

fn time_for(volume: Int, per_hour: Int) -> Int { (volume * 3600 + per_hour - 1) / per_hour }

fn placing(job: Job, trip: Int) -> Placing? {
  :placed(placed) = (try job.sent.get(trip)).progress else return none
  placed
}

fn unloading_time(job: Job, trips: [Trip], trip: Int) -> Int {
  placed = placing(job, trip) else return time_for(trips[trip].volume, job.unloading_rate)
  placed.empty - placed.unload
}

pub fn model_is_settled(job: Job, layer: Int) -> Bool {
  above = job.sent.filter(sent => sent.layer == layer + 1 and sent.progress is :placed(_))
  above.sum(sent => Int(sent.volume)) == job.layers[layer + 1]
}

// The earliest that a trip could be batched and unloaded if there were no others.
fn lower_bounds(job: Job, trips: [Trip], trip: Int) -> List<Int> {
  sent =
    job.sent.get(trip) else return [max(job.now, job.trucks[trips[trip].truck].available_from), 0]
  match sent.progress {
    :placed(placed) => [sent.batch, placed.unload]
    :on_its_way(due) => [sent.batch, max(due, job.now)]
  }
}

// Writes out the spec's rules for every pair of trips, and solves them by Bellman-Ford. Variable 2i
// is when trip i is batched, and 2i + 1 is when it's unloaded. The sent loads' trips come first.
pub fn model_times(job: Job, trips: [Trip], max_age: Int, max_uncovered: Int) -> List<Int>? {
  var gaps = List<Gap>(), times = List<Int>()
  for i, a in trips {
    times.extend(lower_bounds(job, trips, i))
    is_placed = placing(job, i) is not none
    batching = if is_placed { 0 } else { time_for(a.volume, job.batching_rate) }
    unloading = unloading_time(job, trips, i)
    if not is_placed {
      gaps.push(Gap { from: 2 * i, to: 2 * i + 1, gap: batching + job.to_site })
      gaps.push(Gap { from: 2 * i + 1, to: 2 * i, gap: unloading - max_age })
    }

    for j, b in trips {
      if i < j and j >= job.sent.size {
        gaps.push(Gap { from: 2 * i, to: 2 * j, gap: batching })
        if a.truck == b.truck {
          gaps.push(Gap { from: 2 * i + 1, to: 2 * j, gap: unloading + job.to_plant })
        }
      }

      is_ahead = placing(job, j) is none and (is_placed or i < j)
      if (a.point == b.point and is_ahead) or a.layer < b.layer {
        gaps.push(Gap { from: 2 * i + 1, to: 2 * j + 1, gap: unloading })
      }

      if b.layer == a.layer + 1 and not model_is_settled(job, a.layer) {
        gap = unloading_time(job, trips, j) - max_uncovered
        gaps.push(Gap { from: 2 * j + 1, to: 2 * i + 1, gap })
      }
    }
  }

  for _ in 0..=times.size {
    for rule in gaps {
      times[rule.to] = max(times[rule.to], times[rule.from] + rule.gap)
    }
  }

  // What was recorded can't be moved.
  for i, sent in job.sent {
    if times[2 * i] != sent.batch { return none }
    if placing(job, i) is some(placed) and times[2 * i + 1] != placed.unload { return none }
  }

  if gaps.all(rule => times[rule.to] >= times[rule.from] + rule.gap) { times } else { none }
}

// Whether loads from `least` to `most` can add up to the volume, by listing every total they reach.
pub fn model_can_split(volume: Int, least: Int, most: Int) -> Bool {
  var is_reached = List.filled(volume + 1, false)
  is_reached[0] = true
  for total in 1..=volume {
    for load in least..=min(most, total) {
      if is_reached[total - load] { is_reached[total] = true }
    }
  }

  is_reached[volume]
}
