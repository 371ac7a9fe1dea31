// Plain solvers for the times of given trips, and for splitting a layer. They're written from the
// spec's rules, and share no code with the search.
import ./board { Trip }
import ./job { Job }

// The variable `to` is at least `gap` more than the variable `from`.
data Gap { from: Int, to: Int, gap: Int }

fn time_for(volume: Int, per_hour: Int) -> Int { (volume * 3600 + per_hour - 1) / per_hour }

// Writes out the spec's rules for every pair of trips, and solves them by Bellman-Ford. Variable 2i
// is when trip i is batched, and 2i + 1 is when it's unloaded.
pub fn model_times(job: Job, trips: [Trip], max_age: Int, max_uncovered: Int) -> List<Int>? {
  var gaps = List<Gap>()
  for i, a in trips {
    batching = time_for(a.volume, job.batching_rate)
    unloading = time_for(a.volume, job.unloading_rate)
    gaps.push(Gap { from: 2 * i, to: 2 * i + 1, gap: batching + job.to_site })
    gaps.push(Gap { from: 2 * i + 1, to: 2 * i, gap: unloading - max_age })
    for j in i + 1..trips.size {
      b = trips[j]
      gaps.push(Gap { from: 2 * i, to: 2 * j, gap: batching })
      if a.truck == b.truck {
        gaps.push(Gap { from: 2 * i + 1, to: 2 * j, gap: unloading + job.to_plant })
      }

      if a.point == b.point or a.layer < b.layer {
        gaps.push(Gap { from: 2 * i + 1, to: 2 * j + 1, gap: unloading })
      }

      if b.layer == a.layer + 1 {
        gap = time_for(b.volume, job.unloading_rate) - max_uncovered
        gaps.push(Gap { from: 2 * j + 1, to: 2 * i + 1, gap })
      }
    }
  }

  var times = trips.flat_map(trip => [max(job.now, job.trucks[trip.truck].available_from), 0])
  for _ in 0..=times.size {
    for rule in gaps {
      times[rule.to] = max(times[rule.to], times[rule.from] + rule.gap)
    }
  }

  if gaps.all(rule => times[rule.to] >= times[rule.from] + rule.gap) { times } else { none }
}

// Whether loads from `least` to `most` can add up to the volume, by listing every total they reach.
pub fn model_can_split(volume: Int, least: Int, most: Int) -> Bool {
  var is_reached = List.filled(volume + 1, false)
  is_reached[0] = true
  for total in 1..=volume {
    for load in least..=min(most, total) {
      if is_reached[total - load] { is_reached[total] = true }
    }
  }

  is_reached[volume]
}
