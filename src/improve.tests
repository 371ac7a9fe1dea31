import ./board { Outset }
import ./job { Volume }
import ./samples { fleet, random_job, small_job }
import ./verdict { Verdict }

fn drafter_for(outset: Outset) -> Drafter {
  Drafter(outset, dispatch.largest_load(outset.job), outset.job.max_age)
}

fn full_draft(job: Job) -> List<Trip> {
  drafter_for(Outset(job)).draft(dispatch.fullest_rule) else panic("the job is small")
}

fn improved(job: Job, effort: Int) -> List<Trip> {
  improve(drafter_for(Outset(job)), full_draft(job), effort)
}

test "mends a draft that sends the wrong truck first" {
  // The large truck is drafted first, which costs it a third trip for the two bottom layers.
  job = Job {
    ..small_job(),
    layers: [4, 2, 1, 1],
    trucks: fleet([1, 2]),
    batching_rate: 180,
    unloading_rate: 360,
    max_age: 150,
    max_uncovered: 135,
  }

  limits = Limits(job, job.max_age, job.max_uncovered)
  trips = improved(job, 1_000_000)
  expect not Lineup(Outset(job), full_draft(job), job.max_age).fits(limits)
  expect Lineup(Outset(job), trips, job.max_age).fits(limits)
  expect trips.map(trip => (Int(trip.layer), Int(trip.volume)))
    == [(0, 1), (0, 2), (0, 1), (1, 2), (2, 1), (3, 1)]
}

test "never makes a draft worse, or unsound" (seed: u64) {
  drawn = random_job(seed)
  job = Job { ..drawn, layers: drawn.layers + [10], max_age: 200, max_uncovered: 0 }
  trips = improved(job, 200_000)
  worst = Lineup(Outset(job), trips, 200).least_uncovered()
  expect worst <= Lineup(Outset(job), full_draft(job), 200).least_uncovered()

  loads =
    Lineup(Outset(job), trips, 200).earliest(Limits(job, 200, worst)) else panic("that limit fits")
  expect Verdict(Job { ..job, max_uncovered: worst }, loads).is_workable()
}

// The best that any way to finish these trips can do, given what's left of the current layer.
fn best_by_brute_force(
  job: Job,
  edit trips: List<Trip>,
  layer: Size,
  left: Int,
  bound: Int,
) -> Int {
  if left == 0 and layer + 1 < job.layers.size {
    return best_by_brute_force(job, edit trips, layer + 1, job.layers[layer + 1], bound)
  }

  if left == 0 {
    is_better = Lineup(Outset(job), trips, job.max_age).fits(Limits(job, job.max_age, bound - 1))
    return if is_better { Lineup(Outset(job), trips, job.max_age).least_uncovered() } else { bound }
  }

  var best = bound
  for index, truck in job.trucks {
    for volume in job.min_load..=min(left, truck.capacity) {
      for point in 0..job.points {
        trips.push(Trip { layer, volume, truck: index, point })
        best = best_by_brute_force(job, edit trips, layer, left - volume, best)
        _ = trips.pop()
      }
    }
  }

  best
}

test "does as well as brute force on tiny pours" {
  set_time_limit(120s)
  layers: List<Volume> = each([3, 3], [4, 2], [2, 1, 3])
  job = Job {
    ..small_job(),
    layers,
    trucks: fleet([each(1, 3), 2]),
    batching_rate: each(180, 720),
    unloading_rate: 360,
    points: each(1, 2),
    max_age: 150,
  }

  var none_yet = List<Trip>()
  best = best_by_brute_force(job, edit none_yet, 0, layers[0], 10_000)
  trips = improved(Job { ..job, max_uncovered: best }, 2_000_000)
  expect Lineup(Outset(job), trips, job.max_age).least_uncovered() == best
}

// Loads at the minimum can't trade volume, so a gain may need several trucks changed at once. The
// search can miss that, as it does by 10 s for the last of these pours.
test "comes close to brute force with a smallest load" {
  set_time_limit(120s)
  layers: List<Volume> = each([9, 9], [10, 7], [6, 3, 10])
  job = Job {
    ..small_job(),
    layers,
    trucks: fleet([5, each(3, 4)]),
    batching_rate: each(360, 1440),
    unloading_rate: 720,
    points: each(1, 2),
    max_age: 150,
    min_load: 3,
  }

  var none_yet = List<Trip>()
  best = best_by_brute_force(job, edit none_yet, 0, layers[0], 10_000)
  trips = improved(Job { ..job, max_uncovered: best }, 2_000_000)
  lost = Lineup(Outset(job), trips, job.max_age).least_uncovered() - best
  expect 0 <= lost <= job.unloading_time(job.min_load)
}
