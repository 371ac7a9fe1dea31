import ./samples { fleet, small_job }

// Each trip's volume, truck and point.
fn drafted(job: Job, sizing: Sizing, priority: Priority = :largest) -> List<(Int, Int, Int)> {
  rule = Rule { sizing, priority }
  trips = draft(job, rule, largest_load(job), 1000) else panic("the job is small")
  trips.map(trip => (Int(trip.volume), Int(trip.truck), Int(trip.point)))
}

test "full loads leave the remainder to the last truck, and the trucks take turns" {
  job = Job { ..small_job(), layers: [24, 10] }
  expect drafted(job, :full) == [(10, 0, 0), (10, 1, 0), (4, 0, 0), (10, 1, 0)]
}

test "even loads give each point the same share" {
  job = Job { ..small_job(), layers: [24], points: 2 }
  expect drafted(job, :even) == [(6, 0, 0), (6, 1, 1), (6, 0, 0), (6, 1, 1)]
}

test "a small truck goes only when no large one is back in time" {
  job = Job { ..small_job(), layers: [24], trucks: fleet([4, 10, 10]) }
  expect drafted(job, :full) == [(10, 1, 0), (10, 2, 0), (4, 0, 0)]
}

test "with priority for the first one back, a small truck takes its turn" {
  job = Job { ..small_job(), layers: [24], trucks: fleet([4, 10, 10]) }
  expect drafted(job, :full, :first_back) == [(4, 0, 0), (10, 1, 0), (10, 2, 0)]
}

test "the age limit caps a load's size" {
  // A load takes 30 s on the road, and 3 s for each unit of volume.
  expect largest_fresh_load(Job { ..small_job(), max_age: 60 }) == 10
  expect largest_fresh_load(Job { ..small_job(), max_age: 59 }) == 9
  expect largest_fresh_load(Job { ..small_job(), max_age: 33 }) == 1
  expect largest_fresh_load(Job { ..small_job(), max_age: 32 }) is none
}
