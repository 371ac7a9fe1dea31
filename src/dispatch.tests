import ./samples { fleet, out_of_service, small_job }

// Each trip's volume, truck and point.
fn drafted(job: Job, sizing: Sizing, priority: Priority = :largest) -> List<(Int, Int, Int)> {
  rule = Rule { sizing, priority }
  trips = Drafter(Outset(job), largest_load(job), 1000).draft(rule) else panic("the job is small")
  trips.map(trip => (Int(trip.volume), Int(trip.truck), Int(trip.point)))
}

test "full loads leave the remainder to the last truck, and the trucks take turns" {
  job = Job { ..small_job(), layers: [24, 10] }
  expect drafted(job, :full) == [(10, 0, 0), (10, 1, 0), (4, 0, 0), (10, 1, 0)]
}

test "even loads give each point the same share" {
  job = Job { ..small_job(), layers: [24], points: 2 }
  expect drafted(job, :even) == [(6, 0, 0), (6, 1, 1), (6, 0, 0), (6, 1, 1)]
}

test "a small truck goes only when no large one is back in time" {
  job = Job { ..small_job(), layers: [24], trucks: fleet([4, 10, 10]) }
  expect drafted(job, :full) == [(10, 1, 0), (10, 2, 0), (4, 0, 0)]
}

test "with priority for the first one back, a small truck takes its turn" {
  job = Job { ..small_job(), layers: [24], trucks: fleet([4, 10, 10]) }
  expect drafted(job, :full, :first_back) == [(4, 0, 0), (10, 1, 0), (10, 2, 0)]
}

test "the age limit caps a load's size" {
  // A load takes 30 s on the road, and 3 s for each unit of volume.
  expect largest_fresh_load(Job { ..small_job(), max_age: 60 }) == 10
  expect largest_fresh_load(Job { ..small_job(), max_age: 59 }) == 9
  expect largest_fresh_load(Job { ..small_job(), max_age: 33 }) == 1
  expect largest_fresh_load(Job { ..small_job(), max_age: 32 }) is none
}

test "a remainder that's too small is made up from as few loads as it takes" {
  expect drafted(Job { ..small_job(), layers: [31], min_load: 3 }, :full).map(trip => trip.0)
    == [10, 10, 8, 3]
  expect drafted(Job { ..small_job(), layers: [31], min_load: 7 }, :full).map(trip => trip.0)
    == [10, 7, 7, 7]
}

test "even loads leave a point without its share sooner than go under the smallest load" {
  job = Job { ..small_job(), layers: [24], points: 2, min_load: 7 }
  expect drafted(job, :even).map(trip => trip.0) == [8, 8, 8]
}

test "a small truck misses its turn if the rest couldn't be split after its load" {
  job = Job { ..small_job(), layers: [17, 16], trucks: fleet([6, 10]), min_load: 6 }
  expect drafted(job, :full, :first_back) == [(10, 1, 0), (7, 1, 0), (6, 0, 0), (10, 1, 0)]
}

test "a truck that's out of service gets no load, and has no say in their sizes" {
  job = Job { ..small_job(), layers: [24], trucks: fleet([20, 10]), points: 2 }
  expect drafted(out_of_service(job, [0]), :even).map(trip => (trip.0, trip.1))
    == [(8, 1), (8, 1), (8, 1)]
}
