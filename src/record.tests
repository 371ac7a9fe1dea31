import ./samples { fleet, on_its_way, placed, small_job }

// The fault of the last load, which has to be the first that's wrong.
fn last_fault(sent: List<Sent>) -> Fault? {
  job = Job { ..small_job(), trucks: fleet([10, 10, 10]), points: 2, now: 100, sent }
  wrong = try first_wrong_load(job)
  expect wrong.index == sent.size - 1
  wrong.fault
}

test "a load that's wrong by itself is named" {
  expect last_fault([on_its_way(0, 3, 0)]) == :unknown_truck
  expect last_fault([on_its_way(2, 0, 0)]) == :unknown_layer
  expect last_fault([placed(0, 0, 0, 1, 2, point: 2)]) == :unknown_point
  expect last_fault([Sent { ..on_its_way(0, 0, 0), volume: 11 }]) == :overfills_truck
  expect last_fault([on_its_way(0, 0, -1)]) == :batch_before_start
  expect last_fault([on_its_way(0, 0, 101)]) == :batch_after_now
  expect last_fault([on_its_way(0, 0, 5, due: 4)]) == :due_too_soon
  expect last_fault([placed(0, 0, 5, 5, 6)]) == :unload_too_soon
  expect last_fault([placed(0, 0, 5, 6, 6)]) == :empty_too_soon
  expect last_fault([placed(0, 0, 5, 101, 102)]) == :unload_after_now
}

test "a record may be faster than the job's rates, and may end after now" {
  expect last_fault([placed(0, 0, 0, 1, 2), placed(0, 0, 2, 100, 500), on_its_way(1, 1, 100)])
    is none
  expect last_fault([on_its_way(0, 0, 7), on_its_way(0, 1, 7), on_its_way(1, 2, 0)]) is none
}

test "the layers are filled from the bottom up, and no further" {
  first = on_its_way(0, 0, 0)
  expect last_fault([first, on_its_way(1, 1, 0)]) == :lower_layer_short
  second = Sent { ..on_its_way(0, 1, 0), volume: each(1, 10) }
  expect last_fault([first, second, on_its_way(0, 2, 0)]) == :overfills_layer
}

test "a point or a truck has one load at a time, in whichever order they're listed" {
  first = placed(0, 0, 0, 10, 20)
  cases: List<(Sent, Fault?)> = [
    (placed(0, 1, 0, 19, 30), :point_taken),
    (placed(0, 1, 0, 20, 30), none),
    (placed(0, 1, 0, 19, 30, point: 1), none),
    (placed(0, 0, 19, 25, 30), :truck_taken),
    (on_its_way(0, 0, 19), :truck_taken),
    (on_its_way(0, 0, 20), none),
  ]

  for (second, fault) in cases {
    expect last_fault([first, second]) == fault and last_fault([second, first]) == fault
  }

  expect last_fault([on_its_way(0, 0, 0), placed(0, 0, 90, 95, 99)]) == :truck_taken
}

test "nothing is placed on a layer that isn't finished" {
  first = placed(0, 0, 0, 10, 20)
  above = placed(1, 2, 0, 50, 60)
  expect last_fault([placed(0, 1, 0, 10, 50, point: 1), first, above]) is none
  expect last_fault([placed(0, 1, 0, 10, 51, point: 1), first, above]) == :below_unfinished
  expect last_fault([on_its_way(0, 1, 0), first, above]) == :below_unfinished
}
