import ./samples {
  fleet, full_load, on_its_way, out_of_service, placed, replanned_timetable, small_job,
  small_replan, small_timetable,
}

test "a timetable with no second to spare passes" {
  expect passes_check(small_job(), small_timetable())
}

test "a trip that's a second too quick is refused" {
  var loads = small_timetable()
  edit load = loads[2]
  match each(0..5) {
    0 => load.batch_end -= 1
    1 => load.arrival -= 1
    2 => load.unload_start -= 1
    3 => load.unload_end -= 1
    else => load.back -= 1
  }

  expect not passes_check(small_job(), loads)
}

test "two loads can't share the plant, a point or a truck, even for a second" {
  var loads = small_timetable()
  match each(0..3) {
    0 => loads[1] = full_load(0, 1, 9, 60)
    1 => loads[1] = full_load(0, 1, 10, 59)
    else => loads[2] = full_load(1, 0, 74, 115)
  }

  expect not passes_check(small_job(), loads)
}

test "two points can pour one layer together, but not two layers" {
  beside = Load { ..full_load(0, 1, 10, 50), point: 1 }
  first = full_load(0, 0, 0, 40)
  expect passes_check(Job { ..small_job(), points: 2, layers: [20] }, [first, beside])
  expect not passes_check(Job { ..small_job(), points: 1, layers: [20] }, [first, beside])

  two_layers = Job { ..small_job(), points: 2, layers: [10, 10] }
  expect not passes_check(two_layers, [first, Load { ..beside, layer: 1 }])
}

test "a wrong volume, an overfilled truck or a missing one is refused" {
  loads = small_timetable()
  expect not passes_check(small_job(), [])
  expect not passes_check(Job { ..small_job(), layers: [each(19, 21), 10] }, loads)
  expect not passes_check(Job { ..small_job(), trucks: fleet([10, 9]) }, loads)
  expect not passes_check(Job { ..small_job(), trucks: fleet([10]) }, loads)
}

test "a load that's too small to mix is refused" {
  expect passes_check(Job { ..small_job(), min_load: 10 }, small_timetable())
  expect not passes_check(Job { ..small_job(), min_load: 11 }, small_timetable())
}

test "a load that's batched before now, or before its truck is available, is refused" {
  expect not passes_check(Job { ..small_job(), now: 1 }, small_timetable())

  var job = small_job()
  job.trucks[1].available_from = 10
  expect passes_check(job, small_timetable())
  job.trucks[1].available_from = 11
  expect not passes_check(job, small_timetable())
}

test "a load for a truck that's out of service is refused" {
  expect not passes_check(out_of_service(small_job(), [1]), small_timetable())
}

test "the record passes, though it's faster than the rates or its truck is out of service" {
  expect passes_check(small_replan(), replanned_timetable())
  expect passes_check(out_of_service(small_replan(), [0]), replanned_timetable())
}

test "a timetable that departs from the record is refused" {
  var loads = replanned_timetable()
  match each(0..7) {
    0 => loads[0].batch_start -= 1
    1 => loads[0].arrival -= 1
    2 => loads[0].unload_end -= 1
    3 => loads[0].status = :placed
    4 => loads[1].unload_start += 1
    5 => loads[1].unload_end -= 1
    else => loads[2].status = :on_its_way
  }

  expect not passes_check(small_replan(), loads)
}

test "a load on its way waits for now, and for a placed load that's listed after it" {
  var job = Job { ..small_replan(), layers: [20] }, loads = copy replanned_timetable()[..2]
  time = each(55, 56)
  expect passes_check(Job { ..job, now: time }, loads) == (time == 55)

  job.sent[1] = placed(0, 1, 0, 20, time)
  loads[1] = Load { ..loads[1], unload_end: time, back: time + 15 }
  expect passes_check(job, loads) == (time == 55)
}

test "loads on their way take a point in either order, but not together" {
  job = Job { ..small_job(), layers: [20], sent: [on_its_way(0, 0, 0), on_its_way(0, 1, 0)] }
  start = each(40, 41, 79, 80)
  loads = [full_load(0, 0, 0, 60), full_load(0, 1, 0, start)]
  expect passes_check(job, loads.map(load => Load { ..load, status: :on_its_way }))
    == (start is 40 | 80)
}

test "a new load doesn't pass one that's on its way" {
  job = Job { ..small_job(), layers: [20], sent: [on_its_way(0, 0, 0)] }
  delayed = Load { ..full_load(0, 0, 0, 100), status: :on_its_way }
  expect passes_check(job, [delayed, full_load(0, 1, 10, 120)])
  expect not passes_check(job, [delayed, full_load(0, 1, 10, 50)])
}
