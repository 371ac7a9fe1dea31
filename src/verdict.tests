import ./samples {
  full_load, placed, replanned_timetable, small_job, small_replan, small_timetable,
}

test "finishing exactly on both limits is workable" {
  verdict = Verdict(small_job(), small_timetable())
  expect verdict.is_workable()
  expect verdict.spans == [Span { start: 40, end: 80 }, Span { start: 115, end: 135 }]
  expect verdict.finish() == 135
}

test "time in line counts toward a load's age" {
  verdict = Verdict(Job { ..small_job(), max_age: 69 }, small_timetable())
  expect not verdict.is_workable()
  expect verdict.stale_loads == [Overrun { index: 1, seconds: 1 }]
  expect verdict.cold_layers.is_empty()
}

test "a layer is uncovered from its first concrete until the one above is finished" {
  verdict = Verdict(Job { ..small_job(), max_uncovered: 90 }, small_timetable())
  expect not verdict.is_workable()
  expect verdict.cold_layers == [Overrun { index: 0, seconds: 5 }]
  expect verdict.stale_loads.is_empty()
}

test "a layer's first concrete needn't come from the load that was batched first" {
  job = Job { ..small_job(), layers: [20], points: 2 }
  loads = [full_load(0, 0, 0, 55), Load { ..full_load(0, 1, 10, 50), point: 1 }]
  expect Verdict(job, loads).spans == [Span { start: 50, end: 75 }]
}

test "the top layer has no limit" {
  expect Verdict(Job { ..small_job(), layers: [10], max_uncovered: 0 }, [full_load(0, 0, 0, 40)])
    .is_workable()
}

test "the worst overrun is a load's or a layer's, whichever is larger" {
  verdict = Verdict(Job { ..small_job(), max_age: 58, max_uncovered: 90 }, small_timetable())
  expect verdict.stale_loads.map(overrun => overrun.seconds) == [2, 12, 2]
  expect verdict.worst_overrun() == 12
  expect Verdict(Job { ..verdict.job, max_uncovered: 80 }, small_timetable()).worst_overrun() == 15
}

test "a placed load can fail, but has no say in the worst overrun" {
  job = Job {
    ..small_job(),
    max_age: 59,
    now: 60,
    sent: [placed(0, 0, 0, 40, 60), placed(0, 1, 10, 60, 80)],
  }

  var loads = small_timetable()
  for edit load in loads[..2] { load.status = :placed }
  expect Verdict(job, loads).worst_overrun() == 1

  verdict = Verdict(Job { ..job, max_age: 60 }, loads)
  expect verdict.stale_loads == [Overrun { index: 1, seconds: 10 }]
  expect verdict.can_go_on() and not verdict.is_workable()
}

test "a layer is settled only once the whole layer above is placed" {
  expect Verdict(Job { ..small_replan(), max_uncovered: 83 }, replanned_timetable()).worst_overrun()
    == 7

  sent = [placed(0, 0, 0, 40, 60), placed(0, 1, 10, 60, 80), placed(1, 0, 75, 115, 135)]
  job = Job { ..small_job(), max_uncovered: 90, now: 115, sent }
  verdict = Verdict(job, small_timetable().map(load => Load { ..load, status: :placed }))
  expect verdict.cold_layers == [Overrun { index: 0, seconds: 5 }]
  expect verdict.can_go_on() and not verdict.is_workable()
}
