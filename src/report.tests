import ./job { Truck }
import ./samples {
  full_load, placed, replanned_timetable, small_job, small_replan, small_timetable,
}

test "a failure names each load and layer, and how far over it is" {
  job = Job { ..small_job(), max_age: 65, max_uncovered: 30 }
  expect render(Verdict(job, small_timetable())).starts_with("""
    No workable schedule was found. In the closest one:
      Load 2 (truck T2, layer 1) fails by 0m05s: it is 1m10s old when discharged (limit 1m05s).
      Layer 1 fails by 1m05s: it takes 1m35s to be covered by layer 2 (limit 0m30s).

    That schedule follows. DO NOT POUR FROM IT.
    """)
}

test "the table shows a truck's wait in line" {
  expect render(Verdict(small_job(), small_timetable()))
    .lines()
    .has(
      "   2      1  T2       0.10  00:00:10  00:00:20  00:00:50      1  00:01:00  00:01:20  00:01:35  1m10s"
    )
}

test "a truck's name can't forge a line" {
  truck = Truck { name: "x\nWorkable", capacity: 10 }
  job = Job { ..small_job(), layers: [10], trucks: [truck], max_age: 59 }
  verdict = Verdict(job, [full_load(0, 0, 0, 40)])
  expect not render(verdict).contains("\nWorkable")
  expect sheet(verdict, truck.name).starts_with("Truck x\u{fffd}Workable: 1 load.\n")
}

test "says when the age limit cuts the loads down" {
  expect size_note(small_job()) == ""
  expect size_note(Job { ..small_job(), max_age: 45 })
    == "The age limit only allows loads of up to 0.05.\n"
  expect size_note(Job { ..small_job(), max_age: 30 })
    == "No load can meet the age limit: even the smallest takes 0m33s.\n"
}

test "the note on the age limit speaks of the job's smallest load" {
  job = Job { ..small_job(), min_load: 5 }
  expect size_note(Job { ..job, max_age: 45 }) == "The age limit only allows loads of up to 0.05.\n"
  expect size_note(Job { ..job, max_age: 44 })
    == "No load can meet the age limit: even the smallest takes 0m45s.\n"
}

test "a time past midnight shows its day" {
  job = Job { ..small_job(), start: 23 * 3600 }
  expect clock(job, 3599) == "23:59:59"
  expect clock(job, 3600) == "00:00:00+1d"
}

test "a sent load has no time under Leave or Arrive" {
  rows = load_rows(Verdict(small_replan(), replanned_timetable()))
  expect rows.map(row => row[5..7].join(" ")) == ["Leave Arrive", "- -", "- -", "00:01:00 00:01:30"]
}

test "the pour is told to go on only if every failure is settled" {
  job = Job { ..small_job(), now: 60, sent: [placed(0, 0, 0, 40, 60), placed(0, 1, 10, 60, 80)] }
  var loads = small_timetable()
  for edit load in loads[..2] { load.status = :placed }

  max_age = each(59, 60)
  text = render(Verdict(Job { ..job, max_age }, loads))
  expect text.contains("DO NOT POUR FROM IT") == (max_age == 59)
  expect text.contains("Those failures can't be undone.") == (max_age == 60)
}

test "the note on the age limit goes by what's lacking" {
  job = Job { ..small_job(), max_age: 45, now: 10, sent: [placed(0, 0, 0, 10, 20)] }
  expect size_note(Job { ..job, layers: [16] })
    == "The age limit only allows loads of up to 0.05.\n"
  expect size_note(Job { ..job, layers: [15] }) == ""
  expect size_note(Job { ..job, layers: [10], max_age: 30 }) == ""
}

test "a sheet has its truck's loads, under the timetable's numbers" {
  expect sheet(Verdict(small_job(), small_timetable()), "T1") == """
    Truck T1: 2 loads.

    Load  Layer  Volume  Batch     Leave     Arrive    Point  Unload    Empty     Return    Empty by
       1      1    0.10  00:00:00  00:00:10  00:00:40      1  00:00:40  00:01:00  00:01:15  00:01:10
       3      2    0.10  00:01:15  00:01:25  00:01:55      1  00:01:55  00:02:15  00:02:30  00:02:25

    """
}

test "a sheet has loads on their way, and no placed ones" {
  verdict = Verdict(small_replan(), replanned_timetable())
  expect coming_loads(verdict, "T1") == [0]
  expect coming_loads(verdict, "T2") == [2]
}

test "a truck whose loads are all placed has no loads, even while it unloads" {
  job = Job { ..small_job(), layers: [10], now: 50, sent: [placed(0, 0, 0, 40, 60)] }
  verdict = Verdict(job, [Load { ..full_load(0, 0, 0, 40), status: :placed }])
  expect sheet(verdict, "T1") == "Truck T1: no loads.\n"
}
