// Pours that the command refuses, with exit code 2.
import server/scenarios { CommandResult }
import ../main { expect_run }
import ../pour_file { PourFile, broken_truck, on_its_way, placed, truck }

test "names that differ only in case and spacing are refused" with scenarios {
  pour = PourFile { layers: [16], trucks: [truck("Big Red"), truck("big  red")] }
  stderr = "pour: two trucks are named \"big  red\"\n"
  expect_run(pour, CommandResult { exit_code: 2, stderr })
}

test "a layer that can't be split is refused" with scenarios {
  pour = PourFile { layers: [16, 9, 4], trucks: [truck("T1"), truck("T2", 6)], min_load: 5 }
  stderr = "pour: \"layers[1]\": 9.00 can't be split into loads from min_load (5.00)"
    + " up to the largest truck's capacity (8.00)\n"
  expect_run(pour, CommandResult { exit_code: 2, stderr })
}

test "a truck that can't hold the smallest load is refused" with scenarios {
  pour = PourFile { layers: [16], trucks: [truck("T1"), truck("Mini", 3)], min_load: 4 }
  stderr = "pour: min_load (4.00) is more than truck \"Mini\" holds (3.00)\n"
  expect_run(pour, CommandResult { exit_code: 2, stderr })
}

test "what a layer lacks is refused if it's too small to mix" with scenarios {
  pour = PourFile {
    layers: [17],
    trucks: [truck("T1"), truck("T2")],
    min_load: 2,
    now: "06:30",
    sent: [on_its_way("T1", 1, 8, "06:00"), on_its_way("T2", 1, 8, "06:12")],
  }

  stderr = "pour: \"layers[0]\": the 1.00 that it lacks can't be split into loads from"
    + " min_load (2.00) up to the largest truck's capacity (8.00)\n"
  expect_run(pour, CommandResult { exit_code: 2, stderr })
}

test "a pour with every truck out of service is refused" with scenarios {
  pour = PourFile { layers: [16], trucks: [broken_truck("T0"), broken_truck("T1")] }
  stderr = "pour: concrete is lacking, but every truck is out_of_service\n"
  expect_run(pour, CommandResult { exit_code: 2, stderr })
}

test "concrete that's lacking with no truck in service is refused, ahead of min_load"
    with scenarios {
  pour = PourFile { layers: [1], trucks: [broken_truck("T1")], min_load: 2 }
  stderr = "pour: concrete is lacking, but every truck is out_of_service\n"
  expect_run(pour, CommandResult { exit_code: 2, stderr })
}

test "a now before the start is refused" with scenarios {
  pour = PourFile { layers: [16], trucks: [truck("T0"), truck("T1")], now: "05:59" }
  stderr = "pour: \"now\": is before start\n"
  expect_run(pour, CommandResult { exit_code: 2, stderr })
}

test "an available_from that forgets its +1d is refused" with scenarios {
  pour = PourFile {
    layers: [16, 16],
    trucks: [truck("T1"), truck("T2"), truck("T3", available_from: "01:00")],
    start: "22:00",
  }

  stderr = "pour: \"trucks[2].available_from\": is before start, for truck \"T3\"\n"
  expect_run(pour, CommandResult { exit_code: 2, stderr }, each("", "--truck T1"))
}

test "a due that forgets its +1d is refused" with scenarios {
  pour = PourFile {
    layers: [16, 16],
    trucks: [truck("T1"), truck("T2")],
    max_uncovered_minutes: 180,
    start: "23:00",
    now: "23:55",
    sent: [
      placed("T1", 1, 8, "23:00", "23:28", "23:40"),
      on_its_way("T2", 1, 8, "23:30", due: "00:20"),
    ],
  }

  stderr = "pour: \"sent[1]\": its due is before its batch\n"
  expect_run(pour, CommandResult { exit_code: 2, stderr }, each("", "--truck T1"))
}

test "a truck can't have two loads on their way" with scenarios {
  pour = PourFile {
    layers: [24],
    trucks: [truck("T1"), truck("T2")],
    now: "06:30",
    sent: [on_its_way("T1", 1, 8, "06:00"), on_its_way("T1", 1, 8, "06:12")],
  }

  stderr = "pour: \"sent[1]\": its truck has another load at the same time\n"
  expect_run(pour, CommandResult { exit_code: 2, stderr })
}

test "a pour of one load more than the limit is refused" with scenarios {
  pour = PourFile { layers: [1_000_000, 1], trucks: [truck("T0", 1)] }
  stderr = "pour: this pour would take over 1,000,000 loads, so check its volumes\n"
  expect_run(pour, CommandResult { exit_code: 2, stderr })
}
