// Putting the holes on the drill's step, with --step.
import server/scenarios { run_command }
import ./harness {
  Files, command, example_files, expect_refusal, expect_summary, saved_drill_file, saved_positions,
  saved_report, saved_sizes, with_files,
}

with scenarios

test "--step takes only a whole number from 1 to 100" {
  (step, problem) = each(
    ("0", "must be 1 to 100"),
    ("101", "must be 1 to 100"),
    ("-25", "must be 1 to 100"),
    ("2.5", "has to be an integer"),
    ("25um", "has to be an integer"),
  )
  with_files(example_files, () => {
    expect_refusal("--clearance 1000 --step {step}", "--step {problem} (see --help)")
  })
}

test "holes go on the step, and the drill file keeps its form" {
  with_files(Files.of_pads(["10000,10000,1000", "20012,10000,800", "30003,10020,600"]), () => {
    expect_summary(
      "--clearance 1000 --step 25",
      "Test points probed: 3 of 3\nHoles moved: 2 of 3, by at most 12 in x or y\n",
    )
    expect saved_drill_file() == """
      PROBE-PLATE\t1
      UNITS\tum
      CLEARANCE\t1000
      HOLE\t10000\t10000\tP100\tN1\tTP1\tTP1
      HOLE\t20000\t10000\tP75\tN2\tTP2\tTP2
      HOLE\t30000\t10025\tP50\tN3\tTP3\tTP3
      END\t3

      """
  })
}

test "halfway goes to the larger number, and zero has no sign" {
  with_files(Files.of_pads(["-10016,-4,1000", "-20000,-20010,1000", "10014,-10015,1000"]), () => {
    expect_summary(
      "--clearance 1000 --step 10",
      "Test points probed: 3 of 3\nHoles moved: 2 of 3, by at most 5 in x or y\n",
    )
    expect saved_positions() == "TP1 -10020 0, TP2 -20000 -20010, TP3 10010 -10010"
  })
}

test "a step of 1 moves nothing" {
  with_files(Files.of_pads(["10001,-7,1000", "20013,333,400"]), () => {
    expect_summary(
      "--clearance 1000 --step 1",
      "Test points probed: 2 of 2\nHoles moved: 0 of 2, by at most 0 in x or y\n",
    )
    expect saved_positions() == "TP1 10001 -7, TP2 20013 333"
  })
}

test "a hole may be rounded to just over a kilometre from the origin" {
  with_files(Files.of_pads(["1000000000,1000000000,1000", "-1000000000,-1000000000,1000"]), () => {
    expect_summary(
      "--clearance 1000 --step 7",
      "Test points probed: 2 of 2\nHoles moved: 2 of 2, by at most 1 in x or y\n",
    )
    expect saved_positions() == "TP1 1000000001 1000000001, TP2 -1000000001 -1000000001"
  })
}

test "rounding never brings a hole too close to another, or to a keep-out" {
  // As the pad file has them, TP2 and TP3 have just the room that they need.
  files = Files.of_pads(["13,0,1000", "2553,0,1000", "8740,0,1000"], "U1,10010,0,15000,5000\n")
  with_files(files, () => {
    expect_summary(
      "--clearance 1000 --step 25",
      "Test points probed: 1 of 3\nHoles moved: 1 of 1, by at most 12 in x or y\n",
      exit_code: 1,
    )
    expect saved_positions() == "TP1 25 0"
    expect saved_report().ends_with("""

      Net N2 has no probe.
        TP2: its pad is too close to the site of TP1; no via of its net is within reach

      Net N3 has no probe.
        TP3: its pad is in or too close to keep-out U1; no via of its net is within reach

      """)
  })
}

test "a probe that rounding crowds takes a via, or steps down" {
  (options, sizes) = each(("", "TP1 P100, V1 P100"), (" --down-to P75", "TP1 P100, TP2 P75"))
  with_files(Files.of_pads(["13,0,1000", "2553,0,1000"], via: "4000,0,1000"), () => {
    expect run_command("{command} --clearance 1000 --step 25{options}").exit_code == 0
    expect saved_sizes() == sizes
  })
}

test "room that rounding makes is used" {
  with_files(Files.of_pads(["12,0,1000", "2538,0,1000"]), () => {
    expect_summary(
      "--clearance 1000 --step 25",
      "Test points probed: 2 of 2\nHoles moved: 2 of 2, by at most 12 in x or y\n",
    )
    expect saved_positions() == "TP1 0 0, TP2 2550 0"
  })
}

test "only the plate's holes count as moved, each from what it lands on" {
  files = Files {
    netlist: "net,name,role\nN1,TP1,test\nN1,V1,via\nN2,TP2,test\nN3,TP3,test\nN3,V2,via\n",
    pads: """
      name,x,y,diameter
      TP1,10040,10040,300
      V1,11007,10000,500
      TP2,30045,30045,1000
      TP3,40000,10000,1000
      V2,41049,10000,600
      """,
    keep_outs: "name,x1,y1,x2,y2\nU1,28000,28000,33000,33000\n",
  }

  with_files(files, () => {
    expect_summary(
      "--clearance 1000 --step 100",
      "Test points probed: 2 of 3\nHoles moved: 1 of 2, by at most 7 in x or y\n",
      exit_code: 1,
    )
    expect saved_positions() == "V1 11000 10000, TP3 40000 10000"
  })
}

test "with --down-to, the holes that moved come last in the summary" {
  with_files(Files.of_pads(["49310,3,1000", "50760,0,1000", "70000,0,1000"]), () => {
    expect_summary(
      "--clearance 1000 --down-to P39 --step 25 --workers 4",
      """
        Test points probed: 3 of 3
        Probes: 0 P39, 2 P50, 0 P75, 1 P100; 2 stepped down
        Holes moved: 2 of 3, by at most 10 in x or y

        """,
    )
    expect saved_positions() == "TP1 49300 0, TP2 50750 0, TP3 70000 0"
  })
}

test "an empty plate has no holes that moved" {
  with_files(Files.of_pads(["10012,10012,399"]), () => {
    expect_summary(
      "--clearance 1000 --step 25",
      "Test points probed: 0 of 1\nHoles moved: 0 of 0, by at most 0 in x or y\n",
      exit_code: 1,
    )
  })
}
