// The room that each size of probe needs, and --down-to.
import server/scenarios
import ./harness {
  Files, example_files, expect_refusal, expect_summary, saved_report, saved_sizes, with_files,
}

with scenarios

test "two probes are the mean of their pitches apart" {
  files = Files.of_pads([
    "0,0,1000", "1270,0,1000", "10000,0,1000", "11905,0,600",
    "20000,0,1000", "22222,0,800", "30000,0,1000", "32223,0,800",
  ])
  with_files(files, () => {
    expect_summary("--clearance 1270", "Test points probed: 6 of 8\n", exit_code: 1)
    expect saved_sizes() == "TP1 P100, TP3 P100, TP4 P50, TP5 P100, TP7 P100, TP8 P75"
  })
}

test "a probe is half its pitch from a keep-out" {
  files = Files.of_pads(
    ["8731,0,1000", "8730,10000,1000", "9048,20000,800", "9047,30000,800", "9000,40000,1000"],
    keep_outs: "U1,10000,0,15000,45000\n",
    via: "9500,41500,400",
  )
  with_files(files, () => {
    expect_summary("--clearance 500", "Test points probed: 3 of 5\n", exit_code: 1)
    expect saved_sizes() == "TP2 P100, TP4 P75, V1 P39"
  })
}

test "--down-to takes only the four sizes" {
  size = each("P60", "p50", "50", "P050")
  with_files(example_files, () => {
    expect_refusal(
      "--clearance 1000 --down-to {size}",
      "--down-to has to be one of P39, P50, P75, P100 (see --help)",
    )
  })
}

test "crowded probes step down, and the report says what stops the next size" {
  files = Files.of_pads(["0,0,1000", "1500,0,1000", "10000,0,1000", "11600,0,1000", "20000,0,1000"])
  with_files(files, () => {
    summary = "Test points probed: 5 of 5\nProbes: 0 P39, 3 P50, 1 P75, 1 P100; 4 stepped down\n"
    expect_summary("--clearance 1000 --down-to P39", summary)
    expect saved_sizes() == "TP1 P50, TP2 P50, TP3 P75, TP4 P50, TP5 P100"
    expect saved_report() == summary + """

      Stepped down:
        TP1: P50 in place of P100; P75 is too close to the site of TP2
        TP2: P50 in place of P100; P75 is too close to the site of TP1
        TP3: P75 in place of P100; P100 is too close to the site of TP4
        TP4: P50 in place of P100; P75 is too close to the site of TP3

      """
  })
}

test "no probe goes below --down-to, unless the table's size is smaller" {
  files = Files.of_pads(["0,0,1000", "1200,0,1000", "10000,0,500", "11135,0,1000", "20000,0,399"])
  with_files(files, () => {
    expect_summary(
      "--clearance 1000 --down-to P50",
      "Test points probed: 3 of 5\nProbes: 1 P39, 1 P50, 0 P75, 1 P100; 1 stepped down\n",
      exit_code: 1,
    )
    expect saved_sizes() == "TP1 P100, TP3 P39, TP4 P50"
  })
}

test "a site across a seam, or a keep-out, stops a probe from growing" {
  files = Files.of_pads(["49000,0,1000", "51000,0,1000", "9000,0,1000"], "U1,10000,0,15000,5000\n")
  with_files(files, () => {
    expect_summary(
      "--clearance 900 --down-to P75 --workers 4",
      "Test points probed: 3 of 3\nProbes: 0 P39, 0 P50, 3 P75, 0 P100; 3 stepped down\n",
    )
    expect saved_report()
      .ends_with("\n  TP3: P75 in place of P100; P100 is too close to keep-out U1\n")
  })
}

test "stepping down never gives up the clearance" {
  files = Files.of_pads(["0,0,1000", "1500,0,1000", "9000,0,1000"], "U1,10000,0,15000,5000\n")
  with_files(files, () => {
    expect_summary(
      "--clearance 2000 --down-to P39",
      "Test points probed: 1 of 3\nProbes: 0 P39, 0 P50, 0 P75, 1 P100; 0 stepped down\n",
      exit_code: 1,
    )
    expect not saved_report().contains("Stepped down:")
  })
}
