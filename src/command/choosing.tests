// Which test points get a hole, and on which pad or via.
import server/scenarios
import ./harness { Files, expect_summary, saved_drill_file, saved_positions, with_files }

with scenarios

test "a via stands in for a small pad, if it's of the same net and within reach" {
  files = Files {
    netlist: "net,name,role\nA,TP1,test\nA,V1,via\nB,TP2,test\nB,V2,via\nC,V3,via\n",
    pads: """
      name,x,y,diameter
      TP1,10000,10000,399
      V1,11500,12000,400
      TP2,30000,10000,399
      V2,31500,12001,400
      V3,29000,10000,600

      """,
  }

  with_files(files, () => {
    expect_summary("--clearance 1000", "Test points probed: 1 of 2\n", exit_code: 1)
    expect saved_positions() == "V1 11500 12000"
  })
}

test "a test point with a via to spare gives way to one without" {
  files = Files {
    netlist: "net,name,role\nA,TP1,test\nA,V1,via\nB,TP2,test\n",
    pads: "name,x,y,diameter\nTP1,10000,10000,1000\nV1,8000,10000,500\nTP2,11500,10000,1000\n",
  }

  with_files(files, () => {
    expect_summary("--clearance 1000", "Test points probed: 2 of 2\n")
    expect saved_positions() == "V1 8000 10000, TP2 11500 10000"
  })
}

test "with one worker, the lower tile wins a clash at a seam" {
  files = Files {
    netlist: "net,name,role\nA,TP1,test\nB,TP2,test\n",
    pads: "name,x,y,diameter\nTP1,50500,10000,1000\nTP2,49400,10000,600\n",
  }

  with_files(files, () => {
    expect_summary(
      "--clearance 1000 --workers 1 --down-to P100",
      "Test points probed: 1 of 2\nProbes: 0 P39, 1 P50, 0 P75, 0 P100; 0 stepped down\n",
      exit_code: 1,
    )
    expect saved_positions() == "TP2 49400 10000"
  })
}

test "of two pads that rounding brings too close, the first in the netlist is probed" {
  files = Files {
    netlist: "net,name,role\nA,TP1,test\nB,TP2,test\n",
    pads: "name,x,y,diameter\nTP1,10013,10000,1000\nTP2,12553,10000,1000\n",
  }

  with_files(files, () => {
    expect_summary(
      "--clearance 1000 --step 25",
      "Test points probed: 1 of 2\nHoles moved: 1 of 1, by at most 12 in x or y\n",
      exit_code: 1,
    )
    expect saved_positions() == "TP1 10025 10000"
  })
}

test "a netlist with no rows gives an empty plate" {
  files = Files { netlist: "net,name,role\n", pads: "name,x,y,diameter\nTP1,10000,10000,1000\n" }
  with_files(files, () => {
    expect_summary("--clearance 1000", "Test points probed: 0 of 0\n")
    expect saved_drill_file() == "PROBE-PLATE\t1\nUNITS\tum\nCLEARANCE\t1000\nEND\t0\n"
  })
}
