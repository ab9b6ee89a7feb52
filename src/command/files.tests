// Input files that could give a wrong plate with no warning, and look-alikes that are accepted.
import server/scenarios
import ./harness {
  Files, example_files, expect_files_refused, expect_summary, saved_report, saved_sizes, with_files,
}

with scenarios

test "ditto marks in a column of notes don't hide a keep-out" {
  // As CSV, the two marks make one cell of all that's between them. TP1 is inside C3.
  keep_outs = """
    name,x1,y1,x2,y2,note
    C1,70000,9000,72000,11000,electrolytic
    C2,80000,9000,82000,11000,"
    C3,9000,9000,12000,11000,"
    """
  expect_files_refused(
    Files { ..example_files, keep_outs },
    "keep-outs.csv: a quoted cell has a line break inside it, on line 3",
  )
}

test "ditto marks beside a short row don't hide a keep-out" {
  keep_outs = """
    name,x1,y1,x2,y2,note,checked
    U1,9000,9000,9500,9500,"
    U2,-500,-500,500,500,",yes

    """
  expect_files_refused(
    Files { keep_outs },
    "keep-outs.csv: a quoted cell has a line break inside it, on line 2",
  )
}

test "ditto marks don't hide a test point, beside a short row or a lone CR" {
  netlist = each(
    "net,name,role,note,checked\nA,TP1,test,\"\nB,TP2,test,\",yes\n",
    "net,name,role,note\nA,TP1,test,\"\rB,TP2,test,\"\n",
  )
  expect_files_refused(
    Files { netlist },
    "netlist.csv: a quoted cell has a line break inside it, on line 2",
  )
}

test "a lost line break doesn't turn a keep-out into headings" {
  expect_files_refused(
    Files { keep_outs: "name,x1,y1,x2,y2,noteU1,-500,-400,500,400,tall" },
    `keep-outs.csv: the heading "-500" is a number, so a line break may be missing, on line 1`,
  )
}

test "a heading that's a number with an exponent is refused too" {
  expect_files_refused(
    Files { pads: "name,x,y,diameter,5e+02\nTP1,10000,10000,1000,\n" },
    `pads.csv: the heading "5e+02" is a number, so a line break may be missing, on line 1`,
  )
}

test "files as a spreadsheet saves them are read, with blank headings and a heading of 1.5" {
  files = Files {
    netlist: "\u{feff}role, name, net,,\r\ntest, TP1 ,A,,\r\n\r\ntest,TP2,B,,\r\nother,U1.1,C,,\r\n",
    pads: "diameter,y,x,name,1.5\r\n1000,10000,10000,\"TP1\",\r\n1000,10000,20000,TP2,\r\n",
    keep_outs: "x2,y2,x1,y1,name\r\n19000,11000,21000,9000,U1",
  }

  with_files(files, () => {
    expect_summary("--clearance 1000", "Test points probed: 1 of 2\n", exit_code: 1)
    expect saved_sizes() == "TP1 P100"
  })
}

test "a keep-out with four corners isn't read as one edge" {
  keep_outs = "name,x1,y1,x2,y2,x3,y3,x4,y4\nU1,-5000,-5000,5000,-5000,5000,5000,-5000,5000\n"
  expect_files_refused(
    Files { keep_outs },
    `keep-outs.csv: the column "x3" gives a shape that can't be read, on line 1`,
  )
}

test "a keep-out that's rotated isn't read as if it weren't" {
  expect_files_refused(
    Files { keep_outs: "name,x1,y1,x2,y2, Rotation\nU1,-5000,3000,5000,4000,90\n" },
    `keep-outs.csv: the column "Rotation" gives a shape that can't be read, on line 1`,
  )
}

test "test points on both sides of the board don't go on one plate" {
  expect_files_refused(
    Files {
      netlist: "net,name,role\nA,TP1,test\nB,TP2,test\n",
      pads: "name,x,y,diameter,Side\nTP1,0,0,1000,top\nTP2,10000,0,1000, BOTTOM\n",
    },
    "pads.csv: TP1 is on the top side and TP2 is on the bottom, but a plate reaches only one",
  )
}

test "other values for a side, and the sides of pads that can't be probed, are ignored" {
  files = Files {
    netlist: "net,name,role\nA,TP1,test\nB,TP2,test\nB,V1,via\nC,TP3,test\nC,R1.1,other\n",
    pads: """
      name,x,y,diameter,side\r
      TP1,0,0,1000,bottom\r
      TP2,10000,0,300,Bottom\r
      V1,11000,0,500,both\r
      TP3,20000,0,1000,\r
      R1.1,30000,0,600,top\r
      FID1,40000,0,1000,top\r

      """,
    keep_outs: """
      name,x1,y1,x2,y2,note,rev 2
      U1,19000,-1000,21000,1000,"0.5"" tall, 1, 2, 3, 4, 5, 6",7

      """,
  }

  with_files(files, () => {
    expect_summary("--clearance 1000", "Test points probed: 2 of 3\n", exit_code: 1)
    expect saved_sizes() == "TP1 P100, V1 P39"
  })
}

test "an unconnected via isn't probed in place of a test point, or reported" {
  files = Files {
    netlist: "net,name,role\nN/C,TP1,test\n{each("N/C", " N/C ")},V1,via\n",
    pads: "name,x,y,diameter\nTP1,0,0,300\nV1,1000,0,500\n",
  }

  with_files(files, () => {
    expect_summary("--clearance 1000", "Test points probed: 0 of 1\n", exit_code: 1)
    expect saved_sizes() == ""
    expect saved_report() == """
      Test points probed: 0 of 1

      Net N/C has no probe.
        TP1: its pad is too small for any probe; no via of its net is within reach

      """
  })
}

test "an N/C test point gets its own pad, and a net with a similar name keeps its vias" {
  net = each("NC", "n/c", "N/C1")
  files = Files {
    netlist: "net,name,role\nN/C,TP1,test\nN/C,V1,via\nN/C,TP2,test\n{net},TP3,test\n{net},V2,via\n",
    pads: """
      name,x,y,diameter
      TP1,0,0,300
      V1,1000,0,500
      TP2,10000,0,1000
      TP3,20000,0,300
      V2,21000,0,500
      """,
  }

  with_files(files, () => {
    expect_summary("--clearance 1000", "Test points probed: 2 of 3\n", exit_code: 1)
    expect saved_sizes() == "TP2 P100, V2 P39"
  })
}

test "an N/C via still needs a pad" {
  expect_files_refused(
    Files { netlist: "net,name,role\nN/C,V1,via\n" },
    "netlist.csv: V1 isn't in the pad file, on line 2",
  )
}

test "a net of only N/C vias is still reported" {
  files = Files { netlist: "net,name,role\nN/C,V1,via\n", pads: "name,x,y,diameter\nV1,0,0,500\n" }
  with_files(files, () => {
    expect_summary("--clearance 1000", "Test points probed: 0 of 0\n")
    expect saved_report()
      == "Test points probed: 0 of 0\n\nNet N/C has no probe, as it has no test point.\n"
  })
}
