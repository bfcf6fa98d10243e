// Which grades of pipe the listed designs get, by the cheapest grading and by the widest.
import server/scenarios { run_command }
import /src/main { change }
import ./huts { SmallHut, steady, with_example }

test "both gradings compete for the one list" with scenarios {
  hut = SmallHut {
    demand: steady(1050),
    pipes: [
      "50,PE100 PN25,36.4,25,0.03,9.70",
      "50,PE100 PN10,44.0,10,0.03,6.70",
      "50,Steel,53.0,40,0.05,14.00",
    ],
    flows: [6, 5, 4.2, 3.4, 2.6, 2.5, 1.5],
  }

  hut.expect_report("""
    Open from 07-01 to 07-07, with flows for 1 season.

    Designs by cost, with the days supplied in their worst season
    No.        EUR  Intake  Pipe mm  Nozzles  Battery  Full  Partly  Idle  Full in all  Generator kWh
      1  17,490.00  Spring  50       1 x N8   none        4       0     3            4             76
      2  20,380.00  Spring  50       1 x N6   none        6       0     1            6             26

    Design 2: intake Spring, with a fall of 150.00 m over 500.00 m of pipe

    Pipe sections, allowing 2 bar for surge
    Pipe         From m    To m  Needs bar  Rated bar
    50 mm Steel    0.00  500.00      16.72         40

    Nozzles to open by the flow at the intake, leaving 1 L/s in the stream
    Open  Stream from L/s  Takes L/s  Friction m  Jet m/s  Watts
    1               2.457      1.457         6.3     51.5   1159

    Days supplied in each season
    Opening     Full  Partly  Idle  Days
    2025-07-01     6       0     1     7

    Energy in each season, in kWh
    Opening      Needed   Direct  Battery  Generator
    2025-07-01  176.400  151.200    0.000     25.200

    Bill of materials
    Item              Quantity   EUR each        EUR
    Intake Spring            1   3,000.00   3,000.00
    Pipe 50 mm Steel     500 m      14.00   7,000.00
    Turbine                  1  10,000.00  10,000.00
    Nozzle N6                1     380.00     380.00
    Total                                  20,380.00

    """)
}

test "a cheaper, narrower grade doesn't hide the design that steel gives" with scenarios {
  hut = SmallHut {
    demand: steady(2000),
    pipes: ["50,PE100 PN25,36.4,25,0.03,9.70", "50,Steel,53.0,40,0.05,14.00"],
  }

  hut.expect_report("""
    Open from 07-01 to 07-06, with flows for 1 season.

    Designs by cost, with the days supplied in their worst season
    No.        EUR  Intake  Pipe mm  Nozzles  Battery  Full  Partly  Idle  Full in all  Generator kWh
      1  20,780.00  Spring  50       2 x N8   none        1       2     3            1            152

    Design 1: intake Spring, with a fall of 150.00 m over 500.00 m of pipe

    Pipe sections, allowing 2 bar for surge
    Pipe         From m    To m  Needs bar  Rated bar
    50 mm Steel    0.00  500.00      16.72         40

    Nozzles to open by the flow at the intake, leaving 1 L/s in the stream
    Open  Stream from L/s  Takes L/s  Friction m  Jet m/s  Watts
    1               3.493      2.493        16.8     49.6   1838
    2               5.368      4.368        47.8     43.4   2472

    Days supplied in each season
    Opening     Full  Partly  Idle  Days
    2025-07-01     1       2     3     6

    Energy in each season, in kWh
    Opening      Needed   Direct  Battery  Generator
    2025-07-01  288.000  136.224    0.000    151.776

    Bill of materials
    Item              Quantity   EUR each        EUR
    Intake Spring            1   3,000.00   3,000.00
    Pipe 50 mm Steel     500 m      14.00   7,000.00
    Turbine                  1  10,000.00  10,000.00
    Nozzle N8                2     390.00     780.00
    Total                                  20,780.00

    """)
}

test "a cheaper, narrower grade doesn't raise the cost of the example's 87 days" with scenarios {
  with_example(() => {
    change("pipes.csv", "75,PE100 PN16", "75,PE80 PN16,54.4,16,0.03,13.00\n75,PE100 PN16")
    expect run_command("hut").stdout
      .contains(" 25,846.00  Gorge       75       2 x N8   none       87 ")
  })
}

test "the widest grade is chosen for each stretch, of those that are rated for it" with scenarios {
  hut = SmallHut {
    demand: steady(1300),
    pipes: [
      "50,PE100 PN25,36.4,25,0.03,9.70",
      "50,PVC-U PN10,45.2,10,0.01,11.00",
      "50,PVC-U PN16,42.6,16,0.01,12.00",
      "50,PVC-U PN25,38.8,25,0.01,13.00",
    ],
  }

  hut.expect_report("""
    Open from 07-01 to 07-06, with flows for 1 season.

    Designs by cost, with the days supplied in their worst season
    No.        EUR  Intake  Pipe mm  Nozzles  Battery  Full  Partly  Idle  Full in all  Generator kWh
      1  19,390.00  Spring  50       1 x N8   none        4       0     2            4             63

    Design 1: intake Spring, with a fall of 150.00 m over 500.00 m of pipe

    Pipe sections, allowing 2 bar for surge
    Pipe              From m    To m  Needs bar  Rated bar
    50 mm PVC-U PN10    0.00  250.00       8.87         10
    50 mm PVC-U PN25  250.00  500.00      16.72         25

    Nozzles to open by the flow at the intake, leaving 1 L/s in the stream
    Open  Stream from L/s  Takes L/s  Friction m  Jet m/s  Watts
    1               3.244      2.244        42.1     44.6   1340

    Days supplied in each season
    Opening     Full  Partly  Idle  Days
    2025-07-01     4       0     2     6

    Energy in each season, in kWh
    Opening      Needed   Direct  Battery  Generator
    2025-07-01  187.200  124.800    0.000     62.400

    Bill of materials
    Item                   Quantity   EUR each        EUR
    Intake Spring                 1   3,000.00   3,000.00
    Pipe 50 mm PVC-U PN10     250 m      11.00   2,750.00
    Pipe 50 mm PVC-U PN25     250 m      13.00   3,250.00
    Turbine                       1  10,000.00  10,000.00
    Nozzle N8                     1     390.00     390.00
    Total                                       19,390.00

    """)
}

test "a pipe that narrows gets the widest grade of each size" with scenarios {
  hut = SmallHut {
    demand: steady(2320),
    pipes: [
      "50,PE100 PN25,36.4,25,0.03,9.70",
      "50,Steel,53.0,40,0.05,14.00",
      "63,PE100 PN25,45.8,25,0.03,13.10",
      "63,PVC-U PN10,57.0,10,0.01,13.50",
    ],
    flows: [7, 6, 5.5, 4.2],
    nozzles: ["N7,7,0.97,380"],
  }

  hut.expect_report("""
    Open from 07-01 to 07-04, with flows for 1 season.

    Designs by cost, with the days supplied in their worst season
    No.        EUR  Intake  Pipe mm  Nozzles  Battery  Full  Partly  Idle  Full in all  Generator kWh
      1  20,725.00  Spring  63/50    2 x N7   none        3       1     0            3             19

    Design 1: intake Spring, with a fall of 150.00 m over 500.00 m of pipe

    Pipe sections, allowing 2 bar for surge
    Pipe              From m    To m  Needs bar  Rated bar
    63 mm PVC-U PN10    0.00  250.00       8.87         10
    50 mm Steel       250.00  500.00      16.72         40

    Nozzles to open by the flow at the intake, leaving 1 L/s in the stream
    Open  Stream from L/s  Takes L/s  Friction m  Jet m/s  Watts
    1               2.964      1.964         8.9     51.0   1534
    2               4.656      3.656        27.8     47.5   2474

    Days supplied in each season
    Opening     Full  Partly  Idle  Days
    2025-07-01     3       1     0     4

    Energy in each season, in kWh
    Opening      Needed   Direct  Battery  Generator
    2025-07-01  222.720  203.856    0.000     18.864

    Bill of materials
    Item                   Quantity   EUR each        EUR
    Intake Spring                 1   3,000.00   3,000.00
    Pipe 63 mm PVC-U PN10     250 m      13.50   3,375.00
    Pipe 50 mm Steel          250 m      14.00   3,500.00
    Reducer                       1      90.00      90.00
    Turbine                       1  10,000.00  10,000.00
    Nozzle N7                     2     380.00     760.00
    Total                                       20,725.00

    """)
}

test "of equal bores, the widest grading takes the cheaper and then the earlier" with scenarios {
  hut = SmallHut {
    demand: steady(1800),
    pipes: [
      "50,PE100 PN25,36.4,25,0.03,9.70",
      "50,Stainless,53.0,40,0.05,31.00",
      "50,Steel B,53.0,40,0.05,14.00",
      "50,Steel A,53.0,40,0.05,14.00",
    ],
  }

  hut.expect_report("""
    Open from 07-01 to 07-06, with flows for 1 season.

    Designs by cost, with the days supplied in their worst season
    No.        EUR  Intake  Pipe mm  Nozzles  Battery  Full  Partly  Idle  Full in all  Generator kWh
      1  20,390.00  Spring  50       1 x N8   none        3       0     3            3            130

    Design 1: intake Spring, with a fall of 150.00 m over 500.00 m of pipe

    Pipe sections, allowing 2 bar for surge
    Pipe           From m    To m  Needs bar  Rated bar
    50 mm Steel B    0.00  500.00      16.72         40

    Nozzles to open by the flow at the intake, leaving 1 L/s in the stream
    Open  Stream from L/s  Takes L/s  Friction m  Jet m/s  Watts
    1               3.493      2.493        16.8     49.6   1838

    Days supplied in each season
    Opening     Full  Partly  Idle  Days
    2025-07-01     3       0     3     6

    Energy in each season, in kWh
    Opening      Needed   Direct  Battery  Generator
    2025-07-01  259.200  129.600    0.000    129.600

    Bill of materials
    Item                Quantity   EUR each        EUR
    Intake Spring              1   3,000.00   3,000.00
    Pipe 50 mm Steel B     500 m      14.00   7,000.00
    Turbine                    1  10,000.00  10,000.00
    Nozzle N8                  1     390.00     390.00
    Total                                    20,390.00

    """)
}

test "of two gradings with the same cost and days, the cheapest stays" with scenarios {
  hut = SmallHut {
    demand: steady(700),
    pipes: ["50,PE100 PN25,36.4,25,0.03,14.00", "50,Steel,53.0,40,0.05,14.00"],
    flows: [6, 5, 4.2, 1.5],
    nozzles: ["N6,6,0.97,380"],
    max_nozzles: 1,
  }

  hut.expect_report("""
    Open from 07-01 to 07-04, with flows for 1 season.

    Designs by cost, with the days supplied in their worst season
    No.        EUR  Intake  Pipe mm  Nozzles  Battery  Full  Partly  Idle  Full in all  Generator kWh
      1  20,380.00  Spring  50       1 x N6   none        3       0     1            3             17

    Design 1: intake Spring, with a fall of 150.00 m over 500.00 m of pipe

    Pipe sections, allowing 2 bar for surge
    Pipe              From m    To m  Needs bar  Rated bar
    50 mm PE100 PN25    0.00  500.00      16.72         25

    Nozzles to open by the flow at the intake, leaving 1 L/s in the stream
    Open  Stream from L/s  Takes L/s  Friction m  Jet m/s  Watts
    1               2.321      1.321        31.8     46.7    864

    Days supplied in each season
    Opening     Full  Partly  Idle  Days
    2025-07-01     3       0     1     4

    Energy in each season, in kWh
    Opening     Needed  Direct  Battery  Generator
    2025-07-01  67.200  50.400    0.000     16.800

    Bill of materials
    Item                   Quantity   EUR each        EUR
    Intake Spring                 1   3,000.00   3,000.00
    Pipe 50 mm PE100 PN25     500 m      14.00   7,000.00
    Turbine                       1  10,000.00  10,000.00
    Nozzle N6                     1     380.00     380.00
    Total                                       20,380.00

    """)
}
