// What the report says of an intake at which no design fully supplies a day.
import server/scenarios { CommandResult, run_command, write_file }
import /src/main { change }
import ./huts { SmallHut, hut_with_dip, hut_with_meals, steady, with_example }

test "each intake that's ruled out has its own reason, above the others' list" with scenarios {
  points: List<Text> = [
    "Tarn,0,2200,5000,70",
    "Ledge,100,2140,4000,80",
    ",200,2139.99,,",
    "Hollow,280,2100,2500,100",
    "Bridge,330,2100,2000,100",
    "Turbine,520,2005,,",
  ]
  stdout = """
    Open from 07-01 to 07-06, with flows for 1 season.
    Intake Tarn is ruled out: no pipe in the catalog is rated for 21.13 bar.
    Intake Ledge is ruled out: every pipe would suck air, be narrower than the jet or give no power.
    Intake Hollow is ruled out: the ground at 330.00 m isn't below it.

    Designs by cost, with the days supplied in their worst season
    No.        EUR  Intake  Pipe mm  Nozzles  Battery  Full  Partly  Idle  Full in all  Generator kWh
      1  13,949.00  Bridge  50       1 x N10  none        1       3     2            1             76
      2  14,299.00  Bridge  50       2 x N6   none        2       4     0            2             52
      3  14,794.00  Bridge  63       2 x N8   none        4       1     1            4             34

    Design 3: intake Bridge, with a fall of 95.00 m over 190.00 m of pipe

    Pipe sections, allowing 2 bar for surge
    Pipe        From m    To m  Needs bar  Rated bar
    63 mm PN16  330.00  520.00      11.32         16

    Nozzles to open by the flow at the intake, leaving 1 L/s in the stream
    Open  Stream from L/s  Takes L/s  Friction m  Jet m/s  Watts
    1               3.050      2.050         5.0     40.8   1021
    2               4.846      3.846        15.7     38.3   1687

    Days supplied in each season
    Opening     Full  Partly  Idle  Days
    2025-07-01     4       1     1     6

    Energy in each season, in kWh
    Opening      Needed   Direct  Battery  Generator
    2025-07-01  172.800  139.704    0.000     33.096

    Bill of materials
    Item             Quantity   EUR each        EUR
    Intake Bridge           1   2,000.00   2,000.00
    Pipe 63 mm PN16     190 m      10.60   2,014.00
    Turbine                 1  10,000.00  10,000.00
    Nozzle N8               2     390.00     780.00
    Total                                 14,794.00

    """
  SmallHut { ..hut_with_dip(), points }.expect_report(stdout)
}

test "says what's left out, and why nothing works" with scenarios {
  with_example(() => {
    change("flows.csv", "2023-06-10", "2023-12-10")
    change("profile.csv", "660,2071", "660,2110")
    change("hut.json", `bar": 3`, `bar": 10`)
    change("hut.json", `l_s": 1.2`, `l_s": 500`)
    expect run_command("hut") == CommandResult {
      exit_code: 1,
      stdout: """
        Open from 06-10 to 09-30, with flows for 2 seasons.
        The season from 2023-06-10 to 2023-09-30 is left out, as the flows don't cover it.
        Intake Tarn is ruled out: no pipe in the catalog is rated for 29.04 bar.
        Intake Gorge is ruled out: the stream never has enough water above the reserve.
        Intake Footbridge is ruled out: the ground at 660.00 m isn't below it.

        """,
      stderr: "hut-turbine: no design fully supplies the hut on any day\n",
    }
  })
}

test "says when an intake gives too little power, or no jet" with scenarios {
  with_example(() => {
    change("profile.csv", ",70,2221", ",70,2235.99")
    change("hut.json", `percent": 62`, `percent": 1`)
    expect run_command("hut").stdout == """
      Open from 06-10 to 09-30, with flows for 3 seasons.
      Intake Tarn is ruled out: every pipe would suck air, be narrower than the jet or give no power.
      Intake Gorge is ruled out: it gives at most 152 W, which is less than the demand.
      Intake Footbridge is ruled out: it gives at most 83 W, which is less than the demand.

      """
  })
}

// The stream is dry while the hut needs little, and in flood while it needs more than any design
// gives.
test "doesn't blame the stream for days that lack power" with scenarios {
  with_example(() => {
    change("hut.json", `"09-30"`, `"06-11"`)
    change("hut.json", `"07-10", "watts": 2800 },`, `"06-11", "watts": 30000 }`)
    change("hut.json", `{ "from": "09-05", "watts": 1600 }`, "")
    write_file("hut/flows.csv", "date,flow_l_s\n2024-06-10,1\n2024-06-11,500\n")
    expect run_command("hut").stdout.lines().get(3)
      == "Intake Footbridge is ruled out: it gives at most 5176 W, and lacks water on the days that need no more."
  })
}

test "an intake's most watts count the widest grade" with scenarios {
  hut = SmallHut {
    demand: steady(9000),
    pipes: ["50,PE100 PN25,36.4,25,0.03,9.70", "50,Steel,53.0,40,0.05,14.00"],
  }

  hut.expect_no_design("""
    Open from 07-01 to 07-06, with flows for 1 season.
    Intake Spring is ruled out: it gives at most 2472 W, which is less than the demand.

    """)
}

test "rough steel below smooth PE slows the jets by its own roughness" with scenarios {
  hut = SmallHut {
    demand: steady(1500),
    pipes: ["50,PE100 PN10,44.0,10,0.03,6.70", "50,Old steel,44.0,40,1.5,12.00"],
  }

  hut.expect_no_design("""
    Open from 07-01 to 07-06, with flows for 1 season.
    Intake Spring is ruled out: it gives at most 1139 W, which is less than the demand.

    """)
}

test "an intake is ruled out if no battery can carry its highest hour" with scenarios {
  SmallHut { ..hut_with_meals(["Tiny,1,3,90,900"]), max_nozzles: 1 }.expect_no_design("""
    Open from 07-01 to 07-06, with flows for 1 season.
    Intake Spring is ruled out: it gives at most 2064 W, which is less than the demand.

    """)
}

test "an intake that needs a battery isn't ruled out, and the budget counts it" with scenarios {
  SmallHut { ..hut_with_meals(["B5,5,3,90,4000"]), max_nozzles: 1 }.with_files(() => {
    exact = run_command("hut --budget 27390")
    expect exact.exit_code == 0 and not exact.stdout.contains("ruled out")
    expect run_command("hut --budget 27389.99").stderr
      == "hut-turbine: the cheapest design costs 27,390.00 EUR, which is over the budget\n"
  })
}
