// The hut's drinking water, which comes after the reserve and ahead of the turbine.
import csv
import server/scenarios { CommandResult, run_command, write_file }
import /src/main { DayRow, change }
import /src/samples { Level }
import /src/units
import ./huts { SmallHut, hut_with_meals, steady, with_example }

// With 0.25 L/s for drinking, there's just enough for two nozzles on the second day, and for one on
// the fourth.
fn hut_with_taps(drinking: Text?) -> SmallHut {
  SmallHut { ..hut_with_meals([]), flows: [7, 6.181, 6.18, 3.841, 3.84, 1.5], drinking }
}

test "nozzles open by the flow that remains after the drinking water" with scenarios {
  hut_with_taps("0.25").expect_report("""
    Open from 07-01 to 07-06, with flows for 1 season.

    Designs by cost, with the days supplied in their worst season
    No.        EUR  Intake  Pipe mm  Nozzles  Battery  Full  Partly  Idle  Full in all  Generator kWh
      1  23,780.00  Spring  90       2 x N8   none        2       2     2            2             56

    Design 1: intake Spring, with a fall of 150.00 m over 500.00 m of pipe

    Pipe sections, allowing 2 bar for surge
    Pipe              From m    To m  Needs bar  Rated bar
    90 mm PE100 PN25    0.00  500.00      16.72         25

    Nozzles to open by the flow at the intake, leaving 1 L/s in the stream and 0.25 L/s for drinking
    Open  Stream from L/s  Takes L/s  Friction m  Jet m/s  Watts
    1               3.841      2.591         6.1     51.5   2064
    2               6.181      4.931        19.7     49.0   3558

    Days supplied in each season
    Opening     Full  Partly  Idle  Days
    2025-07-01     2       2     2     6

    Energy in each season, in kWh
    Opening      Needed  Direct  Battery  Generator
    2025-07-01  148.800  93.584    0.000     55.216

    Bill of materials
    Item                   Quantity   EUR each        EUR
    Intake Spring                 1   3,000.00   3,000.00
    Pipe 90 mm PE100 PN25     500 m      20.00  10,000.00
    Turbine                       1  10,000.00  10,000.00
    Nozzle N8                     2     390.00     780.00
    Total                                       23,780.00

    """)
}

test "a hut that drinks nothing has the report of one with no such setting" with scenarios {
  drinking: Text? = each(none, "0", "0.000")
  hut_with_taps(drinking).expect_report("""
    Open from 07-01 to 07-06, with flows for 1 season.

    Designs by cost, with the days supplied in their worst season
    No.        EUR  Intake  Pipe mm  Nozzles  Battery  Full  Partly  Idle  Full in all  Generator kWh
      1  23,780.00  Spring  90       2 x N8   none        3       2     1            3             31

    Design 1: intake Spring, with a fall of 150.00 m over 500.00 m of pipe

    Pipe sections, allowing 2 bar for surge
    Pipe              From m    To m  Needs bar  Rated bar
    90 mm PE100 PN25    0.00  500.00      16.72         25

    Nozzles to open by the flow at the intake, leaving 1 L/s in the stream
    Open  Stream from L/s  Takes L/s  Friction m  Jet m/s  Watts
    1               3.591      2.591         6.1     51.5   2064
    2               5.931      4.931        19.7     49.0   3558

    Days supplied in each season
    Opening     Full  Partly  Idle  Days
    2025-07-01     3       2     1     6

    Energy in each season, in kWh
    Opening      Needed   Direct  Battery  Generator
    2025-07-01  148.800  118.384    0.000     30.416

    Bill of materials
    Item                   Quantity   EUR each        EUR
    Intake Spring                 1   3,000.00   3,000.00
    Pipe 90 mm PE100 PN25     500 m      20.00  10,000.00
    Turbine                       1  10,000.00  10,000.00
    Nozzle N8                     2     390.00     780.00
    Total                                       23,780.00

    """)
}

test "the drinking water is shown with no needless zeros" with scenarios {
  (written, shown) = each(("0.001", "0.001"), ("0.200", "0.2"), ("10.0", "10"))
  SmallHut { ..hut_with_taps(written), flows: [20] }.with_files(() => {
    expect run_command("hut").stdout.contains(" in the stream and {shown} L/s for drinking\n")
  })
}

test "0.2 L/s for the taps cuts the example's 89 days to 86" with scenarios {
  with_example(() => {
    change("hut.json", `"max_nozzles"`, `"drinking_water_l_s": 0.2, "max_nozzles"`)
    expect run_command("hut").stdout
      .contains(" 27,640.00  Gorge       90/75    3 x N6   none       86 ")
  })
}

test "an intake is ruled out if the drinking water leaves too little" with scenarios {
  hut = SmallHut { ..hut_with_taps(each("2", "1000000000")), flows: [5, 5, 5.5, 4, 4, 5] }
  hut.expect_no_design("""
    Open from 07-01 to 07-06, with flows for 1 season.
    Intake Spring is ruled out: the stream never has enough water above the reserve.

    """)
}

test "each day's row ends with what the hut drank, and the rest is left" with scenarios {
  hut_with_taps("0.25").with_files(() => {
    expect run_command("hut --days").stdout == """
      date,stream_l_s,nozzles,taken_l_s,left_l_s,watts,demand_watts,supply,direct_wh,battery_wh,generator_wh,stored_wh,drinking_l_s
      2025-07-01,7.000,2,4.931,1.819,3558,3000,full,24800,0,0,0,0.250
      2025-07-02,6.181,2,4.931,1.000,3558,3000,full,24800,0,0,0,0.250
      2025-07-03,6.180,1,2.591,3.339,2064,3000,partial,21992,0,2808,0,0.250
      2025-07-04,3.841,1,2.591,1.000,2064,3000,partial,21992,0,2808,0,0.250
      2025-07-05,3.840,0,0.000,3.590,0,3000,idle,0,0,24800,0,0.250
      2025-07-06,1.500,0,0.000,1.250,0,3000,idle,0,0,24800,0,0.250

      """
  })
}

test "the hut drinks as much at an intake that has only a share of the stream" with scenarios {
  flows: List<units.Flow> = [10, 6, 5.845, 5.844, 5.5, 3]
  SmallHut { ..hut_with_taps("0.5"), demand: steady(1200), flows }.with_files(() => {
    change("profile.csv", "3000,100", "3000,70")
    expect run_command("hut --days").stdout == """
      date,stream_l_s,nozzles,taken_l_s,left_l_s,watts,demand_watts,supply,direct_wh,battery_wh,generator_wh,stored_wh,drinking_l_s
      2025-07-01,7.000,1,2.591,3.909,2064,1200,full,28800,0,0,0,0.500
      2025-07-02,4.200,1,2.591,1.109,2064,1200,full,28800,0,0,0,0.500
      2025-07-03,4.091,1,2.591,1.000,2064,1200,full,28800,0,0,0,0.500
      2025-07-04,4.090,0,0.000,3.590,0,1200,idle,0,0,28800,0,0.500
      2025-07-05,3.850,0,0.000,3.350,0,1200,idle,0,0,28800,0,0.500
      2025-07-06,2.100,0,0.000,1.600,0,1200,idle,0,0,28800,0,0.500

      """
  })
}

test "a battery carries the days on which the drinking water shuts the turbine" with scenarios {
  hut = hut_with_meals(["B5,5,3,90,4000", "B30,30,5,87.5,15000"])
  SmallHut { ..hut, flows: [7, 4, 4.1, 2, 2, 4], drinking: "0.5" }.with_files(() => {
    expect run_command("hut --days").stdout == """
      date,stream_l_s,nozzles,taken_l_s,left_l_s,watts,demand_watts,supply,direct_wh,battery_wh,generator_wh,stored_wh,drinking_l_s
      2025-07-01,7.000,2,4.931,1.569,3558,3000,full,24800,0,0,30000,0.500
      2025-07-02,4.000,0,0.000,3.500,0,3000,full,0,24800,0,5200,0.500
      2025-07-03,4.100,1,2.591,1.009,2064,3000,full,21992,2808,0,26489,0.500
      2025-07-04,2.000,0,0.000,1.500,0,3000,full,0,24800,0,1689,0.500
      2025-07-05,2.000,0,0.000,1.500,0,3000,partial,0,1689,23111,0,0.500
      2025-07-06,4.000,0,0.000,3.500,0,3000,idle,0,0,24800,0,0.500

      """
  })
}

test "on a dry day the hut drinks less than it asks for, and never the reserve" with scenarios {
  SmallHut { ..hut_with_taps("0.25"), flows: [7, 1.25, 1.1, 1, 0.6, 0] }.with_files(() => {
    expect run_command("hut --days").stdout == """
      date,stream_l_s,nozzles,taken_l_s,left_l_s,watts,demand_watts,supply,direct_wh,battery_wh,generator_wh,stored_wh,drinking_l_s
      2025-07-01,7.000,2,4.931,1.819,3558,3000,full,24800,0,0,0,0.250
      2025-07-02,1.250,0,0.000,1.000,0,3000,idle,0,0,24800,0,0.250
      2025-07-03,1.100,0,0.000,1.000,0,3000,idle,0,0,24800,0,0.100
      2025-07-04,1.000,0,0.000,1.000,0,3000,idle,0,0,24800,0,0.000
      2025-07-05,0.600,0,0.000,0.600,0,3000,idle,0,0,24800,0,0.000
      2025-07-06,0.000,0,0.000,0.000,0,3000,idle,0,0,24800,0,0.000

      """
  })
}

test "the report counts each season's days that are short of drinking water" with scenarios {
  flows: List<units.Flow> = [14, 2.5, 2.499, 2.002, 2.001, 1.5]
  SmallHut { ..hut_with_taps("0.25"), demand: steady(500), flows }.with_files(() => {
    change("profile.csv", "3000,100", "3000,50")
    for i, flow in ["14", "12", "10", "8", "3", "2.5"] {
      change("flows.csv", "2025-07-01", "2024-07-0{i + 1},{flow}\n2025-07-01")
    }

    stdout = """
      Open from 07-01 to 07-06, with flows for 2 seasons.

      Designs by cost, with the days supplied in their worst season
      No.        EUR  Intake  Pipe mm  Nozzles  Battery  Full  Partly  Idle  Full in all  Generator kWh
        1  23,390.00  Spring  90       1 x N8   none        1       0     5            5             60

      Design 1: intake Spring, with a fall of 150.00 m over 500.00 m of pipe

      Pipe sections, allowing 2 bar for surge
      Pipe              From m    To m  Needs bar  Rated bar
      90 mm PE100 PN25    0.00  500.00      16.72         25

      Nozzles to open by the flow at the intake, leaving 1 L/s in the stream and 0.25 L/s for drinking
      Open  Stream from L/s  Takes L/s  Friction m  Jet m/s  Watts
      1               3.841      2.591         6.1     51.5   2064

      Days supplied in each season
      Opening     Full  Partly  Idle  Days
      2024-07-01     4       0     2     6
      2025-07-01     1       0     5     6

      Days short of drinking water in each season
      Opening     Short  With none
      2024-07-01      0          0
      2025-07-01      4          2

      Energy in each season, in kWh
      Opening     Needed  Direct  Battery  Generator
      2024-07-01  72.000  48.000    0.000     24.000
      2025-07-01  72.000  12.000    0.000     60.000

      Bill of materials
      Item                   Quantity   EUR each        EUR
      Intake Spring                 1   3,000.00   3,000.00
      Pipe 90 mm PE100 PN25     500 m      20.00  10,000.00
      Turbine                       1  10,000.00  10,000.00
      Nozzle N8                     1     390.00     390.00
      Total                                       23,390.00

      """
    expect run_command("hut") == CommandResult { stdout }
  })
}

// The rows of the table with this title, with one space between their cells.
fn table_rows(printed: Str, title: Str) -> List<Text>? {
  block = try printed.split_text("\n\n").first_where(each => each.starts_with(title))
  block.lines()[2..].map(line => line.words().list().join(" "))
}

// The flows lie around the reserve of 1 L/s, at both intakes.
test "the days short of drinking water are just those on which --days says so" (
  levels: [[Level; 4]; 2],
  asked: Level,
) with scenarios {
  drinking = units.LitresPerSecond.units(asked * 50)
  var flows = "date,flow_l_s\n"
  for year, season in levels {
    flows.add("202{year}-07-01,20\n202{year}-07-06,20\n")
    for day, level in season {
      flows.add("202{year}-07-0{day + 2},{units.LitresPerSecond.units(2400 - level * 100)}\n")
    }
  }

  // The lower intake is cheaper and has twice the water, but too little power for the last day.
  hut = SmallHut {
    ..hut_with_taps("{drinking}"),
    demand: steady(500),
    later_demand: ("07-06", steady(2000)),
    points: ["Spring,0,2150,3000,50", "Bridge,250,2080,1000,100", "Turbine,500,2000,,"],
  }

  hut.with_files(() => {
    write_file("hut/flows.csv", flows)
    for number in 1..=2 {
      days = csv.decode<DayRow>(run_command("hut --days --design {number}").stdout, ',')
      expect days.size == 12
      expected = List.filled_by(2, year => {
        short = days[year * 6..][..6].filter(day => day.drinking_l_s < drinking)
        "202{year}-07-01 {short.size} {short.count(day => day.drinking_l_s == 0)}"
      })

      printed = run_command("hut --design {number}").stdout
      expect table_rows(printed, "Days short of drinking water in each season")
        == if days.any(day => day.drinking_l_s < drinking) { expected } else { none }
    }
  })
}
