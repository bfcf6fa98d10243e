// Hourly demand, and the batteries that help to meet it.
import csv
import server/scenarios { run_command, write_file }
import /src/demand
import /src/main { DayRow, change, with_folder }
import /src/samples
import ./huts { SmallHut, hourly, hut_with_meals, meals_files, steady }

test "with no battery, a day is full only if the turbine meets its highest hour" with scenarios {
  hut_with_meals([]).expect_report("""
    Open from 07-01 to 07-06, with flows for 1 season.

    Designs by cost, with the days supplied in their worst season
    No.        EUR  Intake  Pipe mm  Nozzles  Battery  Full  Partly  Idle  Full in all  Generator kWh
      1  23,780.00  Spring  90       2 x N8   none        1       2     3            1             81

    Design 1: intake Spring, with a fall of 150.00 m over 500.00 m of pipe

    Pipe sections, allowing 2 bar for surge
    Pipe              From m    To m  Needs bar  Rated bar
    90 mm PE100 PN25    0.00  500.00      16.72         25

    Nozzles to open by the flow at the intake, leaving 1 L/s in the stream
    Open  Stream from L/s  Takes L/s  Friction m  Jet m/s  Watts
    1               3.591      2.591         6.1     51.5   2064
    2               5.931      4.931        19.7     49.0   3558

    Days supplied in each season
    Opening     Full  Partly  Idle  Days
    2025-07-01     1       2     3     6

    Energy in each season, in kWh
    Opening      Needed  Direct  Battery  Generator
    2025-07-01  148.800  68.784    0.000     80.016

    Bill of materials
    Item                   Quantity   EUR each        EUR
    Intake Spring                 1   3,000.00   3,000.00
    Pipe 90 mm PE100 PN25     500 m      20.00  10,000.00
    Turbine                       1  10,000.00  10,000.00
    Nozzle N8                     2     390.00     780.00
    Total                                       23,780.00

    """)
}

test "designs with a battery and without compete for the one list" with scenarios {
  hut_with_meals(["B5,5,3,90,4000", "B30,30,5,87.5,15000"]).expect_report("""
    Open from 07-01 to 07-06, with flows for 1 season.

    Designs by cost, with the days supplied in their worst season
    No.        EUR  Intake  Pipe mm  Nozzles  Battery  Full  Partly  Idle  Full in all  Generator kWh
      1  23,780.00  Spring  90       2 x N8   none        1       2     3            1             81
      2  27,390.00  Spring  90       1 x N8   B5          3       1     2            3             70
      3  38,390.00  Spring  90       1 x N8   B30         4       1     1            4             45

    Design 3: intake Spring, with a fall of 150.00 m over 500.00 m of pipe

    Pipe sections, allowing 2 bar for surge
    Pipe              From m    To m  Needs bar  Rated bar
    90 mm PE100 PN25    0.00  500.00      16.72         25

    Nozzles to open by the flow at the intake, leaving 1 L/s in the stream
    Open  Stream from L/s  Takes L/s  Friction m  Jet m/s  Watts
    1               3.591      2.591         6.1     51.5   2064

    Days supplied in each season
    Opening     Full  Partly  Idle  Days
    2025-07-01     4       1     1     6

    Energy in each season, in kWh
    Opening      Needed  Direct  Battery  Generator
    2025-07-01  148.800  65.976   38.424     44.400

    Bill of materials
    Item                   Quantity   EUR each        EUR
    Intake Spring                 1   3,000.00   3,000.00
    Pipe 90 mm PE100 PN25     500 m      20.00  10,000.00
    Turbine                       1  10,000.00  10,000.00
    Nozzle N8                     1     390.00     390.00
    Battery B30                   1  15,000.00  15,000.00
    Total                                       38,390.00

    """)
}

test "a weak battery isn't listed, and of two as good the earlier stays" with scenarios {
  batteries: List<Text> = ["Weak,50,0.5,100,100", "First,5,3,90,4000", "Second,8,3,90,4000"]
  SmallHut { ..hut_with_meals(batteries), flows: [7, 4, 4] }.expect_report("""
    Open from 07-01 to 07-03, with flows for 1 season.

    Designs by cost, with the days supplied in their worst season
    No.        EUR  Intake  Pipe mm  Nozzles  Battery  Full  Partly  Idle  Full in all  Generator kWh
      1  23,780.00  Spring  90       2 x N8   none        1       2     0            1              6
      2  27,390.00  Spring  90       1 x N8   First       3       0     0            3              0

    Design 2: intake Spring, with a fall of 150.00 m over 500.00 m of pipe

    Pipe sections, allowing 2 bar for surge
    Pipe              From m    To m  Needs bar  Rated bar
    90 mm PE100 PN25    0.00  500.00      16.72         25

    Nozzles to open by the flow at the intake, leaving 1 L/s in the stream
    Open  Stream from L/s  Takes L/s  Friction m  Jet m/s  Watts
    1               3.591      2.591         6.1     51.5   2064

    Days supplied in each season
    Opening     Full  Partly  Idle  Days
    2025-07-01     3       0     0     3

    Energy in each season, in kWh
    Opening     Needed  Direct  Battery  Generator
    2025-07-01  74.400  65.976    8.424      0.000

    Bill of materials
    Item                   Quantity   EUR each        EUR
    Intake Spring                 1   3,000.00   3,000.00
    Pipe 90 mm PE100 PN25     500 m      20.00  10,000.00
    Turbine                       1  10,000.00  10,000.00
    Nozzle N8                     1     390.00     390.00
    Battery First                 1   4,000.00   4,000.00
    Total                                       27,390.00

    """)
}

// In each case a battery costs what a second nozzle does, or nothing, and every day is full.
test "among equal designs, fewer nozzles come first, and then no battery" with scenarios {
  (battery, watts, expected) = each(
    ("Cheap,5,3,90,390", 3000, " 23,780.00  Spring  90       1 x N8   Cheap "),
    ("Free,5,3,90,0", 2000, " 23,390.00  Spring  90       1 x N8   none "),
  )
  hours: List<demand.Load> = samples.meals().hours.map(load => min(load, watts))
  SmallHut { ..hut_with_meals([battery]), demand: hourly(hours), flows: [7, 7] }.with_files(() => {
    lines = run_command("hut").stdout.lines()
    expect lines[4].contains(expected) and lines[5] == ""
  })
}

test "a battery can fully supply a day with no nozzle open" with scenarios {
  hut_with_meals(["B5,5,3,90,4000", "B30,30,5,87.5,15000"]).with_files(() => {
    expect run_command("hut --days").stdout == """
      date,stream_l_s,nozzles,taken_l_s,left_l_s,watts,demand_watts,supply,direct_wh,battery_wh,generator_wh,stored_wh,drinking_l_s
      2025-07-01,7.000,1,2.591,4.409,2064,3000,full,21992,2808,0,21289,0.000
      2025-07-02,4.000,1,2.591,1.409,2064,3000,full,21992,2808,0,30000,0.000
      2025-07-03,1.500,0,0.000,1.500,0,3000,full,0,24800,0,5200,0.000
      2025-07-04,1.500,0,0.000,1.500,0,3000,partial,0,5200,19600,0,0.000
      2025-07-05,1.500,0,0.000,1.500,0,3000,idle,0,0,24800,0,0.000
      2025-07-06,4.000,1,2.591,1.409,2064,3000,full,21992,2808,0,21289,0.000

      """
  })
}

test "a battery starts each season empty, under steady and hourly demand" with scenarios {
  hours: List<demand.Load> = [
    0, 0, 0, 0, 0, 0, 1000, 1000, 1000, 1000, 1000, 1000,
    1000, 1000, 1000, 1000, 1000, 1000, 2500, 2500, 2500, 0, 0, 0,
  ]
  hut = SmallHut {
    demand: steady(500),
    later_demand: ("07-03", hourly(hours)),
    max_nozzles: 1,
    flows: [4, 1, 4, 4],
    nozzles: ["N8,8,0.97,390"],
  }

  hut.with_files(() => {
    change("flows.csv", "2025", "2024")
    change("flows.csv", "l_s\n", "l_s\n2025-07-01,1\n2025-07-02,4\n2025-07-03,1\n2025-07-04,4\n")
    write_file(
      "hut/batteries.csv",
      "name;usable_kwh;max_kw;efficiency_percent;eur\nLead;12,5;0,75;81,25;3999,50\n",
    )
    expect run_command("hut --days").stdout == """
      date,stream_l_s,nozzles,taken_l_s,left_l_s,watts,demand_watts,supply,direct_wh,battery_wh,generator_wh,stored_wh,drinking_l_s
      2024-07-01,4.000,1,2.591,1.409,2064,500,full,12000,0,0,12500,0.000
      2024-07-02,1.000,0,0.000,1.000,0,500,full,0,12000,0,500,0.000
      2024-07-03,4.000,1,2.591,1.409,2064,2500,full,18192,1308,0,11981,0.000
      2024-07-04,4.000,1,2.591,1.409,2064,2500,full,18192,1308,0,12500,0.000
      2025-07-01,1.000,0,0.000,1.000,0,500,idle,0,0,12000,0,0.000
      2025-07-02,4.000,1,2.591,1.409,2064,500,full,12000,0,0,12500,0.000
      2025-07-03,1.000,0,0.000,1.000,0,2500,partial,0,11250,8250,1250,0.000
      2025-07-04,4.000,1,2.591,1.409,2064,2500,full,18192,1308,0,12500,0.000

      """
  })
}

// The example's hourly demand has the other example's steady watts as its mean.
test "with meals, every day's energy adds up and the battery makes none" with scenarios {
  (number, capacity) = each((2, 0), (3, 5000), (14, 10_000), (20, 20_000))
  with_folder(meals_files, () => {
    days = csv.decode<DayRow>(run_command("hut --days --design {number}").stdout, ',')
    expect days.size == 3 * 113
    for season in days.chunks(113) {
      var surplus = 0, given = 0
      for i, day in season {
        mean = if i < 30 { 1800 } else if i < 87 { 2800 } else { 1600 }
        expect day.direct_wh + day.battery_wh + day.generator_wh == 24 * mean
        expect (day.supply == "full") == (day.generator_wh == 0)
        expect 0 <= day.stored_wh <= capacity
        surplus += 24 * day.watts - day.direct_wh
        given += day.battery_wh
        expect (given + day.stored_wh) * 100 <= surplus * 90
      }

      expect (given > 0) == (capacity > 0)
    }
  })
}
