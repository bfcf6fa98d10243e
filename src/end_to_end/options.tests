// The report of the example, and what --budget, --design and --days make of a list.
import csv
import server/scenarios { CommandResult, run_command, start_command }
import /src/main { DayRow, refusal }
import ./huts { hut_with_dip, with_example }

const expected_report: [u8] = embed "../../test/example.out"

test "prints the example's report" with scenarios {
  with_example(() => {
    expect run_command("hut") == CommandResult { stdout: expected_report.utf8_lossy() }
  })
}

test "a budget ends the list, and its last design is shown" with scenarios {
  with_example(() => {
    exact = run_command("hut --budget 25846").stdout
    expect exact.contains("\nDesign 8: intake Gorge") and not exact.contains("27,640.00")
    expect run_command("hut --budget 25845.99").stdout.contains("\nDesign 7: ")
    expect run_command("hut --budget 20078").stdout.contains("\nDesign 1: ")

    too_low = run_command("hut --budget 20077.99")
    expect too_low.exit_code == 1
    expect too_low.stderr
      == "hut-turbine: the cheapest design costs 20,078.00 EUR, which is over the budget\n"
  })
}

test "a budget that a design just fits ends the list with it" with scenarios {
  stdout = """
    Open from 07-01 to 07-06, with flows for 1 season.
    Intake Spring is ruled out: no pipe in the catalog is rated for 16.23 bar.

    Designs by cost, with the days supplied in their worst season
    No.        EUR  Intake       Pipe mm  Nozzles  Battery  Full  Partly  Idle  Full in all  Generator kWh
      1  15,181.70  at 150.40 m  50       1 x N10  none        1       3     2            1             87
      2  15,687.30  at 150.40 m  63/50    1 x N8   none        2       3     1            2             59

    Design 2: intake at 150.40 m, with a fall of 105.00 m over 349.60 m of pipe

    Pipe sections, allowing 2 bar for surge
    Pipe        From m    To m  Needs bar  Rated bar
    63 mm PN16  150.40  320.60      11.81         16
    50 mm PN16  320.60  400.00      11.81         16
    50 mm PN10  400.00  450.30       9.36         10
    50 mm PN16  450.30  500.00      12.31         16

    Nozzles to open by the flow at the intake, leaving 1 L/s in the stream
    Open  Stream from L/s  Takes L/s  Friction m  Jet m/s  Watts
    1               3.023      2.023        17.3     40.2    982

    Days supplied in each season
    Opening     Full  Partly  Idle  Days
    2025-07-01     2       3     1     6

    Energy in each season, in kWh
    Opening      Needed   Direct  Battery  Generator
    2025-07-01  172.800  113.904    0.000     58.896

    Bill of materials
    Item                Quantity   EUR each        EUR
    Intake at 150.40 m         1   2,000.00   2,000.00
    Pipe 63 mm PN16        171 m      10.60   1,812.60
    Pipe 50 mm PN16        130 m       8.10   1,053.00
    Pipe 50 mm PN10         51 m       6.70     341.70
    Reducer                    1      90.00      90.00
    Turbine                    1  10,000.00  10,000.00
    Nozzle N8                  1     390.00     390.00
    Total                                    15,687.30

    """
  hut_with_dip().with_files(() => {
    expect run_command("hut --budget 15687.30") == CommandResult { stdout }
  })
}

test "a budget with a mark for thousands is refused" with scenarios {
  with_example(() => {
    expect run_command("hut --budget {each("26.000", "26,000")}").exit_code == 2
  })
}

test "the summary is printed even if the budget leaves no design to show" with scenarios {
  stdout = """
    Open from 07-01 to 07-06, with flows for 1 season.
    Intake Spring is ruled out: no pipe in the catalog is rated for 16.23 bar.

    """
  hut_with_dip().with_files(() => {
    expect run_command("hut --budget 15181.69") == CommandResult {
      exit_code: 1,
      stdout,
      stderr: "hut-turbine: the cheapest design costs 15,181.70 EUR, which is over the budget\n",
    }

    expect run_command("hut --budget 15687.30 --design 3")
      == CommandResult { ..refusal("--design: the list ends at 2"), stdout }
  })
}

test "any listed design can be shown" with scenarios {
  with_example(() => {
    expect run_command("hut --design 10") == run_command("hut")
    first = run_command("hut --design 1").stdout
    expect first.contains("\nDesign 1: intake Footbridge") and first.ends_with(" 20,078.00\n")

    beyond = run_command("hut --design 9 --budget 25846")
    expect beyond.exit_code == 2 and beyond.stderr == "hut-turbine: --design: the list ends at 8\n"
    expect run_command("hut --design 0").exit_code == 2
  })
}

test "the whole list is printed above a design that's chosen from it" with scenarios {
  stdout = """
    Open from 07-01 to 07-06, with flows for 1 season.
    Intake Spring is ruled out: no pipe in the catalog is rated for 16.23 bar.

    Designs by cost, with the days supplied in their worst season
    No.        EUR  Intake       Pipe mm  Nozzles  Battery  Full  Partly  Idle  Full in all  Generator kWh
      1  15,181.70  at 150.40 m  50       1 x N10  none        1       3     2            1             87
      2  15,687.30  at 150.40 m  63/50    1 x N8   none        2       3     1            2             59
      3  16,388.40  at 150.40 m  63       2 x N8   none        4       1     1            4             31

    Design 1: intake at 150.40 m, with a fall of 105.00 m over 349.60 m of pipe

    Pipe sections, allowing 2 bar for surge
    Pipe        From m    To m  Needs bar  Rated bar
    50 mm PN16  150.40  400.00      11.81         16
    50 mm PN10  400.00  450.30       9.36         10
    50 mm PN16  450.30  500.00      12.31         16

    Nozzles to open by the flow at the intake, leaving 1 L/s in the stream
    Open  Stream from L/s  Takes L/s  Friction m  Jet m/s  Watts
    1               3.648      2.648        43.5     33.7    902

    Days supplied in each season
    Opening     Full  Partly  Idle  Days
    2025-07-01     1       3     2     6

    Energy in each season, in kWh
    Opening      Needed  Direct  Battery  Generator
    2025-07-01  172.800  86.544    0.000     86.256

    Bill of materials
    Item                Quantity   EUR each        EUR
    Intake at 150.40 m         1   2,000.00   2,000.00
    Pipe 50 mm PN16        300 m       8.10   2,430.00
    Pipe 50 mm PN10         51 m       6.70     341.70
    Turbine                    1  10,000.00  10,000.00
    Nozzle N10                 1     410.00     410.00
    Total                                    15,181.70

    """
  hut_with_dip().with_files(() => {
    expect run_command("hut --design 1") == CommandResult { stdout }
  })
}

test "every listed design's days leave the reserve, and agree with the list" with scenarios {
  number = each(1..=10)
  with_example(() => {
    printed = run_command("hut --days --design {number}")
    expect printed.stderr == "Open from 06-10 to 09-30, with flows for 3 seasons.\n"
    days = csv.decode<DayRow>(printed.stdout, ',')
    expect days.size == 3 * 113
    for day in days {
      expect day.left_l_s >= 1.2 and day.left_l_s + day.taken_l_s == day.stream_l_s
      expect day.drinking_l_s == 0
      expect (day.supply == "full") == (day.watts >= day.demand_watts)
      expect (day.supply == "idle") == (day.taken_l_s == 0)
      expect day.direct_wh == 24 * min(day.watts, day.demand_watts)
      expect day.direct_wh + day.generator_wh == 24 * day.demand_watts
      expect day.battery_wh == 0 and day.stored_wh == 0
    }

    list_row = expected_report.utf8_lossy()
        .lines()
        .first_where(line => line.words().first() == "{number}")
      else panic("the design is listed")
    most_wh = days.chunks(113).map(season => season.sum(day => day.generator_wh)).max()
      else panic("there's a season")
    expect list_row.words().list().last_items(2).join(" ")
      == "{days.count(day => day.supply == "full")} {most_wh.ceil_div(1000)}"
  })
}

test "a reader that goes away ends the tool with 141" with scenarios {
  with_example(() => {
    process = start_command("hut")
    process.close_output()
    expect process.wait_for_exit(1m) == 141
  })
}
