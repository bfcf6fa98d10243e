// These tests run the real main on a simulated machine.
import csv
import server/scenarios { CommandResult, run_command, start_command, write_file }
import ./end_to_end/huts {
  SmallHut, example_files, hourly, hut_with_dip, hut_with_meals, meals_files, steady, with_example,
}
import ./samples { Level }

pub fn with_folder(files: [(Str, [u8])], scene: fn()) {
  scenarios.run(main, autostart: false, () => {
    for (name, contents) in files { write_file("hut/{name}", contents) }
    scene()
  })
}

pub fn change(name: Str, original: Str, replacement: Str) {
  text = scenarios.read_file("hut/{name}") else panic("the example has the file")
  expect text.contains(original)
  write_file("hut/{name}", text.replace(original, replacement))
}

pub fn refusal(message: Str) -> CommandResult {
  CommandResult { exit_code: 2, stderr: "hut-turbine: {message}\n" }
}

pub data DayRow {
  stream_l_s: units.Flow,
  taken_l_s: units.Flow,
  left_l_s: units.Flow,
  watts: Int,
  demand_watts: Int,
  supply: Text,
  direct_wh: Int,
  battery_wh: Int,
  generator_wh: Int,
  stored_wh: Int,
  drinking_l_s: units.Flow,
}

pub DayRow is csv.Csv

test "a mistake is reported with its file" with scenarios {
  with_example(() => {
    expect run_command("nowhere") == refusal("nowhere/hut.json: no such file or folder")
    change("nozzles.csv", "N8,8,", "N8,-8,")
    expect run_command("hut") == refusal("nozzles.csv: jet_mm: must be from 1 to 10000, on line 3")
    change("flows.csv", "2024-08-01", "2024-12-01")
    expect run_command("hut")
      == refusal("flows.csv: the hut is open on 2024-08-01, which has no flow")
  })
}

test "14.000 isn't taken for 14 euros" with scenarios {
  with_example(() => {
    change("hut.json", "14000", "14.000")
    expect run_command("hut")
      == refusal("hut.json: turbine_eur: 14.000 has over 2 decimal places, or a mark for thousands")
  })
}

// Each case is a file, what comes before one of its prices, and that price.
test "no price with a mark for thousands is read as a smaller one" with scenarios {
  (name, before, price) = each(
    ("hut.json", `"turbine_eur": `, "14000"),
    ("hut.json", `"reducer_eur": `, "90"),
    ("profile.csv", "2178,", "4800"),
    ("pipes.csv", "0.03,", "31.60"),
    ("nozzles.csv", "0.98,", "520"),
    ("batteries.csv", "90,", "4000"),
  )
  written = each("1.000", "6.500", "120.250")
  has_semicolons = name != "hut.json" and each(false, true)
  with_example(() => {
    write_file("hut/batteries.csv", samples.battery_header + "B5,5,3,90,4000\n")
    change(name, before + price, before + written)
    if has_semicolons {
      change(name, ",", ";")
      change(name, ".", ",")
    }

    printed = run_command("hut")
    expect printed.exit_code == 2 and printed.stderr.starts_with("hut-turbine: {name}: ")
    expect printed.stderr.contains("decimal places")
  })
}

test "a name can't send control characters to the terminal" with scenarios {
  with_example(() => {
    change("profile.csv", "Tarn", "Ta\u{1b}rn")
    change("profile.csv", "Footbridge,450,2109", "Foot\u{1b}bridge,450,2090")
    printed = run_command("hut").stdout
    expect printed.contains("bridge is ruled out") and printed.contains("rn, with a fall")
    expect not printed.contains("\u{1b}")
  })
}

test "the largest numbers that the files allow don't overflow" with scenarios {
  with_example(() => {
    write_file(
      "hut/profile.csv",
      """
        point,slope_distance_m,elevation_m,intake_eur,flow_percent
        Top,0,10000,1000000000,100
        Foot,1000000,-10000,,
        """,
    )
    write_file(
      "hut/pipes.csv",
      """
        size_mm,grade,bore_mm,rating_bar,roughness_mm,eur_per_m
        40000,Huge,10000,10000,500,1000000000
        """,
    )
    write_file("hut/nozzles.csv", "name,jet_mm,velocity_coefficient,eur\nHuge,9999,1,1000000000")
    write_file("hut/flows.csv", "date,flow_l_s\n9999-12-31,1000000000")
    write_file(
      "hut/hut.json",
      """
        \{
          "opens": "12-31", "closes": "12-31", "demand": [\{"from": "12-31", "watts": 1}],
          "reserved_flow_l_s": 0, "surge_allowance_bar": 8038, "fittings_percent": 1000,
          "efficiency_percent": 100, "max_nozzles": 100,
          "turbine_eur": 1000000000, "reducer_eur": 1000000000
        }
        """,
    )
    expect run_command("hut").stdout.ends_with(" 1,000,003,000,000,000.00\n")
  })
}

test "the largest demand's energy is printed in full" with scenarios {
  with_example(() => {
    change("hut.json", "1600", "{Int.max_value()}")

    // It's needed for 26 days, after 30 of 1800 W and 57 of 2800 W.
    expect run_command("hut").stdout.contains("\n2023-06-10  5755384150997385229.968  ")
  })
}

// Changes one byte of one file, or cuts the file off there.
test "a damaged file is refused or studied, and never causes a panic" (
  has_meals: Bool,
  file: u8,
  position: u16,
  new_byte: u8?,
) with scenarios {
  files = if has_meals { meals_files } else { example_files }
  (name, original) = files[Int(file) % files.size]
  var damaged = copy original
  at = Int(position) % damaged.size
  if new_byte is some(byte) { damaged[at] = byte } else { damaged.truncate(at) }
  with_folder(files, () => {
    write_file("hut/{name}", damaged)
    expect run_command("hut").exit_code is 0 | 1 | 2
  })
}

test "a mistake in the hourly demand names the setting" with scenarios {
  SmallHut { demand: hourly(samples.meals().hours[..23]) }.expect_result(
    refusal(`hut.json: "demand[0].hourly_watts": must have 24 numbers, one for each hour`)
  )
}

test "a mistake in the batteries names the file" with scenarios {
  SmallHut { batteries: ["B5,5,3,90,4000", "B5,10,3,90,7000"] }.expect_result(
    refusal("batteries.csv: B5 is listed twice")
  )
}

test "a battery named none is refused with the file's name" with scenarios {
  SmallHut { batteries: ["None,5,3,90,4000", "B30,30,5,87.5,15000"] }.expect_result(
    refusal("batteries.csv: name: can't be none, which means no battery, on line 2")
  )
}

test "batteries that can't be read aren't taken for none" with scenarios {
  with_example(() => {
    write_file("hut/batteries.csv", [u8(0xff), 0xfe])
    printed = run_command("hut")
    expect printed.exit_code == 2 and printed.stderr.starts_with("hut-turbine: hut/batteries.csv: ")
  })
}

test "a battery's name can't send control characters to the terminal" with scenarios {
  hut_with_meals(["B\u{1b}5,5,3,90,4000"]).with_files(() => {
    printed = run_command("hut").stdout
    expect printed.contains("\nBattery B") and not printed.contains("\u{1b}")
  })
}

test "a mistake in the drinking water names the setting" with scenarios {
  SmallHut { drinking: "-0.1" }.expect_result(
    refusal(`hut.json: "drinking_water_l_s": must be from 0 to 1000000000`)
  )
}

test "batteries with semicolons are read, however many lines their note has" with scenarios {
  note = each("one line", "\"two\nlines\"")
  flows: List<units.Flow> = [7, 6.181, 6.18, 3.841, 3.84, 1.5]
  SmallHut { ..hut_with_meals([]), flows, drinking: "0.25" }.with_files(() => {
    write_file(
      "hut/batteries.csv",
      "efficiency_percent;note, source;usable_kwh;name;eur;max_kw\n97,5;{note};13;B26;5486;2,4\n",
    )
    stdout = """
      Open from 07-01 to 07-06, with flows for 1 season.

      Designs by cost, with the days supplied in their worst season
      No.        EUR  Intake  Pipe mm  Nozzles  Battery  Full  Partly  Idle  Full in all  Generator kWh
        1  23,780.00  Spring  90       2 x N8   none        2       2     2            2             56
        2  28,876.00  Spring  90       1 x N8   B26         4       1     1            4             37

      Design 2: intake Spring, with a fall of 150.00 m over 500.00 m of pipe

      Pipe sections, allowing 2 bar for surge
      Pipe              From m    To m  Needs bar  Rated bar
      90 mm PE100 PN25    0.00  500.00      16.72         25

      Nozzles to open by the flow at the intake, leaving 1 L/s in the stream and 0.25 L/s for drinking
      Open  Stream from L/s  Takes L/s  Friction m  Jet m/s  Watts
      1               3.841      2.591         6.1     51.5   2064

      Days supplied in each season
      Opening     Full  Partly  Idle  Days
      2025-07-01     4       1     1     6

      Energy in each season, in kWh
      Opening      Needed  Direct  Battery  Generator
      2025-07-01  148.800  87.968   24.232     36.600

      Bill of materials
      Item                   Quantity   EUR each        EUR
      Intake Spring                 1   3,000.00   3,000.00
      Pipe 90 mm PE100 PN25     500 m      20.00  10,000.00
      Turbine                       1  10,000.00  10,000.00
      Nozzle N8                     1     390.00     390.00
      Battery B26                   1   5,486.00   5,486.00
      Total                                       28,876.00

      """
    expect run_command("hut") == CommandResult { stdout }
  })
}

test "ditto marks that would join two rows are refused, with their file and line" with scenarios {
  dip = """
    point,slope_distance_m,elevation_m,intake_eur,flow_percent,note
    Spring,0,2109,2600,100,scree
    ,100,2080,,,"
    Dip,200,2020,,,"
    Turbine,290,2042,,,grass
    """
  grades = """
    size_mm,grade,bore_mm,rating_bar,roughness_mm,eur_per_m
    50,PE100 PN25,36.4,25,0.03,9.70
    63,",45.8,25,0.03,13.10
    75,",54.6,25,0.03,16.90
    """
  brass = """
    name;jet_mm;note;velocity_coefficient;eur
    N6;6;brass;0,96;380
    N8;8;";0,97;390
    N10;10;";0,97;410
    """
  (name, text) = each(("profile.csv", dip), ("pipes.csv", grades), ("nozzles.csv", brass))
  SmallHut {}.with_files(() => {
    write_file("hut/{name}", text)
    expect run_command("hut") == refusal(
      "{name}: a cell has a line break, and may be rows joined by ditto marks, on line 3"
    )
  })
}

test "a bore that's far from its pipe's size is refused" with scenarios {
  bore = each("554", "126.0001", "15.7499")
  hut = SmallHut { pipes: ["63,PE100 PN25,{bore},25,0.03,13.10"] }
  hut.expect_result(
    refusal("pipes.csv: bore_mm must be from a quarter of size_mm to twice it, on line 2")
  )
}

test "a bore may be exactly twice its pipe's size, or a quarter of it" with scenarios {
  hut = SmallHut {
    demand: steady(500),
    flows: [7, 6.181, 6.18, 3.841, 3.84, 1.5],
    pipes: ["25,Wide,50,25,0.03,14.00", "63,Thick,15.75,25,0.03,13.10"],
    nozzles: ["N8,8,0.97,390"],
  }

  hut.expect_report("""
    Open from 07-01 to 07-06, with flows for 1 season.

    Designs by cost, with the days supplied in their worst season
    No.        EUR  Intake  Pipe mm  Nozzles  Battery  Full  Partly  Idle  Full in all  Generator kWh
      1  20,390.00  Spring  25       1 x N8   none        5       0     1            5             12

    Design 1: intake Spring, with a fall of 150.00 m over 500.00 m of pipe

    Pipe sections, allowing 2 bar for surge
    Pipe        From m    To m  Needs bar  Rated bar
    25 mm Wide    0.00  500.00      16.72         25

    Nozzles to open by the flow at the intake, leaving 1 L/s in the stream
    Open  Stream from L/s  Takes L/s  Friction m  Jet m/s  Watts
    1               3.456      2.456        20.8     48.8   1756

    Days supplied in each season
    Opening     Full  Partly  Idle  Days
    2025-07-01     5       0     1     6

    Energy in each season, in kWh
    Opening     Needed  Direct  Battery  Generator
    2025-07-01  72.000  60.000    0.000     12.000

    Bill of materials
    Item             Quantity   EUR each        EUR
    Intake Spring           1   3,000.00   3,000.00
    Pipe 25 mm Wide     500 m      14.00   7,000.00
    Turbine                 1  10,000.00  10,000.00
    Nozzle N8               1     390.00     390.00
    Total                                 20,390.00

    """)
}

// Three winters from 30 December to 1 March, as an Austrian spreadsheet saves them. Five flows take
// turns, and the last day's is blank.
fn winter_flows() -> Text {
  dates = [2022, 2023, 2024].flat_map(year => {
    samples.date("{year}-12-30").through(samples.date("{year + 1}-03-01"))
  })

  var text = "date;flow_l_s\n"
  for i, date in dates {
    flow = if i == dates.size - 1 { "" } else { ["6", "4,5", "3,4", "2,5", "1,2"][i % 5] }
    text.add("{date.day.zero_pad(2)}.{date.month.zero_pad(2)}.{date.year};{flow}\n")
  }

  text
}

test "a leap day counts, and a blank on the last day leaves its winter out" with scenarios {
  stdout = """
    Open from 12-30 to 03-01, with flows for 2 seasons.
    The season from 2024-12-30 to 2025-03-01 is left out, as the flows don't cover it.
    Intake Spring is ruled out: no pipe in the catalog is rated for 16.23 bar.

    Designs by cost, with the days supplied in their worst season
    No.        EUR  Intake       Pipe mm  Nozzles  Battery  Full  Partly  Idle  Full in all  Generator kWh
      1  15,181.70  at 150.40 m  50       1 x N10  none       22       2    39           44            958
      2  15,687.30  at 150.40 m  63/50    1 x N8   none       32       6    24           65            669
      3  16,388.40  at 150.40 m  63       2 x N8   none       34       3    26           68            647

    Design 3: intake at 150.40 m, with a fall of 105.00 m over 349.60 m of pipe

    Pipe sections, allowing 2 bar for surge
    Pipe        From m    To m  Needs bar  Rated bar
    63 mm PN16  150.40  400.00      11.81         16
    63 mm PN10  400.00  450.30       9.36         10
    63 mm PN16  450.30  500.00      12.31         16

    Nozzles to open by the flow at the intake, leaving 1 L/s in the stream
    Open  Stream from L/s  Takes L/s  Friction m  Jet m/s  Watts
    1               3.114      2.114         9.2     42.0   1120
    2               4.810      3.810        27.2     37.9   1641

    Days supplied in each season
    Opening     Full  Partly  Idle  Days
    2022-12-30    34       4    24    62
    2023-12-30    34       3    26    63

    Energy in each season, in kWh
    Opening       Needed   Direct  Battery  Generator
    2022-12-30  1454.400  870.720    0.000    583.680
    2023-12-30  1476.000  829.440    0.000    646.560

    Bill of materials
    Item                Quantity   EUR each        EUR
    Intake at 150.40 m         1   2,000.00   2,000.00
    Pipe 63 mm PN16        300 m      10.60   3,180.00
    Pipe 63 mm PN10         51 m       8.40     428.40
    Turbine                    1  10,000.00  10,000.00
    Nozzle N8                  2     390.00     780.00
    Total                                    16,388.40

    """
  hut = SmallHut { ..hut_with_dip(), demand: steady(1500), later_demand: ("01-07", steady(900)) }
  hut.with_files(() => {
    change("hut.json", "07-01", "12-30")
    change("hut.json", "07-06", "03-01")
    write_file("hut/flows.csv", winter_flows())
    expect run_command("hut") == CommandResult { stdout }
  })
}

test "a blank on the last day of an earlier season is a mistake" with scenarios {
  earlier = "2024-07-01,6\n2024-07-02,5\n2024-07-03,4\n2024-07-04,3\n2024-07-05,3\n2024-07-06,\n"
  hut_with_dip().with_files(() => {
    change("flows.csv", "2025-07-01", earlier + "2025-07-01")
    expect run_command("hut")
      == refusal("flows.csv: the hut is open on 2024-07-06, which has no flow")
  })
}

test "one project's sheets may have bars, tabs and notes" with scenarios {
  nozzles = """
    note,name,jet_mm,velocity_coefficient,eur,note
    brass,N6,6,0.96,380,1.000
    prices from May,,,,,
    ,N8,8,0.97,390,
    ,N10,10,0.97,410,steel
    """
  stdout = """
    date,stream_l_s,nozzles,taken_l_s,left_l_s,watts,demand_watts,supply,direct_wh,battery_wh,generator_wh,stored_wh,drinking_l_s
    2025-07-01,6.000,2,3.810,2.190,1641,900,full,21600,0,0,0,0.000
    2025-07-02,3.400,1,2.114,1.286,1120,900,full,21600,0,0,0,0.000
    2025-07-03,2.900,0,0.000,2.900,0,900,idle,0,0,21600,0,0.000
    2025-07-04,8.000,2,3.810,4.190,1641,1500,full,36000,0,0,0,0.000
    2025-07-05,5.000,2,3.810,1.190,1641,1500,full,36000,0,0,0,0.000
    2025-07-06,4.200,1,2.114,2.086,1120,1500,partial,26880,0,9120,0,0.000

    """
  stderr = """
    Open from 07-01 to 07-06, with flows for 1 season.
    The season from 2024-07-01 to 2024-07-06 is left out, as the flows don't cover it.
    Intake Spring is ruled out: no pipe in the catalog is rated for 16.23 bar.

    """
  hut_with_dip().with_files(() => {
    change("flows.csv", "2025-07-01", "2024-07-06,5\n2025-07-01")
    change("profile.csv", ",", "|")
    change("pipes.csv", ",", "\t")
    write_file("hut/nozzles.csv", nozzles)
    expect run_command("hut --days") == CommandResult { stdout, stderr }
  })
}
