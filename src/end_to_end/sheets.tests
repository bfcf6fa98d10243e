// How a sheet may be saved: its separator, its notes and its ditto marks.
import server/scenarios { CommandResult, run_command, write_file }
import /src/main { change, refusal }
import /src/units
import ./huts { SmallHut, hut_with_dip, hut_with_meals }

test "one project's sheets may have bars, tabs and notes" with scenarios {
  nozzles = """
    note,name,jet_mm,velocity_coefficient,eur,note
    brass,N6,6,0.96,380,1.000
    prices from May,,,,,
    ,N8,8,0.97,390,
    ,N10,10,0.97,410,steel
    """
  stdout = """
    date,stream_l_s,nozzles,taken_l_s,left_l_s,watts,demand_watts,supply,direct_wh,battery_wh,generator_wh,stored_wh,drinking_l_s
    2025-07-01,6.000,2,3.810,2.190,1641,900,full,21600,0,0,0,0.000
    2025-07-02,3.400,1,2.114,1.286,1120,900,full,21600,0,0,0,0.000
    2025-07-03,2.900,0,0.000,2.900,0,900,idle,0,0,21600,0,0.000
    2025-07-04,8.000,2,3.810,4.190,1641,1500,full,36000,0,0,0,0.000
    2025-07-05,5.000,2,3.810,1.190,1641,1500,full,36000,0,0,0,0.000
    2025-07-06,4.200,1,2.114,2.086,1120,1500,partial,26880,0,9120,0,0.000

    """
  stderr = """
    Open from 07-01 to 07-06, with flows for 1 season.
    The season from 2024-07-01 to 2024-07-06 is left out, as the flows don't cover it.
    Intake Spring is ruled out: no pipe in the catalog is rated for 16.23 bar.

    """
  hut_with_dip().with_files(() => {
    change("flows.csv", "2025-07-01", "2024-07-06,5\n2025-07-01")
    change("profile.csv", ",", "|")
    change("pipes.csv", ",", "\t")
    write_file("hut/nozzles.csv", nozzles)
    expect run_command("hut --days") == CommandResult { stdout, stderr }
  })
}

test "batteries with semicolons are read, however many lines their note has" with scenarios {
  note = each("one line", "\"two\nlines\"")
  flows: List<units.Flow> = [7, 6.181, 6.18, 3.841, 3.84, 1.5]
  SmallHut { ..hut_with_meals([]), flows, drinking: "0.25" }.with_files(() => {
    write_file(
      "hut/batteries.csv",
      "efficiency_percent;note, source;usable_kwh;name;eur;max_kw\n97,5;{note};13;B26;5486;2,4\n",
    )
    stdout = """
      Open from 07-01 to 07-06, with flows for 1 season.

      Designs by cost, with the days supplied in their worst season
      No.        EUR  Intake  Pipe mm  Nozzles  Battery  Full  Partly  Idle  Full in all  Generator kWh
        1  23,780.00  Spring  90       2 x N8   none        2       2     2            2             56
        2  28,876.00  Spring  90       1 x N8   B26         4       1     1            4             37

      Design 2: intake Spring, with a fall of 150.00 m over 500.00 m of pipe

      Pipe sections, allowing 2 bar for surge
      Pipe              From m    To m  Needs bar  Rated bar
      90 mm PE100 PN25    0.00  500.00      16.72         25

      Nozzles to open by the flow at the intake, leaving 1 L/s in the stream and 0.25 L/s for drinking
      Open  Stream from L/s  Takes L/s  Friction m  Jet m/s  Watts
      1               3.841      2.591         6.1     51.5   2064

      Days supplied in each season
      Opening     Full  Partly  Idle  Days
      2025-07-01     4       1     1     6

      Energy in each season, in kWh
      Opening      Needed  Direct  Battery  Generator
      2025-07-01  148.800  87.968   24.232     36.600

      Bill of materials
      Item                   Quantity   EUR each        EUR
      Intake Spring                 1   3,000.00   3,000.00
      Pipe 90 mm PE100 PN25     500 m      20.00  10,000.00
      Turbine                       1  10,000.00  10,000.00
      Nozzle N8                     1     390.00     390.00
      Battery B26                   1   5,486.00   5,486.00
      Total                                       28,876.00

      """
    expect run_command("hut") == CommandResult { stdout }
  })
}

test "ditto marks that would join two rows are refused, with their file and line" with scenarios {
  dip = """
    point,slope_distance_m,elevation_m,intake_eur,flow_percent,note
    Spring,0,2109,2600,100,scree
    ,100,2080,,,"
    Dip,200,2020,,,"
    Turbine,290,2042,,,grass
    """
  grades = """
    size_mm,grade,bore_mm,rating_bar,roughness_mm,eur_per_m
    50,PE100 PN25,36.4,25,0.03,9.70
    63,",45.8,25,0.03,13.10
    75,",54.6,25,0.03,16.90
    """
  brass = """
    name;jet_mm;note;velocity_coefficient;eur
    N6;6;brass;0,96;380
    N8;8;";0,97;390
    N10;10;";0,97;410
    """
  (name, text) = each(("profile.csv", dip), ("pipes.csv", grades), ("nozzles.csv", brass))
  SmallHut {}.with_files(() => {
    write_file("hut/{name}", text)
    expect run_command("hut") == refusal(
      "{name}: a cell has a line break, and may be rows joined by ditto marks, on line 3"
    )
  })
}
