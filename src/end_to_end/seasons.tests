// Which seasons are studied, and what a blank flow does to one.
import server/scenarios { CommandResult, run_command, write_file }
import /src/main { change, refusal }
import /src/samples
import ./huts { SmallHut, hut_with_dip, steady }

// Three winters from 30 December to 1 March, as an Austrian spreadsheet saves them. Five flows take
// turns, and the last day's is blank.
fn winter_flows() -> Text {
  dates = [2022, 2023, 2024].flat_map(year => {
    samples.date("{year}-12-30").through(samples.date("{year + 1}-03-01"))
  })

  var text = "date;flow_l_s\n"
  for i, date in dates {
    flow = if i == dates.size - 1 { "" } else { ["6", "4,5", "3,4", "2,5", "1,2"][i % 5] }
    text.add("{date.day.zero_pad(2)}.{date.month.zero_pad(2)}.{date.year};{flow}\n")
  }

  text
}

test "a leap day counts, and a blank on the last day leaves its winter out" with scenarios {
  stdout = """
    Open from 12-30 to 03-01, with flows for 2 seasons.
    The season from 2024-12-30 to 2025-03-01 is left out, as the flows don't cover it.
    Intake Spring is ruled out: no pipe in the catalog is rated for 16.23 bar.

    Designs by cost, with the days supplied in their worst season
    No.        EUR  Intake       Pipe mm  Nozzles  Battery  Full  Partly  Idle  Full in all  Generator kWh
      1  15,181.70  at 150.40 m  50       1 x N10  none       22       2    39           44            958
      2  15,687.30  at 150.40 m  63/50    1 x N8   none       32       6    24           65            669
      3  16,388.40  at 150.40 m  63       2 x N8   none       34       3    26           68            647

    Design 3: intake at 150.40 m, with a fall of 105.00 m over 349.60 m of pipe

    Pipe sections, allowing 2 bar for surge
    Pipe        From m    To m  Needs bar  Rated bar
    63 mm PN16  150.40  400.00      11.81         16
    63 mm PN10  400.00  450.30       9.36         10
    63 mm PN16  450.30  500.00      12.31         16

    Nozzles to open by the flow at the intake, leaving 1 L/s in the stream
    Open  Stream from L/s  Takes L/s  Friction m  Jet m/s  Watts
    1               3.114      2.114         9.2     42.0   1120
    2               4.810      3.810        27.2     37.9   1641

    Days supplied in each season
    Opening     Full  Partly  Idle  Days
    2022-12-30    34       4    24    62
    2023-12-30    34       3    26    63

    Energy in each season, in kWh
    Opening       Needed   Direct  Battery  Generator
    2022-12-30  1454.400  870.720    0.000    583.680
    2023-12-30  1476.000  829.440    0.000    646.560

    Bill of materials
    Item                Quantity   EUR each        EUR
    Intake at 150.40 m         1   2,000.00   2,000.00
    Pipe 63 mm PN16        300 m      10.60   3,180.00
    Pipe 63 mm PN10         51 m       8.40     428.40
    Turbine                    1  10,000.00  10,000.00
    Nozzle N8                  2     390.00     780.00
    Total                                    16,388.40

    """
  hut = SmallHut { ..hut_with_dip(), demand: steady(1500), later_demand: ("01-07", steady(900)) }
  hut.with_files(() => {
    change("hut.json", "07-01", "12-30")
    change("hut.json", "07-06", "03-01")
    write_file("hut/flows.csv", winter_flows())
    expect run_command("hut") == CommandResult { stdout }
  })
}

test "a blank on the last day of an earlier season is a mistake" with scenarios {
  earlier = "2024-07-01,6\n2024-07-02,5\n2024-07-03,4\n2024-07-04,3\n2024-07-05,3\n2024-07-06,\n"
  hut_with_dip().with_files(() => {
    change("flows.csv", "2025-07-01", earlier + "2025-07-01")
    expect run_command("hut")
      == refusal("flows.csv: the hut is open on 2024-07-06, which has no flow")
  })
}
