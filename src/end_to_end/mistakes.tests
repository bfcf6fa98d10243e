// A mistake in the input is refused, in words that say where it is.
import server/scenarios { run_command, write_file }
import /src/main { change, refusal }
import /src/samples
import ./huts { SmallHut, hourly, steady, with_example }

test "a mistake is reported with its file" with scenarios {
  with_example(() => {
    expect run_command("nowhere") == refusal("nowhere/hut.json: no such file or folder")
    change("nozzles.csv", "N8,8,", "N8,-8,")
    expect run_command("hut") == refusal("nozzles.csv: jet_mm: must be from 1 to 10000, on line 3")
    change("flows.csv", "2024-08-01", "2024-12-01")
    expect run_command("hut")
      == refusal("flows.csv: the hut is open on 2024-08-01, which has no flow")
  })
}

test "14.000 isn't taken for 14 euros" with scenarios {
  with_example(() => {
    change("hut.json", "14000", "14.000")
    expect run_command("hut")
      == refusal("hut.json: turbine_eur: 14.000 has over 2 decimal places, or a mark for thousands")
  })
}

// Each case is a file, what comes before one of its prices, and that price.
test "no price with a mark for thousands is read as a smaller one" with scenarios {
  (name, before, price) = each(
    ("hut.json", `"turbine_eur": `, "14000"),
    ("hut.json", `"reducer_eur": `, "90"),
    ("profile.csv", "2178,", "4800"),
    ("pipes.csv", "0.03,", "31.60"),
    ("nozzles.csv", "0.98,", "520"),
    ("batteries.csv", "90,", "4000"),
  )
  written = each("1.000", "6.500", "120.250")
  has_semicolons = name != "hut.json" and each(false, true)
  with_example(() => {
    write_file("hut/batteries.csv", samples.battery_header + "B5,5,3,90,4000\n")
    change(name, before + price, before + written)
    if has_semicolons {
      change(name, ",", ";")
      change(name, ".", ",")
    }

    printed = run_command("hut")
    expect printed.exit_code == 2 and printed.stderr.starts_with("hut-turbine: {name}: ")
    expect printed.stderr.contains("decimal places")
  })
}

test "a mistake in the hourly demand names the setting" with scenarios {
  SmallHut { demand: hourly(samples.meals().hours[..23]) }.expect_result(
    refusal(`hut.json: "demand[0].hourly_watts": must have 24 numbers, one for each hour`)
  )
}

test "a mistake in the drinking water names the setting" with scenarios {
  SmallHut { drinking: "-0.1" }.expect_result(
    refusal(`hut.json: "drinking_water_l_s": must be from 0 to 1000000000`)
  )
}

test "a bore that's far from its pipe's size is refused" with scenarios {
  bore = each("554", "126.0001", "15.7499")
  hut = SmallHut { pipes: ["63,PE100 PN25,{bore},25,0.03,13.10"] }
  hut.expect_result(
    refusal("pipes.csv: bore_mm must be from a quarter of size_mm to twice it, on line 2")
  )
}

test "a bore may be exactly twice its pipe's size, or a quarter of it" with scenarios {
  hut = SmallHut {
    demand: steady(500),
    flows: [7, 6.181, 6.18, 3.841, 3.84, 1.5],
    pipes: ["25,Wide,50,25,0.03,14.00", "63,Thick,15.75,25,0.03,13.10"],
    nozzles: ["N8,8,0.97,390"],
  }

  hut.expect_report("""
    Open from 07-01 to 07-06, with flows for 1 season.

    Designs by cost, with the days supplied in their worst season
    No.        EUR  Intake  Pipe mm  Nozzles  Battery  Full  Partly  Idle  Full in all  Generator kWh
      1  20,390.00  Spring  25       1 x N8   none        5       0     1            5             12

    Design 1: intake Spring, with a fall of 150.00 m over 500.00 m of pipe

    Pipe sections, allowing 2 bar for surge
    Pipe        From m    To m  Needs bar  Rated bar
    25 mm Wide    0.00  500.00      16.72         25

    Nozzles to open by the flow at the intake, leaving 1 L/s in the stream
    Open  Stream from L/s  Takes L/s  Friction m  Jet m/s  Watts
    1               3.456      2.456        20.8     48.8   1756

    Days supplied in each season
    Opening     Full  Partly  Idle  Days
    2025-07-01     5       0     1     6

    Energy in each season, in kWh
    Opening     Needed  Direct  Battery  Generator
    2025-07-01  72.000  60.000    0.000     12.000

    Bill of materials
    Item             Quantity   EUR each        EUR
    Intake Spring           1   3,000.00   3,000.00
    Pipe 25 mm Wide     500 m      14.00   7,000.00
    Turbine                 1  10,000.00  10,000.00
    Nozzle N8               1     390.00     390.00
    Total                                 20,390.00

    """)
}

test "a mistake in the batteries names the file" with scenarios {
  SmallHut { batteries: ["B5,5,3,90,4000", "B5,10,3,90,7000"] }.expect_result(
    refusal("batteries.csv: B5 is listed twice")
  )
}

test "a battery named none is refused with the file's name" with scenarios {
  SmallHut { batteries: ["None,5,3,90,4000", "B30,30,5,87.5,15000"] }.expect_result(
    refusal("batteries.csv: name: can't be none, which means no battery, on line 2")
  )
}

test "batteries that can't be read aren't taken for none" with scenarios {
  with_example(() => {
    write_file("hut/batteries.csv", [u8(0xff), 0xfe])
    printed = run_command("hut")
    expect printed.exit_code == 2 and printed.stderr.starts_with("hut-turbine: hut/batteries.csv: ")
  })
}
