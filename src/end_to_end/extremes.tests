// No input, however large or damaged, crashes the program or takes over the terminal.
import server/scenarios { run_command, write_file }
import /src/main { change, with_folder }
import ./huts { example_files, hut_with_meals, meals_files, with_example }

test "the largest numbers that the files allow don't overflow" with scenarios {
  with_example(() => {
    write_file(
      "hut/profile.csv",
      """
        point,slope_distance_m,elevation_m,intake_eur,flow_percent
        Top,0,10000,1000000000,100
        Foot,1000000,-10000,,
        """,
    )
    write_file(
      "hut/pipes.csv",
      """
        size_mm,grade,bore_mm,rating_bar,roughness_mm,eur_per_m
        40000,Huge,10000,10000,500,1000000000
        """,
    )
    write_file("hut/nozzles.csv", "name,jet_mm,velocity_coefficient,eur\nHuge,9999,1,1000000000")
    write_file("hut/flows.csv", "date,flow_l_s\n9999-12-31,1000000000")
    write_file(
      "hut/hut.json",
      """
        \{
          "opens": "12-31", "closes": "12-31", "demand": [\{"from": "12-31", "watts": 1}],
          "reserved_flow_l_s": 0, "surge_allowance_bar": 8038, "fittings_percent": 1000,
          "efficiency_percent": 100, "max_nozzles": 100,
          "turbine_eur": 1000000000, "reducer_eur": 1000000000
        }
        """,
    )
    expect run_command("hut").stdout.ends_with(" 1,000,003,000,000,000.00\n")
  })
}

test "the largest demand's energy is printed in full" with scenarios {
  with_example(() => {
    change("hut.json", "1600", "{Int.max_value()}")

    // It's needed for 26 days, after 30 of 1800 W and 57 of 2800 W.
    expect run_command("hut").stdout.contains("\n2023-06-10  5755384150997385229.968  ")
  })
}

// Changes one byte of one file, or cuts the file off there.
test "a damaged file is refused or studied, and never causes a panic" (
  has_meals: Bool,
  file: u8,
  position: u16,
  new_byte: u8?,
) with scenarios {
  files = if has_meals { meals_files } else { example_files }
  (name, original) = files[Int(file) % files.size]
  var damaged = copy original
  at = Int(position) % damaged.size
  if new_byte is some(byte) { damaged[at] = byte } else { damaged.truncate(at) }
  with_folder(files, () => {
    write_file("hut/{name}", damaged)
    expect run_command("hut").exit_code is 0 | 1 | 2
  })
}

test "a name can't send control characters to the terminal" with scenarios {
  with_example(() => {
    change("profile.csv", "Tarn", "Ta\u{1b}rn")
    change("profile.csv", "Footbridge,450,2109", "Foot\u{1b}bridge,450,2090")
    printed = run_command("hut").stdout
    expect printed.contains("bridge is ruled out") and printed.contains("rn, with a fall")
    expect not printed.contains("\u{1b}")
  })
}

test "a battery's name can't send control characters to the terminal" with scenarios {
  hut_with_meals(["B\u{1b}5,5,3,90,4000"]).with_files(() => {
    printed = run_command("hut").stdout
    expect printed.contains("\nBattery B") and not printed.contains("\u{1b}")
  })
}
