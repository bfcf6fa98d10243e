import ./samples { battery_header, nozzle_header, pipe_header }

fn pipe_problem(rows: Str) -> Text {
  _ = read_pipes(pipe_header + rows) catch e { return e.message }
  "none"
}

fn nozzle_problem(rows: Str) -> Text {
  _ = read_nozzles(nozzle_header + rows) catch e { return e.message }
  "none"
}

fn battery_problem(rows: Str) -> Text {
  _ = read_batteries(battery_header + rows) catch e { return e.message }
  "none"
}

test "reads a pipe" {
  expect read_pipes(pipe_header + "63, PN10, 55.4, 10, 0.007, 12.50\n,,,,,\n") == [
    Pipe {
      size: 63,
      grade: "PN10",
      bore: 55.4,
      rating: 10,
      roughness: 0.007,
      price_per_metre: 12.5,
    },
  ]
}

test "reads semicolons and decimal commas" {
  expect read_nozzles("\u{feff}name;jet_mm;velocity_coefficient;eur\r\nDüse 8;8,5;0,97;310\r\n")
    == [Nozzle { name: "Düse 8", jet: 8.5, velocity_coefficient: 0.97, price: 310 }]
}

test "a point between semicolons isn't guessed at" {
  expect read_nozzles("name;jet_mm;velocity_coefficient;eur\nN8;8;1;1.200\n") fails Invalid { .. }
}

test "a price has no third decimal place, even a zero" {
  expect nozzle_problem("N8,8.000,0.970,{each("1200", "1200.5", "1200.50")}\n") == "none"
  expect nozzle_problem("N8,8,1,9\n\n,,,\nN9,9,1, 1.200 \n")
    == "eur: 1.200 has over 2 decimal places, or a mark for thousands"
}

test "refuses a catalog that's empty, repeats itself or is impossible" {
  expect pipe_problem("") == "there are no pipes"
  expect nozzle_problem("") == "there are no nozzles"
  expect pipe_problem("63,PN10,55,10,0,1\n63,PN10,50,16,0,2\n") == "63 mm PN10 is listed twice"
  expect nozzle_problem("N8,8,1,1\nN8,9,1,1\n") == "N8 is listed twice"
  expect pipe_problem("63,PN10,55,10,7,1\n")
    == "roughness_mm can't be more than a twentieth of bore_mm, on line 2"
  expect pipe_problem("63,PN10,55,10,0,-1\n")
    == "eur_per_m: must be from 0 to 1000000000, on line 2"
  expect pipe_problem("63,PN10,55,10,0,1.234\n")
    == "eur_per_m: must be a number with at most 2 decimal places, on line 2"
  expect nozzle_problem("N8,8,1.1,1\n")
    == "velocity_coefficient: must be above 0 and at most 1, on line 2"
  expect nozzle_problem("N8,0,1,1\n") == "jet_mm: must be from 1 to 10000, on line 2"
}

test "the largest size is refused for its bore, and doesn't overflow" {
  expect pipe_problem("63,PN10,55,10,0,1\n{Int.max_value()},Huge,10000,10,0,1\n")
    == "bore_mm must be from a quarter of size_mm to twice it, on line 3"
}

test "reads a battery" {
  text = each(
    battery_header + "Lead,12.5,0.75,81.25,3999.50\n",
    "name;usable_kwh;max_kw;efficiency_percent;eur\nLead;12,5;0,75;81,25;3999,50\n",
  )
  expect read_batteries(text)
    == [Battery { name: "Lead", capacity: 12.5, power: 0.75, efficiency: 81.25, price: 3999.5 }]
}

test "batteries are checked like the other catalogs" {
  expect battery_problem("Least,0.001,0.001,0.01,0\nLossless,5.000,3,100,4000\n") == "none"
  expect battery_problem("") == "there are no batteries"
  expect battery_problem("B5,5,3,90,4000\nB5,10,3,90,7000\n") == "B5 is listed twice"
  expect battery_problem(" ,5,3,90,4000\n") == "name: can't be blank, on line 2"
  expect battery_problem("B5,{each("0", "-5", "1000000000.001")},3,90,4000\n")
    == "usable_kwh: must be above 0 and at most 1000000000, on line 2"
  expect battery_problem("B5,5,0,90,4000\n")
    == "max_kw: must be above 0 and at most 1000000000, on line 2"
  expect battery_problem("B5,5,3.0005,90,4000\n")
    == "max_kw: must be a number with at most 3 decimal places, on line 2"
  expect battery_problem("B5,5,3,{each("0", "100.01")},4000\n")
    == "efficiency_percent: must be above 0 and at most 100, on line 2"
  expect battery_problem("B5,5,3,90,4.000\n")
    == "eur: 4.000 has over 2 decimal places, or a mark for thousands"
}

test "a battery can't be named none, in any mix of capitals" {
  name = each("none", "None", "NONE", "nOnE", " none ", `"none"`, `" none "`)
  expect battery_problem("B5,5,3,90,4000\n{name},10,3,90,7000\n")
    == "name: can't be none, which means no battery, on line 3"
  expect battery_problem("Nonesuch,5,3,90,4000\nNone 2,10,3,90,7000\n") == "none"
  expect nozzle_problem("none,8,1,1\n") == "none"
}
