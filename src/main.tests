// Runs the real main on a simulated machine. The tests that use this are in end_to_end/, which has
// a file for each subject.
import csv
import server/scenarios { CommandResult, write_file }

// The files go in the folder hut/, so the scene runs the command as `hut`, with any options.
pub fn with_folder(files: [(Str, [u8])], scene: fn()) {
  scenarios.run(main, autostart: false, () => {
    for (name, contents) in files { write_file("hut/{name}", contents) }
    scene()
  })
}

// Replaces some text in one of that folder's files, wherever it occurs.
pub fn change(name: Str, original: Str, replacement: Str) {
  text = scenarios.read_file("hut/{name}") else panic("the folder has the file")
  expect text.contains(original)
  write_file("hut/{name}", text.replace(original, replacement))
}

pub fn refusal(message: Str) -> CommandResult {
  CommandResult { exit_code: 2, stderr: "hut-turbine: {message}\n" }
}

// A row of what --days prints.
pub data DayRow {
  stream_l_s: units.Flow,
  taken_l_s: units.Flow,
  left_l_s: units.Flow,
  watts: Int,
  demand_watts: Int,
  supply: Text,
  direct_wh: Int,
  battery_wh: Int,
  generator_wh: Int,
  stored_wh: Int,
  drinking_l_s: units.Flow,
}

pub DayRow is csv.Csv
