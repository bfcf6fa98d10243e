// The projects that the end-to-end tests start from: the two examples, and some small huts.
import json
import server/scenarios { CommandResult, run_command }
import /src/demand
import /src/main { with_folder }
import /src/samples
import /src/units

pub const example_files: [(Str, [u8])] = embed "../../example/"
pub const meals_files: [(Str, [u8])] = embed "../../example-meals/"

pub fn with_example(scene: fn()) { with_folder(example_files, scene) }

// A hut that's open for a day for each flow, from 1 July 2025 on. Unless a test says otherwise, it
// lies below a spring, with a fall of 150 m over 500 m. The lists of texts are its sheets' rows.
pub data SmallHut {
  demand: Text = steady(500),
  later_demand: (Text, Text)? = none,  // the day that a second period begins, and what it says
  drinking: Text? = none,              // as it's written in hut.json
  max_nozzles: Int = 2,
  flows: List<units.Flow> = [6, 5, 4.2, 3.4, 2.6, 1.5],
  points: List<Text> = ["Spring,0,2150,3000,100", ",250,2080,,", "Turbine,500,2000,,"],
  pipes: List<Text> = ["90,PE100 PN25,65.6,25,0.03,20.00"],
  nozzles: List<Text> = ["N6,6,0.97,380", "N8,8,0.97,390"],
  batteries: List<Text> = [],
}

pub fn steady(watts: Int) -> Text { "\"watts\": {watts}" }
pub fn hourly(hours: [demand.Load]) -> Text { "\"hourly_watts\": {json.encode(hours)}" }

fn SmallHut.settings(self) -> Text {
  var periods = "\{\"from\": \"07-01\", {@demand}}", taps = ""
  if @later_demand is some((day, needs)) { periods.add(", \{\"from\": \"{day}\", {needs}}") }
  if @drinking is some(written) { taps = "\"drinking_water_l_s\": {written}, " }

  """
    \{
      "opens": "07-01", "closes": "07-0{@flows.size}",
      "demand": [{periods}],
      "reserved_flow_l_s": 1, "surge_allowance_bar": 2, "fittings_percent": 10,
      "efficiency_percent": 60, {taps}"max_nozzles": {@max_nozzles},
      "turbine_eur": 10000, "reducer_eur": 90
    }
    """
}

pub fn SmallHut.with_files(self, scene: fn()) {
  days = List.filled_by(@flows.size, i => "2025-07-0{i + 1},{@flows[i]}\n")
  var files: List<(Str, Text)> = [
    ("hut.json", @settings()),
    ("flows.csv", samples.flow_header + days.join("")),
    ("profile.csv", samples.profile_header + @points.join("\n")),
    ("pipes.csv", samples.pipe_header + @pipes.join("\n")),
    ("nozzles.csv", samples.nozzle_header + @nozzles.join("\n")),
  ]
  if not @batteries.is_empty() {
    files.push(("batteries.csv", samples.battery_header + @batteries.join("\n")))
  }

  with_folder(files.map(file => (file.0, file.1.bytes)), scene)
}

pub fn SmallHut.expect_result(self, expected: CommandResult) {
  @with_files(() => { expect run_command("hut") == expected })
}

pub fn SmallHut.expect_report(self, stdout: Str) { @expect_result(CommandResult { stdout }) }

pub fn SmallHut.expect_no_design(self, stdout: Str) {
  stderr = "hut-turbine: no design fully supplies the hut on any day\n"
  @expect_result(CommandResult { exit_code: 1, stdout, stderr })
}

// Dinner needs both nozzles, or one and a battery. On three days the stream feeds neither.
pub fn hut_with_meals(batteries: List<Text>) -> SmallHut {
  SmallHut {
    demand: hourly(samples.meals().hours),
    flows: [7, 4, 1.5, 1.5, 1.5, 4],
    nozzles: ["N8,8,0.97,390"],
    batteries,
  }
}

// A hut whose pipe crosses a dip, where no grade is strong enough for the upper of its two intakes.
pub fn hut_with_dip() -> SmallHut {
  SmallHut {
    demand: steady(900),
    later_demand: ("07-04", steady(1500)),
    flows: [6, 3.4, 2.9, 8, 5, 4.2],
    points: [
      "Spring,0,2150,3000,90",
      ",150.4,2110,2000,100",
      "Dip,320.6,2010,,",
      "Knoll,400,2045,,",
      "Terrace,450.3,2035,,",
      "Turbine,500,2005,,",
    ],
    pipes: [
      "50,PN10,44.0,10,0.03,6.70",
      "50,PN16,40.8,16,0.03,8.10",
      "63,PN10,55.4,10,0.03,8.40",
      "63,PN16,51.4,16,0.03,10.60",
    ],
    nozzles: ["N6,6,0.96,380", "N8,8,0.97,390", "N10,10,0.97,410"],
  }
}
