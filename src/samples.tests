// Small hillsides, catalogs, flows and schedules that several modules' tests share.
import time { Date }
import ./catalog { Nozzle, Pipe }
import ./demand { Demand }
import ./penstock { Penstock }
import ./profile { Intake, Point, Route }
import ./schedule { Schedule }
import ./seasons { History }
import ./site { Site }
import ./units { Diameter, Distance, Elevation, Flow, Millimetres }

// A small number for a test to generate, and to scale to where its answers differ.
pub type Level = Int where 0 <= it <= 15

pub const flow_header = "date,flow_l_s\n"
pub const profile_header = "point,slope_distance_m,elevation_m,intake_eur,flow_percent\n"
pub const pipe_header = "size_mm,grade,bore_mm,rating_bar,roughness_mm,eur_per_m\n"
pub const nozzle_header = "name,jet_mm,velocity_coefficient,eur\n"
pub const battery_header = "name,usable_kwh,max_kw,efficiency_percent,eur\n"

// Each point is a slope distance and an elevation.
pub fn route(points: [(Distance, Elevation)]) -> Frozen<Route> {
  Frozen.of(Route {
    intake: Intake { name: "Spring", price: 1000, share: 100 },
    points: points.map(((distance, elevation)) => Point { distance, elevation }),
  })
}

pub fn pipes() -> List<Pipe> {
  catalog_text = """
    size_mm,grade,bore_mm,rating_bar,roughness_mm,eur_per_m
    50,PN16,40.8,16,0.01,9
    50,PN10,44,10,0.01,6
    75,PN6,69,6,0.01,10
    75,PN10,66,10,0.01,14.50
    """
  catalog.read_pipes(catalog_text) catch e { panic("the sample is valid") }
}

pub fn nozzle(jet: Diameter) -> Nozzle {
  Nozzle { name: "N{Millimetres(jet).to_int(:down)}", jet, velocity_coefficient: 0.97, price: 300 }
}

// 400 m of 50 mm pipe that falls 120 m, half of it PN10 and half PN16.
pub fn steady_slope() -> Penstock {
  slope = route([(0, 2120), (200, 2060), (400, 2000)])
  penstock.lay(slope, :uniform(50), :cheapest, pipes(), 2)
    else panic("the grades are strong enough")
}

pub const site_text = """
  \{
    "opens": "07-01", "closes": "07-04",
    "demand": [\{"from": "07-01", "watts": 500}, \{"from": "07-03", "watts": 900}],
    "reserved_flow_l_s": 1, "surge_allowance_bar": 2, "fittings_percent": 10,
    "efficiency_percent": 60, "max_nozzles": 3, "turbine_eur": 8000, "reducer_eur": 50
  }
  """

pub fn summer_hut() -> Site {
  site.read(site_text) catch e { panic("the sample is valid") }
}

// Open from 30 December to 1 March.
pub fn winter_hut() -> Site {
  text = site_text.replace("07-01", "12-30").replace("07-03", "01-02").replace("07-04", "03-01")
  site.read(text) catch e { panic("the sample is valid") }
}

// The flows are for 1 to 4 July of 2023, and then of each later year.
pub fn history(flows: [Flow], hut: Site = summer_hut()) -> History {
  var text: Text = flow_header
  for i, flow in flows { text.add("{2023 + i / 4}-07-0{i % 4 + 1},{flow}\n") }
  seasons.read_history(text, hut) catch e { panic("the flows are valid") }
}

// As many of these nozzles as add power on the steady slope, or no more than `most`.
pub fn schedule(fitted: Nozzle, hut: Site = summer_hut(), most: Int = Int.max_value()) -> Schedule {
  var solved = Schedule.new()
  while solved.steps.size < most and solved.add_nozzle(steady_slope(), fitted, hut) {}
  solved
}

pub fn date(text: Str) -> Date { Date.read(text) else panic("the test's date is valid") }

// Breakfast and lunch take 2000 W and dinner 3000 W, of 24,800 Wh in all.
pub fn meals() -> Demand {
  Demand {
    hours: [
      300, 300, 300, 300, 300, 300, 2000, 2000, 600, 600, 600, 600,
      2000, 2000, 600, 600, 600, 3000, 3000, 3000, 600, 600, 300, 300,
    ],
  }
}
