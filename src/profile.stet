// The hillside: a surveyed line from the highest possible intake down to the turbine.
import csv
import ./input { Invalid }
import ./sheet
import ./units { Bar, Distance, Elevation, Metres, Price, Share }

// Distances are measured along the ground, and the ground is straight between points.
pub data Point { distance: Distance, elevation: Elevation }

// `share` is the part of the gauged flow that the stream has at this place.
pub data Intake { name: Text, price: Price, share: Share }

// The way from one intake, which is the first point, to the turbine, which is the last.
pub data Route { intake: Intake, points: List<Point> }
  where points.size >= 2, every i in 1..points.size { points[i - 1].distance < points[i].distance }

data Row {
  point: Text,
  slope_distance_m: Distance,
  elevation_m: Elevation,
  intake_eur: Price?,
  flow_percent: Share?,
}
  where (intake_eur is none) == (flow_percent is none),
    "an intake needs both intake_eur and flow_percent"

Row is csv.Csv

// Returns a route for each point that can have an intake.
pub fn read_routes(text: Str) -> List<Route> {
  claim if succeeds { sheet.are_distinct(result.map(route => route.intake.name)) }

  rows = sheet.rows<Row>(text, label_column: "point", price_column: "intake_eur")
  for i in 1..rows.size { check_leg(rows[i - 1], rows[i]) }
  points = rows.map(row => Point { distance: row.slope_distance_m, elevation: row.elevation_m })

  var routes = List<Route>()
  for i, row in rows {
    (some(price), some(share)) = (row.intake_eur, row.flow_percent) else continue
    if i == rows.size - 1 {
      fail Invalid { message: "the last point is the turbine, and can't be an intake" }
    }

    name = if row.point.is_empty() { "at {row.slope_distance_m} m" } else { row.point }
    routes.push(Route { intake: Intake { name, price, share }, points: copy points[i..] })
  }

  if routes.is_empty() { fail Invalid { message: "no point has an intake" } }
  sheet.check_distinct(routes.map(route => route.intake.name))
  routes
}

fn check_leg(above: Row, below: Row) {
  length = below.slope_distance_m - above.slope_distance_m
  leg = "from {above.slope_distance_m} m to {below.slope_distance_m} m"
  if length <= 0 {
    fail Invalid { message: "the distance has to grow, but goes {leg}" }
  }

  if (below.elevation_m - above.elevation_m).abs() > length {
    fail Invalid { message: "{leg}, the elevation changes by more than the slope distance" }
  }
}

// The turbine's position in `points`.
pub fn Route.end(self) -> Size { @points.size - 1 }

// How far a point is below the intake.
pub fn Route.drop(self, at: Size) -> Metres { @points[0].elevation - @points[at].elevation }

pub fn Route.length(self, from: Size, to: Size) -> Metres {
  @points[to].distance - @points[from].distance
}

// The pressure at a point when the pipe is full and the nozzles are shut.
pub fn Route.standing_pressure(self, at: Size) -> Bar {
  // A metre of water presses with 1000 kg/m³ × 9.81 m/s², which is 0.0981 bar.
  claim result.units * 100 == (@points[0].elevation.units - @points[at].elevation.units) * 98_100

  Bar.units(@drop(at).units * 981)
}

// Returns the first point that water couldn't flow over, because it's as high as the intake.
pub fn Route.first_barrier(self) -> Point? {
  claim (result is none) == @points[1..].all(point => point.elevation < @points[0].elevation)

  @points[1..].first_where(point => point.elevation >= @points[0].elevation)
}
