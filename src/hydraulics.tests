import ./catalog { VelocityCoefficient }
import ./samples { Level }
import ./units { Diameter, Distance, Elevation, Metres, Pressure }

fn is_near(actual: F64, expected: F64, tolerance: F64) -> Bool {
  (actual / expected - 1.0).abs() <= tolerance
}

fn single_pipe(
  drop: Elevation,
  length: Distance,
  bore: Diameter,
  roughness: Millimetres,
) -> Penstock {
  size = Millimetres(bore).to_int(:down)
  pipe = Pipe { size, grade: "any", bore, rating: 10_000, roughness, price_per_metre: 1 }
  route = samples.route([(0, drop), (length, 0)])
  penstock.lay(route, :uniform(size), :cheapest, [pipe], 0)
    else panic("the pipe holds any pressure")
}

// These were worked out apart from this program, by bisection on Colebrook's equation, which
// Swamee and Jain's formula only approximates.
test "agrees with Colebrook's equation" {
  (count, speed, flow, power) = each(
    (1, 41.523, 0.0020872, 1799.3),
    (2, 32.933, 0.0033107, 1795.3),
    (3, 26.004, 0.0039214, 1325.9),
  )
  solved =
    jets(samples.steady_slope(), samples.nozzle(8), count, 10) else panic("the pipe feeds them")
  expect is_near(solved.speed, speed, 0.002)
  expect is_near(solved.flow, flow, 0.002)
  expect is_near(solved.power, power, 0.006)
}

// The values are those of Moody's chart, and halfway between its two laws at 3,000.
test "the friction factor is right for slow flow and for rough pipe" {
  (reynolds, relative_roughness, factor) = each(
    (2000.0, 0.0, 0.032),
    (3000.0, 0.0, 0.036),
    (4000.0, 0.0, 0.0399),
    (1e5, 0.01, 0.0385),
    (1e7, 0.05, 0.0716),
  )
  expect is_near(friction_factor(reynolds, relative_roughness), factor, 0.02)
}

test "a very wide pipe gives Torricelli's speed" {
  solved = solve(single_pipe(100, 100, 5000, 0), samples.nozzle(10), 1, 0)
  expect is_near(solved.speed, 0.97 * 44.294469, 1e-6)
}

test "a trickle follows Poiseuille's law" {
  solved = solve(single_pipe(1, 1000, 10, 0), samples.nozzle(5), 1, 0)
  expect is_near(
    solved.flow,
    pi * 0.01.powi(4) * 9.81 * solved.friction / (128.0 * 1.52e-6 * 1000.0),
    1e-9,
  )
}

test "the head is used up exactly, whatever the pipe" (
  drop: Elevation,
  length: Distance,
  bore: Diameter,
  jet: Diameter,
  velocity_coefficient: VelocityCoefficient,
  fittings: Extra,
  is_rough: Bool,
) {
  if drop == 0 or length == 0 { return }
  roughness: Millimetres = if is_rough { Millimetres(bore).div(20, :down) } else { 0 }
  line = single_pipe(drop.abs(), length, bore, roughness)
  solved =
    solve(line, Nozzle { ..samples.nozzle(jet), velocity_coefficient }, each(1, 100), fittings)
  jet_head = (solved.speed / F64(velocity_coefficient)).powi(2) / (2.0 * 9.81)
  expect is_near(jet_head + friction(line, solved.flow, fittings), F64(drop.abs()), 1e-8)
}

test "converges between laminar and turbulent flow in the roughest pipe" {
  for centimetres in 1..3000 {
    line = single_pipe(Metres.units(centimetres), 500, 20, 1)
    expect solve(line, samples.nozzle(19), 1, 0).flow > 0.0
  }
}

test "a flat stretch below the intake limits the flow" {
  route = samples.route([(0, 2100), (200, 2085), (400, 2000)])
  line =
    penstock.lay(route, :uniform(50), :cheapest, samples.pipes(), 0) else panic("PN10 is enough")
  expect jets(line, samples.nozzle(8), 1, 0) is not none
  expect jets(line, samples.nozzle(8), 2, 0) is none

  // Bends and valves use up head there too.
  expect jets(line, samples.nozzle(8), 1, 200) is none
}

fn past_brow(depth: Metres) -> Penstock {
  route = samples.route([(0, 100), (10, 100 - depth), (400, 0)])
  penstock.lay(route, :uniform(50), :cheapest, samples.pipes(), 0) else panic("PN10 is enough")
}

// Worked out apart from this program, the first 10 m lose 1.09 m to friction, and the water's speed
// of 2.1 m/s takes another 0.23 m from its pressure.
test "the water's own speed lowers its pressure" {
  expect jets(past_brow(1.35), samples.nozzle(8), 2, 0) is not none
  expect jets(past_brow(1.25), samples.nozzle(8), 2, 0) is none
}

test "there are no jets uphill, or as wide as the pipe" {
  expect jets(single_pipe(each(0, -5), 100, 40, 0), samples.nozzle(8), 1, 0) is none
  expect jets(single_pipe(50, 100, 40, 0), samples.nozzle(20), 3, 0) is not none
  expect jets(single_pipe(50, 100, 40, 0), samples.nozzle(20), 4, 0) is none
}

// As floats, the areas of these jets add up to a hair less than the pipe's.
test "jets that are exactly as wide as the pipe are refused" {
  (bore, jet, count) = each((33, 11, 9), (57, 19, 9), (55, 11, 25))
  line = single_pipe(50, 100, Millimetres(bore), 0)
  expect jets(line, samples.nozzle(Millimetres(jet)), count - 1, 0) is not none
  expect jets(line, samples.nozzle(Millimetres(jet)), count, 0) is none
}

// The pipe is steep enough to stay full, and its second half has a bore of 44 mm.
test "the narrowest section limits the jets" {
  route = samples.route([(0, 2040), (20, 2020), (40, 2000)])
  line = penstock.lay(route, :reduced(75, 50, 1), :cheapest, samples.pipes(), 0)
    else panic("PN10 is enough")
  expect jets(line, samples.nozzle(43.9999), 1, 0) is not none
  expect jets(line, samples.nozzle(44), 1, 0) is none
  expect jets(line, samples.nozzle(22), 4, 0) is none
}

// Three sections of 100 m lead to a ledge, from which the pipe falls to the turbine.
fn over_ledge(depth: Metres) -> Penstock {
  route = samples.route([(0, 100), (100, 92), (200, 86), (300, 100 - depth), (400, 0)])
  pipes = [(Pressure(0.8), Diameter(46)), (1.4, 44), (3, 42), (10, 40)].map(((rating, bore)) => {
    Pipe { size: 50, grade: "PN{rating}", bore, rating, roughness: 0.01, price_per_metre: 1 }
  })

  penstock.lay(route, :uniform(50), :cheapest, pipes, 0)
    else panic("the last grade is strong enough")
}

// Worked out apart from this program, 2.5 L/s loses 5.53, 6.86 and 8.59 m in the three sections,
// and its speed in the fourth takes 0.20 m more.
test "the friction of every section above a point counts against it" {
  expect over_ledge(21).sections.size == 4
  expect stays_full(over_ledge(21.3), 0.0025, 0)
  expect not stays_full(over_ledge(21.1), 0.0025, 0)
}

// The first stretch has one roughness and the rest another, all with a bore of 44 mm.
fn two_materials(
  points: [(Distance, Elevation)],
  upper: Millimetres,
  lower: Millimetres,
) -> Penstock {
  route = samples.route(points)
  rating = penstock.needed_rating(route, 0, 1, 0)
  top = Pipe { size: 50, grade: "Upper", bore: 44, rating, roughness: upper, price_per_metre: 1 }
  rest = Pipe { ..top, grade: "Lower", rating: 100, roughness: lower, price_per_metre: 2 }
  penstock.lay(route, :uniform(50), :cheapest, [top, rest], 0) else panic("100 bar is enough")
}

// These were worked out apart from this program, by Colebrook's equation. A pipe that was smooth
// all the way would draw 2.317 L/s, and a rough one 1.980.
test "each section's own roughness slows the jet" {
  (upper, lower, flow) =
    each((Millimetres(0.03), Millimetres(1.5), 0.0020642), (1.5, 0.03, 0.0021971))
  line = two_materials([(0, 150), (150, 100), (500, 0)], upper, lower)
  solved = jets(line, samples.nozzle(8), 1, 10) else panic("the pipe feeds it")
  expect is_near(solved.flow, flow, 0.003)
}

// By Colebrook's equation, 2 L/s uses 11.05 m of head to reach the ledge if the smooth pipe is on
// top, and 14.75 m if the rough one is. All smooth, it would use 7.35 m, and all rough 18.45 m.
test "each section's own roughness counts against the pressure at a ledge" {
  (upper, lower, enough, too_little) =
    each((Millimetres(0.03), Millimetres(1.5), Metres(11.3), Metres(10.8)), (1.5, 0.03, 15, 14.5))
  depth = each(enough, too_little)
  line =
    two_materials([(0, 100), (100, 100.01 - depth), (150, 100 - depth), (400, 0)], upper, lower)
  expect stays_full(line, 0.002, 0) == (depth == enough)
}

// The sample's catalog, with a roughness of its own for each pipe, in tenths of a millimetre.
fn mixed_pipes(roughnesses: [Level; 4]) -> List<Pipe> {
  pipes = samples.pipes()
  List.filled_by(4, i => Pipe { ..pipes[i], roughness: Millimetres.units(roughnesses[i] * 1000) })
}

// The pipe passes through all four grades, or fewer if it narrows early or late.
test "the jets and each stretch's own friction use up the head" (
  roughnesses: [Level; 4],
  narrows_at: u8,
) {
  points: List<(Distance, Elevation)> = [(0, 150), (90, 100), (200, 70), (330, 55), (480, 0)]
  sizing: penstock.Sizing = :reduced(75, 50, narrows_at % 4)
  line = penstock.lay(samples.route(points), sizing, :cheapest, mixed_pipes(roughnesses), 0)
    else panic("PN16 is enough")
  solved = solve(line, samples.nozzle(8), each(1, 3), 10)

  var used = (solved.speed / 0.97).powi(2) / (2.0 * 9.81)
  for at in 1..points.size {
    section = line.sections.first_where(each => each.from < at <= each.to) else panic("no gap")
    used += loss_per_metre(section.pipe, solved.flow, 10) * F64(points[at].0 - points[at - 1].0)
  }

  expect is_near(used, 150.0, 1e-8)
}

type Fall = Int where -5 <= it <= 20
type FlowLevel = Int where 1 <= it <= 40

// The model goes from point to point, where the code goes from section to section.
test "a pipe stays full just when no point has used more head than it has dropped" (
  falls: [Fall; 6],
  narrows_at: u8,
  level: FlowLevel,
  roughnesses: [Level; 4],
) {
  var points: List<(Distance, Elevation)> = [(0, 2000)]
  for i, fall in falls {
    points.push((points[i].0 + Metres(40 + 10 * i), points[i].1 - Metres(fall)))
  }

  route = samples.route(points)
  pipes = each(samples.pipes(), mixed_pipes(roughnesses))
  line = penstock.lay(route, :reduced(75, 50, narrows_at % 6), :cheapest, pipes, 4) else return
  flow = F64(level) / 10_000.0

  var lost = 0.0, is_full = true
  for at in 1..route.end() {
    section = line.sections.first_where(each => each.from < at <= each.to) else panic("no gap")
    lost += loss_per_metre(section.pipe, flow, 10) * F64(points[at].0 - points[at - 1].0)
    for side in line.sections.filter(each => each.from <= at <= each.to) {
      if lost + velocity_head(side.pipe, flow) > F64(points[0].1 - points[at].1) { is_full = false }
    }
  }

  expect stays_full(line, flow, 10) == is_full
}

// The least pressure head between the intake and the turbine. This applies Bernoulli's equation
// from the jets upward, where the code works down from the intake.
fn least_pressure(line: Penstock, nozzle: Nozzle, solved: Jets, fittings: Extra) -> F64 {
  points = line.route.points
  var energy = F64(points[points.size - 1].elevation)
    + (solved.speed / F64(nozzle.velocity_coefficient)).powi(2) / (2.0 * 9.81)
  var least = F64.infinity()
  for section in reverse line.sections {
    speed = solved.flow / (pi / 4.0 * (F64(section.pipe.bore) / 1000.0).powi(2))
    for at in reverse section.from..section.to + 1 {
      if at < section.to {
        length = F64(points[at + 1].distance - points[at].distance)
        energy += loss_per_metre(section.pipe, solved.flow, fittings) * length
      }

      pressure = energy - F64(points[at].elevation) - speed * speed / (2.0 * 9.81)
      if 0 < at < points.size - 1 { least = min(least, pressure) }
    }
  }

  least
}

type Decimetres = Int where 1 <= it <= 12
type NozzlesOpen = Int where 1 <= it <= 6

// The pipe leaves the intake by three short, gentle legs, where its pressure is close to the air's.
test "jets are refused just when some point would be below air pressure" (
  falls: [Decimetres; 3],
  narrows_at: u8,
  count: NozzlesOpen,
  roughnesses: [Level; 4],
) {
  var points: List<(Distance, Elevation)> = [(0, 90)]
  for i, fall in falls {
    points.push((points[i].0 + 3, points[i].1 - Metres.units(fall * 10)))
  }

  route = samples.route(points + [(200, 0)])
  pipes = each(samples.pipes(), mixed_pipes(roughnesses))
  line = penstock.lay(route, :reduced(75, 50, narrows_at % 4), :cheapest, pipes, 0)
    else panic("PN10 is enough")
  nozzle = samples.nozzle(8)

  pressure = least_pressure(line, nozzle, solve(line, nozzle, count, 10), 10)
  expect (jets(line, nozzle, count, 10) is none) == (pressure < 0.0)
}
