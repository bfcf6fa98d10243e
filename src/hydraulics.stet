// Jet speed against pipe friction. Every float here is in metres, seconds and kilograms.
import math { pi }
import ./catalog { Nozzle, Pipe }
import ./penstock { Penstock }
import ./units { Extra, Millimetres }

const gravity = 9.81
const density = 1000.0
const viscosity = 1.52e-6  // m²/s, for a mountain stream at 5 °C
const laminar_below = 2000.0
const turbulent_above = 4000.0

// `flow` and `power` are for all of the open nozzles together. `friction` is the head that's lost.
pub data Jets { speed: F64, flow: F64, power: F64, friction: F64 }

fn metres(length: Millimetres) -> F64 { F64(length) / 1000.0 }

fn circle_area(diameter: Millimetres) -> F64 { pi / 4.0 * metres(diameter).powi(2) }

fn swamee_jain(reynolds: F64, relative_roughness: F64) -> F64 {
  0.25 / (relative_roughness / 3.7 + 5.74 / reynolds.pow(0.9)).log10().powi(2)
}

// Darcy's friction factor. A straight line joins the laminar and turbulent laws, since with a jump
// between them some pipes would have no steady flow.
fn friction_factor(reynolds: F64, relative_roughness: F64) -> F64 {
  if reynolds <= laminar_below { return 64.0 / reynolds }
  if reynolds >= turbulent_above { return swamee_jain(reynolds, relative_roughness) }

  laminar = 64.0 / laminar_below
  turbulent = swamee_jain(turbulent_above, relative_roughness)
  laminar + (turbulent - laminar) * (reynolds - laminar_below) / (turbulent_above - laminar_below)
}

// The head that the water's speed in this pipe takes from its pressure.
fn velocity_head(pipe: Pipe, flow: F64) -> F64 {
  (flow / circle_area(pipe.bore)).powi(2) / (2.0 * gravity)
}

// The head lost in each metre of pipe, by Darcy-Weisbach. Bends and valves count as extra length.
fn loss_per_metre(pipe: Pipe, flow: F64, fittings: Extra) -> F64 {
  bore = metres(pipe.bore)
  speed = flow / circle_area(pipe.bore)
  factor = friction_factor(speed * bore / viscosity, metres(pipe.roughness) / bore)
  factor / bore * speed * speed / (2.0 * gravity) * (1.0 + F64(fittings) / 100.0)
}

fn friction(penstock: Penstock, flow: F64, fittings: Extra) -> F64 {
  var lost = 0.0
  for section in penstock.sections {
    lost += loss_per_metre(section.pipe, flow, fittings) * F64(penstock.length(section))
  }

  lost
}

// Finds the speed at which friction and the nozzles together use up the whole head.
fn solve(penstock: Penstock, nozzle: Nozzle, count: Int, fittings: Extra) -> Jets {
  head = F64(penstock.route.drop(penstock.route.end()))
  area = F64(count) * circle_area(nozzle.jet)
  coefficient = F64(nozzle.velocity_coefficient)

  // Both losses go nearly as the square of the speed, so each round scales the speed by the root of
  // the head that there is over the head that it would use. That shrinks the error by a fifth or
  // more for any roughness that the catalog allows, and mostly by far more.
  var speed = coefficient * (2.0 * gravity * head).sqrt()
  for _ in 0..200 {
    flow = speed * area
    lost = friction(penstock, flow, fittings)
    used = lost + (speed / coefficient).powi(2) / (2.0 * gravity)
    if (used / head - 1.0).abs() < 1e-9 {
      return Jets { speed, flow, power: density * flow * speed * speed / 2.0, friction: lost }
    }

    speed *= (head / used).sqrt()
  }

  panic("the jet speed converges")
}

// Whether the water is above air pressure at every point between the intake and the turbine, in
// both sections where two meet. Where friction and the water's speed take more head than the pipe
// has dropped, air is sucked in and the flow breaks.
fn stays_full(penstock: Penstock, flow: F64, fittings: Extra) -> Bool {
  var lost_above = 0.0
  for section in penstock.sections {
    gradient = loss_per_metre(section.pipe, flow, fittings)
    moving = velocity_head(section.pipe, flow)
    for at in max(section.from, 1)..=min(section.to, penstock.route.end() - 1) {
      lost = lost_above + gradient * F64(penstock.route.length(section.from, at))
      if lost + moving > F64(penstock.route.drop(at)) { return false }
    }

    lost_above += gradient * F64(penstock.length(section))
  }

  true
}

// Whether the jets together have less area than the bore. Floats could round a tie either way.
fn is_narrower(nozzle: Nozzle, count: Int, pipe: Pipe) -> Bool {
  i128(count) * (nozzle.jet.units * nozzle.jet.units) < pipe.bore.units * pipe.bore.units
}

pub spec fn is_wider_than_jets(penstock: Penstock, nozzle: Nozzle, count: Int) -> Bool {
  every section in penstock.sections {
    count * nozzle.jet.units * nozzle.jet.units < section.pipe.bore.units * section.pipe.bore.units
  }
}

// Returns none if the pipe can't feed this many nozzles: the turbine isn't below the intake, the
// jets together are as wide as the pipe, or the pipe would suck air.
pub fn jets(penstock: Penstock, nozzle: Nozzle, count: Int, fittings: Extra) -> Jets? {
  require count >= 1
  claim if result is not none { is_wider_than_jets(penstock, nozzle, count) }

  if penstock.route.drop(penstock.route.end()) <= 0 { return none }
  if not penstock.sections.all(section => is_narrower(nozzle, count, section.pipe)) { return none }

  solved = solve(penstock, nozzle, count, fittings)
  if stays_full(penstock, solved.flow, fittings) { solved } else { none }
}
