// Says why an intake is ruled out, from what the search found there.
import ./penstock
import ./profile { Intake, Point, Route }
import ./site { Site }
import ./units { Bar }

// What an intake's candidates came to.
pub data Findings {
  is_laid: Bool = false,    // Some pipe is rated for the whole route.
  most_watts: Int = 0,      // from any turbine, with no help from a battery
  is_useful: Bool = false,  // Some design fully supplies a day.
}

// Why no design at an intake fully supplies the hut on any day.
pub type Obstacle =
  | barrier(Point)
  | pressure(Bar)
  | no_jet
  | power(most_watts: Int)
  | water
  | power_or_water(most_watts: Int)  // Some days lack the one, and the rest lack the other.

pub data Rejection { intake: Intake, obstacle: Obstacle }

// Returns the first thing that stands in the water's way, or none if the intake is of some use.
pub fn Findings.obstacle(self, route: Route, hut: Site) -> Obstacle? {
  if @is_useful { return none }
  if route.first_barrier() is some(point) { return :barrier(point) }
  if not @is_laid {
    return :pressure(penstock.needed_rating(route, 0, route.end(), hut.surge))
  }

  if @most_watts == 0 { return :no_jet }

  peaks = hut.demand.map(period => period.demand().peak())
  if peaks.all(peak => peak > @most_watts) { return :power(@most_watts) }
  if peaks.all(peak => peak <= @most_watts) { return :water }
  :power_or_water(@most_watts)
}
