// A turbine's draw and power with each number of nozzles open, as they're solved for its pipe.
import ./catalog { Nozzle }
import ./hydraulics
import ./penstock { Penstock }
import ./site { Site }
import ./stream { Stream }
import ./units { Flow, LitresPerSecond, Watts }

// What happens with some number of nozzles open. `speed` is in m/s, and `friction` in metres.
pub data Step { draw: Flow, watts: Watts, speed: F64, friction: F64 }

// `steps[0]` is for one open nozzle, `steps[1]` for two, and so on.
pub type Schedule { pub readonly steps: List<Step> }
  // Each nozzle adds power.
  claim every j in 0..@steps.size {
    every i in 0..j { @steps[i].watts < @steps[j].watts }
  }

pub fn Schedule.new() -> Schedule { Schedule { steps: [] } }

// A schedule whose steps are made up, and not solved.
pub fn Schedule.of(take steps: List<Step>) -> Schedule {
  proved require every j in 0..steps.size {
    every i in 0..j { steps[i].watts < steps[j].watts }
  }

  claim identical(result.steps, old steps)

  Schedule { steps }
}

// Returns none if the pipe can't feed this many nozzles, or they give less than a watt.
fn step_with(count: Int, penstock: Penstock, nozzle: Nozzle, hut: Site) -> Step? {
  claim if result is not none { hydraulics.is_wider_than_jets(penstock, nozzle, count) }

  jets = try hydraulics.jets(penstock, nozzle, count, hut.fittings)

  // Both round to the safe side: more water, and less power.
  draw = LitresPerSecond.from_float(jets.flow * 1000.0, :ceiling) else panic("the flow is finite")
  power =
    (jets.power * F64(hut.efficiency) / 100.0).floor().to_int() else panic("the power is finite")
  Step { draw, watts: try Watts.of(power), speed: jets.speed, friction: jets.friction }
}

// Each step was solved for its own number of these nozzles, against this pipe's friction.
pub spec fn is_solved(schedule: Schedule, penstock: Penstock, nozzle: Nozzle, hut: Site) -> Bool {
  every i, step in schedule.steps {
    step_with(i + 1, penstock, nozzle, hut) is some(solved) and identical(step, solved)
  }
}

// Fits one more nozzle, unless the pipe can't feed it or friction would cancel what it adds.
pub fn Schedule.add_nozzle(edit self, penstock: Penstock, nozzle: Nozzle, hut: Site) -> Bool {
  claim if result { @steps.size == (old @steps).size + 1 } else { identical(self, old self) }
  claim if is_solved(old self, penstock, nozzle, hut) { is_solved(self, penstock, nozzle, hut) }

  // It's refused only if no schedule has more of these nozzles.
  claim if not result and is_solved(self, penstock, nozzle, hut) {
    every other: Schedule {
      if is_solved(other, penstock, nozzle, hut) { other.steps.size <= @steps.size }
    }
  }

  step = step_with(@steps.size + 1, penstock, nozzle, hut) else return false
  if @steps.last() is some(last) and step.watts <= last.watts { return false }

  @steps.push(step)
  true
}

// The most nozzles that this flow at the intake can feed.
pub fn Schedule.open_at(self, stream: Stream, flow: LitresPerSecond) -> Size {
  spare = flow - stream.needed_for(0)  // after the reserve and the drinking water
  at = @steps.find_last_where(step => step.draw <= spare) else return 0
  at + 1
}

pub fn Schedule.watts_with(self, open: Size) -> Size {
  if open == 0 { 0 } else { @steps[open - 1].watts }
}
