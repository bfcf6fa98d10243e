import ./demand { Demand }
import ./samples
import ./storage { Energy }
import ./tally { Tally }
import ./units { Flow, Share, Watts }

const whole_stream = Stream { share: 100, reserve: 1, drinking: 0 }

fn sample_schedule() -> Schedule { samples.schedule(samples.nozzle(6)) }

fn run(gauged: Flow, share: Share = 100, drinking: Flow = 0) -> Outcome {
  day = Day { date: samples.date("2024-07-01"), gauged, demand: Demand.steady(1) }
  run_turbine(sample_schedule(), Stream { share, reserve: 1, drinking }, day)
}

// With no battery.
fn supply(gauged: Flow, watts: Watts) -> storage.Supply {
  Storage.of(none).run_day(0, run(gauged).watts, Demand.steady(watts)).energy.supply()
}

test "a nozzle opens only when the reserve is left in full" {
  step = sample_schedule().steps[0]
  too_little: Flow = each(0, 0.5, 1, step.draw + 0.999)
  expect run(too_little)
    == Outcome { nozzles: 0, watts: 0, drinking: 0, taken: 0, left: too_little }
  expect supply(too_little, 1) == :idle
  expect run(step.draw + 1)
    == Outcome { nozzles: 1, watts: step.watts, drinking: 0, taken: step.draw, left: 1 }
  expect supply(step.draw + 1, 1) == :full
  expect run(1000).nozzles == 3
}

test "a high intake has only its share of the stream" {
  needed = sample_schedule().steps[0].draw + 1
  expect run(needed * 2, share: 50).nozzles == 1
  expect run(needed * 2 - 0.001, share: 50).nozzles == 0
}

test "a nozzle opens only when the drinking water is left too, whatever the intake's share" {
  open = each(1..=3)
  needed = sample_schedule().steps[open - 1].draw + 1.25
  expect run(needed, drinking: 0.25).nozzles == open
  expect run(needed - 0.001, drinking: 0.25).nozzles == open - 1
  expect run(needed * 2, share: 50, drinking: 0.25).nozzles == open
  expect run(needed * 2 - 0.001, share: 50, drinking: 0.25).nozzles == open - 1
}

test "the hut drinks only what's above the reserve" {
  (flow, drinking, left): (Flow, Flow, Flow) = each(
    (0, 0, 0),
    (0.2, 0, 0.2),
    (1, 0, 1),
    (1.001, 0.001, 1),
    (1.249, 0.249, 1),
    (1.25, 0.25, 1),
    (1.251, 0.25, 1.001),
  )
  expected = Outcome { nozzles: 0, watts: 0, drinking, taken: 0, left }
  expect run(flow, drinking: 0.25) == expected
  expect run(flow * 2 + 0.001, share: 50, drinking: 0.25) == expected
}

test "a day that's one watt short is partly supplied" {
  step = sample_schedule().steps[0]
  expect supply(step.draw + 1, step.watts) == :full
  expect supply(step.draw + 1, step.watts + 1) == :partial
}

// The turbine gives 766 W, nothing, 766 W and 1141 W. The hut needs 500 W, and then 900 W.
fn patchy_season() -> Season { samples.history([2.5, 2, 2.5, 9]).seasons[0] }

test "counts a season's days and energy" {
  energy = Energy { direct: 24 * (500 + 766 + 900), battery: 0, generator: 24 * (500 + 134) }
  expect Tally.of(sample_schedule(), whole_stream, Storage.of(none), patchy_season())
    == Tally { full: 2, partial: 1, idle: 1, energy }
}

test "a battery starts the season empty, and keeps its charge overnight" {
  store = Storage { capacity: 9000, power: 200, efficiency: 100 }
  log = run_season(sample_schedule(), whole_stream, store, patchy_season())
  expect log.map(day => day.balance.stored) == [4800, 0, 0, 4800]
  expect log.map(day => day.balance.energy.battery) == [0, 4800, 0, 0]
  expect log.map(day => day.balance.energy.supply()) == [:full, :partial, :partial, :full]
}
