import ./samples

test "nozzles are added only while they add power" {
  expect samples.schedule(samples.nozzle(6)).steps.map(step => (step.draw, step.watts))
    == [(1.269, 766), (2.288, 1123), (3.015, 1141)]
  expect samples.schedule(samples.nozzle(12)).steps.size == 1
}

test "draw is rounded up, and power down" {
  step = samples.schedule(samples.nozzle(6)).steps[0]
  jets =
    hydraulics.jets(samples.steady_slope(), samples.nozzle(6), 1, 10) else panic("it has a step")
  expect 0.0 <= F64(step.draw) - jets.flow * 1000.0 < 0.001
  expect 0.0 <= jets.power * 0.6 - F64(step.watts) < 1.0
}

test "a nozzle that gives less than a watt isn't fitted" {
  var schedule = Schedule.new()
  hut = Site { ..samples.summer_hut(), efficiency: 0.01 }
  expect not schedule.add_nozzle(samples.steady_slope(), samples.nozzle(6), hut)
}

// At this efficiency, two nozzles and three both round down to 18 W.
test "a nozzle that adds no whole watt isn't fitted" {
  hut = Site { ..samples.summer_hut(), efficiency: 0.98 }
  expect samples.schedule(samples.nozzle(6), hut).steps.map(step => step.watts) == [12, 18]
}
