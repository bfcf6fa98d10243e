import ./samples { Level }

const small = Storage { capacity: 5000, power: 3000, efficiency: 90 }

fn balance(direct: Int, battery: Int, generator: Int, stored: Charge) -> Balance {
  Balance { energy: Energy { direct, battery, generator }, stored }
}

test "a surplus is taken up to the battery's power, and then loses its share" {
  expect small.run_hour(0, 1300, 300) == balance(300, 0, 0, 900)
  expect small.run_hour(0, each(3300, 9000), 300) == balance(300, 0, 0, 2700)
  expect small.run_hour(4500, 1300, 300) == balance(300, 0, 0, 5000)
}

test "each hour's gain is rounded down" {
  expect small.run_hour(0, 311, 300).stored == 9
  expect small.run_day(0, 301, Demand.steady(300)).stored == 0
}

test "a shortfall is covered as far as the charge and the power allow, with no loss" {
  expect small.run_hour(4000, 500, 2000) == balance(500, 1500, 0, 2500)
  expect small.run_hour(1499, 500, 2000) == balance(500, 1499, 1, 0)
  expect small.run_hour(4000, 500, 3501) == balance(500, 3000, 1, 1000)
}

test "the night's surplus carries dinner" {
  large = Storage { capacity: 30_000, power: 5000, efficiency: 87.5 }
  expect large.run_day(0, 2064, samples.meals()) == balance(21_992, 2808, 0, 21_289)
  expect Storage.of(none).run_day(0, 2064, samples.meals()) == balance(21_992, 0, 2808, 0)
}

test "the evening's surplus can't carry the morning before it" {
  hours = List.filled_by(24, hour => Load(if hour == 0 { 150 } else { 0 }))
  expect small.run_day(0, 100, Demand { hours }) == balance(100, 0, 50, 2070)
}

test "with no nozzle open, a day may be full, partly supplied or idle" {
  supplies =
    [2400, 2399, 1, 0].map(start => { small.run_day(start, 0, Demand.steady(100)).energy.supply() })

  expect supplies == [:full, :partial, :partial, :idle]
}

test "the largest demand and battery don't overflow" {
  most = 1_000_000_000_000
  huge = Storage { capacity: most, power: most, efficiency: 100 }
  expect huge.run_day(most, 0, Demand.steady(Int.max_value())).energy.generator
    == i128(Int.max_value()) * 24 - most
  expect huge.run_day(most, 1 << 56, Demand.steady(1)).stored == most
  expect huge.effect(0, Demand.steady(Int.max_value())).needed > most
}

// The numbers are small, so that the battery often fills, empties or just lasts.
test "a day's effect is what running its hours gives, from any charge" (
  loads: [Level; 24],
  watts: Level,
  capacity: Level,
  power: Level,
  efficiency: Share,
) {
  store = Storage { capacity: capacity * 3, power, efficiency }
  needs = Demand { hours: List.filled_by(24, hour => Load(loads[hour] + Int(hour == 18))) }
  effect = store.effect(watts, needs)
  for start in 0..=store.capacity {
    day = store.run_day(start, watts, needs)
    expect effect.charge_after(start) == day.stored
    expect (start >= effect.needed) == (day.energy.supply() == :full)
  }
}
