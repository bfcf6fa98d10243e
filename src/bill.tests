import ./penstock { Sizing }
import ./profile { Route }
import ./samples

fn bill_for(route: Frozen<Route>, sizing: Sizing) -> Bill {
  line = penstock.lay(route, sizing, :cheapest, samples.pipes(), 0)
    else panic("the grades are strong enough")
  without_nozzles(line, samples.summer_hut()).with_nozzles(samples.nozzle(6), 2)
}

fn Bill.summary(self) -> List<Text> {
  @lines.map(line => "{line.quantity} {line.item.label()} {line.amount()}")
}

test "sections of one grade are ordered together, and rounded up once" {
  dip = samples.route([(0, 2120), (100.2, 2090), (200, 2010), (300.2, 2080), (400.5, 2070)])
  bill = bill_for(dip, :uniform(50))
  expect bill.summary() == [
    "1 Intake Spring 1000.00",
    "201 Pipe 50 mm PN10 1206.00",
    "200 Pipe 50 mm PN16 1800.00",
    "1 Turbine 8000.00",
    "2 Nozzle N6 600.00",
  ]
  expect bill.total == 12_606
}

test "a change of size needs a reducer" {
  bill = bill_for(samples.route([(0, 2090), (100.01, 2060), (300, 2000)]), :reduced(75, 50, 1))
  expect bill.summary() == [
    "1 Intake Spring 1000.00",
    "101 Pipe 75 mm PN6 1010.00",
    "200 Pipe 50 mm PN10 1200.00",
    "1 Reducer 50.00",
    "1 Turbine 8000.00",
    "2 Nozzle N6 600.00",
  ]
  expect bill.total == 11_860
}

test "a battery is the last item" {
  bill = bill_for(samples.route([(0, 2090), (300, 2000)]), :uniform(50))
  battery = Battery { name: "B5", capacity: 5, power: 3, efficiency: 90, price: 3999.5 }
  expect bill.with_battery(battery).summary() == bill.summary() + ["1 Battery B5 3999.50"]
  expect bill.with_battery(battery).total == bill.total + 3999.5
  expect bill.with_battery(none).summary() == bill.summary()
}
