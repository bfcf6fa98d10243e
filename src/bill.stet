// The bill of materials.
import ./catalog { Nozzle, Pipe }
import ./penstock { Penstock }
import ./site { Site }
import ./units { Euros, Metres, Price }

pub type Unit = piece | metre

pub data Line { item: Text, quantity: Size, unit: Unit, price: Price }

pub fn Line.amount(self) -> Euros { @price * @quantity }

pub type Bill { pub readonly lines: List<Line>, pub readonly total: Euros }
  claim @total.units == @lines.sum(line => line.price.units * line.quantity)

fn Bill.add(edit self, take line: Line) {
  @total += line.amount()
  @lines.push(line)
}

// Pipe is bought by the whole metre, in one order for all the sections of its kind.
fn metres_to_buy(penstock: Penstock, pipe: Pipe) -> Size {
  var needed: Metres = 0
  for section in penstock.sections {
    if section.pipe == pipe { needed += penstock.length(section) }
  }

  needed.to_int(:ceiling)
}

// Everything but the nozzles, since many choices of those share one penstock.
pub fn without_nozzles(penstock: Penstock, hut: Site) -> Bill {
  intake = penstock.route.intake
  var bill = Bill { lines: [], total: 0 }
  bill.add(Line { item: "Intake {intake.name}", quantity: 1, unit: :piece, price: intake.price })

  for i, section in penstock.sections {
    pipe = section.pipe
    if penstock.sections[..i].any(above => above.pipe == pipe) { continue }
    quantity = metres_to_buy(penstock, pipe)
    bill.add(Line {
      item: "Pipe {pipe.label()}",
      quantity,
      unit: :metre,
      price: pipe.price_per_metre,
    })
  }

  if penstock.has_reducer() {
    bill.add(Line { item: "Reducer", quantity: 1, unit: :piece, price: hut.reducer_price })
  }

  bill.add(Line { item: "Turbine", quantity: 1, unit: :piece, price: hut.turbine_price })
  bill
}

pub fn Bill.with_nozzles(take self, nozzle: Nozzle, count: Size) -> Bill {
  claim result.total.units == (old @total).units + nozzle.price.units * count

  @add(Line { item: "Nozzle {nozzle.name}", quantity: count, unit: :piece, price: nozzle.price })
  self
}
