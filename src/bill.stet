// The bill of materials.
part proofs/bill

import ./catalog { Battery, Nozzle, Pipe }
import ./penstock { Penstock }
import ./profile { Intake }
import ./site { Site }
import ./units { Euros, Metres, Price }

// Pipe is counted in metres, and the rest in pieces.
pub type Item = intake(Intake) | pipe(Pipe) | reducer | turbine | nozzle(Nozzle) | battery(Battery)

pub fn Item.label(self) -> Text {
  match self {
    :intake(intake) => "Intake {intake.name}"
    :pipe(pipe) => "Pipe {pipe.label()}"
    :reducer => "Reducer"
    :turbine => "Turbine"
    :nozzle(nozzle) => "Nozzle {nozzle.name}"
    :battery(battery) => "Battery {battery.name}"
  }
}

pub data Line { item: Item, quantity: Size, price: Price }

pub fn Line.amount(self) -> Euros {
  claim result.units == @price.units * @quantity

  @price * @quantity
}

pub type Bill { pub readonly lines: List<Line>, pub readonly total: Euros }
  claim @total.units == @lines.sum(line => line.price.units * line.quantity)

fn Bill.add(edit self, take line: Line) {
  @total += line.amount()
  @lines.push(line)
}

// How much of an item these lines buy.
spec fn bought(lines: [Line], item: Item) -> Int {
  lines.sum(line => if line.item == item { line.quantity } else { 0 })
}

spec fn centimetres_laid(penstock: Penstock, pipe: Pipe) -> Int {
  points = penstock.route.points
  penstock.sections.sum(section => {
    if section.pipe == pipe {
      points[section.to].distance.units - points[section.from].distance.units
    } else {
      0
    }
  })
}

spec fn price_of(item: Item, hut: Site) -> Price {
  match item {
    :intake(intake) => intake.price
    :pipe(pipe) => pipe.price_per_metre
    :reducer => hut.reducer_price
    :turbine => hut.turbine_price
    :nozzle(nozzle) => nozzle.price
    :battery(battery) => battery.price
  }
}

// Apart from nozzles and a battery, the bill has just what this penstock needs, and all at the
// files' prices.
spec fn has_works(bill: Bill, penstock: Penstock, hut: Site) -> Bool {
  changes_size = any upper in penstock.sections {
    any lower in penstock.sections { upper.pipe.size != lower.pipe.size }
  }

  has_pipe(bill, penstock)
    and every intake: Intake {
      bought(bill.lines, :intake(intake)) == Int(intake == penstock.route.intake)
    }
    and bought(bill.lines, :reducer) == Int(changes_size)
    and bought(bill.lines, :turbine) == 1
    and every line in bill.lines { line.price == price_of(line.item, hut) }
}

// The bill has just what's needed to build this design.
pub spec fn has_parts(
  bill: Bill,
  penstock: Penstock,
  nozzle: Nozzle,
  count: Int,
  battery: Battery?,
  hut: Site,
) -> Bool {
  opaque
  has_works(bill, penstock, hut)
    and every kind: Nozzle {
      bought(bill.lines, :nozzle(kind)) == if kind == nozzle { count } else { 0 }
    }
    and every kind: Battery { bought(bill.lines, :battery(kind)) == Int(battery == kind) }
}

// There's enough of each kind of pipe to lay it, with less than a metre left over.
spec fn has_pipe(bill: Bill, penstock: Penstock) -> Bool {
  every pipe: Pipe {
    0 <= bought(bill.lines, :pipe(pipe)) * 100 - centimetres_laid(penstock, pipe) < 100
  }
}

// Pipe is bought by the whole metre, in one order for all the sections of its kind.
fn metres_to_buy(penstock: Penstock, pipe: Pipe) -> Size {
  claim 0 <= result * 100 - centimetres_laid(penstock, pipe) < 100

  var needed: Metres = 0
  for section in penstock.sections {
    if section.pipe == pipe { needed += penstock.length(section) }
  }

  needed.to_int(:ceiling)
}

// Everything but the nozzles and the battery, since many choices of those share one penstock.
pub fn without_nozzles(penstock: Penstock, hut: Site) -> Bill {
  claim every nozzle: Nozzle { has_parts(result, penstock, nozzle, 0, none, hut) }

  intake = penstock.route.intake
  var bill = Bill { lines: [], total: 0 }
  bill.add(Line { item: :intake(intake), quantity: 1, price: intake.price })

  for i, section in penstock.sections {
    invariant every pipe: Pipe {
      if penstock.sections[..i].any(above => above.pipe == pipe) {
        0 <= bought(bill.lines, :pipe(pipe)) * 100 - centimetres_laid(penstock, pipe) < 100
      } else {
        bought(bill.lines, :pipe(pipe)) == 0
      }
    }

    invariant every item: Item {
      if item is not :pipe(_) { bought(bill.lines, item) == Int(item == :intake(intake)) }
    }

    invariant every line in bill.lines { line.price == price_of(line.item, hut) }

    pipe = section.pipe
    if penstock.sections[..i].any(above => above.pipe == pipe) { continue }
    quantity = metres_to_buy(penstock, pipe)
    bill.add(Line { item: :pipe(pipe), quantity, price: pipe.price_per_metre })
  }

  if penstock.has_reducer() {
    bill.add(Line { item: :reducer, quantity: 1, price: hut.reducer_price })
  }

  bill.add(Line { item: :turbine, quantity: 1, price: hut.turbine_price })
  bill
}

pub fn Bill.with_nozzles(take self, nozzle: Nozzle, count: Size) -> Bill {
  claim result.total.units == (old @total).units + nozzle.price.units * count
  claim every penstock: Penstock {
    every hut: Site {
      if has_parts(old self, penstock, nozzle, 0, none, hut) {
        has_parts(result, penstock, nozzle, count, none, hut)
      }
    }
  }

  @add(Line { item: :nozzle(nozzle), quantity: count, price: nozzle.price })
  self
}

pub fn Bill.with_battery(take self, battery: Battery?) -> Bill {
  claim result.total.units == (old @total).units + (battery?.price.units else 0)
  claim every penstock: Penstock {
    every nozzle: Nozzle {
      every count: Int {
        every hut: Site {
          if has_parts(old self, penstock, nozzle, count, none, hut) {
            has_parts(result, penstock, nozzle, count, battery, hut)
          }
        }
      }
    }
  }

  if battery is some(fitted) {
    @add(Line { item: :battery(fitted), quantity: 1, price: fitted.price })
  }

  self
}
