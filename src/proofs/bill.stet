// Any two bills for one design have the same total, however their lines are ordered or split.
part of bill

spec fn cents(lines: [Line], hut: Site) -> Int {
  lines.sum(line => price_of(line.item, hut).units * line.quantity)
}

spec fn without(lines: [Line], item: Item) -> [Line] { lines.filter(line => line.item != item) }

proof fn takes_out(lines: [Line], item: Item, hut: Site) {
  claim cents(lines, hut)
    == cents(without(lines, item), hut) + price_of(item, hut).units * bought(lines, item)
  claim every other: Item {
    bought(without(lines, item), other) == if other == item { 0 } else { bought(lines, other) }
  }
}

proof fn same_goods_same_cost(a: [Line], b: [Line], hut: Site) {
  require every item: Item { bought(a, item) == bought(b, item) }
  claim cents(a, hut) == cents(b, hut)
  decreases a.size + b.size

  if (a.first() else b.first()) is some(first) {
    takes_out(a, first.item, hut)
    takes_out(b, first.item, hut)
    same_goods_same_cost(without(a, first.item), without(b, first.item), hut)
  }
}

pub proof fn parts_add_their_price(
  works: Bill,
  whole: Bill,
  penstock: Penstock,
  nozzle: Nozzle,
  count: Size,
  battery: Battery?,
  hut: Site,
) {
  require has_parts(works, penstock, nozzle, 0, none, hut)
  require has_parts(whole, penstock, nozzle, count, battery, hut)
  claim whole.total.units
    == works.total.units + nozzle.price.units * count + (battery?.price.units else 0)

  lines = works.lines + [Line { item: :nozzle(nozzle), quantity: count, price: nozzle.price }]
  prove cents(works.lines, hut) == works.total.units
  if battery is some(fitted) {
    last = Line { item: :battery(fitted), quantity: 1, price: fitted.price }
    prove every item: Item { bought(lines + [last], item) == bought(whole.lines, item) } by {
      cases item
      prove bought(lines + [last], item) == bought(lines, item) + Int(item == :battery(fitted))
      prove bought(lines, item)
        == bought(works.lines, item) + if item == :nozzle(nozzle) { count } else { 0 }
    }

    same_goods_same_cost(lines + [last], whole.lines, hut)
  } else {
    same_goods_same_cost(lines, whole.lines, hut)
  }
}
