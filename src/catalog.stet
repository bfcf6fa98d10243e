// The pipes, nozzles and batteries that can be bought.
import csv
import ./input { Invalid }
import ./sheet
import ./units { BatterySize, Diameter, Millimetres, Pressure, Price, Share }

pub type Name = Text where not it.is_blank(), "can't be blank"

// The size that a pipe is sold by. Its grades differ in wall thickness, and so in bore.
pub type PipeSize = Int where it >= 1

pub data Pipe {
  size: PipeSize,
  grade: Name,
  bore: Diameter,
  rating: Pressure,
  roughness: Roughness,
  price_per_metre: Price,
}
  where is_plausible(bore, size), "bore_mm must be from a quarter of size_mm to twice it",
    roughness * 20 <= bore, "roughness_mm can't be more than a twentieth of bore_mm"

// A size may be any Int, so its units need more room.
fn is_plausible(bore: Diameter, size: PipeSize) -> Bool {
  size_units = i128(size) * 10_000
  size_units <= bore.units * 4 and bore.units <= size_units * 2
}

type Roughness = Millimetres where 0 <= it <= 500, "must be from 0 to 500"

pub Pipe is csv.Csv {
  size as "size_mm"
  bore as "bore_mm"
  rating as "rating_bar"
  roughness as "roughness_mm"
  price_per_metre as "eur_per_m"
}

pub type Ratio = Decimal(4)
pub type VelocityCoefficient = Ratio where 0 < it <= 1, "must be above 0 and at most 1"

pub data Nozzle {
  name: Name,
  jet: Diameter,
  velocity_coefficient: VelocityCoefficient,
  price: Price,
}

pub Nozzle is csv.Csv { jet as "jet_mm", price as "eur" }

// The list shows "none" for a design with no battery.
pub type BatteryName = Name
  where not it.bytes.equals_no_case_ascii("none"), "can't be none, which means no battery"

pub data Battery {
  name: BatteryName,
  capacity: BatterySize,
  power: BatterySize,  // the most that it takes or gives
  efficiency: Share,
  price: Price,
}

pub Battery is csv.Csv {
  capacity as "usable_kwh"
  power as "max_kw"
  efficiency as "efficiency_percent"
  price as "eur"
}

// What differs between the catalogs' sheets. `plural` is what a message calls the items.
data Layout { plural: Str, label_column: Str, price_column: Str }

// A catalog has at least one item, and no two with the same label.
fn read_items<T: csv.Csv + Owned>(text: Str, layout: Layout, label: fn(T) -> Text) -> List<T> {
  claim if succeeds { sheet.are_distinct(result.map(item => label(item))) }

  items = sheet.rows<T>(text, layout.label_column, layout.price_column)
  if items.is_empty() { fail Invalid { message: "there are no {layout.plural}" } }
  sheet.check_distinct(items.map(item => label(item)))
  items
}

pub fn read_pipes(text: Str) -> List<Pipe> {
  claim if succeeds { sheet.are_distinct(result.map(pipe => pipe.label())) }

  layout = Layout { plural: "pipes", label_column: "grade", price_column: "eur_per_m" }
  read_items<Pipe>(text, layout, pipe => pipe.label())
}

pub fn read_nozzles(text: Str) -> List<Nozzle> {
  claim if succeeds { sheet.are_distinct(result.map(nozzle => nozzle.name)) }

  layout = Layout { plural: "nozzles", label_column: "name", price_column: "eur" }
  read_items<Nozzle>(text, layout, nozzle => nozzle.name)
}

pub fn read_batteries(text: Str) -> List<Battery> {
  claim if succeeds { sheet.are_distinct(result.map(battery => battery.name)) }

  layout = Layout { plural: "batteries", label_column: "name", price_column: "eur" }
  read_items<Battery>(text, layout, battery => battery.name)
}

pub fn Pipe.label(self) -> Text { "{@size} mm {@grade}" }
