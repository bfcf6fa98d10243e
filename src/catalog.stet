// The pipes and nozzles that can be bought.
import csv
import ./sheet { Invalid }
import ./units { Diameter, Millimetres, Pressure, Price }

pub type Name = Text where not it.is_blank(), "can't be blank"

// The size that a pipe is sold by. Its grades differ in wall thickness, and so in bore.
pub type PipeSize = Int where it >= 1

pub data Pipe {
  size: PipeSize,
  grade: Name,
  bore: Diameter,
  rating: Pressure,
  roughness: Roughness,
  price_per_metre: Price,
} where roughness * 20 <= bore, "roughness_mm can't be more than a twentieth of bore_mm"

type Roughness = Millimetres where 0 <= it <= 500, "must be from 0 to 500"

pub Pipe is csv.Csv {
  size as "size_mm"
  bore as "bore_mm"
  rating as "rating_bar"
  roughness as "roughness_mm"
  price_per_metre as "eur_per_m"
}

pub type Ratio = Decimal(4)
pub type VelocityCoefficient = Ratio where 0 < it <= 1, "must be above 0 and at most 1"

pub data Nozzle {
  name: Name,
  jet: Diameter,
  velocity_coefficient: VelocityCoefficient,
  price: Price,
}

pub Nozzle is csv.Csv { jet as "jet_mm", price as "eur" }

// A bill names a pipe by its size and grade, so no two may share both.
pub fn read_pipes(text: Str) -> List<Pipe> {
  claim if succeeds { sheet.are_distinct(result.map(pipe => pipe.label())) }

  pipes = sheet.rows<Pipe>(text)
  check_labels(pipes.map(pipe => pipe.label()), "pipes")
  pipes
}

pub fn read_nozzles(text: Str) -> List<Nozzle> {
  claim if succeeds { sheet.are_distinct(result.map(nozzle => nozzle.name)) }

  nozzles = sheet.rows<Nozzle>(text)
  check_labels(nozzles.map(nozzle => nozzle.name), "nozzles")
  nozzles
}

pub fn Pipe.label(self) -> Text { "{@size} mm {@grade}" }

fn check_labels(labels: [Text], plural: Str) {
  claim if succeeds { sheet.are_distinct(labels) }

  if labels.is_empty() { fail Invalid { message: "there are no {plural}" } }

  var seen = Set<Text>()
  for label in labels {
    if seen.has(label) { fail Invalid { message: "{label} is listed twice" } }
    seen.add(label)
  }
}
